// The exact center of gravity of a convex outline. It moves with the outline under any stretch,
// shear or shift, which is why it doesn't depend on the axes' units.

import big { Integer }
import ./plane { Spot }

// A mass of `mass / denominator`, at (x / mass, y / mass). Masses in this form add up like
// fractions.
data Mass { x: Integer, y: Integer, mass: Integer, denominator: Integer }

// The corners have to be distinct, and run counterclockwise.
internal fn of(corners: [Spot]) -> Spot {
  require corners.size > 0

  if corners is [only] { return only }
  if corners is [start, end] {
    (x, y, denominator) = sum(start, end)
    return Spot.from_big(x, y, denominator.mul_int(2))
  }

  var total = triangle(corners[corners.size - 1], corners[0])
  for at in 1..corners.size { total = total.plus(triangle(corners[at - 1], corners[at])) }
  Spot.from_big(total.x, total.y, total.mass)
}

// The triangle between the origin and one side. Its mass is six times its area, and is negative if
// the side runs clockwise, so that all that's outside the outline cancels.
fn triangle(start: Spot, end: Spot) -> Mass {
  (x, y, denominator) = sum(start, end)
  cross = start.x_numerator.mul(end.y_numerator).sub(start.y_numerator.mul(end.x_numerator))
  Mass {
    x: cross.mul(x),
    y: cross.mul(y),
    mass: cross.mul(denominator).mul_int(3),
    denominator: denominator.mul(denominator),
  }
}

// Adds two spots, and returns the two numerators and their denominator.
fn sum(a: Spot, b: Spot) -> (Integer, Integer, Integer) {
  x = a.x_numerator.mul(b.denominator).add(b.x_numerator.mul(a.denominator))
  y = a.y_numerator.mul(b.denominator).add(b.y_numerator.mul(a.denominator))
  (x, y, a.denominator.mul(b.denominator))
}

fn Mass.plus(self, other: Mass) -> Mass {
  Mass {
    x: @x.mul(other.denominator).add(other.x.mul(@denominator)),
    y: @y.mul(other.denominator).add(other.y.mul(@denominator)),
    mass: @mass.mul(other.denominator).add(other.mass.mul(@denominator)),
    denominator: @denominator.mul(other.denominator),
  }
}

expect of([Spot(1, 2, 3)]) == Spot(1, 2, 3)
expect of([Spot(1, 0, 2), Spot(0, 1, 3)]) == Spot(3, 2, 12)
expect of([Spot(1, 1, 2), Spot(2, 1), Spot(1, 2)]) == Spot(7, 7, 6)

// The mean of this trapezoid's corners would be (12.25, 11.5).
expect of([Spot(10, 10), Spot(16, 10), Spot(13, 13), Spot(10, 13)]) == Spot(37, 34, 3)
