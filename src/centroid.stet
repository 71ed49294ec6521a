// The exact center of gravity of a convex outline. It moves with the outline under any stretch,
// shear or shift, which is why it doesn't depend on the axes' units.

part centroid_proof

import big { Integer }
import ./balance { balances_at, distance, fan_moment, moment, triangle_moment }
import ./exact { Place, area, equals_share_sign, sign }
import ./plane { Inequality, Spot }
import ./ratios { Ratio, equals_is_transitive, sums_are_equal }
import ./wedges { same_place_same_side }

// A mass of `mass / denominator`, at (x / mass, y / mass). Masses in this form add up like
// fractions.
type Mass { x: Integer, y: Integer, mass: Integer, denominator: Integer }
  claim @denominator.value() > 0

// The corners have to be distinct, and run counterclockwise.
internal fn of(corners: [Spot]) -> Spot {
  require corners.size > 0

  claim balances_at(corners, result.place())

  if corners.size <= 2 { return midpoint(corners) }

  var total = triangle(corners[0], corners[1])
  proof fan_starts_empty(corners, total)
  for at in 2..corners.size {
    // The total is the fan up to the latest corner, plus the triangle from the origin to its last
    // side.
    invariant is_fan_and_spoke(total, corners, at)

    added = triangle(corners[at - 1], corners[at])
    spec before = total
    total = total.plus(added)
    proof fan_grows(corners, at, before, added, total)
  }

  closing = triangle(corners[corners.size - 1], corners[0])
  whole = total.plus(closing)
  center = Spot.from_big(whole.x, whole.y, whole.mass)
  proof closed_fan_balances(corners, total, closing, whole, center)
  center
}

fn midpoint(ends: [Spot]) -> Spot {
  proved require 1 <= ends.size <= 2
  claim balances_at(ends, result.place())

  (x, y, denominator) = sum(ends[0], ends[ends.size - 1])
  middle = Spot.from_big(x, y, denominator.mul_int(2))
  proof midpoint_balances(ends, middle.place(), Place {
    x: x.value(),
    y: y.value(),
    scale: 2 * denominator.value(),
  })

  middle
}

// The triangle between the origin and one side. Its mass is six times its area, and is negative if
// the side runs clockwise, so that all that's outside the outline cancels.
fn triangle(start: Spot, end: Spot) -> Mass {
  claim result.is_spoke(start.place(), end.place())

  (x, y, denominator) = sum(start, end)
  cross = start.x_numerator.mul(end.y_numerator).sub(start.y_numerator.mul(end.x_numerator))
  Mass {
    x: cross.mul(x),
    y: cross.mul(y),
    mass: cross.mul(denominator).mul_int(3),
    denominator: denominator.mul(denominator),
  }
}

// Adds two spots, and returns the two numerators and their denominator.
fn sum(a: Spot, b: Spot) -> (Integer, Integer, Integer) {
  x = a.x_numerator.mul(b.denominator).add(b.x_numerator.mul(a.denominator))
  y = a.y_numerator.mul(b.denominator).add(b.y_numerator.mul(a.denominator))
  (x, y, a.denominator.mul(b.denominator))
}

fn Mass.plus(self, other: Mass) -> Mass {
  claim result.is_sum_of(self, other)

  Mass {
    x: @x.mul(other.denominator).add(other.x.mul(@denominator)),
    y: @y.mul(other.denominator).add(other.y.mul(@denominator)),
    mass: @mass.mul(other.denominator).add(other.mass.mul(@denominator)),
    denominator: @denominator.mul(other.denominator),
  }
}

expect of([Spot(1, 2, 3)]) == Spot(1, 2, 3)
expect of([Spot(1, 0, 2), Spot(0, 1, 3)]) == Spot(3, 2, 12)
expect of([Spot(1, 1, 2), Spot(2, 1), Spot(1, 2)]) == Spot(7, 7, 6)

// The mean of this trapezoid's corners would be (12.25, 11.5).
expect of([Spot(10, 10), Spot(16, 10), Spot(13, 13), Spot(10, 13)]) == Spot(37, 34, 3)
