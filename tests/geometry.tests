// Plain geometry on spots, which the tests judge outlines by. It shares no code with the package.

import big { Integer }
import tukey { Spot }

// The corners are all true ones, and run counterclockwise from the leftmost of the lowest.
pub fn check_outline(corners: [Spot]) {
  expect corners[1..].all(corner => is_lower(corners[0], corner))
  for at, from in corners {
    to = corners[(at + 1) % corners.size]
    expect corners.count(other => side(from, to, other) <= 0) == min(corners.size, 2)
  }
}

pub fn encloses(corners: [Spot], spot: Spot) -> Bool {
  for at, corner in corners {
    if side(corner, corners[(at + 1) % corners.size], spot) < 0 { return false }
  }

  not is_lower(spot, corners[0]) and not corners.all(corner => is_lower(corner, spot))
}

// Positive if `c` is on the left of the line from `a` to `b`.
fn side(a: Spot, b: Spot, c: Spot) -> Int {
  minor(a, b, c).add(minor(b, c, a)).add(minor(c, a, b)).sign()
}

fn minor(a: Spot, b: Spot, c: Spot) -> Integer {
  a.denominator.mul(b.x_numerator.mul(c.y_numerator).sub(b.y_numerator.mul(c.x_numerator)))
}

fn is_lower(a: Spot, b: Spot) -> Bool {
  rise = b.y_numerator.mul(a.denominator).compare(a.y_numerator.mul(b.denominator))
  run = b.x_numerator.mul(a.denominator).compare(a.x_numerator.mul(b.denominator))
  (rise, run) > (0, 0)
}
