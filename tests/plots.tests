// Scatters and helpers that the tests of a bagplot share.

import big { Integer }
import tukey { Bagplot, FenceFactor, OutlierCount, Point, Spot }
import ./model { Distortion, scatter }

pub fn plot_of(points: [Point], fence_factor: FenceFactor = 3) -> Bagplot {
  tukey.bagplot(points, fence_factor) else panic("there are items")
}

pub fn plot_with_outliers(points: [Point], count: OutlierCount) -> Bagplot {
  tukey.bagplot_with_outliers(points, count) else panic("there are items")
}

// The README's items.
pub fn the_ten() -> List<Point> {
  scatter([(0, 0), (4, 0), (4, 4), (0, 4), (90, 2), (1, 1), (3, 1), (3, 3), (1, 3), (2, 2)])
}

pub fn the_ten_sheared() -> List<Point> {
  the_ten().map(point => Point(2 * point.x + 3 * point.y + 10, 5 - point.y))
}

pub fn the_ten_swapped() -> List<Point> { the_ten().map(point => Point(point.y, point.x)) }

// A square whose corners are repeated unevenly, and one item inside it.
pub fn the_eleven() -> List<Point> {
  [(0, 0, 1), (6, 0, 2), (6, 6, 3), (0, 6, 4), (3, 2, 1)].flat_map(
    ((x, y, times)) => List.filled(times, Point(x, y))
  )
}

pub fn with_segment_bag() -> List<Point> {
  scatter([(0, 0), (1, 0), (2, 0), (3, 0), (4, 0), (5, 0), (40, 0), (3, 1)])
}

pub fn with_one_spot_bag() -> List<Point> { scatter([(9, 9), (5, 5), (5, 5), (5, 5), (6, 5)]) }

pub fn with_center_on_boundary() -> List<Point> {
  scatter([(0, 0), (2, 0), (2, 0), (4, 0), (0, 4), (4, 4)])
}

pub fn distorted(spot: Spot, by: Distortion) -> Spot {
  (x, y, denominator) = (spot.x_numerator, spot.y_numerator, spot.denominator)
  Spot.from_big(
    x.mul_int(by.xx).add(y.mul_int(by.xy)).add(denominator.mul_int(by.shift_x)),
    x.mul_int(by.yx).add(y.mul_int(by.yy)).add(denominator.mul_int(by.shift_y)),
    denominator,
  )
}

// Whether the bag would contain the spot, if it were scaled by above / below about the center. This
// moves the spot the other way instead.
pub fn scaled_bag_contains(plot: Bagplot, above: Integer, below: Integer, spot: Spot) -> Bool {
  center = plot.center
  if above.is_zero() { return spot == center }

  (of_spot, of_center) = (below.mul(center.denominator), above.sub(below).mul(spot.denominator))
  plot.bag.contains_spot(
    Spot.from_big(
      spot.x_numerator.mul(of_spot).add(center.x_numerator.mul(of_center)),
      spot.y_numerator.mul(of_spot).add(center.y_numerator.mul(of_center)),
      above.mul(center.denominator).mul(spot.denominator),
    )
  )
}

// Positive if `c` is on the left of the line from `a` to `b`.
fn side(a: Spot, b: Spot, c: Spot) -> Int {
  minor(a, b, c).add(minor(b, c, a)).add(minor(c, a, b)).sign()
}

fn minor(a: Spot, b: Spot, c: Spot) -> Integer {
  a.denominator.mul(b.x_numerator.mul(c.y_numerator).sub(b.y_numerator.mul(c.x_numerator)))
}

fn is_lower(a: Spot, b: Spot) -> Bool {
  rise = b.y_numerator.mul(a.denominator).compare(a.y_numerator.mul(b.denominator))
  run = b.x_numerator.mul(a.denominator).compare(a.x_numerator.mul(b.denominator))
  (rise, run) > (0, 0)
}

// The corners are all true ones, and run counterclockwise from the leftmost of the lowest.
pub fn check_outline(corners: [Spot]) {
  expect corners[1..].all(corner => is_lower(corners[0], corner))
  for at, from in corners {
    to = corners[(at + 1) % corners.size]
    expect corners.count(other => side(from, to, other) <= 0) == min(corners.size, 2)
  }
}

pub fn encloses(corners: [Spot], spot: Spot) -> Bool {
  for at, corner in corners {
    if side(corner, corners[(at + 1) % corners.size], spot) < 0 { return false }
  }

  not is_lower(spot, corners[0]) and not corners.all(corner => is_lower(corner, spot))
}
