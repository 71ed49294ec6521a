// The scatters that the tests share, and ways to distort them. Curves and grids are in
// support/samples.stet, since the bench and the checks use them too.

import random
import tukey { Point, Spot }
import /support/samples { rings }

// A grid this small makes duplicates and points in line common.
pub type Small = Int where -3 <= it <= 3
pub data Cell { x: Small, y: Small }
pub type Few = List<Cell> where it.size <= 14

// A few items, anywhere in the range of Int.
pub type Scatter = List<Point> where 1 <= it.size <= 12

pub fn on_grid(cells: [Cell]) -> List<Point> { cells.map(cell => Point(cell.x, cell.y)) }

pub fn scatter(pairs: [(Int, Int)]) -> List<Point> { pairs.map(((x, y)) => Point(x, y)) }

// Returns points whose coordinates are at most `reach` from 0.
pub fn random_scatter(seed: u64, size: Size, reach: Int) -> List<Point> {
  var rng = random.new(seed)
  width = 2 * reach + 1
  List.filled_by(size, _ => Point(rng.below(width) - reach, rng.below(width) - reach))
}

pub fn repeated(points: [Point], times: Size) -> List<Point> {
  points.flat_map(point => List.filled(times, point))
}

// Returns each point from 1 to `most` times.
pub fn repeated_unevenly(points: [Point], seed: u64, most: Size) -> List<Point> {
  var rng = random.new(seed)
  points.flat_map(point => List.filled(1 + rng.below(most), point))
}

// Small coordinates, large ones, and two circles whose center is very long.
pub fn larger_scatters() -> List<List<Point>> {
  [random_scatter(1, 60, 100), random_scatter(2, 40, 1 << 61), rings(30, 1e17, inner_scale: 0.3)]
}

// The README's items.
pub fn the_ten() -> List<Point> {
  scatter([(0, 0), (4, 0), (4, 4), (0, 4), (90, 2), (1, 1), (3, 1), (3, 3), (1, 3), (2, 2)])
}

pub fn the_ten_sheared() -> List<Point> {
  the_ten().map(point => Point(2 * point.x + 3 * point.y + 10, 5 - point.y))
}

pub fn the_ten_swapped() -> List<Point> { the_ten().map(point => Point(point.y, point.x)) }

// A square whose corners are repeated unevenly, and one item inside it.
pub fn the_eleven() -> List<Point> {
  [(0, 0, 1), (6, 0, 2), (6, 6, 3), (0, 6, 4), (3, 2, 1)].flat_map(
    ((x, y, times)) => List.filled(times, Point(x, y))
  )
}

pub fn with_segment_bag() -> List<Point> {
  scatter([(0, 0), (1, 0), (2, 0), (3, 0), (4, 0), (5, 0), (40, 0), (3, 1)])
}

pub fn with_one_spot_bag() -> List<Point> { scatter([(9, 9), (5, 5), (5, 5), (5, 5), (6, 5)]) }

pub fn with_center_on_boundary() -> List<Point> {
  scatter([(0, 0), (2, 0), (2, 0), (4, 0), (0, 4), (4, 4)])
}

// A stretch, shear, turn or reflection, and then a shift.
pub data Distortion { xx: Small, xy: Small, yx: Small, yy: Small, shift_x: i32, shift_y: i32 }
  where xx * yy != xy * yx

pub fn Distortion.apply(self, point: Point) -> Point {
  Point(@xx * point.x + @xy * point.y + @shift_x, @yx * point.x + @yy * point.y + @shift_y)
}

pub fn distorted(spot: Spot, by: Distortion) -> Spot {
  (x, y, denominator) = (spot.x_numerator, spot.y_numerator, spot.denominator)
  Spot.from_big(
    x.mul_int(by.xx).add(y.mul_int(by.xy)).add(denominator.mul_int(by.shift_x)),
    x.mul_int(by.yx).add(y.mul_int(by.yy)).add(denominator.mul_int(by.shift_y)),
    denominator,
  )
}

// Spreads the small grid over the whole range of Int, so that differences overflow it.
pub const huge = Int.max_value() / 3

pub fn enlarged(points: [Point], scale: Int) -> List<Point> {
  points.map(point => Point(point.x * scale, point.y * scale))
}

// Each of the small grid's seven coordinates stands for one that's next to 0 or to an end of Int.
pub fn at_extremes(cells: [Cell]) -> List<Point> {
  (low, high) = (Int.min_value(), Int.max_value())
  coordinates = [low, low + 1, -1, 0, 1, high - 1, high]
  cells.map(cell => Point(coordinates[cell.x + 3], coordinates[cell.y + 3]))
}
