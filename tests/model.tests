// A slow, plain version of depth that shares no code with the package, and scatters to try it on.

import math { tau }
import random
import tukey { Point }

// A grid this small makes duplicates and points in line common.
pub type Small = Int where -3 <= it <= 3
pub data Cell { x: Small, y: Small }

pub fn on_grid(cells: [Cell]) -> List<Point> { cells.map(cell => Point(cell.x, cell.y)) }

pub fn scatter(pairs: [(Int, Int)]) -> List<Point> { pairs.map(((x, y)) => Point(x, y)) }

// Returns points whose coordinates are at most `reach` from 0.
pub fn random_scatter(seed: u64, size: Size, reach: Int) -> List<Point> {
  var rng = random.new(seed)
  width = 2 * reach + 1
  List.filled_by(size, _ => Point(rng.below(width) - reach, rng.below(width) - reach))
}

// Returns each point from 1 to `most` times.
pub fn repeated_unevenly(points: [Point], seed: u64, most: Size) -> List<Point> {
  var rng = random.new(seed)
  points.flat_map(point => List.filled(1 + rng.below(most), point))
}

// Points that are evenly spaced on a circle have regions with very many corners.
pub fn circle(size: Size, radius: F64) -> List<Point> {
  List.filled_by(size, at => {
    angle = tau * F64(at) / F64(size)
    Point(rounded(radius * angle.cos()), rounded(radius * angle.sin()))
  })
}

fn rounded(x: F64) -> Int { x.round().to_int() else panic("the radius fits in an Int") }

// Returns the depth of (x / denominator, y / denominator). A half-plane only loses items as its
// boundary slides up to the spot, and then its count only changes as the boundary turns past an
// item. So this tries the line to each item, tilted a hair each way, and counts both of its sides.
pub fn plain_depth(points: [Point], x: Int, y: Int, denominator: Int = 1) -> Int {
  offsets = points.map(point => (i128(point.x) * denominator - x, i128(point.y) * denominator - y))
  var fewest = points.size
  for (line_x, line_y) in offsets {
    for (side, tilt) in [(1, 1), (1, -1), (-1, 1), (-1, -1)] {
      held = offsets.count(((dx, dy)) => {
        across = side * (line_x * dy - line_y * dx)
        along = tilt * (line_x * dx + line_y * dy)
        across > 0 or (across == 0 and along >= 0)
      })

      fewest = min(fewest, held)
    }
  }

  fewest
}

// A stretch, shear, turn or reflection, and then a shift.
pub data Distortion { xx: Small, xy: Small, yx: Small, yy: Small, shift_x: i32, shift_y: i32 }
  where xx * yy != xy * yx

pub fn Distortion.apply(self, point: Point) -> Point {
  Point(@xx * point.x + @xy * point.y + @shift_x, @yx * point.x + @yy * point.y + @shift_y)
}

// Spreads the small grid over the whole range of Int, so that differences overflow it.
pub const huge = Int.max_value() / 3

pub fn enlarged(points: [Point], scale: Int) -> List<Point> {
  points.map(point => Point(point.x * scale, point.y * scale))
}

// Each of the small grid's seven coordinates stands for one that's next to 0 or to an end of Int.
pub fn extreme(small: Int) -> Int {
  (low, high) = (Int.min_value(), Int.max_value())
  [low, low + 1, -1, 0, 1, high - 1, high][small + 3]
}

// The spot at (x / denominator, y / denominator), in lowest terms.
pub data Crossing { x: Int, y: Int, denominator: Int }

// Returns the items, and every spot where two lines through pairs of items cross. Depth only
// changes across such lines, so every corner of every region is one of these.
pub fn crossings(points: [Point]) -> Set<Crossing> {
  var found = Set<Crossing>(), lines = Set<(Int, Int, Int)>()
  for at, p in points {
    found.add(Crossing { x: p.x, y: p.y, denominator: 1 })
    for q in points[..at] { lines.add((p.y - q.y, q.x - p.x, q.x * p.y - p.x * q.y)) }
  }

  for (a, b, c) in lines {
    for (d, e, f) in lines {
      (x, y, denominator) = (c * e - b * f, a * f - c * d, a * e - b * d)
      if denominator <= 0 { continue }
      divisor = x.gcd(y).gcd(denominator)
      found.add(Crossing { x: x / divisor, y: y / divisor, denominator: denominator / divisor })
    }
  }

  found
}
