// A slow, plain version of depth that shares no code with the package.

import tukey { Point }

// Returns the depth of (x / denominator, y / denominator). A half-plane only loses items as its
// boundary slides up to the spot, and then its count only changes as the boundary turns past an
// item. So this tries the line to each item, tilted a hair each way, and counts both of its sides.
pub fn plain_depth(points: [Point], x: Int, y: Int, denominator: Int = 1) -> Int {
  offsets = points.map(point => (i128(point.x) * denominator - x, i128(point.y) * denominator - y))
  var fewest = points.size
  for (line_x, line_y) in offsets {
    for (side, tilt) in [(1, 1), (1, -1), (-1, 1), (-1, -1)] {
      held = offsets.count(((dx, dy)) => {
        across = side * (line_x * dy - line_y * dx)
        along = tilt * (line_x * dx + line_y * dy)
        across > 0 or (across == 0 and along >= 0)
      })

      fewest = min(fewest, held)
    }
  }

  fewest
}

// The spot at (x / denominator, y / denominator), in lowest terms.
pub data Crossing { x: Int, y: Int, denominator: Int }

// Returns the items, and every spot where two lines through pairs of items cross. Depth only
// changes across such lines, so every corner of every region is one of these.
pub fn crossings(points: [Point]) -> Set<Crossing> {
  var found = Set<Crossing>(), lines = Set<(Int, Int, Int)>()
  for at, p in points {
    found.add(Crossing { x: p.x, y: p.y, denominator: 1 })
    for q in points[..at] { lines.add((p.y - q.y, q.x - p.x, q.x * p.y - p.x * q.y)) }
  }

  for (a, b, c) in lines {
    for (d, e, f) in lines {
      (x, y, denominator) = (c * e - b * f, a * f - c * d, a * e - b * d)
      if denominator <= 0 { continue }
      divisor = x.gcd(y).gcd(denominator)
      found.add(Crossing { x: x / divisor, y: y / divisor, denominator: denominator / divisor })
    }
  }

  found
}
