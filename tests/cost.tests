// These tests measure a call's cost by the bytes that it allocates. That's the same on any machine,
// and it counts the arithmetic on big integers as well as the memory that's kept.

import math { tau }
import sim
import tukey { Point }

// Points that are evenly spaced on a circle have regions with very many corners.
fn circle(size: Size, radius: F64) -> List<Point> {
  List.filled_by(size, at => {
    angle = tau * F64(at) / F64(size)
    Point(rounded(radius * angle.cos()), rounded(radius * angle.sin()))
  })
}

fn rounded(x: F64) -> Int { x.round().to_int() else panic("the radius fits in an Int") }

test "a bagplot costs little more than its center, even if that has thousands of digits" {
  points = circle(101, 1e9) + circle(101, 6e8)
  for_center = sim.bytes_allocated(() => { _ = tukey.center(points) })
  expect sim.bytes_allocated(() => { _ = tukey.bagplot(points) }) <= 2 * for_center
}

test "readings that repeat a few headings don't each cost an outline" {
  headings = circle(72, 1e6)
  readings = headings.flat_map(point => List.filled(200, point))
  expect sim.bytes_allocated(() => { _ = tukey.regions(readings) }) <= 500 * readings.size
}
