// Checks that a million readings that repeat unevenly are plotted in 500 MB, on a grid or along a
// curve.

import tukey { Point }
import /support/memory { peak_bytes }
import /support/samples { circle, grid }

fn repeated(distinct: [Point], least: Size, spread: Size) -> List<Point> {
  var points = List<Point>()
  for at, point in distinct { points.grow_by(least + at * at % 10_007 % spread, point) }
  points
}

fn is_plotted_as(points: [Point], expected: Str) -> Bool {
  plot = tukey.bagplot(points) else panic("there are items")
  in_bag = Set.of(Set.of(points).keys().filter(point => plot.bag.contains(point)))
  held = points.count(point => in_bag.has(point))
  found = "{plot.regions.size} regions about {plot.center}, {held} of {points.size} items "
    + "at level {plot.bag.level}, outliers {plot.outliers}"

  peak = peak_bytes()
  Console.print("{found}, in {peak / 1_000_000} MB")
  found == expected and peak <= 500_000_000
}

fn main() -> u8 {
  passes = [
    is_plotted_as(
      repeated(grid(10_000), 80, 41),
      "498111 regions about (99/2, 99/2), 498689 of 997375 items at level 93144, outliers []",
    ),
    is_plotted_as(
      repeated(circle(720, 1e9), 1350, 79),
      "499237 regions about (0, 0), 505714 of 999940 items at level 1389, outliers []",
    ),
  ]

  if passes.has(false) { 1 } else { 0 }
}
