import tukey { Point, Spot }
import ./model { crossings, plain_depth }
import ./scatters { Cell, Distortion, distorted, on_grid, random_scatter, scatter }
import /support/samples { circle }

fn center_of(points: [Point]) -> Spot { tukey.center(points) else panic("there are items") }

test "no items have no center" { expect tukey.center([]) is none }

test "on a line, the center is the ordinary median" {
  expect tukey.center(scatter([(1, 5), (900, 5), (2, 5)])) == Spot(2, 5)
  expect tukey.center(scatter([(1, 5), (900, 5), (2, 5), (3, 5)])) == Spot(5, 10, 2)
}

test "a triangle's center is its center of gravity" {
  expect tukey.center(scatter([(0, 0), (1, 0), (0, 1)])) == Spot(1, 1, 3)
}

test "no spot is deeper than the center" (first: Cell, rest: List<Cell>) {
  points = on_grid([first] + rest.first_items(11))
  deepest =
    crossings(points).map(spot => plain_depth(points, spot.x, spot.y, spot.denominator)).max()
  expect tukey.depth_at(points, center_of(points)).count == deepest
}

test "the center of a larger scatter is a third deep or more, with an exact witness" {
  points = random_scatter(each(1, 2, 3), 90, each(3, 1000, 1 << 60))
  center = center_of(points)
  depth = tukey.depth_at(points, center)
  expect depth.count == tukey.regions(points).size and depth.count >= 30
  expect depth.witness.contains_spot(center)
  expect points.count(point => depth.witness.contains(point)) == depth.count
}

test "the center moves with the data" (first: Cell, rest: List<Cell>, distortion: Distortion) {
  points = on_grid([first] + rest)
  expect center_of(points.map(point => distortion.apply(point)))
    == distorted(center_of(points), distortion)
}

// The two are only equal if both were reduced to lowest terms.
test "a center with hundreds of digits moves with the data too" (distortion: Distortion) {
  points = circle(31, 1e17)
  center = center_of(points)
  expect center.denominator.magnitude.bit_length() > 1000
  expect center_of(points.map(point => distortion.apply(point))) == distorted(center, distortion)
}
