import tukey { Depth, Point, Spot }
import ./model { plain_depth }
import ./scatters {
  Cell, Distortion, Small, enlarged, huge, on_grid, random_scatter, scatter, the_ten,
}

fn counts(points: [Point]) -> List<Int> { tukey.depths(points).map(depth => depth.count) }

fn check_witness(depth: Depth, points: [Point], spot: Spot) {
  witness = depth.witness
  expect witness.contains_spot(spot)
  expect points.count(point => witness.contains(point)) == depth.count
  for point in points {
    is_on_boundary = witness.a.mul_int(point.x).add(witness.b.mul_int(point.y)) == witness.c
    expect is_on_boundary == (Spot.at(point) == spot)
  }
}

fn check_witnesses(points: [Point]) {
  for at, depth in tukey.depths(points) { check_witness(depth, points, Spot.at(points[at])) }
}

test "the middle of a square is deeper than its corners" {
  expect counts(scatter([(0, 0), (4, 0), (2, 2), (4, 4), (0, 4)])) == [1, 1, 3, 1, 1]
}

test "on a line, depth is the rank from the nearer end" {
  (dx, dy) = each((1, 0), (0, 1), (2, -3))
  expect counts(List.filled_by(5, at => Point(at * dx, at * dy))) == [1, 2, 3, 2, 1]
}

test "duplicates all count" {
  expect counts(scatter([(1, 1), (1, 1), (1, 1)])) == [3, 3, 3]
  expect counts(scatter([(0, 0), (5, 0), (0, 0), (0, 5)])) == [2, 1, 2, 1]
}

test "among the ten, the middle item, the wild one and a spot beyond it each have a witness" {
  depths = tukey.depths(the_ten())
  shown = [depths[9], depths[4], tukey.depth_at(the_ten(), Spot(100, 0))]
  expect shown.map(depth => "{depth.count} by {depth.witness}")
    == ["5 by -1x + 45y >= 88", "1 by 1x + 0y >= 90", "0 by 1x - 43y >= 100"]
}

test "with no items, every spot has depth 0" {
  expect tukey.depths([]).is_empty()
  expect tukey.depth_at([], Spot(3, 4)).count == 0
}

test "a spot on the hull has depth, and one just outside has none" {
  triangle = scatter([(0, 0), (1, 0), (0, 1)])
  expect tukey.depth_at(triangle, Spot(1, 1, 2)).count == 1
  expect tukey.depth_at(triangle, Spot(huge, huge + 1, 2 * huge)).count == 0
}

test "a spot's depth matches the model and its witness" (cells: List<Cell>, x: Small, y: Small) {
  points = on_grid(cells)
  for denominator in 1..=3 {
    spot = Spot(x, y, denominator)
    depth = tukey.depth_at(points, spot)
    expect depth.count == plain_depth(points, x, y, denominator)
    check_witness(depth, points, spot)
  }
}

test "the items of larger scatters match the model and their witnesses" {
  points = random_scatter(each(1, 2, 3), 80, each(2, 10, 1 << 60))
  expect counts(points) == points.map(point => plain_depth(points, point.x, point.y))
  check_witnesses(points)
}

test "stretching, shearing and shifting change no depth" (
  cells: List<Cell>,
  distortion: Distortion,
) {
  points = on_grid(cells)
  expect counts(points.map(point => distortion.apply(point))) == counts(points)
}

test "coordinates may span the whole range of Int" (cells: List<Cell>) {
  points = enlarged(on_grid(cells), huge)
  expect counts(points) == counts(on_grid(cells))
  check_witnesses(points)
}

test "one step off a diagonal is noticed between the extremes of Int" {
  (low, high) = (Int.min_value(), Int.max_value())
  corners = scatter([(low, low), (low, high), (high, high)])
  expect counts(corners + [Point(0, 0)]) == [1, 1, 1, 2]
  expect counts(corners + [Point(1, 0)]) == [1, 1, 1, 1]
  check_witnesses(corners + [Point(1, 0)])
}

test "a shear that leaves the headings too close for floats changes no depth" (cells: List<Cell>) {
  points = on_grid(cells)
  sheared = points.map(point => Point(point.x * huge / 2, point.x * huge / 2 + point.y))
  expect counts(sheared) == counts(points)
  check_witnesses(sheared)
}
