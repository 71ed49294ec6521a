import tukey { FenceFactor, Point, Spot }
import ./geometry { check_outline, encloses }
import ./plots { plot_of }
import ./scatters {
  Cell, Small, larger_scatters, on_grid, the_ten, the_ten_sheared, with_one_spot_bag,
  with_segment_bag,
}

fn loop_of(points: [Point], fence_factor: FenceFactor = 3) -> Text {
  "{plot_of(points, fence_factor).loop().corners()}"
}

// An outline is the hull of some spots if it encloses them all, and its corners are among them.
fn check_loop(points: [Point], fence_factor: FenceFactor, readings: [Spot]) {
  plot = plot_of(points, fence_factor)
  var ordinary = plot.bag.corners()
  for at, point in points {
    if not plot.outliers.has(at) { ordinary.push(Spot.at(point)) }
  }

  hull = plot.loop()
  corners = hull.corners()
  check_outline(corners)
  expect corners.all(corner => ordinary.has(corner) and plot.fence.contains_spot(corner))
  expect ordinary.all(spot => encloses(corners, spot) and hull.contains_spot(spot))
  for spot in points.map(Spot.at) + plot.fence.corners() + readings {
    expect hull.contains_spot(spot) == encloses(corners, spot)
    if spot.point is some(point) { expect hull.contains(point) == encloses(corners, spot) }
  }
}

test "the ten's loop leaves out the outlier" {
  expect loop_of(the_ten()) == "[(0, 0), (4, 0), (4, 4), (0, 4)]"
  expect loop_of(the_ten_sheared()) == "[(22, 1), (30, 1), (18, 5), (10, 5)]"
}

test "a loop's corner may be the bag's, and no item" {
  expect loop_of(the_ten(), 1.5) == "[(4, 0), (4, 4), (1, 3), (2/3, 2), (1, 1)]"
  expect loop_of(the_ten(), 1) == "{plot_of(the_ten()).bag.corners()}"
}

test "a loop may be a segment or one spot" {
  expect loop_of(with_segment_bag()) == "[(0, 0), (5, 0)]"
  expect loop_of(with_one_spot_bag()) == "[(5, 5)]"
}

test "on a line, the loop has two ends" {
  (dx, dy) = each((1, 0), (0, 1), (-3, 2))
  points = [2, -7, 6, 0, -6, -1, 1, -2, 7].map(step => Point(step * dx, step * dy))
  expect plot_of(points).loop().corners() == [Spot(-6 * dx, -6 * dy), Spot(6 * dx, 6 * dy)]
  check_loop(points, 3, [Spot(dx, dy, 2), Spot(13 * dx, 13 * dy, 2), Spot(1, 1, 1000)])
}

test "the loop is the hull of the bag and the ordinary items, on a crowded grid" (
  first: Cell,
  rest: List<Cell>,
  x: Small,
  y: Small,
) {
  factors: List<FenceFactor> = [1, 1.5, 3]
  for factor in factors {
    check_loop(on_grid([first] + rest.first_items(20)), factor, [Spot(x, y), Spot(x, y, 2)])
  }
}

test "the loop is that hull in larger scatters too" {
  points = each(larger_scatters())
  factors: List<FenceFactor> = [1, 1.2, 3]
  for factor in factors { check_loop(points, factor, []) }
}
