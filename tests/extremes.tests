// The proofs only cover calls that return, so these tests look for one that panics instead.

import tukey { Distance, FenceFactor, Point, Spot }
import ./scatters { Cell, Scatter, at_extremes }

// Makes every call, and compares the regions with the depths, which are found in another way.
fn check_every_call(points: [Point], fence_factor: FenceFactor) {
  plot = tukey.bagplot(points, fence_factor) else panic("there are items")
  depths = tukey.depths(points)
  expect tukey.center(points) == plot.center
  expect tukey.depth_at(points, plot.center).count == plot.regions.size
  for region in plot.regions {
    expect points.map(point => region.contains(point))
      == depths.map(depth => depth.count >= region.level)
    expect region.contains_spot(region.centroid())
    for corner in region.corners() { expect tukey.depth_at(points, corner).count >= region.level }
  }

  expect points.map(point => plot.depth(point)) == depths.map(depth => depth.count)
  (distances, limit) = (plot.distances(points), Distance(fence_factor.units, 100))
  expect plot.ranking(points)[..plot.outliers.size].sorted() == plot.outliers
  hull = plot.loop()
  for at, point in points {
    expect plot.outliers.has(at) == (distances[at].compare(limit) > 0)
    expect plot.outliers.has(at) == not hull.contains(point)
  }

  for corner in plot.bag.corners() { expect hull.contains_spot(corner) }
  for corner in hull.corners() + plot.fence.corners() { expect not plot.is_outlier_at(corner) }
}

test "no call panics, whatever the items and the fence are" (points: Scatter, factor: FenceFactor) {
  check_every_call(points, factor)
}

test "no call panics on items that crowd the very ends of Int" (first: Cell, rest: List<Cell>) {
  check_every_call(at_extremes([first] + rest.first_items(15)), 3)
}

test "any spot has a depth, which the regions agree with" (
  points: Scatter,
  x: Int,
  y: Int,
  below: u32,
) {
  spot = Spot(x, y, Int(below) + 1)
  depth = tukey.depth_at(points, spot)
  expect tukey.regions(points).count(region => region.contains_spot(spot)) == depth.count
}
