import tukey { FenceFactor, Point, Spot }
import ./model { plain_depth }
import ./plots { plot_of, would_hold }
import ./scatters { Cell, Distortion, enlarged, huge, on_grid, random_scatter, scatter, the_eleven }

// The model takes cubic time.
type Crowd = List<Cell> where it.size <= 50

// A square of side 200 with two items at each corner, and then one item `reach` away on either
// side.
fn square_with_strays(reach: Int) -> List<Point> {
  square = scatter([(-100, -100), (100, -100), (100, 100), (-100, 100)])
  square + square + scatter([(-reach, 0), (reach, 0)])
}

fn check_against_model(points: [Point], fence_factor: FenceFactor) {
  plot = plot_of(points, fence_factor)
  depths = points.map(point => plain_depth(points, point.x, point.y))
  expect plot.bag.level == depths.sorted()[points.size / 2]
  expect plot.center == tukey.center(points)

  var outliers = List<Size>()
  for at, point in points {
    expect plot.bag.contains(point) == (depths[at] >= plot.bag.level)
    if not would_hold(plot, fence_factor.units, point) { outliers.push(at) }
  }

  expect plot.outliers == outliers
}

test "no items have no bagplot" { expect tukey.bagplot([]) is none }

test "the eleven's outliers are the two items that aren't repeated" {
  plot = plot_of(the_eleven())
  expect plot.center == Spot(3, 9, 2) and plot.bag.level == 3 and plot.outliers == [0, 10]
  expect "{plot.fence.corners()}" == "[(51/7, -9/7), (15, 9), (-3, 9)]"
  expect "{plot.loop().corners()}" == "[(6, 0), (6, 6), (0, 6)]"
  expect plot.ranking(the_eleven()) == [0, 10, 1, 2, 3, 4, 5, 6, 7, 8, 9]
}

test "an item on the fence isn't an outlier, but one just beyond it is" {
  expect tukey.bagplot(square_with_strays(300))?.outliers == []
  expect tukey.bagplot(square_with_strays(301))?.outliers == [8, 9]
}

test "the caller can move the fence" {
  expect plot_of(square_with_strays(258), 2.58).outliers == []
  expect plot_of(square_with_strays(259), 2.58).outliers == [8, 9]
}

test "when most items are at one point, all the others are outliers" {
  plot = plot_of(scatter([(5, 5), (6, 5), (5, 5), (5, 4), (5, 5)]))
  expect plot.bag.corners() == [Spot(5, 5)]
  expect plot.outliers == [1, 3]
}

test "on a line, the fence has two ends" {
  (dx, dy) = each((1, 0), (0, 1), (3, -2))
  plot = plot_of([-7, -6, -2, -1, 0, 1, 2, 6, 7].map(step => Point(step * dx, step * dy)))
  expect plot.bag.level == 3
  expect plot.outliers == [0, 8]
}

test "the bag and the outliers match the model on a crowded grid" (first: Cell, rest: Crowd) {
  factors: List<FenceFactor> = [1, 1.5, 3]
  for factor in factors { check_against_model(on_grid([first] + rest), factor) }
}

test "a few wild items are all found" {
  points = random_scatter(each(1, 2, 3), 60, 100) + random_scatter(4, 5, 1_000_000)
  expect plot_of(points).outliers == [60, 61, 62, 63, 64]
  check_against_model(points, 1.25)
}

test "the bag's level and the outliers don't depend on the axes" (
  first: Cell,
  rest: List<Cell>,
  distortion: Distortion,
) {
  points = on_grid([first] + rest)
  plot = plot_of(points, 1.5)
  for moved in [points.map(point => distortion.apply(point)), enlarged(points, huge)] {
    other = plot_of(moved, 1.5)
    expect (other.bag.level, other.outliers) == (plot.bag.level, plot.outliers)
  }
}
