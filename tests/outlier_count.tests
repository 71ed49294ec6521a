import tukey { Bagplot, FenceFactor, OutlierCount, Point }
import ./plots { plot_of, plot_with_outliers, would_hold }
import ./scatters {
  Cell, Distortion, Few, Scatter, at_extremes, on_grid, random_scatter, scatter, the_ten,
  the_ten_sheared, with_one_spot_bag, with_segment_bag,
}

// Returns the outliers and the fence factor.
fn answer(points: [Point], count: OutlierCount) -> Text {
  plot = plot_with_outliers(points, count)
  "{plot.outliers} at {plot.fence_factor}"
}

fn on_a_line(xs: [Int]) -> List<Point> { xs.map(x => Point(x, 0)) }

// Sets aside the farthest items and any that no fence holds, and searches all the factors for the
// least that holds the others.
fn plain_factor(plot: Bagplot, points: [Point], count: Int) -> FenceFactor {
  var low = 100, high = Int.max_value()
  others =
    plot.ranking(points)[min(count, points.size)..].filter(at => would_hold(plot, high, points[at]))
  while low < high {
    middle = low + (high - low) / 2
    if others.all(at => would_hold(plot, middle, points[at])) {
      high = middle
    } else {
      low = middle + 1
    }
  }

  FenceFactor.units(low)
}

fn check_every_count(points: [Point]) {
  usual = plot_of(points)
  (distances, ranking) = (usual.distances(points), usual.ranking(points))
  var earlier = List<Size>()
  for count in 0..=points.size + 1 {
    plot = plot_with_outliers(points, count)
    expect plot.fence_factor == plain_factor(usual, points, count)
    expect plot.outliers == ranking[..plot.outliers.size].sorted()
    expect earlier.all(at => plot.outliers.has(at))
    earlier = plot.outliers

    expect plot.regions.map(region => region.corners())
      == usual.regions.map(region => region.corners())
    expect plot.center == usual.center and plot.bag.corners() == usual.bag.corners()
    expect plot.distances(points) == distances

    by_factor = plot_of(points, plot.fence_factor)
    expect plot.outliers == by_factor.outliers
    expect plot.fence.corners() == by_factor.fence.corners()
    expect plot.loop().corners() == by_factor.loop().corners()
  }
}

test "asked for one outlier, the ten have a fence and screening that go by a factor of 2" {
  expect answer(the_ten(), 1) == "[4] at 2.00"

  plot = plot_with_outliers(the_ten(), 1)
  expect "{plot.fence.corners()}"
    == "[(11/2, -11/6), (6, -82/45), (6, 262/45), (11/2, 35/6), (0, 4), (-2/3, 2), (0, 0)]"
  expect not plot.is_outlier(Point(6, 2)) and plot.is_outlier(Point(7, 2))
}

test "asked for three, the ten give the same ones when they're sheared" {
  expect answer(each(the_ten(), the_ten_sheared()), 3) == "[0, 3, 4] at 1.05"
  expect "{plot_with_outliers(the_ten(), 3).loop().corners()}"
    == "[(4, 0), (4, 4), (1, 3), (2/3, 2), (1, 1)]"
}

test "asked for none, the ten have a loop around them all" {
  expect answer(the_ten(), 0) == "[] at 44.00"
  expect "{plot_with_outliers(the_ten(), 0).loop().corners()}"
    == "[(0, 0), (4, 0), (90, 2), (4, 4), (0, 4)]"
}

test "the factor is rounded up to one that a caller could have given" {
  points = on_a_line([-4, -3, 0, 3, 30])
  expect answer(points, 1) == "[4] at 1.34"

  plot = plot_with_outliers(points, 1)
  expect "{plot.distances(points)}" == "[4/3, 1, 0, 1, 10]"
  expect "{plot.fence.corners()}" == "[(-201/50, 0), (201/50, 0)]"
}

test "an item that's infinitely far counts toward the number" {
  expect answer(with_segment_bag(), 2) == "[6, 7] at 1.50"
  expect "{plot_with_outliers(with_segment_bag(), 2).fence.corners()}" == "[(0, 0), (6, 0)]"
}

test "no items have no plot, whatever the number" {
  expect tukey.bagplot_with_outliers([], each(0, 2)) is none
}

test "duplicates count separately" {
  expect answer(on_a_line([-4, -3, -1, 0, 0, 1, 3, 30, 30]), 2) == "[7, 8] at 4.00"
}

test "items that no factor can separate stay within the fence together" {
  expect answer(the_ten(), 2) == "[4] at 2.00"
  expect answer(on_a_line([-4, -3, -1, 0, 0, 1, 3, 30, 30]), 1) == "[] at 10.00"
  expect answer(on_a_line([-2001, -1000, 0, 1000, 2010]), 1) == "[] at 2.01"
  expect answer(on_a_line([-2001, -1000, 0, 1000, 2011]), 1) == "[4] at 2.01"
}

test "no number makes an outlier of an item in the bag" {
  expect answer(the_ten(), each(5, 6, 10, 11, Int.max_value())) == "[0, 1, 2, 3, 4] at 1.00"
  expect answer(scatter([(7, 7)]), each(0, 1, 2)) == "[] at 1.00"
}

test "an item that's infinitely far is an outlier even if that makes too many" {
  expect answer(with_segment_bag(), each(0, 1)) == "[7] at 18.50"
  expect answer(with_one_spot_bag(), each(0, 1, 2)) == "[0, 4] at 1.00"
}

test "an item that's too far for the largest factor is an outlier even if that makes too many" {
  reach = Int.max_value() / 100
  expect answer(on_a_line([-5, -1, 0, 1, reach]), 0) == "[] at 92233720368547758.00"
  expect answer(on_a_line([-5, -1, 0, 1, reach + 1]), 0) == "[4] at 5.00"

  at_the_limit = on_a_line([Int.min_value(), -100, 0, 100, Int.max_value()])
  expect answer(at_the_limit, 0) == "[0] at 92233720368547758.07"
  check_every_count(at_the_limit)
}

test "a few wild items are found one at a time" {
  points = random_scatter(1, 60, 100) + random_scatter(4, 5, 1_000_000)
  count = each(0..6)
  expect plot_with_outliers(points, count).outliers
    == plot_of(points).ranking(points)[..count].sorted()
}

test "every number matches the model on a crowded grid" (first: Cell, rest: Few) {
  check_every_count(on_grid([first] + rest))
}

test "every number matches the model at the very ends of Int" (first: Cell, rest: Few) {
  check_every_count(at_extremes([first] + rest))
}

test "every number matches the model, whatever the items are" (points: Scatter) {
  check_every_count(points)
}

test "the outliers and the factor that's found don't depend on the axes" (
  first: Cell,
  rest: Few,
  distortion: Distortion,
) {
  points = on_grid([first] + rest)
  moved = points.map(point => distortion.apply(point))
  for count in 0..=points.size / 2 { expect answer(moved, count) == answer(points, count) }
}
