// The ways to lose a wild item that the README warns of, and the signs that it gives for each.

import tukey { Bagplot, Point }
import ./plots { plot_of, plot_with_outliers }
import ./scatters { Cell, on_grid, repeated, repeated_unevenly, scatter }
import /support/samples { grid }

fn the_hundred() -> List<Point> { grid(100) }

fn with_stuck(readings: Size) -> List<Point> {
  the_hundred() + List.filled(readings, Point(9999, 9999))
}

fn has_infinite_outlier(plot: Bagplot, points: [Point]) -> Bool {
  plot.outliers.any(at => plot.distance(points[at]) is :infinite)
}

fn has_hull_for_bag(plot: Bagplot) -> Bool { plot.bag.corners() == plot.regions[0].corners() }

test "a wild value that's repeated as many times as the bag's level is in the bag" {
  expect plot_of(with_stuck(12)).outliers == List.filled_by(12, at => Size(100 + at))

  plot = plot_of(with_stuck(13))
  expect plot.bag.level == 13 and plot.outliers.is_empty()
  expect plot_of(the_hundred()).is_outlier(Point(9999, 9999))
}

test "with the center on the bag's boundary, ordinary items use up the number" {
  points = the_hundred() + List.filled(60, Point(0, 0)) + [Point(900, 900)]
  (by_factor, by_number) = (plot_of(points), plot_with_outliers(points, 1))
  expect by_factor.outliers.size == 51 and by_factor.outliers.last() == 160
  expect by_number.outliers == by_factor.outliers[..50] and by_number.fence_factor == 154.69
  expect has_infinite_outlier(by_number, points)
}

test "with a flat bag, a little jitter uses up the number" {
  points = List.filled_by(20, x => Point(x, 20)) + [Point(3, 21), Point(9000, 20)]
  plot = plot_with_outliers(points, 1)
  expect plot.outliers == [20] and has_infinite_outlier(plot, points)
  expect plot_of(points).outliers == [20, 21]
}

test "a tie among wild items gives no outliers and a huge factor" {
  (three, four) = (plot_with_outliers(with_stuck(4), 3), plot_with_outliers(with_stuck(4), 4))
  expect three.outliers.is_empty() and three.fence_factor == 3331.5
  expect four.outliers == [100, 101, 102, 103] and four.fence_factor == 1.8
}

test "no number finds a wild item when the bag is the hull, whatever its level" {
  times = each(1, 2)
  six = scatter([(0, 0), (4, 0), (4, 4), (0, 4), (2, 2), (9000, 2)])
  plot = plot_with_outliers(repeated(six, times), times)
  expect plot.outliers.is_empty() and plot.fence_factor == 1
  expect has_hull_for_bag(plot) and plot.bag.level == times
}

test "the signs of a repeated value and of a bag that's the hull are always right" (
  first: Cell,
  rest: List<Cell>,
  seed: u64,
) {
  points = repeated_unevenly(on_grid([first] + rest.first_items(12)), seed, 3)
  plot = plot_with_outliers(points, points.size)
  expect has_hull_for_bag(plot) == plot.outliers.is_empty()
  for point in points {
    expect points.count(other => other == point) < plot.bag.level or plot.bag.contains(point)
  }
}
