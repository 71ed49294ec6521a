import tukey { Bagplot, Distance, FenceFactor, Spot }
import ./model { plain_depth }
import ./plots { plot_of, plot_with_outliers }
import ./scatters {
  Cell, Small, on_grid, the_eleven, the_ten, with_center_on_boundary, with_segment_bag,
}

// Returns a reading's distance, whether it's an outlier, and its depth. A point gets the same
// answers as its spot.
fn screen(plot: Bagplot, spot: Spot) -> (Text, Bool, Size) {
  (distance, is_outlier, depth) =
    (plot.distance_at(spot), plot.is_outlier_at(spot), plot.depth_at(spot))
  if spot.point is some(point) {
    expect (plot.distance(point), plot.is_outlier(point), plot.depth(point))
      == (distance, is_outlier, depth)
  }

  ("{distance}", is_outlier, depth)
}

test "readings are screened against the ten" {
  plot = plot_of(the_ten())
  expect screen(plot, Spot(2, 2)) == ("0", false, 5)
  expect screen(plot, Spot(3, 2)) == ("1/2", false, 3)
  expect screen(plot, Spot(1, 4, 2)) == ("9/8", false, 1)
  expect screen(plot, Spot(8, 2)) == ("3", false, 1)
  expect screen(plot, Spot(9, 2)) == ("7/2", true, 1)
  expect screen(plot, Spot(9223372036854775807, 2)) == ("9223372036854775805/2", true, 0)
}

test "readings are screened against the eleven" {
  plot = plot_of(the_eleven())
  expect screen(plot, Spot(3, 3)) == ("7/9", false, 4)
  expect screen(plot, Spot(4, 2)) == ("35/27", false, 2)
  expect screen(plot, Spot(1, 1)) == ("infinite", true, 1)
}

test "between two points of the grid, a spot on the eleven's fence is the last that's ordinary" {
  plot = plot_of(the_eleven(), 1.5)
  expect screen(plot, Spot(4, 27, 4)) == ("3/2", false, 0)
  expect screen(plot, Spot(5, 34, 5)) == ("23/15", true, 0)
}

test "the factor that's found for the eleven is printed, read back and used on the ten" {
  first = plot_with_outliers(the_eleven(), 2)
  text = "{first.fence_factor}"
  expect first.outliers == [0, 10] and text == "2.34"

  plot = plot_of(the_ten(), FenceFactor.read(text) else panic("it was printed"))
  expect plot.outliers == [4]
  expect screen(plot, Spot(167, 50, 25)) == ("117/50", false, 1)
  expect screen(plot, Spot(7, 2)) == ("5/2", true, 1)
}

test "at the largest factor, the fence still falls between the right two points" {
  plot = plot_of(the_ten(), FenceFactor.read("92233720368547758.07") else panic("it's allowed"))
  expect plot.outliers.is_empty()
  expect screen(plot, Spot(184467440737095518, 2)) == ("92233720368547758", false, 0)
  expect screen(plot, Spot(184467440737095519, 2)) == ("184467440737095517/2", true, 0)
}

test "a reading in line with a segment can be an outlier" {
  expect screen(plot_of(with_segment_bag()), Spot(-4, 0)) == ("7/2", true, 0)
}

test "a reading can be an outlier when the bag is the hull" {
  plot = plot_of(with_center_on_boundary())
  expect screen(plot, Spot(2, 8)) == ("2", false, 0)
  expect screen(plot, Spot(8, 0)) == ("3", false, 0)
  expect screen(plot, Spot(2, -1)) == ("infinite", true, 0)
}

// The fence's side runs through (1, -5/3), which is between two points of the grid.
test "a spot that's just inside the fence isn't an outlier, and one just beyond it is" {
  plot = plot_of(the_ten())
  expect screen(plot, Spot(3, -5, 3)) == ("3", false, 0)
  expect plot.is_outlier_at(Spot(3_000_000, -5_000_001, 3_000_000))
}

test "outliers, distances, the fence and the bag all agree, and depths match the model" (
  first: Cell,
  rest: List<Cell>,
  x: Small,
  y: Small,
) {
  points = on_grid([first] + rest.first_items(20))
  factors: List<FenceFactor> = [1, 1.5, 3]
  for factor in factors {
    plot = plot_of(points, factor)
    for at, point in points { expect plot.is_outlier(point) == plot.outliers.has(at) }
    for (times, denominator) in [(1, 1), (1, 2), (3, 1), (5, 3)] {
      spot = Spot(times * x, times * y, denominator)
      (_, is_outlier, depth) = screen(plot, spot)
      distance = plot.distance_at(spot)
      expect is_outlier == (distance.compare(Distance(factor.units, 100)) > 0)
      expect is_outlier == not plot.fence.contains_spot(spot)
      expect plot.bag.contains_spot(spot) == (distance.compare(Distance(1)) <= 0)
      expect depth == plain_depth(points, times * x, times * y, denominator)
    }
  }
}
