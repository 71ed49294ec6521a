import tukey { Bagplot, Point }
import ./plots { plot_of }
import ./scatters {
  Cell, on_grid, random_scatter, scatter, the_ten, the_ten_sheared, with_one_spot_bag,
  with_segment_bag,
}
import /support/samples { circle, rings }

fn ranking_of(points: [Point]) -> List<Size> { plot_of(points).ranking(points) }

fn check_ranking(plot: Bagplot, points: [Point]) {
  (distances, ranking) = (plot.distances(points), plot.ranking(points))
  expect distances == points.map(point => plot.distance(point))
  expect ranking.sorted() == List.filled_by(points.size, at => Size(at))
  for at in 1..ranking.size {
    (early, late) = (ranking[at - 1], ranking[at])
    order = distances[early].compare(distances[late])
    expect order > 0 or (order == 0 and early < late)
  }
}

test "the ten are ranked alike when they're sheared, and under another fence" {
  points = each(the_ten(), the_ten_sheared())
  expect ranking_of(points) == [4, 0, 3, 1, 2, 5, 8, 6, 7, 9]
  expect plot_of(points, 1.5).ranking(points) == ranking_of(points)
}

test "infinite distances come first, and tie with each other" {
  expect ranking_of(with_segment_bag()) == [7, 6, 0, 1, 5, 2, 4, 3]
  expect ranking_of(with_one_spot_bag()) == [0, 4, 1, 2, 3]
}

test "ties go to the lower index, even among the repeats of two positions" {
  expect plot_of(the_ten()).ranking(scatter([(0, 4), (0, 0), (0, 4), (9, 2), (0, 0)]))
    == [3, 0, 1, 2, 4]
}

test "distances that round to the same float are still ranked" {
  high = Int.max_value()
  expect plot_of(the_ten()).ranking(scatter([(high - 1, 2), (high, 2), (high - 2, 2)])) == [1, 0, 2]
}

test "no readings have no distances and no ranking" {
  plot = plot_of(the_ten())
  expect plot.distances([]).is_empty() and plot.ranking([]).is_empty()
}

test "a ranking lists each index once, from farthest to nearest" (first: Cell, rest: List<Cell>) {
  points = on_grid([first] + rest)
  check_ranking(plot_of(points), points)
}

test "a ranking follows the distances when the center is very long" {
  points = each(rings(42, 1e18), circle(30, 1e18) + circle(21, 6e17))
  plot = plot_of(points)
  expect plot.center.denominator.magnitude.bit_length() > 256
  check_ranking(
    plot,
    points + points.map(point => Point(point.x + 1, point.y)) + random_scatter(1, 20, 3),
  )
}
