import big { Integer }
import tukey { Distance, FenceFactor, Point, Spot }
import ./geometry { check_outline, encloses }
import ./plots { plot_of }
import ./scatters {
  Cell, Small, on_grid, random_scatter, scatter, the_ten, the_ten_swapped, with_center_on_boundary,
  with_one_spot_bag, with_segment_bag,
}
import /support/samples { rings }

fn fence_of(points: [Point], fence_factor: FenceFactor = 3) -> Text {
  "{plot_of(points, fence_factor).fence.corners()}"
}

test "the ten's fence grows with the factor" {
  expect fence_of(the_ten())
    == "[(29/4, -15/4), (8, -56/15), (8, 116/15), (29/4, 31/4), (-1, 5), (-2, 2), (-1, -1)]"
  expect fence_of(the_ten(), 1.5)
    == "[(37/8, -7/8), (5, -13/15), (5, 73/15), (37/8, 39/8), (1/2, 7/2), (0, 2), (1/2, 1/2)]"
  expect fence_of(the_ten(), 1) == "{plot_of(the_ten()).bag.corners()}"
  expect plot_of(the_ten(), 1.5).outliers == [0, 3, 4]
}

test "with x and y swapped, the corners still run counterclockwise from the lowest" {
  plot = plot_of(the_ten_swapped())
  expect "{plot.bag.corners()}"
    == "[(2, 2/3), (3, 1), (47/12, 15/4), (176/45, 4), (4/45, 4), (1/12, 15/4), (1, 1)]"
  expect "{plot.fence.corners()}"
    == "[(2, -2), (5, -1), (31/4, 29/4), (116/15, 8), (-56/15, 8), (-15/4, 29/4), (-1, -1)]"
  expect plot.outliers == [4]
}

test "a plot tells its fence factor, which can be printed or passed on" {
  expect tukey.bagplot(the_ten())?.fence_factor == 3

  factor = plot_of(the_ten(), 1.5).fence_factor
  expect factor == 1.5 and "{factor}" == "1.50"
  expect tukey.bagplot(with_segment_bag(), factor)?.fence_factor == 1.5
}

test "a fence may be a segment or one spot, or have the center on its boundary" {
  expect fence_of(with_segment_bag()) == "[(-3, 0), (9, 0)]"
  expect plot_of(with_segment_bag()).outliers == [6, 7]
  expect fence_of(with_one_spot_bag()) == "[(5, 5)]"
  expect fence_of(with_center_on_boundary()) == "[(-4, 0), (8, 0), (8, 12), (-4, 12)]"
}

test "a fence may reach beyond the range of Int" {
  high = Int.max_value()
  fence = plot_of(scatter([(-high, 0), (high, 0)])).fence
  expect "{fence.corners()}" == "[(-27670116110564327421, 0), (27670116110564327421, 0)]"

  (zero, one) = (Integer.from_int(0), Integer.from_int(1))
  end = one.mul_int(high).mul_int(3)
  expect fence.contains_spot(Spot.from_big(end, zero, one))
  expect not fence.contains_spot(Spot.from_big(end.shl(99).add(one), zero, one.shl(99)))
}

test "a fence contains just what its corners enclose" (
  first: Cell,
  rest: List<Cell>,
  x: Small,
  y: Small,
) {
  factors: List<FenceFactor> = [1, 1.37, 3]
  for factor in factors {
    plot = plot_of(on_grid([first] + rest.first_items(15)), factor)
    corners = plot.fence.corners()
    check_outline(corners)
    for corner in corners {
      expect corner == plot.center or plot.distance_at(corner) == Distance(factor.units, 100)
    }

    expect plot.fence.contains(Point(x, y)) == encloses(corners, Spot(x, y))
    for spot in corners + [Spot(x, y), Spot(x, y, 2), Spot(5 * x, 5 * y, 3)] {
      expect plot.fence.contains_spot(spot) == encloses(corners, spot)
    }
  }
}

test "a fence's corners are in lowest terms, and a hair beyond one is outside" {
  points = each(rings(30, 1e18), random_scatter(1, 30, 12), the_ten())
  plot = plot_of(points, FenceFactor.units(each(100, 101, 150, 200, 1100, Int.max_value())))
  corners = plot.fence.corners()
  for corner in corners {
    (x, y, denominator) = (corner.x_numerator, corner.y_numerator, corner.denominator)
    expect corner == Spot.from_big(x, y, denominator) and plot.fence.contains_spot(corner)
    for (dx, dy) in [(1, 0), (-1, 0), (0, 1), (0, -1)] {
      near = Spot.from_big(x.shl(9).add_int(dx), y.shl(9).add_int(dy), denominator.shl(9))
      expect plot.fence.contains_spot(near) == encloses(corners, near)
    }
  }
}
