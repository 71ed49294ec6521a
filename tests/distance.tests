import big { Integer }
import tukey { Bagplot, Distance, Point, Spot }
import ./plots { plot_of, scaled_bag_contains }
import ./scatters {
  Cell, Distortion, Small, distorted, enlarged, huge, larger_scatters, on_grid, the_ten,
  the_ten_sheared, with_center_on_boundary, with_one_spot_bag, with_segment_bag,
}

fn distances_of(points: [Point]) -> List<Distance> { plot_of(points).distances(points) }

// The distance is enough, and a hair less isn't. If it's infinite, not even a vast factor is.
fn check_is_least(plot: Bagplot, spot: Spot) {
  one = Integer.from_int(1)
  :finite(least) = plot.distance_at(spot) else {
    expect not scaled_bag_contains(plot, one.shl(5000), one, spot)
    return
  }

  (above, below) = (least.numerator, least.denominator)
  expect above.magnitude.gcd(below.magnitude) == one.magnitude
  expect scaled_bag_contains(plot, above, below, spot)
  if not above.is_zero() {
    expect not scaled_bag_contains(plot, above.shl(200).sub(one), below.shl(200), spot)
  }
}

test "the ten have the same distances when they're sheared" {
  expect "{distances_of(each(the_ten(), the_ten_sheared()))}"
    == "[2, 23/22, 23/22, 2, 44, 1, 23/44, 23/44, 1, 0]"
}

test "the fence factor plays no part in a distance" {
  plot = plot_of(the_ten(), 1.5)
  expect plot.distances(the_ten()) == distances_of(the_ten())
}

test "all that's off a segment's line is infinitely far" {
  plot = plot_of(with_segment_bag())
  expect plot.center == Spot(3, 0) and plot.bag.corners() == [Spot(1, 0), Spot(5, 0)]
  expect "{distances_of(with_segment_bag())}" == "[3/2, 1, 1/2, 0, 1/2, 1, 37/2, infinite]"
}

test "all but the center is infinitely far from a bag of one spot" {
  expect "{distances_of(with_one_spot_bag())}" == "[infinite, 0, 0, 0, infinite]"
}

test "all that's behind a center on the boundary is infinitely far" {
  plot = plot_of(with_center_on_boundary())
  expect plot.center == Spot(2, 0) and plot.bag.level == 1
  expect "{distances_of(with_center_on_boundary())}" == "[1, 0, 0, 1, 1, 1]"
  expect plot.distance_at(Spot(2 * 1000, -1, 1000)) == :infinite
}

test "a distance is the least factor that's enough" (
  first: Cell,
  rest: List<Cell>,
  x: Small,
  y: Small,
) {
  points = on_grid([first] + rest.first_items(15))
  plot = plot_of(points)
  for spot in points.map(Spot.at) + [Spot(x, y), Spot(x, y, 2), Spot(5 * x, 5 * y, 3)] {
    check_is_least(plot, spot)
  }

  expect plot.distance_at(plot.center) == Distance(0)
}

test "distances are exact in larger scatters, and around a very long center" {
  points = each(larger_scatters())
  plot = plot_of(points)
  for spot in points.map(Spot.at) + plot.regions[1].corners() { check_is_least(plot, spot) }
}

test "stretching, shearing and shifting change no distance" (
  first: Cell,
  rest: List<Cell>,
  distortion: Distortion,
  x: Small,
  y: Small,
) {
  points = on_grid([first] + rest)
  moved = points.map(point => distortion.apply(point))
  expect distances_of(moved) == distances_of(points)
  expect distances_of(enlarged(points, huge)) == distances_of(points)
  expect plot_of(moved).distance_at(distorted(Spot(x, y, 2), distortion))
    == plot_of(points).distance_at(Spot(x, y, 2))
}
