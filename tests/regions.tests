import big { Integer }
import tukey { Point, Spot }
import ./geometry { check_outline, encloses }
import ./model { Crossing, crossings, plain_depth }
import ./scatters {
  Cell, enlarged, huge, on_grid, random_scatter, repeated_unevenly, scatter, the_eleven, the_ten,
}
import /support/samples { circle, parabola }

fn outlines(points: [Point]) -> List<List<Spot>> {
  tukey.regions(points).map(region => region.corners())
}

fn crossing_at(spot: Spot) -> Crossing {
  Crossing {
    x: small(spot.x_numerator),
    y: small(spot.y_numerator),
    denominator: small(spot.denominator),
  }
}

fn small(number: Integer) -> Int { number.to_int() else panic("the scatter is small") }

fn check_against_model(points: [Point]) {
  regions = tukey.regions(points)
  drawn = regions.map(region => region.corners())
  for at, outline in drawn {
    expect regions[at].level == at + 1
    check_outline(outline)
    for corner in outline.map(crossing_at) {
      expect plain_depth(points, corner.x, corner.y, corner.denominator) > at
    }
  }

  for crossing in crossings(points) {
    depth = plain_depth(points, crossing.x, crossing.y, crossing.denominator)
    spot = Spot(crossing.x, crossing.y, crossing.denominator)
    expect depth <= regions.size
    for at, region in regions {
      expect region.contains_spot(spot) == (depth > at)
      expect encloses(drawn[at], spot) == (depth > at)
    }
  }
}

fn check_against_depths(points: [Point]) {
  regions = tukey.regions(points)
  depths = tukey.depths(points)
  for at, region in regions {
    expect points.map(point => region.contains(point)) == depths.map(depth => depth.count > at)
    for corner in region.corners() {
      expect tukey.depth_at(points, corner).count > at
      expect at == 0 or regions[at - 1].contains_spot(corner)
    }
  }
}

test "a square's second level is where its diagonals cross" {
  expect outlines(scatter([(0, 0), (1, 1), (1, 0), (0, 1)]))
    == [[Spot(0, 0), Spot(1, 0), Spot(1, 1), Spot(0, 1)], [Spot(1, 1, 2)]]
}

test "items in line have segments for regions" {
  (dx, dy) = each((1, 0), (0, 1), (-2, 3))
  points = List.filled_by(4, at => Point(at * dx, at * dy))
  spots = points.map(Spot.at)
  expect outlines(points) == [[spots[0], spots[3]], [spots[1], spots[2]]]
}

test "one repeated point has a level for each copy" {
  expect outlines(scatter([(2, 7), (2, 7)])) == [[Spot(2, 7)], [Spot(2, 7)]]
}

test "uneven repeats give each level an outline of its own" {
  expect outlines(the_eleven()) == [
    [Spot(0, 0), Spot(6, 0), Spot(6, 6), Spot(0, 6)],
    [Spot(6, 0), Spot(6, 6), Spot(0, 6), Spot(3, 2)],
    [Spot(24, 18, 7), Spot(6, 6), Spot(0, 6)],
    [Spot(3, 3), Spot(0, 6)],
  ]
}

test "the ten have five regions, each with its own center of gravity" {
  regions = tukey.regions(the_ten())
  expect "{regions.map(region => region.centroid())}"
    == "[(4238/141, 2), (13073/5028, 2), (25/9, 2), (2, 2), (2, 2)]"
  expect "{regions[2].corners()}" == "[(3, 1), (10/3, 2), (3, 3), (2, 2)]"
}

test "no items have no regions" { expect tukey.regions([]).is_empty() }

test "regions match the model for every subset of a 3 by 3 grid" {
  for chosen in 0..1 << 9 {
    var points = List<Point>()
    for cell in 0..9 {
      if ((chosen >> cell) & 1) == 1 { points.push(Point(cell % 3, cell / 3)) }
    }

    check_against_model(points)
  }
}

test "regions match the model on a crowded grid" (cells: List<Cell>) {
  check_against_model(on_grid(cells.first_items(12)))
}

test "regions match the model on random scatters" {
  (size, reach) = each((40, 1), (16, 2), (11, 50))
  check_against_model(random_scatter(each(1, 2, 3, 4), size, reach))
}

test "regions match the model when every item is a corner of the hull" {
  check_against_model(parabola(each(5, 8, 11)))
}

test "regions match the model when items repeat unevenly" (cells: List<Cell>, seed: u64) {
  check_against_model(repeated_unevenly(on_grid(cells.first_items(7)), seed, 4))
}

test "a larger scatter's regions are nested, and hold the items that are deep enough" {
  check_against_depths(random_scatter(5, 100, each(4, 1000, 1 << 60)))
}

test "regions that differ by an edge or two are nested, and hold the items that are deep enough" {
  distinct = each(random_scatter(6, 40, 1000), random_scatter(7, 40, 4), circle(20, 1e6))
  check_against_depths(repeated_unevenly(distinct, 8, each(2, 30)))
}

test "outlines scale up to the whole range of Int" (cells: List<Cell>) {
  points = on_grid(cells)
  scaled = outlines(points).map(
    outline => outline.map(
      corner => Spot.from_big(
        corner.x_numerator.mul_int(huge),
        corner.y_numerator.mul_int(huge),
        corner.denominator,
      )
    )
  )
  expect outlines(enlarged(points, huge)) == scaled
}
