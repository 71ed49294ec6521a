// Why each region is exactly the spots that are that deep.
//
// No cut loses a place that's deep enough. In the end, every line through two items has had its
// cut, and separation.stet shows that no shallow place survives those.

part of levels

// Whether each polygon is within its box, and no place is missing from a level that it's deep
// enough for.
spec fn are_bounds(cut: Stack, points: [Point]) -> Bool {
  opaque

  every at: Int {
    every place: Place {
      if cut.holds(at, place) {
        is_boxed(points, place, at + 1)
      } else {
        at < 0 or not is_deep(points, place, at + 1)
      }
    }
  }
}

spec fn are_boxes(cut: Stack, points: [Point]) -> Bool {
  every at in 0..cut.height() {
    every place: Place { cut.holds(at, place) == is_boxed(points, place, at + 1) }
  }
}

// Whether the half-plane includes all of the polygons that it's meant to cut.
spec fn obeys(cut: Stack, points: [Point], half: Inequality) -> Bool {
  opaque

  every at: Int {
    every place: Place {
      if at >= items_outside(points, half) and cut.holds(at, place) { half.includes(place) }
    }
  }
}

spec fn obeys_line(cut: Stack, points: [Point], half: Inequality) -> Bool {
  obeys(cut, points, half) and obeys(cut, points, half.flipped())
}

// Whether every cut that had been made before still has.
spec fn is_cut_from(cut: Stack, before: Stack, points: [Point]) -> Bool {
  every half: Inequality {
    if obeys(before, points, half) { obeys(cut, points, half) }
  }
}

spec fn is_swept_from(cut: Stack, points: [Point], sites: [Site], pivot: Point) -> Bool {
  every site in sites {
    if is_lowest_in_line(sites, pivot, site.point) {
      obeys_line(cut, points, line_through(pivot, site.point))
    }
  }
}

proof fn boxes_are_bounds(cut: Stack, points: [Point]) {
  require are_boxes(cut, points)
  require every place: Place { not is_boxed(points, place, cut.height() + 1) }
  claim are_bounds(cut, points)

  prove every at: Int {
    every place: Place {
      if is_deep(points, place, at + 1) { is_boxed(points, place, min(at, cut.height()) + 1) }
    }
  }
}

proof fn same_half_is_obeyed(cut: Stack, points: [Point], first: Inequality, second: Inequality) {
  require every place: Place { first.includes(place) == second.includes(place) }
  claim obeys(cut, points, first) == obeys(cut, points, second)

  prove every point in points { first.holds(point) == second.holds(point) } by {
    prove first.includes(point.place()) == second.includes(point.place())
  }
}

// It doesn't matter which two of a line's points it's drawn through.
proof fn same_line_is_obeyed(
  cut: Stack,
  points: [Point],
  origin: Point,
  first: Point,
  second: Point,
) {
  require first != origin, second != origin, origin.to(first).cross(origin.to(second)) == 0
  claim obeys_line(cut, points, line_through(origin, first))
    == obeys_line(cut, points, line_through(origin, second))

  (u, v) = (origin.to(first), origin.to(second))
  (u_size, v_size) = if u.x != 0 { (u.x, v.x) } else { (u.y, v.y) }
  own = line_through(origin, first)
  other = line_through(origin, second)
  prove own.c == own.a * origin.x + own.b * origin.y
    and other.c == other.a * origin.x + other.b * origin.y
  alike = if (u_size > 0) == (v_size > 0) { other } else { other.flipped() }
  multiples_are_obeyed(cut, points, own, alike, max(v_size, -v_size), max(u_size, -u_size))
  multiples_are_obeyed(
    cut,
    points,
    own.flipped(),
    alike.flipped(),
    max(v_size, -v_size),
    max(u_size, -u_size),
  )
}

proof fn multiples_are_obeyed(
  cut: Stack,
  points: [Point],
  first: Inequality,
  second: Inequality,
  m: Int,
  n: Int,
) {
  require m > 0, n > 0
  require first.a * m == second.a * n, first.b * m == second.b * n, first.c * m == second.c * n
  claim obeys(cut, points, first) == obeys(cut, points, second)

  prove every place: Place { first.includes(place) == second.includes(place) } by {
    prove first.margin(place) * m == second.margin(place) * n
  }

  same_half_is_obeyed(cut, points, first, second)
}

proof fn dividers_are_enough(
  cut: Stack,
  points: [Point],
  sites: [Site],
  pivot: Point,
  dividers: [Divider],
) {
  require every divider in dividers { obeys_line(cut, points, divider.edge.line()) }
  require every site in sites {
    if is_lowest_in_line(sites, pivot, site.point) { has_divider(dividers, pivot, site.point) }
  }

  claim is_swept_from(cut, points, sites, pivot)

  prove every site in sites {
    every divider in dividers {
      if divider.edge.from == pivot
          and site.point != pivot
          and pivot.to(divider.edge.to).cross(pivot.to(site.point)) == 0 {
        obeys_line(cut, points, line_through(pivot, site.point))
      }
    }
  } by {
    same_line_is_obeyed(cut, points, pivot, divider.edge.to, site.point)
  }
}

spec fn is_all_swept(cut: Stack, points: [Point], sites: [Site]) -> Bool {
  (every point in points {
    any site in sites { site.point == point }
  })
    and (every site in sites { points.has(site.point) })
    and every site in sites { is_swept_from(cut, points, sites, site.point) }
}

// The line through any two items was found from the lowest item on it.
proof fn every_line_is_obeyed(cut: Stack, points: [Point], sites: [Site], from: Point, to: Point) {
  require is_all_swept(cut, points, sites), points.has(from), points.has(to), from != to
  claim obeys_line(cut, points, line_through(from, to))

  in_line = points.filter(point => from.to(to).cross(from.to(point)) == 0)
  downward = Inequality { a: 0, b: -1, c: 0 }
  lowest = innermost(in_line, downward)
  prove every point in in_line { point == lowest or lowest.to(point).is_up() }

  other = if lowest == from { to } else { from }
  prove points.has(lowest) and from.to(to).cross(from.to(lowest)) == 0
  prove every point in points {
    if lowest.to(other).cross(lowest.to(point)) == 0 { in_line.has(point) }
  } by {
    staying_in_line(from, to, lowest, other, point)
  }

  prove is_lowest_in_line(sites, lowest, other)
  prove obeys_line(cut, points, line_through(lowest, other))
  if lowest != from {
    prove line_through(from, lowest) == line_through(lowest, from).flipped()
    same_line_is_obeyed(cut, points, from, to, lowest)
  }
}

proof fn staying_in_line(from: Point, to: Point, lowest: Point, other: Point, point: Point) {
  require from.to(to).cross(from.to(lowest)) == 0, lowest.to(other).cross(lowest.to(point)) == 0
  require other == if lowest == from { to } else { from }
  claim from.to(to).cross(from.to(point)) == 0

  if lowest != from {
    (u, v, w) = (from.to(to), from.to(lowest), from.to(point))
    prove v.cross(w) == 0
    prove u.cross(w) * v.x == u.cross(v) * w.x + v.cross(w) * u.x
    prove u.cross(w) * v.y == u.cross(v) * w.y + v.cross(w) * u.y
  }
}

proof fn bounds_at_level(cut: Stack, points: [Point], at: Int, place: Place) {
  require are_bounds(cut, points), at >= 0
  claim if is_deep(points, place, at + 1) { cut.holds(at, place) }
  claim if cut.holds(at, place) { is_boxed(points, place, at + 1) }
}

proof fn polygon_is_level(cut: Stack, points: [Point], sites: [Site], last: Int, place: Place) {
  require are_bounds(cut, points), is_all_swept(cut, points, sites), last >= 0
  claim cut.holds(last, place) == is_deep(points, place, last + 1)

  // No cut loses a place that's deep enough. Saying so first spares a slow search.
  bounds_at_level(cut, points, last, place)
  if cut.holds(last, place) {
    prove every from in points {
      every to in points {
        if from != to and items_outside(points, line_through(from, to)) <= last {
          line_through(from, to).includes(place)
        }
      }
    } by {
      every_line_is_obeyed(cut, points, sites, from, to)
    }

    within_lines_is_deep(points, place, last + 1)
  }
}

proof fn intersections_are_exact(regions: [Region], cut: Stack, points: [Point], sites: [Site]) {
  require are_bounds(cut, points), is_all_swept(cut, points, sites)
  require cut.has_polygons(regions.map(region => region.shape.polygon))
  require every at, region in regions { region.level == at + 1 }
  claim are_exact(regions, points) and are_nested(regions)

  prove every last in 0..regions.size + 1 {
    every place: Place { cut.holds(last, place) == is_deep(points, place, last + 1) }
  } by {
    polygon_is_level(cut, points, sites, last, place)
  }
}

pub proof fn regions_agree_with_depth(
  regions: [Region],
  depth: Depth,
  points: [Point],
  spot: Spot,
) {
  require are_exact(regions, points), depth.is_exact(points, spot)
  claim depth.count <= regions.size
  claim every region in regions { region.holds(spot) == (region.level <= depth.count) }

  depth_decides_levels(depth, points, spot, regions.size + 1)
}

proof fn any_item_makes_a_region(regions: [Region], points: [Point]) {
  require are_exact(regions, points), are_nested(regions)
  claim regions.is_empty() == points.is_empty()

  if points.size > 0 { item_is_deep(points, points[0]) }
  if regions.size > 0 { rings.corner_is_inside(regions[0].edges(), 0) }
}

pub proof fn center_is_deepest(
  center: Spot,
  points: [Point],
  own: Depth,
  spot: Spot,
  other: Depth,
) {
  require is_center(center, points), own.is_exact(points, center), other.is_exact(points, spot)
  claim other.count <= own.count

  prove every region: Region {
    if region.is_deepest(points) and region.holds(center) { other.count <= own.count }
  } by {
    depth_decides_levels(other, points, spot, region.level + 1)
  }
}

// The deepest region moves with the data, and so does its center of gravity.
pub proof fn centers_agree(
  map: Distortion,
  before: [Point],
  after: [Point],
  center: Spot,
  new_center: Spot,
) {
  require map.changes_units(), map.turns(before, after)
  require is_center(center, before), is_center(new_center, after)
  claim map.takes(center, new_center)

  prove every region: Region {
    every moved: Region {
      if region.is_deepest(before)
          and region.holds(center)
          and region.has_center(center)
          and moved.is_deepest(after)
          and moved.holds(new_center)
          and moved.has_center(new_center) {
        map.takes(center, new_center)
      }
    }
  } by {
    deepest_regions_are_alike(map, before, after, region, moved)
    prove every corners: List<Spot> {
      every new_corners: List<Spot> {
        if region.has_outline(corners)
            and balances_at(corners, center.place())
            and moved.has_outline(new_corners)
            and balances_at(new_corners, new_center.place()) {
          map.takes(center, new_center)
        }
      }
    } by {
      units.center_of_gravity_moves(
        map,
        corners,
        region.edges(),
        center.place(),
        new_corners,
        moved.edges(),
        new_center.place(),
      )
    }
  }
}

proof fn deepest_regions_are_alike(
  map: Distortion,
  before: [Point],
  after: [Point],
  region: Region,
  moved: Region,
) {
  require map.changes_units(),
    map.turns(before, after),
    region.is_deepest(before),
    moved.is_deepest(after)
  claim units.are_alike(map, region.edges(), moved.edges())

  (first, second) = (rings.corner(region.edges(), 0), rings.corner(moved.edges(), 0))

  // Neither region is empty, so each scatter has a place that's as deep as the other's deepest.
  rings.corner_is_inside(region.edges(), 0)
  rings.corner_is_inside(moved.edges(), 0)
  units.carries_both_ways(map, first)
  units.carries_both_ways(map, second)
  deep_places_move(map, before, after, first, map.forward(first), region.level)
  deep_places_move(map, before, after, units.backward(map, second), second, moved.level)
  prove not is_deep(after, map.forward(first), moved.level + 1)
  prove not is_deep(before, units.backward(map, second), region.level + 1)
  prove region.level == moved.level
  prove every from: Place {
    every to: Place {
      if map.carries(from, to) { region.includes(from) == moved.includes(to) }
    }
  } by {
    deep_places_move(map, before, after, from, to, region.level)
  }
}

// In any direction, there's a corner from which a step that way leaves the region.
internal proof fn region_is_bounded(region: Region, step: Pair) {
  require not step.is_zero()
  claim any last: Place {
    region.includes(last) and not region.includes(last.moved(step))
  }

  edges = region.edges()
  facing = Inequality { a: -step.x, b: -step.y, c: 0 }
  index = edges.find_where(edge => not wedges.heads_before(edge.line(), facing)) else edges.size
  rings.fitting_heads_between(edges, index, facing)
  at = rings.wrap(edges, index)
  (before, own) = (edges[rings.previous(edges, at)].line(), edges[at].line())
  last = rings.corner(edges, at)
  rings.corner_is_inside(edges, at)
  wedges.margin_at_tip(before, own, own)
  step_leaves_wedge(before, own, last, step)
}

proof fn step_leaves_wedge(first: Inequality, second: Inequality, tip: Place, step: Pair) {
  spec facing = Inequality { a: -step.x, b: -step.y, c: 0 }

  require not step.is_zero(), wedges.spans(first, second, facing)
  require first.margin(tip) == 0, second.margin(tip) == 0

  claim not (first.includes(tip.moved(step)) and second.includes(tip.moved(step)))

  (x, y) = (step.x, step.y)
  prove first.margin(tip.moved(step)) == first.a * x + first.b * y
  prove second.margin(tip.moved(step)) == second.a * x + second.b * y
  prove -(x * x + y * y) * wedges.turn(first, second)
    == (first.a * x + first.b * y) * wedges.turn(facing, second)
      + (second.a * x + second.b * y) * wedges.turn(first, facing)
  prove x * x + y * y > 0
  prove (x * x + y * y) * wedges.turn(first, second) > 0
  if first.a * x + first.b * y >= 0 and second.a * x + second.b * y >= 0 {
    mul_nonnegative(first.a * x + first.b * y, wedges.turn(facing, second))
    mul_nonnegative(second.a * x + second.b * y, wedges.turn(first, facing))
  }
}

internal proof fn same_place_same_region(region: Region, place: Place, other: Place) {
  require place.is_at(other)
  claim region.includes(place) == region.includes(other)

  prove every edge in region.edges() { edge.holds(place) == edge.holds(other) } by {
    wedges.same_place_same_side(edge.line(), place, other)
  }
}

internal proof fn region_has_lines(region: Region) {
  claim every line in region.lines() { line.is_half_plane() }
  claim every place: Place {
    region.includes(place) == every line in region.lines() { line.includes(place) }
  }
}

internal proof fn corners_span_region(region: Region, corners: [Spot], half: Inequality) {
  require region.has_outline(corners), half.is_half_plane()
  claim (every corner in corners { half.includes(corner.place()) }) == every place: Place {
    if region.includes(place) { half.includes(place) }
  }
}
