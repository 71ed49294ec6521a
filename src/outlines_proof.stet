// Why the places where a convex polygon's edges start are its outline.

part of outlines

// Whether the place is where this edge meets the one before it.
internal spec fn starts_at(edges: [Edge], at: Int, place: Place) -> Bool {
  opaque

  0 <= at < edges.size
    and edges[previous(edges, at)].line().margin(place) == 0
    and edges[at].line().margin(place) == 0
}

proof fn margin_at_start(edges: [Edge], at: Int, start: Place, half: Inequality) {
  require is_convex(edges), 0 <= at < edges.size, starts_at(edges, at, start)

  spec before = edges[previous(edges, at)].line()

  claim sign(half.margin(start)) == sign(clearance(before, edges[at].line(), half))

  margins_add_up(before, edges[at].line(), half, start)
  scaling_keeps_sign(half.margin(start), turn(before, edges[at].line()))
  scaling_keeps_sign(clearance(before, edges[at].line(), half), start.scale)
}

// The polygon's corners are where its edges start, so they're inside it.
proof fn start_is_extreme(edges: [Edge], at: Int, start: Place) {
  require is_convex(edges), 0 <= at < edges.size, starts_at(edges, at, start)
  claim is_extreme(edges, start) and is_inside(edges, start)

  (before, own) = (edges[previous(edges, at)].line(), edges[at].line())
  prove is_linked(edges, at)
  corner_is_inside(edges, at)
  prove every edge in edges { edge.holds(start) } by {
    margin_at_start(edges, at, start, edge.line())
    margin_at_tip(before, own, edge.line())
  }

  prove every low: Place {
    every high: Place {
      if is_inside(edges, low) and is_inside(edges, high) { not is_between(low, start, high) }
    }
  } by {
    if is_between(low, start, high) {
      between_runs_along(before, low, start, high)
      between_runs_along(own, low, start, high)
      step_between_boundaries(before, own, low, start)
    }
  }
}

// A segment that's inside a half-plane can only touch its boundary midway by running along it.
proof fn between_runs_along(half: Inequality, low: Place, middle: Place, high: Place) {
  require is_between(low, middle, high),
    half.includes(low),
    half.includes(high),
    half.margin(middle) == 0
  claim half.margin(low) == 0

  (first, second) = (low.to(middle), middle.to(high))
  prove half.boundary().cross(first) == -half.margin(low) * middle.scale
  prove half.boundary().cross(second) == half.margin(high) * middle.scale
  parallels_turn_alike(half.boundary(), first, second)
}

internal proof fn parallels_turn_alike(from: Pair, first: Pair, second: Pair) {
  require first.is_up(), second.is_up(), first.cross(second) == 0
  claim sign(from.cross(first)) == sign(from.cross(second))

  (short, long) = if first.y > 0 { (first.y, second.y) } else { (first.x, second.x) }
  prove from.cross(first) * long == from.cross(second) * short
}

// The way from a place to a wedge's tip, in terms of the two boundaries' directions.
proof fn step_between_boundaries(first: Inequality, second: Inequality, place: Place, tip: Place) {
  require first.margin(tip) == 0, second.margin(tip) == 0

  spec along_first = second.margin(place) * tip.scale
  spec along_second = first.margin(place) * tip.scale

  claim place.to(tip).x * turn(first, second) == first.b * along_first - second.b * along_second
  claim place.to(tip).y * turn(first, second) == second.a * along_second - first.a * along_first
}

// The first edge starts where the headings go from down to up.
proof fn first_start_is_lowest(edges: [Edge], start: Place) {
  require is_convex(edges), starts_at(edges, 0, start)
  claim is_lowest(edges, start)

  (last, first) = (edges[edges.size - 1].line(), edges[0].line())
  prove is_linked(edges, 0)
  prove every place: Place {
    if is_inside(edges, place) { not place.is_below(start) }
  } by {
    tip_is_lowest(last, first, place, start)
  }
}

proof fn tip_is_lowest(down: Inequality, up: Inequality, place: Place, tip: Place) {
  require turn(down, up) > 0, not down.boundary().is_up(), up.boundary().is_up()
  require down.margin(tip) == 0, up.margin(tip) == 0, down.includes(place), up.includes(place)
  claim not place.is_below(tip)

  step_between_boundaries(down, up, place, tip)
}

// The side from an edge's start to the next one's has the same things on its left as the edge.
proof fn side_is_on_edge(edges: [Edge], at: Int, start: Place, end: Place) {
  require is_convex(edges), 0 <= at < edges.size
  require starts_at(edges, at, start), starts_at(edges, next(edges, at), end)
  claim is_on_left(edges, start, end)

  (own, after) = (edges[at].line(), edges[next(edges, at)].line())
  prove is_linked(edges, next(edges, at))
  start_is_extreme(edges, at, start)
  prove own.margin(start) == 0 and own.margin(end) == 0 and after.margin(end) == 0
  prove every place: Place {
    if is_inside(edges, place) { area(start, end, place) >= 0 }
  } by {
    area_from_margins(own, after, start, end, place)
    mul_nonnegative(own.margin(place) * after.margin(start), end.scale)
    scaling_keeps_sign(area(start, end, place), turn(own, after))
  }
}

proof fn area_from_margins(first: Inequality, second: Inequality, a: Place, b: Place, c: Place) {
  claim area(a, b, c) * turn(first, second) == area(
    in_margins(first, second, a),
    in_margins(first, second, b),
    in_margins(first, second, c),
  )
}

spec fn in_margins(first: Inequality, second: Inequality, place: Place) -> Place {
  Place { x: first.margin(place), y: second.margin(place), scale: place.scale }
}

// A half-plane's heading belongs at some corner, and if it includes that one, it includes the
// polygon.
proof fn starts_span_polygon(edges: [Edge], corners: [Spot]) {
  require is_convex(edges)
  require every at in 0..edges.size {
    any corner in corners { starts_at(edges, at, corner.place()) }
  }

  claim is_within_hull(edges, corners)

  prove every half: Inequality {
    every place: Place {
      if half.is_half_plane()
          and is_inside(edges, place)
          and (every corner in corners { half.includes(corner.place()) }) {
        half.includes(place)
      }
    }
  } by {
    index = edges.find_where(edge => not heads_before(edge.line(), half)) else edges.size
    fitting_heads_between(edges, index, half)
    at = wrap(edges, index)
    (before, own) = (edges[previous(edges, at)].line(), edges[at].line())
    prove any corner in corners { starts_at(edges, at, corner.place()) }
    prove every corner in corners {
      if starts_at(edges, at, corner.place()) { clearance(before, own, half) >= 0 }
    } by {
      margin_at_start(edges, at, corner.place(), half)
    }

    wedge_is_inside(before, own, half, place)
  }
}

// An edge with no length ends where it starts.
proof fn short_edge_stays(edges: [Edge], at: Int, place: Place) {
  require is_convex(edges), 0 <= at < edges.size, length(edges, at) <= 0
  claim starts_at(edges, at, place) == starts_at(edges, next(edges, at), place)

  (before, after) = (edges[previous(edges, at)].line(), edges[next(edges, at)].line())
  if starts_at(edges, at, place) { margin_at_start(edges, at, place, after) }
  if starts_at(edges, next(edges, at), place) {
    margin_at_start(edges, next(edges, at), place, before)
  }
}

// Two edges that left the same corner would both have to head into the polygon, and so the same
// way.
proof fn long_edges_start_apart(
  edges: [Edge],
  first: Int,
  second: Int,
  start: Place,
  other: Place,
) {
  require is_convex(edges), 0 <= first < second < edges.size
  require length(edges, first) > 0, length(edges, second) > 0
  require starts_at(edges, first, start), starts_at(edges, second, other)
  claim not start.is_at(other)

  if start.is_at(other) {
    before = previous(edges, second)
    same_place_same_side(edges[before].line(), start, other)
    long_edge_heads_inward(edges, first, start, before)
    long_edge_heads_inward(edges, first, start, second)
    long_edge_heads_inward(edges, second, other, first)
    no_edge_heads_into_corner(edges, second, first)
  }
}

proof fn long_edge_heads_inward(edges: [Edge], at: Int, start: Place, other: Int) {
  require is_convex(edges), 0 <= at < edges.size, 0 <= other < edges.size, length(edges, at) > 0
  require starts_at(edges, at, start), edges[other].line().margin(start) == 0
  claim turn(edges[other].line(), edges[at].line()) >= 0

  (before, own, after) =
    (edges[previous(edges, at)].line(), edges[at].line(), edges[next(edges, at)].line())
  half = edges[other].line()
  margin_at_start(edges, at, start, half)
  corner_is_inside(edges, next(edges, at))
  margin_at_tip(own, after, half)
  prove clearance(own, after, half) * turn(before, own)
    == clearance(before, own, half) * turn(own, after) + length(edges, at) * turn(half, own)
}
