// Convex polygons that are cut down by one half-plane at a time.

part polygons_proof

import ./edges { Corner, Edge }
import ./exact { Place, scaling_keeps_sign }
import ./grid { Point }
import ./outlines { is_listing, is_outline, listing_is_outline, one_spot_is_outline, starts_at }
import ./plane { Inequality, Spot }
import ./rings {
  corner, corner_is_inside, fits_at, fitting_heads_between, is_convex, is_inside, is_linked, length,
  next, previous, touches, wrap,
}
import ./wedges {
  clearance, heads_up, implies, margin_at_tip, margins_add_up, passes_east,
  triangle_has_its_corners, turn, turns_agree, wedge_is_inside,
}

// The spots that are inside every edge. It's never empty, but it may be just a segment or one spot.
//
// The edges are in order of heading, each turns left from the one before, and each touches the
// polygon. An edge may touch it at only one spot, as those that close off a segment's ends do.
internal type Polygon { internal readonly edges: List<Edge> }
  claim is_convex(@edges)

internal spec fn Polygon.holds(self, place: Place) -> Bool { is_inside(@edges, place) }

// Returns the upright rectangle with these corners.
internal fn Polygon.box(low: Point, high: Point) -> Polygon {
  require low.x <= high.x, low.y <= high.y

  claim every place: Place {
    result.holds(place)
      == (low.x * place.scale <= place.x <= high.x * place.scale
        and low.y * place.scale <= place.y <= high.y * place.scale)
  }

  edges: List<Edge> = [
    Edge(Point(0, low.y), Point(1, low.y)),
    Edge(Point(high.x, 0), Point(high.x, 1)),
    Edge(Point(1, high.y), Point(0, high.y)),
    Edge(Point(low.x, 1), Point(low.x, 0)),
  ]

  // These are the four sides as inequalities.
  prove edges[0].line() == Inequality { a: 0, b: 1, c: low.y }
  prove edges[1].line() == Inequality { a: -1, b: 0, c: -high.x }
  prove edges[2].line() == Inequality { a: 0, b: -1, c: -high.y }
  prove edges[3].line() == Inequality { a: 1, b: 0, c: low.x }
  Polygon { edges }
}

internal fn Polygon.contains(self, point: Point) -> Bool {
  claim result == @holds(point.place())

  @edges.all(edge => edge.contains(point))
}

internal fn Polygon.contains_spot(self, spot: Spot) -> Bool {
  claim result == @holds(spot.place())

  @edges.all(edge => edge.contains_spot(spot))
}

// Whether `edge` would cut off nothing.
internal fn Polygon.is_within(self, edge: Edge) -> Bool {
  claim every place: Place {
    if result and @holds(place) { edge.holds(place) }
  }

  cuts_nothing(@edges, place_for(@edges, edge), edge)
}

// Cuts off all that's outside `edge`. If that would leave nothing, it returns false instead.
internal fn Polygon.clip(edit self, edge: Edge) -> Bool {
  claim if result {
    every place: Place {
      @holds(place) == ((old self).holds(place) and edge.holds(place))
    }
  }

  claim if not result {
    every place: Place { not ((old self).holds(place) and edge.holds(place)) }
  }

  // The corner at which an edge's heading belongs is the first that it would cut off, and the
  // corner for the opposite heading is the last.
  at = place_for(@edges, edge)
  if cuts_nothing(@edges, at, edge) { return true }

  opposite = place_for(@edges, edge.reversed())
  proof last_corner_decides(@edges, opposite, edge)
  if not corner_before(@edges, opposite).is_inside(edge) { return false }

  spec cut = Cut {
    kept: corner(@edges, wrap(@edges, opposite)),
    lost: corner(@edges, wrap(@edges, at)),
  }

  proof adding_an_edge(@edges, at, edge, cut)
  @edges.insert(at, edge)
  remove_needless_around(edit @edges, at, proof_only(cut))
  true
}

// Cuts off all that's outside any of `others`. If that would leave nothing, it stops and returns
// false.
internal fn Polygon.intersect(edit self, others: [Edge]) -> Bool {
  claim if result {
    every place: Place {
      @holds(place) == ((old self).holds(place) and is_inside(others, place))
    }
  }

  claim if not result {
    every place: Place { not ((old self).holds(place) and is_inside(others, place)) }
  }

  for edge in others {
    if not @clip(edge) { return false }
  }

  true
}

// Returns the distinct corners, counterclockwise from the leftmost of the lowest.
internal fn Polygon.corners(self) -> List<Spot> {
  claim is_outline(result, @edges)

  var corners = List<Spot>()
  spec var sides = List<Int>()
  for at in 0..@edges.size {
    invariant is_listing(@edges, at, sides, corners)

    if has_length(@edges, at) {
      corners.push(start_of(@edges, at))
      spec sides = sides + [at]
    }
  }

  if corners.is_empty() {
    corners.push(start_of(@edges, 0))
    proof one_spot_is_outline(@edges, corners)
  } else {
    proof listing_is_outline(@edges, sides, corners)
  }

  corners
}

fn start_of(edges: [Edge], at: Int) -> Spot {
  proved require is_convex(edges), 0 <= at < edges.size
  claim starts_at(edges, at, result.place())

  corner_before(edges, at).spot()
}

// An edge that touches the polygon at only one spot starts on the next edge's line.
fn has_length(edges: [Edge], at: Int) -> Bool {
  proved require 0 <= at < edges.size
  claim result == (length(edges, at) > 0)

  not corner_before(edges, at).is_inside(edges[wrapped(edges, at + 1)].reversed())
}

fn place_for(edges: [Edge], edge: Edge) -> Int {
  claim fits_at(edges, result, edge.line())

  edges.partition_point(other => other.heads_before(edge))
}

// `at` is the place for the edge's heading, so only the corner there has to be tested.
fn cuts_nothing(edges: [Edge], at: Int, edge: Edge) -> Bool {
  proved require is_convex(edges), fits_at(edges, at, edge.line())

  spec before = edges[wrap(edges, at - 1)].line()
  spec after = edges[wrap(edges, at)].line()

  claim result == implies(before, after, edge.line())
  claim every place: Place {
    if result and is_inside(edges, place) { edge.holds(place) }
  } by {
    wedge_is_inside(before, after, edge.line(), place)
  }

  proof fitting_heads_between(edges, at, edge.line())
  corner_before(edges, at).is_inside(edge)
}

// Removes the neighbors of a new edge, on both sides, for as long as it has cut them off.
fn remove_needless_around(edit edges: List<Edge>, added: Int, cut: ProofOnly<Cut>) {
  proved require is_mending(edges, added, cut)
  claim is_convex(edges)
  claim every place: Place { is_inside(edges, place) == is_inside(old edges, place) }

  var at = added
  for pass, step in [1, -1] {
    invariant is_mending(edges, at, cut)
    invariant if pass > 0 { is_mended(edges, next(edges, at)) }
    invariant if pass > 1 { is_mended(edges, previous(edges, at)) }

    while is_needless(edges, wrapped(edges, at + step)) {
      neighbor = wrapped(edges, at + step)
      proof removing_a_neighbor(edges, at, neighbor, cut)
      _ = edges.remove(neighbor)
      if neighbor < at { at -= 1 }
    }

    proof needed_edge_is_mended(edges, at, wrap(edges, at + step), cut)
  }

  proof mending_is_done(edges, at, cut)
}

fn is_needless(edges: [Edge], at: Int) -> Bool {
  proved require 0 <= at < edges.size, edges.size >= 3
  claim result == is_implied(edges, at)
  claim if result {
    every place: Place {
      is_inside(edges, place) == is_inside(edges.without(at), place)
    }
  }

  Corner { first: edges[wrapped(edges, at - 1)], second: edges[wrapped(edges, at + 1)] }.implies(
    edges[at]
  )
}

fn corner_before(edges: [Edge], at: Int) -> Corner {
  Corner { first: edges[wrapped(edges, at - 1)], second: edges[wrapped(edges, at)] }
}

// The edges form a ring, so one step past either end of the list is the other end.
fn wrapped(edges: [Edge], at: Int) -> Int {
  if at == -1 { edges.size - 1 } else if at == edges.size { 0 } else { at }
}
