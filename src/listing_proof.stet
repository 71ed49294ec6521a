// Why it's enough to list the start of each edge that has any length.

part of outlines

// Whether `sides` is the edges before index `seen` that have any length, and `corners` their
// starts.
internal spec fn is_listing(edges: [Edge], seen: Int, sides: [Int], corners: [Spot]) -> Bool {
  0 <= seen <= edges.size
    and sides.size == corners.size
    and (every at, side in sides {
      0 <= side < seen and length(edges, side) > 0 and starts_at(edges, side, corners[at].place())
    })
    and (every late in 0..sides.size {
      every early in 0..late { sides[early] < sides[late] }
    })
    and every side in 0..seen { length(edges, side) <= 0 or sides.has(side) }
}

proof fn short_edges_stay(edges: [Edge], from: Int, to: Int, place: Place) {
  require is_convex(edges), 0 <= from <= to <= edges.size
  require every at in from..to { length(edges, at) <= 0 }
  claim starts_at(edges, wrap(edges, from), place) == starts_at(edges, wrap(edges, to), place)
  decreases to - from

  if from < to {
    short_edge_stays(edges, from, place)
    short_edges_stay(edges, from + 1, to, place)
  }
}

// An edge starts at the next corner that's listed, or else at the first.
proof fn start_is_listed(edges: [Edge], sides: [Int], corners: [Spot], side: Int, at: Int) {
  require is_convex(edges), is_listing(edges, edges.size, sides, corners), sides.size > 0
  require 0 <= side <= edges.size, 0 <= at <= sides.size
  require at == 0 or sides[at - 1] < side, at == sides.size or side <= sides[at]
  claim starts_at(edges, wrap(edges, side), corners[if at == sides.size { 0 } else { at }].place())

  if at < sides.size {
    short_edges_stay(edges, side, sides[at], corners[at].place())
  } else {
    short_edges_stay(edges, side, edges.size, corners[0].place())
    short_edges_stay(edges, 0, sides[0], corners[0].place())
  }
}

internal proof fn listing_is_outline(edges: [Edge], sides: [Int], corners: [Spot]) {
  require is_convex(edges), is_listing(edges, edges.size, sides, corners), sides.size > 0
  claim is_outline(corners, edges)

  prove every at, corner in corners { is_extreme(edges, corner.place()) } by {
    start_is_extreme(edges, sides[at], corner.place())
  }

  prove every side in 0..edges.size {
    any corner in corners { starts_at(edges, side, corner.place()) }
  } by {
    start_is_listed(
      edges,
      sides,
      corners,
      side,
      sides.find_where(listed => listed >= side) else sides.size,
    )
  }

  starts_span_polygon(edges, corners)
  start_is_listed(edges, sides, corners, 0, 0)
  first_start_is_lowest(edges, corners[0].place())
  prove every at in 0..corners.size {
    is_on_left(edges, corners[at].place(), following(corners, at).place())
  } by {
    start_is_listed(edges, sides, corners, sides[at] + 1, at + 1)
    side_is_on_edge(edges, sides[at], corners[at].place(), following(corners, at).place())
  }

  prove every late in 0..corners.size {
    every early in 0..late { not corners[early].place().is_at(corners[late].place()) }
  } by {
    long_edges_start_apart(
      edges,
      sides[early],
      sides[late],
      corners[early].place(),
      corners[late].place(),
    )
  }
}

internal proof fn one_spot_is_outline(edges: [Edge], corners: [Spot]) {
  require is_convex(edges), every at in 0..edges.size { length(edges, at) <= 0 }
  require corners.size == 1, starts_at(edges, 0, corners[0].place())
  claim is_outline(corners, edges)

  only = corners[0].place()
  prove every at in 0..edges.size { starts_at(edges, at, only) } by {
    short_edges_stay(edges, 0, at, only)
  }

  starts_span_polygon(edges, corners)
  start_is_extreme(edges, 0, only)
  first_start_is_lowest(edges, only)
}
