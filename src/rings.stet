// What it means for a list of edges to be a convex polygon, and why each corner of one is then
// inside every edge. None of this is compiled.

import ./edges { Edge }
import ./exact { Place }
import ./plane { Inequality }
import ./wedges {
  clearance, heads_before, heads_up, margin_at_tip, passes_east, tip, turn, turns_agree,
  walking_along,
}

// The edges go once around, from due east, and each turns left and touches the polygon.
internal spec fn is_convex(edges: [Edge]) -> Bool {
  edges.size >= 3 and every at in 0..edges.size { is_linked(edges, at) and touches(edges, at) }
}

internal spec fn is_inside(edges: [Edge], place: Place) -> Bool {
  every edge in edges { edge.holds(place) }
}

internal spec fn previous(edges: [Edge], at: Int) -> Int {
  if at == 0 { edges.size - 1 } else { at - 1 }
}

internal spec fn next(edges: [Edge], at: Int) -> Int {
  if at == edges.size - 1 { 0 } else { at + 1 }
}

internal spec fn wrap(edges: [Edge], at: Int) -> Int {
  if at == -1 { edges.size - 1 } else if at == edges.size { 0 } else { at }
}

// Whether an edge turns left from the one before it, and passes due east only if it's the first.
internal spec fn is_linked(edges: [Edge], at: Int) -> Bool {
  opaque

  require 0 <= at < edges.size

  before = edges[previous(edges, at)].line()
  turn(before, edges[at].line()) > 0 and passes_east(before, edges[at].line()) == (at == 0)
}

// A multiple of an edge's length, from its corner with the one before to that with the one after.
internal spec fn length(edges: [Edge], at: Int) -> Int {
  opaque

  require 0 <= at < edges.size

  clearance(edges[previous(edges, at)].line(), edges[at].line(), edges[next(edges, at)].line())
}

internal spec fn touches(edges: [Edge], at: Int) -> Bool {
  require 0 <= at < edges.size

  length(edges, at) >= 0
}

// The corner at which an edge starts.
internal spec fn corner(edges: [Edge], at: Int) -> Place {
  require 0 <= at < edges.size

  tip(edges[previous(edges, at)].line(), edges[at].line())
}

internal proof fn headings_rise(edges: [Edge], early: Int, late: Int) {
  require is_convex(edges), 0 <= early < late < edges.size
  claim heads_before(edges[early].line(), edges[late].line())
  decreases late

  prove is_linked(edges, late)

  if early < late - 1 {
    headings_rise(edges, early, late - 1)
    turns_agree(edges[early].line(), edges[late - 1].line(), edges[late].line())
  }
}

// No other edge heads between the two that meet at a corner, or the same way as either.
internal proof fn no_edge_heads_into_corner(edges: [Edge], at: Int, other: Int) {
  require is_convex(edges), 0 <= at < edges.size, 0 <= other < edges.size
  require other != at, other != previous(edges, at)
  claim turn(edges[previous(edges, at)].line(), edges[other].line()) < 0
    or turn(edges[other].line(), edges[at].line()) < 0

  before = previous(edges, at)
  prove is_linked(edges, at)
  headings_rise(edges, min(other, at), max(other, at))
  headings_rise(edges, min(other, before), max(other, before))
  turns_agree(edges[before].line(), edges[other].line(), edges[at].line())
}

// Walking on from an edge only goes deeper into it, for half a turn.
proof fn end_is_inside(edges: [Edge], at: Int, other: Int) {
  require is_convex(edges), 0 <= at < edges.size, 0 <= other < edges.size
  require turn(edges[other].line(), edges[at].line()) >= 0
  claim clearance(edges[at].line(), edges[next(edges, at)].line(), edges[other].line()) >= 0
  decreases if at >= other { at - other } else { at - other + edges.size }

  (before, after) = (previous(edges, at), next(edges, at))
  prove is_linked(edges, at) and is_linked(edges, after) and touches(edges, at)
  if at != other {
    if before != other { no_edge_heads_into_corner(edges, at, other) }
    end_is_inside(edges, before, other)
    walking_along(edges[before].line(), edges[at].line(), edges[after].line(), edges[other].line())
  }
}

// So does walking back from it.
proof fn start_is_inside(edges: [Edge], at: Int, other: Int) {
  require is_convex(edges), 0 <= at < edges.size, 0 <= other < edges.size
  require turn(edges[at].line(), edges[other].line()) >= 0
  claim clearance(edges[previous(edges, at)].line(), edges[at].line(), edges[other].line()) >= 0
  decreases if other >= at { other - at } else { other - at + edges.size }

  (before, after) = (previous(edges, at), next(edges, at))
  prove is_linked(edges, at) and is_linked(edges, after) and touches(edges, at)
  if at != other {
    if after != other { no_edge_heads_into_corner(edges, after, other) }
    start_is_inside(edges, after, other)
    walking_along(edges[before].line(), edges[at].line(), edges[after].line(), edges[other].line())
  }
}

internal proof fn corner_is_inside(edges: [Edge], at: Int) {
  require is_convex(edges), 0 <= at < edges.size
  claim is_inside(edges, corner(edges, at))

  before = previous(edges, at)
  prove is_linked(edges, at)
  prove every other in 0..edges.size { edges[other].holds(corner(edges, at)) } by {
    margin_at_tip(edges[before].line(), edges[at].line(), edges[other].line())
    if turn(edges[other].line(), edges[before].line()) >= 0 {
      end_is_inside(edges, before, other)
    } else if turn(edges[at].line(), edges[other].line()) >= 0 {
      start_is_inside(edges, at, other)
    } else if other != at {
      no_edge_heads_into_corner(edges, at, other)
    }
  }
}

// Whether a new edge with this heading would be in order, if it were inserted at this index.
internal spec fn fits_at(edges: [Edge], at: Int, half: Inequality) -> Bool {
  0 <= at <= edges.size
    and (at == 0 or heads_before(edges[at - 1].line(), half))
    and (at == edges.size or not heads_before(edges[at].line(), half))
}

internal proof fn fitting_heads_between(edges: [Edge], at: Int, half: Inequality) {
  require is_convex(edges), half.is_half_plane(), fits_at(edges, at, half)

  spec before = edges[wrap(edges, at - 1)].line()
  spec after = edges[wrap(edges, at)].line()

  claim turn(before, after) > 0 and turn(before, half) > 0 and turn(half, after) >= 0
  claim passes_east(before, half) == (at == 0) and passes_east(half, after) == (at == edges.size)
  claim if turn(half, after) == 0 { heads_up(half) == heads_up(after) }

  prove is_linked(edges, wrap(edges, at))
  turns_agree(before, half, after)
}
