// Why clipping leaves a convex polygon.
//
// A new edge only disturbs itself and its two neighbors. Removing a neighbor leaves it that way,
// and an edge that can't be removed touches the polygon.

part of polygons

// Two places in the polygon, of which a new edge keeps one and cuts off the other.
spec data Cut { kept: Place, lost: Place }

// Whether the ring is convex apart from a new edge and its neighbors.
spec fn is_mending(edges: [Edge], added: Int, cut: Cut) -> Bool {
  opaque

  edges.size >= 3
    and 0 <= added < edges.size
    and every at in 0..edges.size { is_mending_at(edges, added, cut, at) }
}

spec fn is_mending_at(edges: [Edge], added: Int, cut: Cut, at: Int) -> Bool {
  opaque

  require 0 <= at < edges.size, 0 <= added < edges.size

  (is_linked(edges, at) or (at == next(edges, added) and is_parallel(edges, at)))
    and (touches(edges, at)
      or at == added
      or at == previous(edges, added)
      or at == next(edges, added))
    and edges[at].holds(cut.kept)
    and edges[at].holds(cut.lost) == (at != added)
}

// Whether an edge heads the same way as the one before it.
spec fn is_parallel(edges: [Edge], at: Int) -> Bool {
  require 0 <= at < edges.size

  (before, own) = (edges[previous(edges, at)].line(), edges[at].line())
  at > 0 and turn(before, own) == 0 and heads_up(before) == heads_up(own)
}

spec fn is_mended(edges: [Edge], at: Int) -> Bool {
  0 <= at < edges.size and is_linked(edges, at) and touches(edges, at)
}

spec fn is_implied(edges: [Edge], at: Int) -> Bool {
  require 0 <= at < edges.size

  implies(edges[previous(edges, at)].line(), edges[next(edges, at)].line(), edges[at].line())
}

// An edge keeps some of the polygon exactly if it keeps the corner for the opposite heading.
proof fn last_corner_decides(edges: [Edge], at: Int, edge: Edge) {
  require is_convex(edges), fits_at(edges, at, edge.line().flipped())

  spec before = edges[wrap(edges, at - 1)].line()
  spec after = edges[wrap(edges, at)].line()
  spec keeps_corner = clearance(before, after, edge.line()) >= 0

  claim is_inside(edges, corner(edges, wrap(edges, at)))
  claim edge.holds(corner(edges, wrap(edges, at))) == keeps_corner
  claim every place: Place {
    if is_inside(edges, place) and edge.holds(place) { keeps_corner }
  } by {
    triangle_has_its_corners(before, after, edge.line(), place)
  }

  fitting_heads_between(edges, at, edge.line().flipped())
  corner_is_inside(edges, wrap(edges, at))
  margin_at_tip(before, after, edge.line())
}

proof fn adding_an_edge(edges: [Edge], added: Int, edge: Edge, cut: Cut) {
  require is_convex(edges), fits_at(edges, added, edge.line())
  require not implies(
    edges[wrap(edges, added - 1)].line(),
    edges[wrap(edges, added)].line(),
    edge.line(),
  )
  require cut.lost == corner(edges, wrap(edges, added))
  require is_inside(edges, cut.kept), edge.holds(cut.kept)

  spec grown = edges[..added] + [edge] + edges[added..]

  claim is_mending(grown, added, cut)

  fitting_heads_between(edges, added, edge.line())
  corner_is_inside(edges, wrap(edges, added))
  margin_at_tip(edges[wrap(edges, added - 1)].line(), edges[wrap(edges, added)].line(), edge.line())
  prove every at in 0..grown.size { is_mending_at(grown, added, cut, at) } by {
    if at != added {
      was = if at < added { at } else { at - 1 }
      prove grown[at] == edges[was] and is_mended(edges, was)
      if at != next(grown, added) {
        prove grown[previous(grown, at)] == edges[previous(edges, was)]
        if at != previous(grown, added) { prove touches(grown, at) }
      }
    }
  }
}

// The edges on either side of a removed one are linked, and the others have the same neighbors.
proof fn removing_an_edge(edges: [Edge], gone: Int, at: Int) {
  require edges.size >= 4, 0 <= gone < edges.size, 0 <= at < edges.size - 1

  spec rest = edges.without(gone)
  spec was = if at < gone { at } else { at + 1 }

  claim rest[at] == edges[was]
  claim rest[previous(rest, at)]
    == edges[previous(edges, if was == next(edges, gone) { gone } else { was })]
  claim if was != next(edges, gone) { is_linked(rest, at) == is_linked(edges, was) }
  claim if was != next(edges, gone) and was != previous(edges, gone) {
    length(rest, at) == length(edges, was)
  }
}

proof fn removing_a_neighbor(edges: [Edge], added: Int, gone: Int, cut: Cut) {
  require is_mending(edges, added, cut), 0 <= gone < edges.size, is_implied(edges, gone)
  require gone == next(edges, added)
    or (gone == previous(edges, added) and is_mended(edges, next(edges, added)))

  spec rest = edges.without(gone)
  spec moved = if gone < added { added - 1 } else { added }

  claim is_mending(rest, moved, cut)
  claim if gone != next(edges, added) { is_mended(rest, next(rest, moved)) }

  (before, after) = (previous(edges, gone), next(edges, gone))
  prove is_mending_at(edges, added, cut, before)
  prove edges.size >= 4
  turns_agree(edges[before].line(), edges[gone].line(), edges[after].line())
  prove passes_east(edges[before].line(), edges[after].line()) == (gone == 0 or after == 0)
  prove every at in 0..rest.size { is_mending_at(rest, moved, cut, at) } by {
    removing_an_edge(edges, gone, at)
    was = if at < gone { at } else { at + 1 }
    prove is_mending_at(edges, added, cut, was)
  }
}

// An edge that isn't implied either cuts off its neighbors' corner, or closes a triangle with them.
proof fn needed_edge_is_mended(edges: [Edge], added: Int, at: Int, cut: Cut) {
  require is_mending(edges, added, cut), 0 <= at < edges.size, not is_implied(edges, at)
  require at == next(edges, added) or is_mended(edges, next(edges, added))
  claim is_mended(edges, at)

  prove is_mending_at(edges, added, cut, previous(edges, at))
  prove is_mending_at(edges, added, cut, at) and is_mending_at(edges, added, cut, next(edges, at))

  before = edges[previous(edges, at)].line()
  own = edges[at].line()
  after = edges[next(edges, at)].line()
  prove turn(own, after) > 0
  if not is_linked(edges, at) {
    // The new edge cuts off a place that this one holds, so it's the tighter of the two.
    prove turn(before, own) == 0 and not before.includes(cut.lost)
    turns_agree(before, own, after)
    margins_add_up(before, after, own, cut.lost)
    scaling_keeps_sign(own.margin(cut.lost), turn(before, after))
    scaling_keeps_sign(before.margin(cut.lost), turn(own, after))
    scaling_keeps_sign(clearance(before, after, own), cut.lost.scale)
  } else if turn(before, after) <= 0 {
    triangle_has_its_corners(before, own, after, cut.kept)
  }
}

proof fn mending_is_done(edges: [Edge], added: Int, cut: Cut) {
  require is_mending(edges, added, cut)
  require is_mended(edges, next(edges, added)), is_mended(edges, previous(edges, added))
  claim is_convex(edges)

  (before, after) = (previous(edges, added), next(edges, added))
  prove is_mending_at(edges, added, cut, added)
  prove is_mending_at(edges, added, cut, before) and is_mending_at(edges, added, cut, after)
  if is_implied(edges, added) {
    wedge_is_inside(edges[before].line(), edges[after].line(), edges[added].line(), cut.lost)
  }

  needed_edge_is_mended(edges, added, added, cut)
}
