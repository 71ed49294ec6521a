// What it means for a list of corners to outline a polygon. None of this is compiled.

part listing_proof, outlines_proof

import ./edges { Edge }
import ./exact { Pair, Place, area, scaling_keeps_sign, sign }
import ./plane { Inequality, Spot }
import ./rings {
  corner, corner_is_inside, fitting_heads_between, is_convex, is_inside, is_linked, length, next,
  no_edge_heads_into_corner, previous, wrap,
}
import ./wedges {
  clearance, heads_before, margin_at_tip, margins_add_up, same_place_same_side, turn,
  wedge_is_inside,
}

// Whether the polygon is exactly the convex hull of these corners, and they're listed once each,
// counterclockwise from the leftmost of the lowest.
internal spec fn is_outline(corners: [Spot], edges: [Edge]) -> Bool {
  corners.size > 0
    and (every corner in corners { is_extreme(edges, corner.place()) })
    and is_within_hull(edges, corners)
    and is_lowest(edges, corners[0].place())
    and (every at in 0..corners.size {
      is_on_left(edges, corners[at].place(), following(corners, at).place())
    })
    and every late in 0..corners.size {
      every early in 0..late { not corners[early].place().is_at(corners[late].place()) }
    }
}

internal spec fn following(corners: [Spot], at: Int) -> Spot {
  require 0 <= at < corners.size

  corners[if at + 1 == corners.size { 0 } else { at + 1 }]
}

// Whether the place is in the polygon, but not on the way between two others that are.
internal spec fn is_extreme(edges: [Edge], place: Place) -> Bool {
  opaque

  is_inside(edges, place) and every low: Place {
    every high: Place {
      if is_inside(edges, low) and is_inside(edges, high) { not is_between(low, place, high) }
    }
  }
}

internal spec fn is_between(low: Place, middle: Place, high: Place) -> Bool {
  low.is_below(middle) and middle.is_below(high) and area(low, middle, high) == 0
}

// Whether each half-plane that includes all of the corners includes all of the polygon.
internal spec fn is_within_hull(edges: [Edge], corners: [Spot]) -> Bool {
  opaque

  every half: Inequality {
    every place: Place {
      if half.is_half_plane()
          and is_inside(edges, place)
          and (every corner in corners { half.includes(corner.place()) }) {
        half.includes(place)
      }
    }
  }
}

internal spec fn is_lowest(edges: [Edge], lowest: Place) -> Bool {
  opaque

  every place: Place {
    if is_inside(edges, place) { not place.is_below(lowest) }
  }
}

// Whether none of the polygon is to the right of the line from one place to the other.
internal spec fn is_on_left(edges: [Edge], from: Place, to: Place) -> Bool {
  opaque

  every place: Place {
    if is_inside(edges, place) { area(from, to, place) >= 0 }
  }
}

internal proof fn same_polygon_same_outline(corners: [Spot], edges: [Edge], others: [Edge]) {
  require is_outline(corners, edges)
  require every place: Place { is_inside(edges, place) == is_inside(others, place) }
  claim is_outline(corners, others)
}
