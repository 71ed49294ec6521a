// What it means for a place to be an outline's center of gravity, and why that's inside the
// outline. None of this is compiled.

import ./edges { Edge }
import ./exact { Place, area, sign }
import ./outlines { following, is_outline }
import ./plane { Inequality, Spot }
import ./ratios { Ratio, sum_is_nonnegative }
import ./rings { is_inside }

// Whether the shape, if it were laid across any line, would tip toward the side that `center` is
// on, and balance if that's on the line.
internal spec fn balances_at(corners: [Spot], center: Place) -> Bool {
  opaque

  corners.size > 0
    and every half: Inequality { sign(moment(corners, half).top) == sign(half.margin(center)) }
}

// A multiple of the shape's weight times its mean distance inside the half-plane.
internal spec fn moment(corners: [Spot], half: Inequality) -> Ratio {
  require corners.size > 0

  if corners.size > 2 { return fan_moment(corners, corners.size, half) }
  distance(corners[0].place(), half).plus(distance(corners[corners.size - 1].place(), half))
}

// Adds up the triangles that fan out from the first corner to those before index `end`.
internal spec fn fan_moment(corners: [Spot], end: Int, half: Inequality) -> Ratio {
  require end <= corners.size

  if end <= 2 { return Ratio { top: 0, bottom: 1 } }
  last =
    triangle_moment(corners[0].place(), corners[end - 2].place(), corners[end - 1].place(), half)
  fan_moment(corners, end - 1, half).plus(last)
}

// A triangle's area, times the sum of its corners' distances.
internal spec fn triangle_moment(a: Place, b: Place, c: Place, half: Inequality) -> Ratio {
  opaque

  distances = distance(a, half).plus(distance(b, half)).plus(distance(c, half))
  Ratio {
    top: area(a, b, c) * distances.top,
    bottom: a.scale * b.scale * c.scale * distances.bottom,
  }
}

internal spec fn distance(place: Place, half: Inequality) -> Ratio {
  Ratio { top: half.margin(place), bottom: place.scale }
}

// No triangle of the fan runs clockwise, so each one tips into every edge.
proof fn fan_tips_inward(corners: [Spot], edges: [Edge], end: Int, half: Inequality) {
  require is_outline(corners, edges), end <= corners.size
  require every corner in corners { half.includes(corner.place()) }
  claim fan_moment(corners, end, half).top >= 0

  if end > 2 {
    fan_tips_inward(corners, edges, end - 1, half)
    (a, b, c) = (corners[0].place(), corners[end - 2].place(), corners[end - 1].place())
    prove following(corners, end - 2) == corners[end - 1] and is_inside(edges, a)
    prove area(b, c, a) >= 0 and area(a, b, c) == area(b, c, a)
    sum_is_nonnegative(distance(a, half), distance(b, half))
    prove triangle_moment(a, b, c, half).top >= 0
  }
}

internal proof fn center_is_inside(corners: [Spot], edges: [Edge], center: Place) {
  require is_outline(corners, edges), balances_at(corners, center)
  claim is_inside(edges, center)

  prove every edge in edges { edge.holds(center) } by {
    fan_tips_inward(corners, edges, corners.size, edge.line())
    sum_is_nonnegative(
      distance(corners[0].place(), edge.line()),
      distance(corners[corners.size - 1].place(), edge.line()),
    )
  }
}
