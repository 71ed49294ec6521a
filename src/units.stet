// Why a change of units moves a polygon's outline with it, corner for corner. It keeps the order of
// places and the sign of areas, and those decide which corner is first and which comes next. None
// of this is compiled.

part units_center

import ./balance { balances_at, distance, fan_moment, moment, triangle_moment }
import ./deep { beyond }
import ./edges { Edge }
import ./exact { Place, area, scaling_keeps_sign, sign }
import ./invariance { Distortion, source_has_same_margin }
import ./outlines { following, is_between, is_extreme, is_on_left, is_outline }
import ./plane { Inequality, Spot }
import ./ratios { Ratio }
import ./rings { is_inside }

// Whether the change of units turns the one polygon into the other.
internal spec fn are_alike(map: Distortion, before: [Edge], after: [Edge]) -> Bool {
  map.changes_units() and every from: Place {
    every to: Place {
      if map.carries(from, to) { is_inside(before, from) == is_inside(after, to) }
    }
  }
}

internal spec fn backward(map: Distortion, place: Place) -> Place {
  opaque

  require map.changes_units()

  Place {
    x: (map.divisor * place.x - map.shift_x * place.scale) * map.yy,
    y: (map.divisor * place.y - map.shift_y * place.scale) * map.xx,
    scale: map.xx * map.yy * place.scale,
  }
}

internal proof fn carries_both_ways(map: Distortion, place: Place) {
  require map.changes_units()
  claim map.carries(place, map.forward(place)) and map.carries(backward(map, place), place)
}

// The same place, in other terms.
spec fn magnified(place: Place, factor: Int) -> Place {
  require factor > 0

  Place { x: place.x * factor, y: place.y * factor, scale: place.scale * factor }
}

proof fn same_place_same_steps(place: Place, same: Place, other: Place) {
  require place.is_at(same)
  claim place.is_at(other) == same.is_at(other)
  claim place.is_below(other) == same.is_below(other)
    and other.is_below(place) == other.is_below(same)

  prove place.to(other).x * same.scale == same.to(other).x * place.scale
  prove place.to(other).y * same.scale == same.to(other).y * place.scale

  scaling_keeps_sign(place.to(other).y, same.scale)
}

proof fn places_are_ordered(a: Place, b: Place) {
  claim a.is_at(b) == b.is_at(a) and a.is_at(b) == (not a.is_below(b) and not b.is_below(a))
}

proof fn order_is_kept(map: Distortion, a: Place, b: Place, new_a: Place, new_b: Place) {
  require map.changes_units(), map.carries(a, new_a), map.carries(b, new_b)
  claim a.is_below(b) == new_a.is_below(new_b) and a.is_at(b) == new_a.is_at(new_b)

  (moved_a, moved_b) = (map.forward(a), map.forward(b))
  prove moved_a.to(moved_b).x == a.to(b).x * (map.xx * map.divisor)
  prove moved_a.to(moved_b).y == a.to(b).y * (map.yy * map.divisor)
  scaling_keeps_sign(a.to(b).y, map.yy * map.divisor)
  same_place_same_steps(moved_a, new_a, moved_b)
  same_place_same_steps(moved_b, new_b, new_a)
}

proof fn magnifying_scales_area(a: Place, b: Place, c: Place, l: Int, m: Int, n: Int) {
  require l > 0, m > 0, n > 0
  claim area(magnified(a, l), magnified(b, m), magnified(c, n)) == area(a, b, c) * (l * m * n)
}

proof fn area_is_scaled(
  map: Distortion,
  a: Place,
  b: Place,
  c: Place,
  new_a: Place,
  new_b: Place,
  new_c: Place,
) {
  require map.changes_units(), map.carries(a, new_a), map.carries(b, new_b), map.carries(c, new_c)

  spec shrink = (a.scale * b.scale * c.scale) * (map.divisor * map.divisor * map.divisor)
  spec grow = (new_a.scale * new_b.scale * new_c.scale) * (map.xx * map.yy * map.divisor)

  claim area(new_a, new_b, new_c) * shrink == area(a, b, c) * grow
  claim sign(area(new_a, new_b, new_c)) == sign(area(a, b, c))

  (moved_a, moved_b, moved_c) = (map.forward(a), map.forward(b), map.forward(c))
  prove area(moved_a, moved_b, moved_c) == area(a, b, c) * (map.xx * map.yy * map.divisor)
  prove magnified(moved_a, new_a.scale) == magnified(new_a, moved_a.scale)
  prove magnified(moved_b, new_b.scale) == magnified(new_b, moved_b.scale)
  prove magnified(moved_c, new_c.scale) == magnified(new_c, moved_c.scale)
  magnifying_scales_area(moved_a, moved_b, moved_c, new_a.scale, new_b.scale, new_c.scale)
  magnifying_scales_area(new_a, new_b, new_c, moved_a.scale, moved_b.scale, moved_c.scale)
  prove moved_a.scale * moved_b.scale * moved_c.scale == shrink
  prove shrink > 0 and grow > 0
}

proof fn extreme_is_kept(map: Distortion, before: [Edge], after: [Edge], from: Place, to: Place) {
  require are_alike(map, before, after), map.carries(from, to), is_extreme(after, to)
  claim is_extreme(before, from)

  prove every low: Place {
    every high: Place {
      if is_inside(before, low) and is_inside(before, high) { not is_between(low, from, high) }
    }
  } by {
    (new_low, new_high) = (map.forward(low), map.forward(high))
    prove not is_between(new_low, to, new_high)
    order_is_kept(map, low, from, new_low, to)
    area_is_scaled(map, low, from, high, new_low, to, new_high)
  }
}

// Of three places in line, one is between the others, so it can't be a corner.
proof fn next_corner_is_unique(edges: [Edge], from: Place, a: Place, b: Place) {
  require is_extreme(edges, from), is_extreme(edges, a), is_extreme(edges, b)
  require not from.is_at(a), not from.is_at(b), area(from, a, b) >= 0, area(from, b, a) >= 0
  claim a.is_at(b)

  places_are_ordered(from, a)
  prove area(from, a, b) == 0 and area(from, b, a) == 0 and area(a, from, b) == 0
  prove area(b, from, a) == 0 and area(a, b, from) == 0 and area(b, a, from) == 0
}

// Two outlines, before and after a change of units.
spec data Outlines {
  map: Distortion,
  corners: List<Spot>,
  edges: List<Edge>,
  new_corners: List<Spot>,
  new_edges: List<Edge>,
}

spec fn Outlines.are_valid(self) -> Bool {
  are_alike(@map, @edges, @new_edges)
    and is_outline(@corners, @edges)
    and is_outline(@new_corners, @new_edges)
}

proof fn first_corners_match(both: Outlines) {
  require both.are_valid()
  claim both.map.takes(both.corners[0], both.new_corners[0])

  map = both.map
  (first, new_first) = (both.corners[0].place(), both.new_corners[0].place())
  carries_both_ways(map, new_first)
  (moved, source) = (map.forward(first), backward(map, new_first))
  prove is_inside(both.new_edges, moved) and is_inside(both.edges, source)
  prove not moved.is_below(new_first) and not source.is_below(first)
  order_is_kept(map, source, first, new_first, moved)
}

proof fn next_corners_match(both: Outlines, at: Int) {
  require both.are_valid(), both.corners.size > 1, both.new_corners.size > 1
  require 0 <= at < both.corners.size, at < both.new_corners.size
  require both.map.takes(both.corners[at], both.new_corners[at])
  claim both.map.takes(following(both.corners, at), following(both.new_corners, at))

  map = both.map
  (from, new_from) = (both.corners[at].place(), both.new_corners[at].place())
  (to, new_to) = (following(both.corners, at).place(), following(both.new_corners, at).place())
  places_are_ordered(from, to)
  places_are_ordered(new_from, new_to)
  carries_both_ways(map, to)
  (moved, source) = (map.forward(to), backward(map, new_to))
  extreme_is_kept(map, both.edges, both.new_edges, source, new_to)
  prove is_inside(both.edges, to)
    and is_inside(both.edges, source)
    and is_inside(both.new_edges, moved)
  prove is_on_left(both.edges, from, to) and is_on_left(both.new_edges, new_from, new_to)
  prove area(from, to, source) >= 0 and area(new_from, new_to, moved) >= 0
  area_is_scaled(map, from, source, to, new_from, new_to, moved)
  order_is_kept(map, from, source, new_from, new_to)
  next_corner_is_unique(both.edges, from, to, source)
}

proof fn corners_match(both: Outlines, at: Int) {
  require both.are_valid(), 0 <= at < both.corners.size, at < both.new_corners.size
  claim both.map.takes(both.corners[at], both.new_corners[at])

  if at == 0 {
    first_corners_match(both)
  } else {
    corners_match(both, at - 1)
    next_corners_match(both, at - 1)
  }
}

proof fn upright_halves_meet(center: Place, place: Place) {
  require beyond(center, 1, 0).includes(place), beyond(center, -1, 0).includes(place)
  require beyond(center, 0, 1).includes(place), beyond(center, 0, -1).includes(place)
  claim center.is_at(place)
}

proof fn one_corner_is_all(corners: [Spot], edges: [Edge], place: Place) {
  require is_outline(corners, edges), corners.size == 1, is_inside(edges, place)
  claim corners[0].place().is_at(place)

  only = corners[0].place()
  prove beyond(only, 1, 0).includes(only) and beyond(only, -1, 0).includes(only)
  prove beyond(only, 0, 1).includes(only) and beyond(only, 0, -1).includes(only)
  upright_halves_meet(only, place)
}

// If one outline were longer, it would come back to its first corner before its end.
proof fn outlines_match(both: Outlines) {
  require both.are_valid()
  claim both.corners.size == both.new_corners.size
  claim every at, corner in both.corners { both.map.takes(corner, both.new_corners[at]) }

  Outlines { map, corners, edges, new_corners, new_edges } = both
  shorter = min(corners.size, new_corners.size)
  (first, new_first) = (corners[0].place(), new_corners[0].place())
  corners_match(both, 0)
  corners_match(both, shorter - 1)
  if shorter > 1 { next_corners_match(both, shorter - 1) }
  if corners.size > shorter {
    extra = corners[shorter].place()
    if shorter == 1 {
      one_corner_is_all(new_corners, new_edges, map.forward(extra))
    }

    places_are_ordered(new_first, map.forward(extra))
    order_is_kept(map, first, extra, new_first, map.forward(extra))
  } else if new_corners.size > shorter {
    extra = new_corners[shorter].place()
    carries_both_ways(map, extra)
    prove is_inside(new_edges, extra) and not new_first.is_at(extra)
    if shorter == 1 { one_corner_is_all(corners, edges, backward(map, extra)) }
  }
}
