// Why an outline's sides hold exactly the convex hull of its corners.

part of hulls

spec fn is_left_of_all(outline: [Spot], place: Place) -> Bool {
  every at in 0..outline.size {
    area(outline[at].place(), following(outline, at).place(), place) >= 0
  }
}

// Whether the place is at least as far into the half-plane as `other` is.
spec fn is_as_far_in(half: Inequality, place: Place, other: Place) -> Bool {
  opaque

  half.margin(place) * other.scale >= half.margin(other) * place.scale
}

proof fn further_in_is_an_order(half: Inequality, a: Place, b: Place, c: Place) {
  claim is_as_far_in(half, b, b) and (is_as_far_in(half, b, c) or is_as_far_in(half, c, b))
  claim if is_as_far_in(half, a, b) and is_as_far_in(half, b, c) { is_as_far_in(half, a, c) }
  claim if is_as_far_in(half, a, b) and half.includes(b) { half.includes(a) }
}

// The index of the corner that's nearest to leaving the half-plane.
spec fn outermost(outline: [Spot], half: Inequality) -> Int {
  require outline.size > 0
  claim 0 <= result < outline.size
  claim every corner in outline { is_as_far_in(half, corner.place(), outline[result].place()) }

  last = outline.size - 1
  best = if last == 0 { 0 } else { outermost(outline[..last], half) }
  prove every corner in outline {
    is_as_far_in(
      half,
      corner.place(),
      outline[
        if is_as_far_in(half, outline[last].place(), outline[best].place()) { best } else { last }
      ].place(),
    )
  } by {
    further_in_is_an_order(half, corner.place(), outline[best].place(), outline[last].place())
    further_in_is_an_order(half, corner.place(), outline[last].place(), outline[best].place())
  }

  if is_as_far_in(half, outline[last].place(), outline[best].place()) { best } else { last }
}

proof fn corner_turns_left(before: Place, corner: Place, after: Place) {
  require admits(before, corner, after), admits(corner, after, before)
  require not before.is_at(corner), not corner.is_at(after), not before.is_at(after)
  claim area(before, corner, after) > 0

  places_are_in_order(before, corner, after)
}

// A place between a corner's two sides is reached by going some way along each.
proof fn wedge_leads_inward(
  half: Inequality,
  before: Place,
  corner: Place,
  after: Place,
  place: Place,
) {
  require area(before, corner, after) > 0,
    area(before, corner, place) >= 0,
    area(corner, after, place) >= 0
  require is_as_far_in(half, before, corner), is_as_far_in(half, after, corner)
  claim is_as_far_in(half, place, corner)

  to_before = half.margin(before) * corner.scale - half.margin(corner) * before.scale
  to_after = half.margin(after) * corner.scale - half.margin(corner) * after.scale
  to_place = half.margin(place) * corner.scale - half.margin(corner) * place.scale
  prove to_place * area(before, corner, after)
    == to_before * area(corner, after, place) + to_after * area(before, corner, place)
}

proof fn corners_differ(outline: [Spot], first: Int, second: Int) {
  require is_outline(outline),
    0 <= first < outline.size,
    0 <= second < outline.size,
    first != second
  claim not outline[first].place().is_at(outline[second].place())
}

proof fn left_of_all_is_in_hull(outline: [Spot], place: Place, half: Inequality) {
  require is_outline(outline), outline.size > 2, is_left_of_all(outline, place)
  require every corner in outline { half.includes(corner.place()) }
  claim half.includes(place)

  at = outermost(outline, half)
  previous = if at == 0 { outline.size - 1 } else { at - 1 }
  next = if at + 1 == outline.size { 0 } else { at + 1 }
  (before, own, after) = (outline[previous].place(), outline[at].place(), outline[next].place())
  prove following(outline, previous) == outline[at] and following(outline, at) == outline[next]
  corners_differ(outline, previous, at)
  corner_turns_left(before, own, after)
  wedge_leads_inward(half, before, own, after, place)
  further_in_is_an_order(half, place, own, own)
}

// Whether the place is on the segment from `low` to `high`, which may be the same.
spec fn is_on_segment(low: Place, high: Place, place: Place) -> Bool {
  opaque

  area(low, high, place) == 0 and not place.is_below(low) and not high.is_below(place)
}

proof fn flat_outline_is_segment(outline: [Spot], place: Place) {
  require is_outline(outline), outline.size <= 2

  spec low = outline[0].place()
  spec high = outline[outline.size - 1].place()

  claim encloses(outline, place) == is_on_segment(low, high, place)

  prove encloses(outline, place) == (admits(low, high, place) and admits(high, low, place))
  places_are_in_order(low, high, place)
}

proof fn segment_is_in_hull(low: Place, high: Place, place: Place, half: Inequality) {
  require is_on_segment(low, high, place), half.includes(low), half.includes(high)
  claim half.includes(place)

  if place.is_at(low) {
    same_place_same_side(half, place, low)
  } else if not place.is_at(high) {
    area_has_symmetry(low, high, place)
    (first, second) = (low.to(place), place.to(high))
    parallels_turn_alike(half.boundary(), first, second)
    prove half.boundary().cross(first)
      == half.margin(place) * low.scale - half.margin(low) * place.scale
    prove half.boundary().cross(second)
      == half.margin(high) * place.scale - half.margin(place) * high.scale
  }
}

proof fn across_tells_direction(along: Pair, step: Pair) {
  require along.is_up(), along.cross(step) == 0

  spec across = Pair { x: -along.y, y: along.x }

  claim (across.cross(step) < 0) == step.is_up()
    and (across.cross(step) > 0) == step.negated().is_up()
}

proof fn flat_box_is_segment(low: Place, high: Place, along: Pair, place: Place) {
  require not high.is_below(low)
  require along == if low.to(high).is_up() { low.to(high) } else { Pair { x: 1, y: 0 } }

  spec across = Pair { x: -along.y, y: along.x }

  claim is_on_segment(low, high, place)
    == (along.cross(low.to(place)) >= 0
      and across.cross(high.to(place)) >= 0
      and along.negated().cross(high.to(place)) >= 0
      and across.negated().cross(low.to(place)) >= 0)

  (from_low, from_high) = (along.cross(low.to(place)), along.cross(high.to(place)))
  prove place.is_below(low) == low.to(place).negated().is_up()
  places_are_in_order(low, high, place)
  if low.is_below(high) {
    area_is_a_turn(low, high, place, true)
  } else {
    prove low.to(high).is_zero()
    prove high.to(place).y * low.scale == low.to(place).y * high.scale
  }

  if from_low == 0 {
    across_tells_direction(along, low.to(place))
    across_tells_direction(along, high.to(place))
  }
}

// Whether these half-planes are the outline's sides, as `sides` finds them.
spec fn are_sides(halves: [HalfPlane], outline: [Spot]) -> Bool {
  outline.size > 0 and every place: Place {
    is_inside(halves, place)
      == if outline.size <= 2 {
        is_on_segment(outline[0].place(), outline[outline.size - 1].place(), place)
      } else {
        is_left_of_all(outline, place)
      }
  }
}

proof fn enclosed_is_inside(halves: [HalfPlane], outline: [Spot], place: Place) {
  require is_outline(outline), are_sides(halves, outline), encloses(outline, place)
  claim is_inside(halves, place)

  if outline.size <= 2 { flat_outline_is_segment(outline, place) }
}

proof fn inside_is_in_hull(halves: [HalfPlane], outline: [Spot], place: Place) {
  require is_outline(outline), are_sides(halves, outline)
  claim is_inside(halves, place) == is_in_hull(outline, place)

  if is_inside(halves, place) {
    prove every half: Inequality {
      if every corner in outline { half.includes(corner.place()) } { half.includes(place) }
    } by {
      if outline.size <= 2 {
        segment_is_in_hull(outline[0].place(), outline[outline.size - 1].place(), place, half)
      } else {
        left_of_all_is_in_hull(outline, place, half)
      }
    }
  } else {
    prove every corner in outline { is_inside(halves, corner.place()) } by {
      enclosed_is_inside(halves, outline, corner.place())
    }
  }
}
