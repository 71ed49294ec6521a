// The convex hull of some spots. Its sides needn't run through grid points, so it can't be a
// Polygon.
//
// The outline is found by wrapping: it rises from the lowest spot to the highest, and falls back.
// Of two spots that are level, the one on the left counts as lower.

part hull_sides_proof, hulls_proof

import ./exact { Pair, Place, area, headings_are_ordered, scaling_keeps_sign, sign }
import ./grid { Vector }
import ./outlines { following, parallels_turn_alike }
import ./plane { HalfPlane, Inequality, Spot }
import ./wedges { same_place_same_side }

// The definition of a convex hull: it's in each half-plane that includes all of the spots.
internal spec fn is_in_hull(spots: [Spot], place: Place) -> Bool {
  opaque

  every half: Inequality {
    if half.is_half_plane() and (every spot in spots { half.includes(spot.place()) }) {
      half.includes(place)
    }
  }
}

internal spec fn is_inside(halves: [HalfPlane], place: Place) -> Bool {
  every half in halves { half.inequality().includes(place) }
}

// Whether these are true corners of a convex shape, and are listed once each, counterclockwise from
// the leftmost of the lowest.
internal spec fn is_outline(outline: [Spot]) -> Bool {
  outline.size > 0
    and (every corner in outline { encloses(outline, corner.place()) })
    and (every corner in outline { not corner.place().is_below(outline[0].place()) })
    and every late in 0..outline.size {
      every early in 0..late { not outline[early].place().is_at(outline[late].place()) }
    }
}

// Whether the outline runs through some of the spots, and around all the others.
internal spec fn wraps(outline: [Spot], spots: [Spot]) -> Bool {
  is_outline(outline)
    and (every corner in outline { spots.has(corner) })
    and every spot in spots { encloses(outline, spot.place()) }
}

internal spec fn encloses(outline: [Spot], place: Place) -> Bool {
  opaque

  every at in 0..outline.size {
    admits(outline[at].place(), following(outline, at).place(), place)
  }
}

// Whether the place is on the left of a side, or on the side itself and not beyond either end.
spec fn admits(from: Place, to: Place, place: Place) -> Bool {
  opaque

  area(from, to, place) > 0
    or (area(from, to, place) == 0
      and not (place.is_below(from) and place.is_below(to))
      and not (from.is_below(place) and to.is_below(place)))
}

// Returns the true corners, counterclockwise from the leftmost of the lowest. It takes time in
// proportion to the number of spots times the number of corners.
internal fn corners(spots: [Spot]) -> List<Spot> {
  require spots.size > 0

  claim wraps(result, spots)

  rising = chain(spots, lowest(spots), is_rising: true)
  if rising.size == 1 {
    proof one_corner_wraps(spots, rising)
    return rising
  }

  falling = chain(spots, rising[rising.size - 1], is_rising: false)
  proof halves_wrap(spots, rising, falling)
  rising + falling[1..falling.size - 1]
}

// Returns half-planes whose intersection is the hull that has these corners.
internal fn sides(outline: [Spot]) -> List<HalfPlane> {
  proved require is_outline(outline)
  claim every place: Place { is_inside(result, place) == is_in_hull(outline, place) } by {
    inside_is_in_hull(result, outline, place)
  }

  claim every place: Place {
    if encloses(outline, place) { is_inside(result, place) }
  } by {
    enclosed_is_inside(result, outline, place)
  }

  if outline.size <= 2 {
    flat_sides(outline[0], outline[outline.size - 1])
  } else {
    polygon_sides(outline)
  }
}

fn polygon_sides(outline: [Spot]) -> List<HalfPlane> {
  proved require is_outline(outline), outline.size > 2
  claim every place: Place { is_inside(result, place) == is_left_of_all(outline, place) }

  var found = List<HalfPlane>()
  for at, corner in outline {
    invariant found.size == at
    invariant every place: Place {
      every i, side in found {
        side.inequality().includes(place)
          == (area(outline[i].place(), following(outline, i).place(), place) >= 0)
      }
    }

    next = if at + 1 == outline.size { 0 } else { at + 1 }
    proof corners_differ(outline, at, next)
    found.push(side_between(corner, outline[next]))
  }

  found
}

fn side_between(from: Spot, to: Spot) -> HalfPlane {
  proved require not from.place().is_at(to.place())
  claim every place: Place {
    result.inequality().includes(place) == (area(from.place(), to.place(), place) >= 0)
  } by {
    area_is_a_turn(from.place(), to.place(), place, true)
  }

  HalfPlane.left_of(from, from.vector_to(to))
}

// A segment is a rectangle with no width, and a single spot has no length either.
fn flat_sides(low: Spot, high: Spot) -> List<HalfPlane> {
  proved require not high.place().is_below(low.place())
  claim every place: Place {
    is_inside(result, place) == is_on_segment(low.place(), high.place(), place)
  }

  step = low.vector_to(high)
  along = if step.is_up() { step } else { Vector(1, 0) }
  across = Vector { x: along.y.neg(), y: along.x }
  prove every place: Place {
    is_on_segment(low.place(), high.place(), place)
      == (along.value().cross(low.place().to(place)) >= 0
        and across.value().cross(high.place().to(place)) >= 0
        and along.value().negated().cross(high.place().to(place)) >= 0
        and across.value().negated().cross(low.place().to(place)) >= 0)
  } by {
    flat_box_is_segment(low.place(), high.place(), along.value(), place)
  }

  [
    HalfPlane.left_of(low, along),
    HalfPlane.left_of(high, across),
    HalfPlane.left_of(high, along.negated()),
    HalfPlane.left_of(low, across.negated()),
  ]
}

fn lowest(spots: [Spot]) -> Spot {
  claim spots.has(result) and is_last(spots, result.place(), false)

  var best = spots[0]
  for done, spot in spots {
    // No spot so far is below the best one.
    invariant spots.has(best) and is_last(spots[..done], best.place(), false)

    prove every other in spots[..done + 1] {
      if spot.place().is_below(best.place()) { not other.place().is_below(spot.place()) }
    } by {
      places_are_in_order(other.place(), spot.place(), best.place())
    }

    if is_ahead(best, spot, is_rising: false) { best = spot }
  }

  best
}

// Returns the corners from one end of the hull to the other, including both.
fn chain(spots: [Spot], start: Spot, is_rising: Bool) -> List<Spot> {
  proved require spots.has(start), is_last(spots, start.place(), not is_rising)
  claim is_chain(spots, result, is_rising) and result[0] == start
  claim is_last(spots, result[result.size - 1].place(), is_rising)

  var found: List<Spot> = [start]
  while next_corner(spots, found[found.size - 1], is_rising) is some(next) {
    // Each corner so far is ahead of the last, and the side between them has no spot on its right.
    invariant is_chain(spots, found, is_rising) and found[0] == start
    decreases count_ahead(spots, found[found.size - 1].place(), is_rising)

    proof chain_grows(spots, found, next, is_rising)
    proof fewer_are_ahead(spots, found[found.size - 1].place(), next, is_rising)
    found.push(next)
  }

  found
}

// Of the spots that are ahead, returns the one that's furthest to the right, and the farthest of
// any that are in line.
fn next_corner(spots: [Spot], from: Spot, is_rising: Bool) -> Spot? {
  claim if result is some(to) {
    spots.has(to) and is_best(spots, from.place(), to.place(), is_rising)
  } else {
    is_last(spots, from.place(), is_rising)
  }

  var best: Spot? = none
  for done, spot in spots {
    invariant if best is some(to) {
      spots.has(to) and is_best(spots[..done], from.place(), to.place(), is_rising)
    } else {
      is_last(spots[..done], from.place(), is_rising)
    }

    if not is_ahead(from, spot, is_rising) { continue }
    if best is some(to) and not is_better(from, to, spot, is_rising) { continue }
    prove every other in spots[..done + 1] {
      if leads(from.place(), other.place(), is_rising) {
        not beats(from.place(), spot.place(), other.place(), is_rising)
      }
    } by {
      beating_is_an_order(
        from.place(),
        (best else spot).place(),
        spot.place(),
        other.place(),
        is_rising,
      )
    }

    best = spot
  }

  best
}

fn is_better(from: Spot, to: Spot, other: Spot, is_rising: Bool) -> Bool {
  claim result == beats(from.place(), to.place(), other.place(), is_rising)

  proof area_is_a_turn(from.place(), to.place(), other.place(), true)
  turn = from.vector_to(to).cross(from.vector_to(other)).sign()
  prove turn == sign(area(from.place(), to.place(), other.place()))
  turn < 0 or (turn == 0 and is_ahead(to, other, is_rising))
}

fn is_ahead(from: Spot, to: Spot, is_rising: Bool) -> Bool {
  claim result == leads(from.place(), to.place(), is_rising)

  if is_rising { from.vector_to(to).is_up() } else { to.vector_to(from).is_up() }
}
