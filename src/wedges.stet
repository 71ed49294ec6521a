// What three half-planes say about each other. A wedge is the intersection of two, the second of
// which turns left from the first. None of this is compiled.

import ./exact { Pair, Place, headings_are_ordered, sign }
import ./plane { Inequality }

// This is positive if the second boundary turns left from the first.
internal spec fn turn(first: Inequality, second: Inequality) -> Int {
  opaque

  first.a * second.b - first.b * second.a
}

// A multiple of how far the wedge's tip is inside `half`.
internal spec fn clearance(first: Inequality, second: Inequality, half: Inequality) -> Int {
  opaque

  -(first.c * turn(second, half) + second.c * turn(half, first) + half.c * turn(first, second))
}

// Whether `half` heads between the wedge's two sides.
internal spec fn spans(first: Inequality, second: Inequality, half: Inequality) -> Bool {
  turn(first, second) > 0 and turn(first, half) >= 0 and turn(half, second) >= 0
}

// Whether `half` heads between the wedge's sides and includes its tip, and so all of it.
internal spec fn implies(first: Inequality, second: Inequality, half: Inequality) -> Bool {
  spans(first, second, half) and clearance(first, second, half) >= 0
}

// Where the wedge's two boundaries meet.
internal spec fn tip(first: Inequality, second: Inequality) -> Place {
  opaque

  Place {
    x: first.c * second.b - second.c * first.b,
    y: first.a * second.c - second.a * first.c,
    scale: max(turn(first, second), 1),
  }
}

internal spec fn heads_up(half: Inequality) -> Bool {
  opaque

  half.boundary().is_up()
}

// Orders boundaries by their headings, counterclockwise from due east.
internal spec fn heads_before(first: Inequality, second: Inequality) -> Bool {
  if heads_up(first) == heads_up(second) { turn(first, second) > 0 } else { heads_up(first) }
}

// Whether a left turn from the first heading to the second reaches due east.
internal spec fn passes_east(first: Inequality, second: Inequality) -> Bool {
  not heads_up(first) and heads_up(second)
}

// The same order as `heads_before`, once each heading that's down has been reversed.
internal spec fn leans_before(first: Inequality, second: Inequality) -> Bool {
  if heads_up(first) == heads_up(second) {
    turn(first, second) > 0
  } else {
    turn(second, first) > 0
  }
}

internal proof fn swapping_reverses_turn(first: Inequality, second: Inequality) {
  about turn(first, second)
  claim turn(first, second) == -turn(second, first)
}

internal proof fn clearance_has_symmetry(a: Inequality, b: Inequality, c: Inequality) {
  claim clearance(b, c, a) == clearance(a, b, c) and clearance(c, a, b) == clearance(a, b, c)
  claim clearance(a, c, b) == -clearance(a, b, c)
}

internal proof fn margin_at_tip(first: Inequality, second: Inequality, half: Inequality) {
  require turn(first, second) > 0
  claim half.margin(tip(first, second)) == clearance(first, second, half)
  claim first.margin(tip(first, second)) == 0 and second.margin(tip(first, second)) == 0
}

// Every other fact about the headings of three lines follows from these by logic alone.
internal proof fn turns_agree(a: Inequality, b: Inequality, c: Inequality) {
  require a.is_half_plane(), b.is_half_plane(), c.is_half_plane()
  claim is_in_leaning_order(a, b, c) and is_in_leaning_order(c, b, a)
  claim is_in_leaning_order(b, c, a) and is_in_leaning_order(a, c, b)
  claim is_in_leaning_order(c, a, b) and is_in_leaning_order(b, a, c)

  // It's the same fact, for each order of the three.
  leaning_is_an_order(a, b, c)
  leaning_is_an_order(c, b, a)
  leaning_is_an_order(b, c, a)
  leaning_is_an_order(a, c, b)
  leaning_is_an_order(c, a, b)
  leaning_is_an_order(b, a, c)
}

spec fn is_in_leaning_order(a: Inequality, b: Inequality, c: Inequality) -> Bool {
  not leans_before(a, c) or leans_before(a, b) or leans_before(b, c)
}

proof fn leaning_is_an_order(a: Inequality, b: Inequality, c: Inequality) {
  require a.is_half_plane(), b.is_half_plane(), c.is_half_plane()
  claim is_in_leaning_order(a, b, c)

  headings_are_ordered(upward(a), upward(b), upward(c))
}

spec fn upward(half: Inequality) -> Pair {
  if heads_up(half) { half.boundary() } else { half.boundary().negated() }
}

// A place's margins in any two half-planes decide its margin in a third.
internal proof fn margins_add_up(
  first: Inequality,
  second: Inequality,
  half: Inequality,
  place: Place,
) {
  claim half.margin(place) * turn(first, second)
    == first.margin(place) * turn(half, second)
      + second.margin(place) * turn(first, half)
      + clearance(first, second, half) * place.scale
}

// A place's margin inside the half-plane is a sum of three terms, and none of them is negative.
internal proof fn wedge_is_inside(
  first: Inequality,
  second: Inequality,
  half: Inequality,
  place: Place,
) {
  require implies(first, second, half)
  require first.includes(place), second.includes(place)
  claim half.includes(place)

  margins_add_up(first, second, half, place)
}

// If three half-planes close a triangle and have a place in common, each includes the far corner.
internal proof fn triangle_has_its_corners(
  a: Inequality,
  b: Inequality,
  c: Inequality,
  place: Place,
) {
  require turn(a, b) >= 0, turn(b, c) >= 0, turn(c, a) >= 0
  require a.includes(place), b.includes(place), c.includes(place)
  claim clearance(a, b, c) >= 0

  margins_add_up(a, b, c, place)
}

// Walking along `side`, from its corner with `before` to its corner with `after`, goes deeper into
// a half-plane if it heads to the left of that one's boundary, and less deep if to the right.
internal proof fn walking_along(
  before: Inequality,
  side: Inequality,
  after: Inequality,
  half: Inequality,
) {
  require turn(before, side) > 0, turn(side, after) > 0, clearance(before, side, after) >= 0
  claim if turn(half, side) >= 0 and clearance(before, side, half) >= 0 {
    clearance(side, after, half) >= 0
  }

  claim if turn(side, half) >= 0 and clearance(side, after, half) >= 0 {
    clearance(before, side, half) >= 0
  }

  start = clearance(before, side, half)
  end = clearance(side, after, half)
  length = clearance(before, side, after)
  prove end * turn(before, side) == start * turn(side, after) + length * turn(half, side)
}

internal proof fn same_place_same_side(half: Inequality, place: Place, other: Place) {
  require place.is_at(other)
  claim sign(half.margin(place)) == sign(half.margin(other))

  prove half.margin(place) * other.scale == half.margin(other) * place.scale
}
