// What three half-planes say about each other. A wedge is the intersection of two, the second of
// which turns left from the first. None of this is compiled.

import ./exact { Place, scaling_keeps_sign }
import ./plane { Inequality }

// This is positive if the second boundary turns left from the first.
internal spec fn turn(first: Inequality, second: Inequality) -> Int {
  opaque

  first.a * second.b - first.b * second.a
}

// A multiple of how far the wedge's tip is inside `half`.
internal spec fn clearance(first: Inequality, second: Inequality, half: Inequality) -> Int {
  opaque

  -(first.c * turn(second, half) + second.c * turn(half, first) + half.c * turn(first, second))
}

// Whether `half` heads between the wedge's two sides.
internal spec fn spans(first: Inequality, second: Inequality, half: Inequality) -> Bool {
  turn(first, second) > 0 and turn(first, half) >= 0 and turn(half, second) >= 0
}

// A place's margins in any two half-planes decide its margin in a third.
proof fn margins_add_up(first: Inequality, second: Inequality, half: Inequality, place: Place) {
  claim half.margin(place) * turn(first, second)
    == first.margin(place) * turn(half, second)
      + second.margin(place) * turn(first, half)
      + clearance(first, second, half) * place.scale
}

// A place's margin inside the half-plane is a sum of three terms, and none of them is negative.
internal proof fn wedge_is_inside(
  first: Inequality,
  second: Inequality,
  half: Inequality,
  place: Place,
) {
  require spans(first, second, half), clearance(first, second, half) >= 0
  require first.includes(place), second.includes(place)
  claim half.includes(place)

  margins_add_up(first, second, half, place)
  mul_nonnegative(first.margin(place), turn(half, second))
  mul_nonnegative(second.margin(place), turn(first, half))
  mul_nonnegative(clearance(first, second, half), place.scale)
  scaling_keeps_sign(half.margin(place), turn(first, second))
}
