// Why a place is deep if it's in the box and in the half-planes whose boundaries run through two
// items. None of this is compiled.
//
// Suppose that some half-plane around the place held too few items, and call the rest far. Take the
// far item that's nearest to its boundary. Either one of the two sides of the far items' hull that
// meet there cuts the place off, or they're all in line with the place, and the box does.

import ./deep { beyond, is_boxed, is_deep }
import ./edges { line_through }
import ./exact { Pair, Place, headings_are_ordered, sign }
import ./grid { Point }
import ./plane { Inequality }
import ./sites { items_in, items_outside }

// Whether the place is on the inner side of each line through two items that leaves out too few.
internal spec fn is_within_lines(points: [Point], place: Place, level: Int) -> Bool {
  opaque

  every from in points {
    every to in points {
      if from != to and items_outside(points, line_through(from, to)) < level {
        line_through(from, to).includes(place)
      }
    }
  }
}

internal proof fn within_lines_is_deep(points: [Point], place: Place, level: Int) {
  require is_boxed(points, place, level), is_within_lines(points, place, level)
  claim is_deep(points, place, level)

  prove every half: Inequality {
    if half.is_half_plane() and half.includes(place) { items_in(points, half) >= level }
  } by {
    if items_in(points, half) < level { too_few_is_impossible(points, place, level, half) }
  }
}

proof fn too_few_is_impossible(points: [Point], place: Place, level: Int, half: Inequality) {
  require is_boxed(points, place, level), is_within_lines(points, place, level)
  require half.is_half_plane(), half.includes(place)
  claim items_in(points, half) >= level

  if items_in(points, half) < level {
    far = points.filter(point => not half.holds(point))
    nearest = innermost(far, half)

    // Seen from the nearest far item, the others and the way on from the place all point up.
    place_is_behind(half, place, nearest)
    others = far.filter(point => point != nearest)
    prove every point in points { half.holds(point) or point == nearest or others.has(point) }
    if others.size > 0 {
      hull_side_holds_place(points, place, level, half, nearest, others, true)
      hull_side_holds_place(points, place, level, half, nearest, others, false)
    }

    (x, y) = if from_place(place, nearest).x != 0 {
      (-sign(from_place(place, nearest).x), 0)
    } else {
      (0, -sign(from_place(place, nearest).y))
    }

    side = beyond(place, x, y)
    prove items_in(points, side) >= level
    prove every point in points {
      if not half.holds(point) { not side.holds(point) }
    } by {
      prove point == nearest or others.has(point)
      prove seen(half, nearest.to(point)).y >= 0
      seen_keeps_turns(half, from_place(place, nearest), nearest.to(point))
      far_item_in_line(half, place, nearest, point)
    }

    // So this upright half-plane holds too few items, which the box rules out.
    prove items_in(points, side) <= items_in(points, half)
  }
}

// The vector, turned so that up is straight out of the half-plane.
internal spec fn seen(half: Inequality, vector: Pair) -> Pair {
  opaque

  Pair { x: half.a * vector.y - half.b * vector.x, y: -half.a * vector.x - half.b * vector.y }
}

proof fn seen_keeps_turns(half: Inequality, first: Pair, second: Pair) {
  require half.is_half_plane()
  claim seen(half, first).precedes(seen(half, second)) == (first.cross(second) > 0)
  claim seen(half, second).precedes(seen(half, first)) == (first.cross(second) < 0)

  scale = half.a * half.a + half.b * half.b
  prove seen(half, first).cross(seen(half, second)) == first.cross(second) * scale
}

// The point that's furthest into the half-plane, and the first along its boundary if there's a tie.
internal spec fn innermost(points: [Point], half: Inequality) -> Point {
  require points.size > 0, half.is_half_plane()
  claim points.has(result)
  claim every point in points { point == result or seen(half, result.to(point)).is_up() }

  last = points[points.size - 1]
  if points.size == 1 { return last }
  best = innermost(points[..points.size - 1], half)
  prove every point in points {
    seen(half, last.to(point)) == seen(half, last.to(best)).plus(seen(half, best.to(point)))
  }

  prove seen(half, best.to(last)) == seen(half, last.to(best)).negated()
  seen_is_zero(half, last.to(best))
  if seen(half, last.to(best)).is_up() { last } else { best }
}

proof fn seen_is_zero(half: Inequality, vector: Pair) {
  require half.is_half_plane()
  claim seen(half, vector).is_zero() == vector.is_zero()
}

// A multiple of the vector from the place to the point.
spec fn from_place(place: Place, point: Point) -> Pair {
  Pair { x: point.x * place.scale - place.x, y: point.y * place.scale - place.y }
}

proof fn place_is_behind(half: Inequality, place: Place, far: Point) {
  require half.includes(place), not half.holds(far)
  claim seen(half, from_place(place, far)).y > 0 and not from_place(place, far).is_zero()

  gap = half.c - half.a * far.x - half.b * far.y
  prove seen(half, from_place(place, far)).y == gap * place.scale + half.margin(place)
}

spec fn is_further(first: Pair, second: Pair, is_left: Bool) -> Bool {
  if is_left { second.precedes(first) } else { first.precedes(second) }
}

// The point that's furthest to the left or the right, as seen from `origin`.
spec fn outermost(points: [Point], half: Inequality, origin: Point, is_left: Bool) -> Point {
  require points.size > 0, every point in points { seen(half, origin.to(point)).is_up() }
  claim points.has(result)
  claim every point in points {
    not is_further(seen(half, origin.to(point)), seen(half, origin.to(result)), is_left)
  }

  last = points[points.size - 1]
  if points.size == 1 { return last }
  best = outermost(points[..points.size - 1], half, origin, is_left)
  prove every point in points {
    if is_further(seen(half, origin.to(point)), seen(half, origin.to(last)), is_left) {
      is_further(seen(half, origin.to(point)), seen(half, origin.to(best)), is_left)
        or is_further(seen(half, origin.to(best)), seen(half, origin.to(last)), is_left)
    }
  } by {
    further_is_an_order(
      seen(half, origin.to(point)),
      seen(half, origin.to(best)),
      seen(half, origin.to(last)),
      is_left,
    )
  }

  if is_further(seen(half, origin.to(best)), seen(half, origin.to(last)), is_left) {
    best
  } else {
    last
  }
}

proof fn further_is_an_order(a: Pair, b: Pair, c: Pair, is_left: Bool) {
  require a.is_up(), b.is_up(), c.is_up()
  claim if is_further(a, c, is_left) { is_further(a, b, is_left) or is_further(b, c, is_left) }

  headings_are_ordered(a, b, c)
}

// A side of the far items' hull leaves out only items that are in `half`, so it includes the place.
proof fn hull_side_holds_place(
  points: [Point],
  place: Place,
  level: Int,
  half: Inequality,
  nearest: Point,
  others: [Point],
  is_left: Bool,
) {
  require is_within_lines(points, place, level),
    half.is_half_plane(),
    items_in(points, half) < level
  require points.has(nearest), others.size > 0
  require every point in others {
    points.has(point) and point != nearest and seen(half, nearest.to(point)).is_up()
  }

  require every point in points { half.holds(point) or point == nearest or others.has(point) }

  require seen(half, from_place(place, nearest)).is_up()

  spec ahead = seen(half, from_place(place, nearest))

  claim every point in others {
    not is_further(seen(half, nearest.to(point)), ahead, is_left)
  }

  end = outermost(others, half, nearest, is_left)
  (from, to) = if is_left { (end, nearest) } else { (nearest, end) }
  side = line_through(from, to)
  prove every point in points { half.holds(point) or side.holds(point) } by {
    seen_keeps_turns(half, nearest.to(end), nearest.to(point))
  }

  prove side.includes(place)
  prove side.margin(place) == from_place(place, nearest).cross(from.to(to))
  seen_keeps_turns(half, from_place(place, nearest), nearest.to(end))
  prove every point in others {
    not is_further(seen(half, nearest.to(point)), ahead, is_left)
  } by {
    further_is_an_order(seen(half, nearest.to(point)), seen(half, nearest.to(end)), ahead, is_left)
  }
}

// A far item that's in line with the place and the nearest is on the same side of it as that one.
proof fn far_item_in_line(half: Inequality, place: Place, nearest: Point, far: Point) {
  spec first = from_place(place, nearest)
  spec step = nearest.to(far)

  require seen(half, first).y > 0, seen(half, step).y >= 0, first.cross(step) == 0

  claim sign(from_place(place, far).x) == sign(first.x)
    and sign(from_place(place, far).y) == sign(first.y)

  (short, more) = (seen(half, first).y, seen(half, step).y)
  prove step.x * short == first.x * more
  prove step.y * short == first.y * more
}
