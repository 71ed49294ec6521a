// What it means for a place to be deep, and what that says about boxes and half-planes. None of
// this is compiled.

import ./exact { Place }
import ./grid { Point }
import ./plane { Inequality, Spot }
import ./sites { items_in, items_outside }
import ./sweep { Depth }

// The definition of a level: each half-plane that contains the place holds that many items or more.
internal spec fn is_deep(points: [Point], place: Place, level: Int) -> Bool {
  opaque

  every half: Inequality {
    if half.is_half_plane() and half.includes(place) { items_in(points, half) >= level }
  }
}

internal proof fn item_is_deep(points: [Point], point: Point) {
  require points.has(point)
  claim is_deep(points, point.place(), 1)
}

internal proof fn depth_decides_levels(depth: Depth, points: [Point], spot: Spot, level: Int) {
  require depth.is_exact(points, spot)
  claim is_deep(points, spot.place(), level) == (depth.count >= level)
}

// The half-plane that has the place on its boundary, and lies in the direction (x, y) from it.
internal spec fn beyond(place: Place, x: Int, y: Int) -> Inequality {
  Inequality { a: x * place.scale, b: y * place.scale, c: x * place.x + y * place.y }
}

// The same as `is_deep`, for just the four upright half-planes.
internal spec fn is_boxed(points: [Point], place: Place, level: Int) -> Bool {
  opaque

  items_in(points, beyond(place, 1, 0)) >= level
    and items_in(points, beyond(place, -1, 0)) >= level
    and items_in(points, beyond(place, 0, 1)) >= level
    and items_in(points, beyond(place, 0, -1)) >= level
}

internal proof fn deep_is_boxed(points: [Point], place: Place, level: Int) {
  require is_deep(points, place, level)
  claim is_boxed(points, place, level)
}

internal proof fn deep_at_shallower_levels(
  points: [Point],
  place: Place,
  level: Int,
  shallower: Int,
) {
  about is_deep(points, place, level), is_deep(points, place, shallower)
  claim if is_deep(points, place, level) and shallower <= level {
    is_deep(points, place, shallower)
  }
}

// A place outside a half-plane has a half-plane of its own that holds only items that are outside
// too.
internal proof fn deep_is_inside(points: [Point], place: Place, half: Inequality) {
  require half.is_half_plane(), is_deep(points, place, items_outside(points, half) + 1)
  claim half.includes(place)

  if not half.includes(place) {
    away = beyond(place, -half.a, -half.b)
    prove away.is_half_plane() and away.includes(place)
    prove every point in points {
      if away.holds(point) { not half.holds(point) }
    }
  }
}

// Whether `xs` and `ys` are the items' coordinates, each in rising order.
internal spec fn are_sorted_coordinates(xs: [Int], ys: [Int], points: [Point]) -> Bool {
  is_rising(xs)
    and is_permutation(xs, points.map(point => point.x))
    and is_rising(ys)
    and is_permutation(ys, points.map(point => point.y))
}

spec fn is_rising(values: [Int]) -> Bool {
  every j in 0..values.size {
    every i in 0..j { values[i] <= values[j] }
  }
}

internal proof fn box_is_between_ranks(
  points: [Point],
  xs: [Int],
  ys: [Int],
  place: Place,
  low: Int,
) {
  require are_sorted_coordinates(xs, ys, points), 0 <= low < points.size

  spec high = points.size - 1 - low

  claim is_boxed(points, place, low + 1)
    == (xs[low] * place.scale <= place.x <= xs[high] * place.scale
      and ys[low] * place.scale <= place.y <= ys[high] * place.scale)

  rank_decides_count(xs, low, place.x, place.scale)
  rank_decides_count(ys, low, place.y, place.scale)
  prove items_in(points, beyond(place, -1, 0))
    == at_most(points.map(point => point.x), place.x, place.scale)
  prove items_in(points, beyond(place, 1, 0))
    == at_least(points.map(point => point.x), place.x, place.scale)
  prove items_in(points, beyond(place, 0, -1))
    == at_most(points.map(point => point.y), place.y, place.scale)
  prove items_in(points, beyond(place, 0, 1))
    == at_least(points.map(point => point.y), place.y, place.scale)
}

spec fn at_most(values: [Int], limit: Int, scale: Int) -> Int {
  values.count(value => value * scale <= limit)
}

spec fn at_least(values: [Int], limit: Int, scale: Int) -> Int {
  values.count(value => value * scale >= limit)
}

proof fn rank_decides_count(values: [Int], low: Int, limit: Int, scale: Int) {
  require is_rising(values), 0 <= low < values.size, scale > 0

  spec high = values.size - 1 - low

  claim (at_most(values, limit, scale) > low) == (values[low] * scale <= limit)
  claim (at_least(values, limit, scale) > low) == (values[high] * scale >= limit)

  if values[low] * scale > limit { prove at_most(values[low..], limit, scale) == 0 }

  if values[high] * scale >= limit {
    prove at_least(values[high..], limit, scale) == low + 1
  } else {
    prove at_least(values[..high + 1], limit, scale) == 0
  }
}
