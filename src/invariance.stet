// Why an exact depth doesn't change when the data is distorted: a half-plane is still a half-plane
// afterward, and it holds the same items. None of this is compiled.

import ./deep { depth_decides_levels, is_deep }
import ./exact { Place, scaling_keeps_sign }
import ./grid { Point }
import ./plane { Inequality, Spot }
import ./sites { items_in }
import ./sweep { Depth }
import ./wedges { same_place_same_side }

// Any mix of stretches, shears, reflections and shifts. Each number is divided by `divisor`.
pub spec data Distortion {
  xx: Int,
  xy: Int,
  yx: Int,
  yy: Int,
  shift_x: Int,
  shift_y: Int,
  divisor: Int,
}

// Whether this distortion can be undone, and takes each item of `before` to the same one of
// `after`.
pub spec fn Distortion.turns(self, before: [Point], after: [Point]) -> Bool {
  @can_be_undone()
    and before.size == after.size
    and every at in 0..before.size { @moves(before[at], after[at]) }
}

// Whether this only changes each axis's unit and its zero, as from Celsius to Fahrenheit.
pub spec fn Distortion.changes_units(self) -> Bool {
  @xx > 0 and @yy > 0 and @xy == 0 and @yx == 0 and @divisor > 0
}

spec fn Distortion.can_be_undone(self) -> Bool {
  opaque

  @divisor > 0 and @determinant() != 0
}

spec fn Distortion.determinant(self) -> Int { @xx * @yy - @xy * @yx }

spec fn Distortion.moves(self, from: Point, to: Point) -> Bool {
  opaque

  @divisor * to.x == @xx * from.x + @xy * from.y + @shift_x
    and @divisor * to.y == @yx * from.x + @yy * from.y + @shift_y
}

// Whether the one spot is distorted into the other.
pub spec fn Distortion.takes(self, from: Spot, to: Spot) -> Bool {
  @carries(from.place(), to.place())
}

internal spec fn Distortion.carries(self, from: Place, to: Place) -> Bool {
  opaque

  @divisor > 0 and @forward(from).is_at(to)
}

internal spec fn Distortion.forward(self, place: Place) -> Place {
  opaque

  require @divisor > 0

  Place {
    x: @xx * place.x + @xy * place.y + @shift_x * place.scale,
    y: @yx * place.x + @yy * place.y + @shift_y * place.scale,
    scale: @divisor * place.scale,
  }
}

// The half-plane that's distorted into `half`.
internal spec fn Distortion.source(self, half: Inequality) -> Inequality {
  opaque

  Inequality {
    a: half.a * @xx + half.b * @yx,
    b: half.a * @xy + half.b * @yy,
    c: half.c * @divisor - half.a * @shift_x - half.b * @shift_y,
  }
}

// The half-plane that `half` is distorted into.
spec fn Distortion.image(self, half: Inequality) -> Inequality {
  opaque

  a = @determinant() * (half.a * @yy - half.b * @yx)
  b = @determinant() * (half.b * @xx - half.a * @xy)
  Inequality {
    a: a * @divisor,
    b: b * @divisor,
    c: half.c * @determinant() * @determinant() + a * @shift_x + b * @shift_y,
  }
}

// A spot's depth doesn't change, wherever it is, and an item is just a spot that moves with the
// data.
pub proof fn depths_agree(
  map: Distortion,
  before: [Point],
  after: [Point],
  from: Spot,
  to: Spot,
  first: Depth,
  second: Depth,
) {
  require map.turns(before, after), map.takes(from, to)
  require first.is_exact(before, from), second.is_exact(after, to)
  claim first.count == second.count

  level = max(first.count, second.count)
  deep_places_move(map, before, after, from.place(), to.place(), level)
  depth_decides_levels(first, before, from, level)
}

internal proof fn deep_places_move(
  map: Distortion,
  before: [Point],
  after: [Point],
  from: Place,
  to: Place,
  level: Int,
) {
  require map.turns(before, after), map.carries(from, to)
  claim is_deep(before, from, level) == is_deep(after, to, level)

  prove every half: Inequality {
    if half.is_half_plane() and half.includes(to) and is_deep(before, from, level) {
      items_in(after, half) >= level
    }
  } by {
    halves_hold_the_same(map, before, after, half)
    halves_stay_halves(map, half)
    source_has_same_margin(map, half, from)
  }

  prove every half: Inequality {
    if half.is_half_plane() and half.includes(from) and is_deep(after, to, level) {
      items_in(before, half) >= level
    }
  } by {
    image_includes_the_same(map, half, from)
    same_place_same_side(map.image(half), map.forward(from), to)
  }
}

pub proof fn item_is_carried(map: Distortion, before: [Point], after: [Point], at: Int) {
  require map.turns(before, after), 0 <= at < before.size
  claim map.carries(before[at].place(), after[at].place())
}

internal proof fn source_has_same_margin(map: Distortion, half: Inequality, place: Place) {
  require map.divisor > 0
  claim map.source(half).margin(place) == half.margin(map.forward(place))
}

proof fn image_includes_the_same(map: Distortion, half: Inequality, place: Place) {
  require map.can_be_undone(), half.includes(place)
  claim map.image(half).includes(map.forward(place))

  scale = map.determinant() * map.determinant() * map.divisor
  prove map.image(half).margin(map.forward(place)) == half.margin(place) * scale
}

proof fn halves_stay_halves(map: Distortion, half: Inequality) {
  require map.can_be_undone(), half.is_half_plane()
  claim map.source(half).is_half_plane() and map.image(half).is_half_plane()

  scale = map.determinant() * map.determinant() * map.divisor
  scaling_keeps_sign(half.a, scale)
  scaling_keeps_sign(half.b, scale)
}

proof fn halves_hold_the_same(map: Distortion, before: [Point], after: [Point], half: Inequality) {
  require map.turns(before, after)
  claim every at in 0..before.size {
    map.source(half).holds(before[at]) == half.holds(after[at])
      and map.image(half).holds(after[at]) == half.holds(before[at])
  } by {
    image_holds_the_same(map, before[at], after[at], half)
  }

  claim items_in(before, map.source(half)) == items_in(after, half)

  claim items_in(after, map.image(half)) == items_in(before, half)
}

proof fn image_holds_the_same(map: Distortion, from: Point, to: Point, half: Inequality) {
  require map.can_be_undone(), map.moves(from, to)
  claim map.image(half).holds(to) == half.holds(from)

  scale = map.determinant() * map.determinant()
  prove map.image(half).margin(to.place()) == half.margin(from.place()) * scale
  square_is_positive(map.determinant())
}

proof fn square_is_positive(number: Int) {
  require number != 0
  claim number * number > 0
}
