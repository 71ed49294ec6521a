// Why an exact depth doesn't change when the data is distorted: a half-plane is still a half-plane
// afterward, and it holds the same items. None of this is compiled.

import ./exact { scaling_keeps_sign }
import ./grid { Point }
import ./plane { Inequality, Spot }
import ./sites { items_in }
import ./sweep { Depth }

// Any mix of stretches, shears, reflections and shifts. Each number is divided by `divisor`.
pub spec data Distortion {
  xx: Int,
  xy: Int,
  yx: Int,
  yy: Int,
  shift_x: Int,
  shift_y: Int,
  divisor: Int,
}

// Whether this distortion can be undone, and takes each item of `before` to the same one of
// `after`.
pub spec fn Distortion.turns(self, before: [Point], after: [Point]) -> Bool {
  @can_be_undone()
    and before.size == after.size
    and every at in 0..before.size { @moves(before[at], after[at]) }
}

spec fn Distortion.can_be_undone(self) -> Bool {
  opaque

  @divisor > 0 and @determinant() != 0
}

spec fn Distortion.determinant(self) -> Int { @xx * @yy - @xy * @yx }

spec fn Distortion.moves(self, from: Point, to: Point) -> Bool {
  opaque

  @divisor * to.x == @xx * from.x + @xy * from.y + @shift_x
    and @divisor * to.y == @yx * from.x + @yy * from.y + @shift_y
}

// The half-plane that's distorted into `half`.
spec fn Distortion.source(self, half: Inequality) -> Inequality {
  opaque

  Inequality {
    a: half.a * @xx + half.b * @yx,
    b: half.a * @xy + half.b * @yy,
    c: half.c * @divisor - half.a * @shift_x - half.b * @shift_y,
  }
}

// The half-plane that `half` is distorted into.
spec fn Distortion.image(self, half: Inequality) -> Inequality {
  opaque

  a = @determinant() * (half.a * @yy - half.b * @yx)
  b = @determinant() * (half.b * @xx - half.a * @xy)
  Inequality {
    a: a * @divisor,
    b: b * @divisor,
    c: half.c * @determinant() * @determinant() + a * @shift_x + b * @shift_y,
  }
}

spec fn margin(half: Inequality, point: Point) -> Int {
  half.a * point.x + half.b * point.y - half.c
}

// What `Depth.is_exact` says, for a spot that's on the grid.
pub spec fn is_depth_of(depth: Depth, points: [Point], point: Point) -> Bool {
  witness = depth.witness.inequality()
  witness.holds(point) and items_in(points, witness) == depth.count and every half: Inequality {
    if half.holds(point) { items_in(points, half) >= depth.count }
  }
}

pub proof fn exact_on_grid(depth: Depth, points: [Point], point: Point, spot: Spot) {
  require depth.is_exact(points, spot), spot.is_point(point)
  claim is_depth_of(depth, points, point)
}

pub proof fn depths_agree(
  map: Distortion,
  before: [Point],
  after: [Point],
  at: Int,
  first: Depth,
  second: Depth,
) {
  require map.turns(before, after), 0 <= at < before.size
  require is_depth_of(first, before, before[at]), is_depth_of(second, after, after[at])
  claim first.count == second.count

  halves_hold_the_same(map, before, after, first.witness.inequality())
  halves_hold_the_same(map, before, after, second.witness.inequality())
}

proof fn halves_hold_the_same(map: Distortion, before: [Point], after: [Point], half: Inequality) {
  require map.turns(before, after)
  claim every at in 0..before.size {
    map.source(half).holds(before[at]) == half.holds(after[at])
      and map.image(half).holds(after[at]) == half.holds(before[at])
  } by {
    image_holds_the_same(map, before[at], after[at], half)
  }

  claim items_in(before, map.source(half)) == items_in(after, half)

  claim items_in(after, map.image(half)) == items_in(before, half)
}

proof fn image_holds_the_same(map: Distortion, from: Point, to: Point, half: Inequality) {
  require map.can_be_undone(), map.moves(from, to)
  claim map.image(half).holds(to) == half.holds(from)

  scale = map.determinant() * map.determinant()
  prove margin(map.image(half), to) == margin(half, from) * scale
  square_is_positive(map.determinant())
}

proof fn square_is_positive(number: Int) {
  require number != 0
  claim number * number > 0
}
