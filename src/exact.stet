// The vectors that claims are written in. Their numbers have no limit, and none of this is
// compiled.

import ./ratios { Ratio }

internal spec data Pair { x: Int, y: Int }

internal spec fn Pair.cross(self, other: Pair) -> Int { @x * other.y - @y * other.x }

internal spec fn Pair.plus(self, other: Pair) -> Pair { Pair { x: @x + other.x, y: @y + other.y } }

internal spec fn Pair.negated(self) -> Pair { Pair { x: -@x, y: -@y } }

internal spec fn Pair.is_zero(self) -> Bool { @x == 0 and @y == 0 }

// Due east counts as up, and due west doesn't.
internal spec fn Pair.is_up(self) -> Bool { @y > 0 or (@y == 0 and @x > 0) }

// The spot at (x / scale, y / scale). It stands for any spot with rational coordinates, and not
// just one that the code could make.
internal spec data Place { x: Int, y: Int, scale: Int } where scale > 0

// A multiple of the vector from this place to the other.
internal spec fn Place.to(self, other: Place) -> Pair {
  Pair { x: other.x * @scale - @x * other.scale, y: other.y * @scale - @y * other.scale }
}

// The place that's some multiple of `step` further on.
internal spec fn Place.moved(self, step: Pair) -> Place {
  Place { x: @x + step.x, y: @y + step.y, scale: @scale }
}

// The place that scaling by `factor` about `center` would move to this one.
internal spec fn Place.pulled(self, center: Place, factor: Ratio) -> Place {
  opaque

  require factor.top > 0

  Ratio { top, bottom } = factor
  Place {
    x: bottom * center.scale * @x + (top - bottom) * @scale * center.x,
    y: bottom * center.scale * @y + (top - bottom) * @scale * center.y,
    scale: top * center.scale * @scale,
  }
}

internal spec fn Place.is_at(self, other: Place) -> Bool {
  opaque

  @to(other).is_zero()
}

// Whether this place is lower than the other, or level with it and to the left.
internal spec fn Place.is_below(self, other: Place) -> Bool {
  opaque

  @to(other).is_up()
}

// A multiple of the triangle's area, which is negative if its corners run clockwise.
internal spec fn area(a: Place, b: Place, c: Place) -> Int {
  opaque

  a.scale * (b.x * c.y - b.y * c.x)
    + b.scale * (c.x * a.y - c.y * a.x)
    + c.scale * (a.x * b.y - a.y * b.x)
}

internal spec fn sign(number: Int) -> Int {
  if number > 0 { 1 } else if number < 0 { -1 } else { 0 }
}

internal proof fn scaling_keeps_sign(number: Int, scale: Int) {
  require scale > 0
  claim sign(number * scale) == sign(number)
}

internal proof fn equals_share_sign(a: Ratio, b: Ratio) {
  require a.equals(b)
  claim sign(a.top) == sign(b.top)
}

// Whether `other` is a left turn from this vector.
internal spec fn Pair.precedes(self, other: Pair) -> Bool {
  opaque

  @cross(other) > 0
}

// Among vectors that point up, turning left is an order, and never comes back around.
internal proof fn headings_are_ordered(a: Pair, b: Pair, c: Pair) {
  require a.is_up(), b.is_up(), c.is_up()
  claim if a.precedes(c) { a.precedes(b) or b.precedes(c) }

  prove a.cross(c) * b.y == a.cross(b) * c.y + b.cross(c) * a.y
}
