// Points with integer coordinates, and exact arithmetic on the vectors between them.

import big { Integer }
import ./exact { Pair, Place, sign }

// An item's position. Each coordinate may be any Int.
pub data Point { x: Int, y: Int }

pub Point is Shown {
  fn text(self) -> Text { "({@x}, {@y})" }
}

pub fn Point.new(x: Int, y: Int) -> Point { Point { x, y } }

internal spec fn Point.to(self, other: Point) -> Pair { Pair { x: other.x - @x, y: other.y - @y } }

internal spec fn Point.place(self) -> Place { Place { x: @x, y: @y, scale: 1 } }

// Even the difference of two Ints may not fit in an Int, so a vector's parts have no limit.
internal data Vector { x: Integer, y: Integer }

internal spec fn Vector.value(self) -> Pair { Pair { x: @x.value(), y: @y.value() } }

internal fn Vector.new(x: i128, y: i128) -> Vector {
  claim result.value() == Pair { x, y }

  Vector { x: Integer.from_i128(x), y: Integer.from_i128(y) }
}

internal fn Vector.between(from: Point, to: Point) -> Vector {
  claim result.value() == from.to(to)

  Vector(i128(to.x) - from.x, i128(to.y) - from.y)
}

internal fn Vector.plus(self, other: Vector) -> Vector {
  claim result.value() == @value().plus(other.value())

  Vector { x: @x.add(other.x), y: @y.add(other.y) }
}

internal fn Vector.negated(self) -> Vector {
  claim result.value() == @value().negated()

  Vector { x: @x.neg(), y: @y.neg() }
}

internal fn Vector.is_up(self) -> Bool {
  claim result == @value().is_up()

  (@y.sign(), @x.sign()) > (0, 0)
}

internal fn Vector.cross(self, other: Vector) -> Integer {
  claim result.value() == @value().cross(other.value())

  @x.mul(other.y).sub(@y.mul(other.x))
}

// Compares the direction from `a` to `b` with the direction from `c` to `d`. Returns 1 if the
// second is a left turn from the first, -1 if it's a right turn, and 0 if they're parallel.
internal fn turn(a: Point, b: Point, c: Point, d: Point) -> Int {
  claim result == sign(a.to(b).cross(c.to(d)))

  if quick_cross(a, b, c, d) is some(product) {
    Int(product.sign())
  } else {
    cross(a, b, c, d).sign()
  }
}

// Returns the cross product of the vector from `a` to `b` and the vector from `c` to `d`.
internal fn cross(a: Point, b: Point, c: Point, d: Point) -> Integer {
  claim result.value() == a.to(b).cross(c.to(d))

  if quick_cross(a, b, c, d) is some(product) { return Integer.from_i128(product) }
  Vector.between(a, b).cross(Vector.between(c, d))
}

// The same as `cross`, but it allocates nothing, and returns none if a difference overflows an Int.
internal fn quick_cross(a: Point, b: Point, c: Point, d: Point) -> i128? {
  claim if result is some(product) { product == a.to(b).cross(c.to(d)) }

  left = i128(try b.x.checked_sub(a.x)) * (try d.y.checked_sub(c.y))
  right = i128(try b.y.checked_sub(a.y)) * (try d.x.checked_sub(c.x))
  left - right
}
