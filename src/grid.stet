// Points with integer coordinates, and exact arithmetic on the vectors between them.

import big { Integer }

// An item's position. Each coordinate may be any Int.
pub data Point { x: Int, y: Int }

pub Point is Shown {
  fn text(self) -> Text { "({@x}, {@y})" }
}

pub fn Point.new(x: Int, y: Int) -> Point { Point { x, y } }

// Even the difference of two Ints may not fit in an Int, so a vector's parts have no limit.
internal data Vector { x: Integer, y: Integer }

internal fn Vector.new(x: i128, y: i128) -> Vector {
  Vector { x: Integer.from_i128(x), y: Integer.from_i128(y) }
}

internal fn Vector.between(from: Point, to: Point) -> Vector {
  Vector(i128(to.x) - from.x, i128(to.y) - from.y)
}

internal fn Vector.plus(self, other: Vector) -> Vector {
  Vector { x: @x.add(other.x), y: @y.add(other.y) }
}

internal fn Vector.negated(self) -> Vector { Vector { x: @x.neg(), y: @y.neg() } }

internal fn Vector.cross(self, other: Vector) -> Integer { @x.mul(other.y).sub(@y.mul(other.x)) }

// Compares the direction from `a` to `b` with the direction from `c` to `d`. Returns 1 if the
// second is a left turn from the first, -1 if it's a right turn, and 0 if they're parallel.
internal fn turn(a: Point, b: Point, c: Point, d: Point) -> Int {
  quick_turn(a, b, c, d) else Vector.between(a, b).cross(Vector.between(c, d)).sign()
}

// Allocates nothing, and has an answer unless two coordinates are about 2^63 or more apart.
fn quick_turn(a: Point, b: Point, c: Point, d: Point) -> Int? {
  left = i128(try b.x.checked_sub(a.x)) * (try d.y.checked_sub(c.y))
  right = i128(try b.y.checked_sub(a.y)) * (try d.x.checked_sub(c.x))
  Int(left > right) - Int(left < right)
}
