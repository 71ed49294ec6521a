// Spots with rational coordinates, and the half-planes that may contain them.

import big { Integer }
import ./division { common_divisor, divide_exactly, fraction_text, nearest_float, whole_quotient }
import ./exact { Pair, Place, scaling_keeps_sign, sign }
import ./grid { Point, Vector }
import ./ratios { Ratio }

// A place in the plane that needn't be on the grid, such as a region's corner. It's always in
// lowest terms, so two spots are equal exactly when they're the same place.
pub type Spot {
  pub readonly x_numerator: Integer,
  pub readonly y_numerator: Integer,
  pub readonly denominator: Integer,

  // The same place as a Point, if both coordinates are Ints.
  pub readonly point: Point?,
} where denominator.sign() > 0
  claim @denominator.value() > 0
  claim every point: Point { (@point == point) == @offset(point).is_zero() }

pub Spot is Equal

pub Spot is Shown {
  fn text(self) -> Text {
    "({fraction_text(@x_numerator, @denominator)}, {fraction_text(@y_numerator, @denominator)})"
  }
}

// Returns the spot at (x / denominator, y / denominator).
pub fn Spot.new(x: Int, y: Int, denominator: Int = 1) -> Spot {
  require denominator > 0

  claim terminates
  claim result.is_at(x, y, denominator)

  Spot.from_big(Integer.from_int(x), Integer.from_int(y), Integer.from_int(denominator))
}

// The same as `new`, for numbers of any size.
pub fn Spot.from_big(x: Integer, y: Integer, denominator: Integer) -> Spot {
  require denominator.sign() > 0

  claim terminates
  claim result.is_at(x.value(), y.value(), denominator.value())

  reduced(x, y, denominator, common_divisor(x, y, denominator))
}

// `divisor` has to be the greatest that the other three have in common.
fn reduced(x: Integer, y: Integer, denominator: Integer, divisor: Integer) -> Spot {
  proved require denominator.value() > 0, divisor.value() >= 0
  claim result.is_at(x.value(), y.value(), denominator.value())

  x_numerator = divide_exactly(x, divisor)
  y_numerator = divide_exactly(y, divisor)
  lowest = divide_exactly(denominator, divisor)
  point = point_of(x_numerator, y_numerator, lowest)
  Spot { x_numerator, y_numerator, denominator: lowest, point }
}

pub fn Spot.at(point: Point) -> Spot {
  claim terminates
  claim result.is_point(point)

  Spot {
    x_numerator: Integer.from_int(point.x),
    y_numerator: Integer.from_int(point.y),
    denominator: Integer.from_int(1),
    point,
  }
}

// Returns the nearest floats to x and y, for drawing. One that's too large for an F64 is infinite.
pub fn Spot.to_floats(self) -> (F64, F64) {
  claim terminates

  (nearest_float(@x_numerator, @denominator), nearest_float(@y_numerator, @denominator))
}

// Returns the vector from this spot to a point, multiplied by the denominator to make it whole.
internal fn Spot.offset_to(self, point: Point) -> Vector {
  claim result.value() == @offset(point)

  Vector {
    x: @denominator.mul_int(point.x).sub(@x_numerator),
    y: @denominator.mul_int(point.y).sub(@y_numerator),
  }
}

// Returns the vector from this spot to another, multiplied by both denominators.
internal fn Spot.vector_to(self, other: Spot) -> Vector {
  claim result.value() == @place().to(other.place())

  Vector {
    x: other.x_numerator.mul(@denominator).sub(@x_numerator.mul(other.denominator)),
    y: other.y_numerator.mul(@denominator).sub(@y_numerator.mul(other.denominator)),
  }
}

// Returns the spot that's `above / below` times as far from `center`, in the same direction.
internal fn Spot.scaled(self, center: Spot, above: Int, below: Int) -> Spot {
  proved require above > 0, below > 0

  // Pulling by the inverse moves a place outward.
  spec moved = @place().pulled(center.place(), Ratio { top: below, bottom: above })

  claim result.place().is_at(moved)

  of_spot = center.denominator.mul_int(above)
  of_center = @denominator.mul_int(below - above)
  x = @x_numerator.mul(of_spot).add(center.x_numerator.mul(of_center))
  y = @y_numerator.mul(of_spot).add(center.y_numerator.mul(of_center))
  widening = @denominator.mul_int(below)
  denominator = center.denominator.mul(widening)
  prove moved == Place { x: x.value(), y: y.value(), scale: denominator.value() }

  // A gcd is slow if both numbers are as long as a center's can be. But the center is in lowest
  // terms, so any common divisor also divides this short product, which goes first.
  short = widening.mul(of_center).magnitude
  reduced(x, y, denominator, common_divisor(short.gcd(x.magnitude).to_integer(), y, denominator))
}

// Looking from this spot at `first`, returns 1 if `second` is to the left, -1 if it's to the right,
// and 0 if the three are in line.
internal fn Spot.turn(self, first: Point, second: Point) -> Int {
  claim result == sign(@offset(first).cross(@offset(second)))

  if @point is some(pivot) {
    proof offsets_turn_alike(self, pivot, first, second)
    grid.turn(pivot, first, pivot, second)
  } else {
    @big_turn(first, second)
  }
}

// A center's numbers can have thousands of digits, so this avoids multiplying two of them together.
fn Spot.big_turn(self, first: Point, second: Point) -> Int {
  claim result == sign(@offset(first).cross(@offset(second)))

  proof scaling_keeps_sign(@offset(first).cross(first.to(second)), @denominator.value())

  @offset_to(first).cross(Vector.between(first, second)).sign()
}

// The spots where a x + b y >= c, which include its boundary line.
pub type HalfPlane { pub readonly a: Integer, pub readonly b: Integer, pub readonly c: Integer }
  where not (a.is_zero() and b.is_zero())

pub HalfPlane is Equal

pub HalfPlane is Shown {
  fn text(self) -> Text {
    "{@a}x {if @b.negative { "-" } else { "+" }} {@b.abs()}y >= {@c}"
  }
}

// Returns the half-plane on the left of a line that runs through `spot` in `direction`.
internal fn HalfPlane.left_of(spot: Spot, direction: Vector) -> HalfPlane {
  proved require not direction.value().is_zero()
  claim result.inequality().margin(spot.place()) == 0
  claim every point: Point {
    result.inequality().holds(point) == (direction.value().cross(spot.offset(point)) >= 0)
  }

  claim every point: Point {
    result.inequality().touches(point) == (direction.value().cross(spot.offset(point)) == 0)
  }

  claim every place: Place {
    result.inequality().includes(place) == (direction.value().cross(spot.place().to(place)) >= 0)
  }

  a = direction.y.neg().mul(spot.denominator)
  b = direction.x.mul(spot.denominator)
  c = direction.x.mul(spot.y_numerator).sub(direction.y.mul(spot.x_numerator))

  half = HalfPlane { a, b, c }
  prove every place: Place {
    half.inequality().margin(place) == direction.value().cross(spot.place().to(place))
  }

  half.in_lowest_terms()
}

// Returns the half-plane that faces the same way, but has another c.
internal fn HalfPlane.with_bound(self, take c: Integer) -> HalfPlane {
  claim result.inequality() == Inequality { ..@inequality(), c: (old c).value() }

  HalfPlane { ..self, c }
}

fn HalfPlane.in_lowest_terms(self) -> HalfPlane {
  claim every point: Point {
    result.inequality().holds(point) == @inequality().holds(point)
      and result.inequality().touches(point) == @inequality().touches(point)
  }

  claim every place: Place {
    sign(result.inequality().margin(place)) == sign(@inequality().margin(place))
  }

  divisor = common_divisor(@a, @b, @c)
  lowest = HalfPlane {
    a: divide_exactly(@a, divisor),
    b: divide_exactly(@b, divisor),
    c: divide_exactly(@c, divisor),
  }

  proof multiples_agree(lowest.inequality(), @inequality(), divisor.value())
  lowest
}

pub fn HalfPlane.contains(self, point: Point) -> Bool {
  claim terminates
  claim result == @inequality().holds(point)

  @a.mul_int(point.x).add(@b.mul_int(point.y)).compare(@c) >= 0
}

pub fn HalfPlane.contains_spot(self, spot: Spot) -> Bool {
  claim terminates
  claim result == @inequality().includes(spot.place())

  @dot(spot).compare(@c.mul(spot.denominator)) >= 0
}

// Returns a multiple of how far inside the spot is.
internal fn HalfPlane.margin(self, spot: Spot) -> Integer {
  claim result.value() == @inequality().margin(spot.place())

  @dot(spot).sub(@c.mul(spot.denominator))
}

// Returns a x + b y at the spot, multiplied by its denominator.
internal fn HalfPlane.dot(self, spot: Spot) -> Integer {
  claim result.value() == @a.value() * spot.place().x + @b.value() * spot.place().y

  @a.mul(spot.x_numerator).add(@b.mul(spot.y_numerator))
}

fn point_of(x: Integer, y: Integer, denominator: Integer) -> Point? {
  proved require denominator.value() > 0
  claim every point: Point {
    (result == point)
      == (denominator.value() * point.x == x.value() and denominator.value() * point.y == y.value())
  }

  Point(try whole_quotient(x, denominator), try whole_quotient(y, denominator))
}

// The claims above are written in terms of these definitions, which are never compiled.

internal spec fn Spot.is_at(self, x: Int, y: Int, denominator: Int) -> Bool {
  @x_numerator.value() * denominator == x * @denominator.value()
    and @y_numerator.value() * denominator == y * @denominator.value()
}

internal spec fn Spot.is_point(self, point: Point) -> Bool {
  @x_numerator.value() == point.x and @y_numerator.value() == point.y and @denominator.value() == 1
}

internal spec fn Spot.place(self) -> Place {
  Place { x: @x_numerator.value(), y: @y_numerator.value(), scale: @denominator.value() }
}

internal spec fn Spot.offset(self, point: Point) -> Pair {
  Pair {
    x: @denominator.value() * point.x - @x_numerator.value(),
    y: @denominator.value() * point.y - @y_numerator.value(),
  }
}

// a x + b y >= c, for integers of any size. It stands for any half-plane, and not just one that the
// code could make.
internal spec data Inequality { a: Int, b: Int, c: Int }

internal spec fn Inequality.holds(self, point: Point) -> Bool { @a * point.x + @b * point.y >= @c }

internal spec fn Inequality.touches(self, point: Point) -> Bool {
  @a * point.x + @b * point.y == @c
}

// This is 0 for a place on the boundary, and negative for one outside.
internal spec fn Inequality.margin(self, place: Place) -> Int {
  opaque

  @a * place.x + @b * place.y - @c * place.scale
}

internal spec fn Inequality.includes(self, place: Place) -> Bool { @margin(place) >= 0 }

// The direction along the boundary that has the half-plane on its left.
internal spec fn Inequality.boundary(self) -> Pair { Pair { x: @b, y: -@a } }

internal spec fn Inequality.is_half_plane(self) -> Bool { not @boundary().is_zero() }

// The other side of the same boundary.
internal spec fn Inequality.flipped(self) -> Inequality { Inequality { a: -@a, b: -@b, c: -@c } }

// Whether this is a half-plane that contains the spot.
internal spec fn Inequality.covers(self, spot: Spot) -> Bool {
  @is_half_plane() and @includes(spot.place())
}

internal spec fn HalfPlane.inequality(self) -> Inequality {
  Inequality { a: @a.value(), b: @b.value(), c: @c.value() }
}

proof fn offsets_turn_alike(spot: Spot, pivot: Point, first: Point, second: Point) {
  require spot.offset(pivot).is_zero()
  claim sign(spot.offset(first).cross(spot.offset(second)))
    == sign(pivot.to(first).cross(pivot.to(second)))

  scale = spot.denominator.value()
  product = pivot.to(first).cross(pivot.to(second))
  prove spot.offset(first).cross(spot.offset(second)) == product * (scale * scale)
}

proof fn multiples_agree(small: Inequality, large: Inequality, scale: Int) {
  require scale > 0,
    large == Inequality { a: small.a * scale, b: small.b * scale, c: small.c * scale }
  claim every point: Point { small.holds(point) == large.holds(point) }
  claim every point: Point { small.touches(point) == large.touches(point) }

  claim every place: Place { sign(small.margin(place)) == sign(large.margin(place)) }
}
