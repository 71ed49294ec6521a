// Spots with rational coordinates, and the half-planes that may contain them.

import big { Integer }
import ./grid { Point, Vector }

// A place in the plane that needn't be on the grid, such as a region's corner. It's always in
// lowest terms, so two spots are equal exactly when they're the same place.
pub type Spot {
  pub readonly x_numerator: Integer,
  pub readonly y_numerator: Integer,
  pub readonly denominator: Integer,

  // The same place as a Point, if both coordinates are Ints.
  pub readonly point: Point?,
} where denominator.sign() > 0

pub Spot is Equal

pub Spot is Shown {
  fn text(self) -> Text {
    "({fraction_text(@x_numerator, @denominator)}, {fraction_text(@y_numerator, @denominator)})"
  }
}

// Returns the spot at (x / denominator, y / denominator).
pub fn Spot.new(x: Int, y: Int, denominator: Int = 1) -> Spot {
  require denominator > 0

  Spot.from_big(Integer.from_int(x), Integer.from_int(y), Integer.from_int(denominator))
}

// The same as `new`, for numbers of any size.
pub fn Spot.from_big(x: Integer, y: Integer, denominator: Integer) -> Spot {
  require denominator.sign() > 0

  divisor = common_divisor(x, y, denominator)
  x_numerator = divide_exactly(x, divisor)
  y_numerator = divide_exactly(y, divisor)
  lowest = divide_exactly(denominator, divisor)
  point = if lowest.to_int() == 1 { point_of(x_numerator, y_numerator) } else { none }
  Spot { x_numerator, y_numerator, denominator: lowest, point }
}

pub fn Spot.at(point: Point) -> Spot {
  Spot {
    x_numerator: Integer.from_int(point.x),
    y_numerator: Integer.from_int(point.y),
    denominator: Integer.from_int(1),
    point,
  }
}

// Returns the nearest floats to x and y, for drawing. One that's too large for an F64 is infinite.
pub fn Spot.to_floats(self) -> (F64, F64) {
  (nearest_float(@x_numerator, @denominator), nearest_float(@y_numerator, @denominator))
}

// Returns the vector from this spot to a point, multiplied by the denominator to make it whole.
internal fn Spot.offset_to(self, point: Point) -> Vector {
  Vector {
    x: @denominator.mul_int(point.x).sub(@x_numerator),
    y: @denominator.mul_int(point.y).sub(@y_numerator),
  }
}

// Looking from this spot at `first`, returns 1 if `second` is to the left, -1 if it's to the right,
// and 0 if the three are in line.
internal fn Spot.turn(self, first: Point, second: Point) -> Int {
  if @point is some(pivot) {
    grid.turn(pivot, first, pivot, second)
  } else {
    @big_turn(first, second)
  }
}

// A center's numbers can have thousands of digits, so this avoids multiplying two of them together.
fn Spot.big_turn(self, first: Point, second: Point) -> Int {
  @offset_to(first).cross(Vector.between(first, second)).sign()
}

// The spots where a x + b y >= c, which include its boundary line.
pub type HalfPlane { pub readonly a: Integer, pub readonly b: Integer, pub readonly c: Integer }
  where not (a.is_zero() and b.is_zero())

pub HalfPlane is Equal

pub HalfPlane is Shown {
  fn text(self) -> Text {
    "{@a}x {if @b.negative { "-" } else { "+" }} {@b.abs()}y >= {@c}"
  }
}

// Returns the half-plane on the left of a line that runs through `spot` in `direction`.
internal fn HalfPlane.left_of(spot: Spot, direction: Vector) -> HalfPlane {
  a = direction.y.neg().mul(spot.denominator)
  b = direction.x.mul(spot.denominator)
  c = direction.x.mul(spot.y_numerator).sub(direction.y.mul(spot.x_numerator))
  divisor = common_divisor(a, b, c)
  HalfPlane {
    a: divide_exactly(a, divisor),
    b: divide_exactly(b, divisor),
    c: divide_exactly(c, divisor),
  }
}

pub fn HalfPlane.contains(self, point: Point) -> Bool {
  @a.mul_int(point.x).add(@b.mul_int(point.y)).compare(@c) >= 0
}

pub fn HalfPlane.contains_spot(self, spot: Spot) -> Bool {
  @a.mul(spot.x_numerator).add(@b.mul(spot.y_numerator)).compare(@c.mul(spot.denominator)) >= 0
}

// Moves the boundary to `percent` percent of its distance from `center`. The result isn't in lowest
// terms.
internal fn HalfPlane.enlarged(self, center: Spot, percent: Int) -> HalfPlane {
  at_center = @a.mul(center.x_numerator).add(@b.mul(center.y_numerator))
  margin = at_center.sub(@c.mul(center.denominator))
  scale = center.denominator.mul_int(100)
  HalfPlane {
    a: @a.mul(scale),
    b: @b.mul(scale),
    c: at_center.mul_int(100).sub(margin.mul_int(percent)),
  }
}

fn point_of(x: Integer, y: Integer) -> Point? { Point(try x.to_int(), try y.to_int()) }

fn common_divisor(a: Integer, b: Integer, c: Integer) -> Integer {
  a.magnitude.gcd(b.magnitude).gcd(c.magnitude).to_integer()
}

fn divide_exactly(number: Integer, divisor: Integer) -> Integer {
  division = number.div_rem_floor(divisor) else panic("a common divisor isn't zero")
  if not division.remainder.is_zero() { panic("a common divisor leaves no remainder") }
  division.quotient
}

fn nearest_float(numerator: Integer, denominator: Integer) -> F64 {
  numerator.divide_to_float(denominator) else (F64(numerator.sign()) * F64.infinity())
}

fn fraction_text(numerator: Integer, denominator: Integer) -> Text {
  divisor = numerator.magnitude.gcd(denominator.magnitude).to_integer()
  top = divide_exactly(numerator, divisor)
  if divisor == denominator { "{top}" } else { "{top}/{divide_exactly(denominator, divisor)}" }
}
