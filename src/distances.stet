// How far out a spot is, as a multiple of the way from a bagplot's center to the edge of its bag.

import big { Integer }
import ./division { divide_exactly, fraction_text, nearest_float }
import ./exact { Pair, sign }
import ./ratios { Ratio }

// The least factor by which the bag must be scaled about the center to contain a spot. It's
// infinite if no factor is enough. A fraction can have thousands of digits, so copies share it.
pub type Distance = finite(Frozen<Fraction>) | infinite

// A number that's 0 or more. It's always in lowest terms, so two are equal exactly when their
// values are.
pub type Fraction { pub readonly numerator: Integer, pub readonly denominator: Integer }
  where numerator.sign() >= 0, denominator.sign() > 0
  claim @numerator.value() >= 0 and @denominator.value() > 0

// A distance that hasn't been put in lowest terms, which is slow if its numbers are long. It's
// infinite if the denominator is 0.
internal data Quotient { numerator: Integer, denominator: Integer }

pub Fraction is Equal

pub Fraction is Shown {
  fn text(self) -> Text { fraction_text(@numerator, @denominator) }
}

pub Distance is Shown {
  fn text(self) -> Text {
    match self {
      :finite(fraction) => "{fraction}"
      :infinite => "infinite"
    }
  }
}

// Returns the distance numerator / denominator, as a limit to compare others with.
pub fn Distance.new(numerator: Int, denominator: Int = 1) -> Distance {
  require numerator >= 0, denominator > 0

  claim terminates
  claim result.is_exactly(numerator, denominator)

  Distance.from_big(Integer.from_int(numerator), Integer.from_int(denominator))
}

internal fn Quotient.reduced(self) -> Distance {
  proved require is_slope(@slope())
  claim every factor: Ratio { result.is_at_most(factor) == is_at_most(@slope(), factor) }

  if @denominator.is_zero() { :infinite } else { Distance.from_big(@numerator, @denominator) }
}

fn Distance.from_big(numerator: Integer, denominator: Integer) -> Distance {
  proved require numerator.value() >= 0, denominator.value() > 0
  claim result.is_exactly(numerator.value(), denominator.value())

  divisor = numerator.magnitude.gcd(denominator.magnitude).to_integer()
  :finite(Frozen.of(Fraction {
    numerator: divide_exactly(numerator, divisor),
    denominator: divide_exactly(denominator, divisor),
  }))
}

// Returns -1, 0 or 1, as this distance is less than, equal to or greater than the other. Infinite
// ones equal each other, and exceed all others.
pub fn Distance.compare(self, other: Distance) -> Int {
  claim terminates
  claim result == sign(other.slope().cross(@slope()))
  claim (result > 0) == @exceeds(other) and (result < 0) == other.exceeds(self)

  match (self, other) {
    (:finite(a), :finite(b)) =>
      a.numerator.mul(b.denominator).compare(b.numerator.mul(a.denominator))
    (:finite(_), :infinite) => -1
    (:infinite, :finite(_)) => 1
    (:infinite, :infinite) => 0
  }
}

// Returns the nearest float. That's infinity if the distance is infinite, or too large for an F64.
pub fn Distance.to_float(self) -> F64 {
  claim terminates

  match self {
    :finite(fraction) => nearest_float(fraction.numerator, fraction.denominator)
    :infinite => F64.infinity()
  }
}

// The claims above are written in terms of these definitions, which are never compiled.

// A vector whose slope is the distance. An infinite one is upright.
internal spec fn Distance.slope(self) -> Pair {
  match self {
    :finite(fraction) => Pair { x: fraction.denominator.value(), y: fraction.numerator.value() }
    :infinite => Pair { x: 0, y: 1 }
  }
}

internal spec fn Distance.is_exactly(self, numerator: Int, denominator: Int) -> Bool {
  self is :finite(_) and @slope().y * denominator == numerator * @slope().x
}

internal spec fn Quotient.slope(self) -> Pair {
  Pair { x: @denominator.value(), y: @numerator.value() }
}

internal spec fn is_slope(slope: Pair) -> Bool { slope.x >= 0 and slope.is_up() }

internal spec fn is_at_most(slope: Pair, factor: Ratio) -> Bool {
  slope.y * factor.bottom <= factor.top * slope.x
}

internal spec fn Distance.is_at_most(self, factor: Ratio) -> Bool { is_at_most(@slope(), factor) }

internal spec fn Distance.exceeds(self, other: Distance) -> Bool {
  opaque

  other.slope().precedes(@slope())
}

// If one slope exceeded the other, a factor between the two would tell them apart.
internal proof fn factors_decide_order(first: Pair, second: Pair) {
  require is_slope(first), is_slope(second)
  require every factor: Ratio {
    if factor.top > 0 { is_at_most(first, factor) == is_at_most(second, factor) }
  }

  claim not second.precedes(first)

  if second.precedes(first) {
    sum = first.plus(second)
    prove sum.x > 0 and sum.y > 0
    between = Ratio { top: sum.y, bottom: sum.x }
    prove is_at_most(second, between) and not is_at_most(first, between)
  }
}
