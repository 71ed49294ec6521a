// How far out a spot is, as a multiple of the way from a bagplot's center to the edge of its bag.

import big { Integer }
import ./plane { divide_exactly, fraction_text, nearest_float }

// The least factor by which the bag must be scaled about the center to contain a spot. It's
// infinite if no factor is enough. A fraction can have thousands of digits, so copies share it.
pub type Distance = finite(Frozen<Fraction>) | infinite

// A number that's 0 or more. It's always in lowest terms, so two are equal exactly when their
// values are.
pub type Fraction { pub readonly numerator: Integer, pub readonly denominator: Integer }
  where numerator.sign() >= 0, denominator.sign() > 0

pub Fraction is Equal

pub Fraction is Shown {
  fn text(self) -> Text { fraction_text(@numerator, @denominator) }
}

pub Distance is Shown {
  fn text(self) -> Text {
    match self {
      :finite(fraction) => "{fraction}"
      :infinite => "infinite"
    }
  }
}

// Returns the distance numerator / denominator, as a limit to compare others with.
pub fn Distance.new(numerator: Int, denominator: Int = 1) -> Distance {
  require numerator >= 0, denominator > 0

  Distance.from_big(Integer.from_int(numerator), Integer.from_int(denominator))
}

internal fn Distance.from_big(numerator: Integer, denominator: Integer) -> Distance {
  divisor = numerator.magnitude.gcd(denominator.magnitude).to_integer()
  :finite(Frozen.of(Fraction {
    numerator: divide_exactly(numerator, divisor),
    denominator: divide_exactly(denominator, divisor),
  }))
}

// Returns -1, 0 or 1, as this distance is less than, equal to or greater than the other. Infinite
// ones equal each other, and exceed all others.
pub fn Distance.compare(self, other: Distance) -> Int {
  match (self, other) {
    (:finite(a), :finite(b)) =>
      a.numerator.mul(b.denominator).compare(b.numerator.mul(a.denominator))
    (:finite(_), :infinite) => -1
    (:infinite, :finite(_)) => 1
    (:infinite, :infinite) => 0
  }
}

// Returns the nearest float. That's infinity if the distance is infinite, or too large for an F64.
pub fn Distance.to_float(self) -> F64 {
  match self {
    :finite(fraction) => nearest_float(fraction.numerator, fraction.denominator)
    :infinite => F64.infinity()
  }
}
