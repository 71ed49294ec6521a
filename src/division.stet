// Divides big integers, and rounds or prints their fractions.

import big { Integer }

internal fn common_divisor(a: Integer, b: Integer, c: Integer) -> Integer {
  claim result.value() >= 0

  a.magnitude.gcd(b.magnitude).gcd(c.magnitude).to_integer()
}

internal fn divide_exactly(number: Integer, divisor: Integer) -> Integer {
  claim divisor.value() != 0 and result.value() * divisor.value() == number.value()

  division = number.div_rem_floor(divisor) else panic("a common divisor isn't zero")
  if not division.remainder.is_zero() { panic("a common divisor leaves no remainder") }
  division.quotient
}

internal fn divide_rounding_up(number: Integer, divisor: Integer) -> Integer {
  proved require divisor.value() > 0
  claim (result.value() - 1) * divisor.value() < number.value() <= result.value() * divisor.value()

  number.div_rounded(divisor, :ceiling) else panic("the divisor is positive")
}

internal fn whole_quotient(numerator: Integer, denominator: Integer) -> Int? {
  proved require denominator.value() > 0
  claim every quotient: Int {
    (result == quotient) == (denominator.value() * quotient == numerator.value())
  }

  division = numerator.div_rem_floor(denominator) else panic("a denominator isn't zero")
  if division.remainder.is_zero() { division.quotient.to_int() } else { none }
}

internal fn nearest_float(numerator: Integer, denominator: Integer) -> F64 {
  numerator.divide_to_float(denominator) else (F64(numerator.sign()) * F64.infinity())
}

internal fn fraction_text(numerator: Integer, denominator: Integer) -> Text {
  divisor = numerator.magnitude.gcd(denominator.magnitude).to_integer()
  top = divide_exactly(numerator, divisor)
  if divisor == denominator { "{top}" } else { "{top}/{divide_exactly(denominator, divisor)}" }
}
