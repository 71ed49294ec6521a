import big { Integer }

fn quotient(numerator: Int, denominator: Int) -> Quotient {
  Quotient { numerator: Integer.from_int(numerator), denominator: Integer.from_int(denominator) }
}

test "a distance rounds up to a hundredth, and to at least 1" {
  expect least_reaching(quotient(4, 3)) == 1.34
  expect least_reaching(quotient(134, 100)) == 1.34
  expect least_reaching(quotient(Int.max_value(), Int.max_value() - 1)) == 1.01
  expect least_reaching(quotient(each(0, 1, 2), 2)) == 1
}

test "no factor reaches an infinite distance, or one above the largest factor" {
  high = Int.max_value()
  expect least_reaching(quotient(high, 100)) == FenceFactor.units(high)
  expect least_reaching(quotient(high / 2 + 1, 50)) is none
  expect least_reaching(quotient(1, 0)) is none
}

test "items that need the same factor are left out together, after those out of reach" {
  needs: List<FenceFactor?> = [2, none, 1, 7, 2, 1.5]
  expected: List<FenceFactor> = [7, 7, 2, 2, 1.5, 1, 1, 1]
  for count, factor in expected { expect least_leaving_out(needs, count) == factor }
  expect least_leaving_out(needs, Int.max_value()) == 1
}
