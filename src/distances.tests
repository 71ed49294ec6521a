test "a distance prints in lowest terms, or as infinite" {
  expect "{[Distance(88, 2), Distance(46, 44), Distance(0, 7), :infinite]}"
    == "[44, 23/22, 0, infinite]"
}

test "a distance rounds as the division of two floats does" (above: u32, below: u32) {
  expect Distance(above, Int(below) + 1).to_float() == F64(above) / (F64(below) + 1.0)
}

test "a distance that's too large for a float is still finite" {
  one = Integer.from_int(1)
  vast = Distance.from_big(one.shl(2000), one)
  expect vast.to_float() == F64.infinity() and Distance.infinite.to_float() == F64.infinity()
  expect vast != :infinite and vast.compare(:infinite) == -1
}

test "distances compare exactly, even where floats can't tell them apart" {
  high = Int.max_value()
  rising = [
    Distance(0),
    Distance(1, high),
    Distance(1),
    Distance(high, high - 1),
    Distance(high - 1, high - 2),
    Distance(high),
    :infinite,
  ]

  (i, j) = (each(0..7), each(0..7))
  expect rising[i].compare(rising[j]) == (i - j).sign()
  expect (rising[i] == rising[j]) == (i == j)
}

test "distances with the same value are equal" (above: u16, below: u16, times: u16) {
  (denominator, factor) = (Int(below) + 1, Int(times) + 1)
  expect Distance(above * factor, denominator * factor) == Distance(above, denominator)
}
