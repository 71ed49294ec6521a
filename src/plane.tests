test "spots at the same place are equal" {
  expect Spot(2, -6, 4) == Spot(1, -3, 2)
  expect Spot(6, -9, 3) == Spot.at(Point(2, -3))
  expect Spot(0, 0, 5) == Spot(0, 0)
  expect Spot(1, 2, 2) != Spot(1, 2)
}

test "a spot is a point only if both coordinates are Ints" {
  expect Spot(6, -9, 3).point == Point(2, -3)
  expect Spot(6, -8, 3).point is none

  one = Integer.from_int(1)
  expect Spot.from_big(one.shl(63), one, one).point is none
}

test "a spot prints exactly, and rounds to floats" {
  expect "{Spot(-3, 12, 6)}" == "(-1/2, 2)"
  expect Spot(-3, 12, 6).to_floats() == (-0.5, 2.0)

  one = Integer.from_int(1)
  expect Spot.from_big(one.shl(2000).neg(), one, one).to_floats() == (-F64.infinity(), 1.0)
}

test "a half-plane holds its boundary and what's on the left" {
  half = HalfPlane.left_of(Spot(1, 0, 2), Vector(-4, -8))
  expect "{half}" == "2x - 1y >= 1"
  expect half.contains(Point(1, 1)) and half.contains(Point(1, 0))
  expect not half.contains(Point(1, 2))
  expect half.contains_spot(Spot(1, 0, 2))
  expect not half.contains_spot(Spot(499, 0, 1000))
}

test "a spot is always in lowest terms" (x: Int, y: Int, below: u32, times: u32) {
  (denominator, factor) = (Int(below) + 1, Integer.from_int(Int(times) + 1).shl(70))
  spot = Spot.from_big(factor.mul_int(x), factor.mul_int(y), factor.mul_int(denominator))
  expect spot == Spot(x, y, denominator)

  divisor = denominator.gcd(x % denominator).gcd(y % denominator)
  expect spot.denominator.to_int() == denominator / divisor
}

test "a spot rounds as the division of two floats does" (x: i32, y: i32, below: u32) {
  denominator = Int(below) + 1
  expect Spot(x, y, denominator).to_floats()
    == (F64(x) / F64(denominator), F64(y) / F64(denominator))
}

test "a scaled spot is in lowest terms" (
  spot: (i8, i8, u8),
  center: (i8, i8, u8),
  above: u8,
  below: u8,
) {
  scaled = Spot(spot.0, spot.1, Int(spot.2) + 1)
    .scaled(Spot(center.0, center.1, Int(center.2) + 1), Int(above) + 1, Int(below) + 1)
  expect scaled == Spot.from_big(scaled.x_numerator, scaled.y_numerator, scaled.denominator)
}
