test "a turn is to the left, to the right or neither" {
  origin = Point(0, 0)
  east = Point(3, 0)
  expect turn(origin, east, Point(7, 7), Point(6, 8)) == 1
  expect turn(origin, east, Point(7, 7), Point(9, 6)) == -1
  expect turn(origin, east, Point(7, 7), Point(each(2, 7, 9), 7)) == 0
}

test "one step is noticed across the whole range of Int" {
  low = Point(Int.min_value(), Int.min_value())
  high = Point(Int.max_value(), Int.max_value())
  expect turn(low, high, low, Point(high.x - 1, high.y)) == 1
  expect turn(low, high, low, Point(high.x, high.y - 1)) == -1
  expect turn(low, high, low, Point(0, 0)) == 0
}

test "the quick turn agrees with big integers" (a: Point, b: Point, c: Point, d: Point) {
  expect turn(a, b, c, d) == Vector.between(a, b).cross(Vector.between(c, d)).sign()
}
