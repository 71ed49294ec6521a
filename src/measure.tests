// A square from -1 to 1, whose center is off the middle by far less than a rough room can show.
fn ruler_off_middle(hairs: Int) -> Ruler {
  bag = levels.regions([Point(-1, -1), Point(1, -1), Point(1, 1), Point(-1, 1)])[0]
  (x, y) = (Integer.from_int(2 * hairs), Integer.from_int(1))
  Ruler(bag, Spot.from_big(x, y, Integer.from_int(3).pow(300)))
}

test "marks that are too close for the rough rooms are compared exactly" {
  (hairs, x) = (each(-1, 0, 1), each(2, 1000, Int.max_value()))
  ruler = ruler_off_middle(hairs)
  expect ruler.rough_rooms.all(room => room == ruler.rough_denominator)

  // The side that's nearer the center moves more slowly.
  (left, right) = (ruler.mark(Spot(-x, 0)), ruler.mark(Spot(x, 0)))
  expect ruler.is_before(right, left) == (hairs < 0) and ruler.is_before(left, right) == (hairs > 0)

  // The sides run counterclockwise from the bottom.
  expect ruler.mark(Spot(0, 0)).side == [1, 0, 3][hairs + 1]
}
