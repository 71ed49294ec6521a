fn square() -> Polygon { Polygon.box(Point(0, 0), Point(4, 4)) }

test "a box may be a rectangle, a segment or a spot" {
  expect square().corners() == [Spot(0, 0), Spot(4, 0), Spot(4, 4), Spot(0, 4)]
  expect Polygon.box(Point(1, 2), Point(5, 2)).corners() == [Spot(1, 2), Spot(5, 2)]
  expect Polygon.box(Point(1, 2), Point(1, 2)).corners() == [Spot(1, 2)]
}

test "an edge that only touches a polygon changes nothing" {
  var polygon = square()
  expect polygon.clip(Edge(Point(8, 0), Point(0, 8)))
  expect polygon == square()
}

test "a parallel edge replaces the one that it cuts off" {
  var polygon = square()
  expect polygon.clip(Edge(Point(7, 1), Point(9, 1)))
  expect polygon.corners() == [Spot(0, 1), Spot(4, 1), Spot(4, 4), Spot(0, 4)]
  expect polygon.edges.size == 4
}

test "a square is cut down to a triangle, a segment and a spot, but no further" {
  var polygon = square()
  diagonal = Edge(Point(0, 0), Point(1, 1))
  across = Edge(Point(3, 0), Point(0, 3))

  expect polygon.clip(diagonal)
  expect polygon.corners() == [Spot(0, 0), Spot(4, 4), Spot(0, 4)]

  expect polygon.clip(diagonal.reversed())
  expect polygon.corners() == [Spot(0, 0), Spot(4, 4)]
  expect polygon.contains(Point(4, 4)) and not polygon.contains(Point(5, 5))

  expect polygon.clip(across) and polygon.clip(across.reversed())
  expect not polygon.clip(Edge(Point(2, 0), Point(0, 2)))
  expect polygon.corners() == [Spot(3, 3, 2)]
  expect polygon.contains_spot(Spot(3, 3, 2)) and not polygon.contains_spot(Spot(4, 4, 3))
}
