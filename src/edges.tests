type Small = Int where -3 <= it <= 3
data Sketch { from: (Small, Small), to: (Small, Small) } where from != to

fn Sketch.edge(self, scale: Int) -> Edge {
  Edge(Point(@from.0 * scale, @from.1 * scale), Point(@to.0 * scale, @to.1 * scale))
}

test "two edges meet at an exact spot" {
  corner = Corner { first: Edge(Point(0, 0), Point(2, 1)), second: Edge(Point(1, 0), Point(0, 1)) }
  expect corner.spot() == Spot(2, 1, 3)
}

test "headings are ordered counterclockwise from east" {
  compass = [(1, 0), (1, 1), (0, 1), (-1, 1), (-1, 0), (-1, -1), (0, -1), (1, -1)].map(
    ((x, y)) => Edge(Point(0, 0), Point(x, y))
  )
  (i, j) = (each(0..8), each(0..8))
  expect compass[i].heads_before(compass[j]) == (i < j)
}

test "a corner is inside an edge when its spot is, at any scale" (a: Sketch, b: Sketch, c: Sketch) {
  for scale in [1, 1 << 30, 1 << 40, Int.max_value() / 3] {
    corner = Corner { first: a.edge(scale), second: b.edge(scale) }
    if corner.first.turn_to(corner.second) > 0 {
      expect corner.is_inside(c.edge(scale)) == c.edge(scale).contains_spot(corner.spot())
    }
  }
}
