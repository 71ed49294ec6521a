// Half-planes whose boundaries run through two grid points. Regions are cut from these, and not
// from HalfPlanes, because they're small and can nearly always be compared without big integers.

import ./exact { Place }
import ./grid { Point, Vector }
import ./plane { HalfPlane, Inequality, Spot }
import ./wedges { clearance, implies, same_place_same_side, turn, wedge_is_inside }

// The line from one point through another, and all that's on its left.
internal data Edge { from: Point, to: Point } where from != to

internal fn Edge.new(from: Point, to: Point) -> Edge { Edge { from, to } }

internal fn Edge.reversed(self) -> Edge {
  claim result.line() == @line().flipped()

  Edge { from: @to, to: @from }
}

internal fn Edge.contains(self, point: Point) -> Bool {
  claim result == @holds(point.place())

  grid.turn(@from, @to, @from, point) >= 0
}

internal fn Edge.contains_spot(self, spot: Spot) -> Bool {
  claim result == @holds(spot.place())

  spec margin = @line().margin(spot.place())
  prove spot.offset(@from).cross(spot.offset(@to)) == margin * spot.denominator.value()

  spot.turn(@from, @to) >= 0
}

internal fn Edge.half_plane(self) -> HalfPlane {
  claim every place: Place { result.inequality().includes(place) == @holds(place) }

  prove every place: Place {
    @line().margin(place) == @from.to(@to).cross(@from.place().to(place))
  }

  HalfPlane.left_of(Spot.at(@from), Vector.between(@from, @to))
}

// Orders edges by their headings, counterclockwise from due east.
internal fn Edge.heads_before(self, other: Edge) -> Bool {
  claim result == wedges.heads_before(@line(), other.line())

  if @heads_up() == other.heads_up() { @turn_to(other) > 0 } else { @heads_up() }
}

fn Edge.heads_up(self) -> Bool {
  claim result == wedges.heads_up(@line())

  (@to.y, @to.x) > (@from.y, @from.x)
}

fn Edge.turn_to(self, other: Edge) -> Int {
  claim result == exact.sign(turn(@line(), other.line()))

  grid.turn(@from, @to, other.from, other.to)
}

// Two edges, in the order that a counterclockwise walk around a polygon would follow them.
internal data Corner { first: Edge, second: Edge }

// Whether `edge` heads between the two edges, and cuts off nothing that they both contain.
internal fn Corner.implies(self, edge: Edge) -> Bool {
  claim result == implies(@first.line(), @second.line(), edge.line())
  claim every place: Place {
    if result and @first.holds(place) and @second.holds(place) { edge.holds(place) }
  } by {
    wedge_is_inside(@first.line(), @second.line(), edge.line(), place)
  }

  @first.turn_to(@second) > 0
    and @first.turn_to(edge) >= 0
    and edge.turn_to(@second) >= 0
    and @is_inside(edge)
}

// Returns where the two lines meet. The second has to be a left turn from the first.
internal fn Corner.spot(self) -> Spot {
  proved require turn(@first.line(), @second.line()) > 0
  claim @first.line().margin(result.place()) == 0 and @second.line().margin(result.place()) == 0

  // The spot is `along / scale` of the way from the first edge's `from` to its `to`.
  scale = grid.cross(@first.from, @first.to, @second.from, @second.to)
  along = grid.cross(@first.from, @second.from, @second.from, @second.to)
  step = Vector.between(@first.from, @first.to)
  x = scale.mul_int(@first.from.x).add(along.mul(step.x))
  y = scale.mul_int(@first.from.y).add(along.mul(step.y))
  spot = Spot.from_big(x, y, scale)
  spec meeting = Place { x: x.value(), y: y.value(), scale: scale.value() }
  prove @first.line().margin(meeting) == 0 and @second.line().margin(meeting) == 0
  proof same_place_same_side(@first.line(), spot.place(), meeting)
  proof same_place_same_side(@second.line(), spot.place(), meeting)
  spot
}

// The same as `edge.contains_spot(@spot())`, without working out the spot.
internal fn Corner.is_inside(self, edge: Edge) -> Bool {
  claim result == (clearance(@first.line(), @second.line(), edge.line()) >= 0)

  prove clearance(@first.line(), @second.line(), edge.line()) == @clearance(edge)

  @quick_is_inside(edge) else @big_is_inside(edge)
}

// The first edge's `from` is `height` inside the edge, and each step toward its `to` loses `drop`.
fn Corner.big_is_inside(self, edge: Edge) -> Bool {
  claim result == (@clearance(edge) >= 0)

  scale = grid.cross(@first.from, @first.to, @second.from, @second.to)
  along = grid.cross(@first.from, @second.from, @second.from, @second.to)
  height = grid.cross(edge.from, edge.to, edge.from, @first.from)
  drop = grid.cross(@first.from, @first.to, edge.from, edge.to)
  height.mul(scale).compare(along.mul(drop)) >= 0
}

// Returns none unless all four factors fit in an Int.
fn Corner.quick_is_inside(self, edge: Edge) -> Bool? {
  claim if result is some(answer) { answer == (@clearance(edge) >= 0) }

  scale = try small_cross(@first.from, @first.to, @second.from, @second.to)
  along = try small_cross(@first.from, @second.from, @second.from, @second.to)
  height = try small_cross(edge.from, edge.to, edge.from, @first.from)
  drop = try small_cross(@first.from, @first.to, edge.from, edge.to)
  i128(height) * scale >= i128(along) * drop
}

fn small_cross(a: Point, b: Point, c: Point, d: Point) -> Int? {
  Int.of(try grid.quick_cross(a, b, c, d))
}

// The claims above are written in terms of these definitions, which are never compiled.

internal spec fn line_through(from: Point, to: Point) -> Inequality {
  opaque

  claim result.is_half_plane() == (from != to)

  Inequality { a: from.y - to.y, b: to.x - from.x, c: from.y * to.x - from.x * to.y }
}

internal spec fn Edge.line(self) -> Inequality { line_through(@from, @to) }

internal spec fn Edge.holds(self, place: Place) -> Bool { @line().includes(place) }

spec fn Edge.cross(self, other: Edge) -> Int { @from.to(@to).cross(other.from.to(other.to)) }

// A multiple of how far the corner is inside the edge.
spec fn Corner.clearance(self, edge: Edge) -> Int {
  along = @first.from.to(@second.from).cross(@second.from.to(@second.to))
  height = edge.from.to(edge.to).cross(edge.from.to(@first.from))
  height * @first.cross(@second) - along * @first.cross(edge)
}
