// The convex hull of some spots. Its sides needn't run through grid points, so it can't be a
// Polygon.
//
// The outline is found by wrapping: it rises from the lowest spot to the highest, and falls back.
// Of two spots that are level, the one on the left counts as lower.

import ./grid { Vector }
import ./plane { HalfPlane, Spot }

// Returns the true corners, counterclockwise from the leftmost of the lowest. It takes time in
// proportion to the number of spots times the number of corners.
internal fn corners(spots: [Spot]) -> List<Spot> {
  require spots.size > 0

  rising = chain(spots, lowest(spots), is_rising: true)
  if rising.size == 1 { return rising }
  falling = chain(spots, rising[rising.size - 1], is_rising: false)
  rising + falling[1..falling.size - 1]
}

// Returns half-planes whose intersection is the hull that has these corners.
internal fn sides(outline: [Spot]) -> List<HalfPlane> {
  require outline.size > 0

  if outline.size <= 2 { return flat_sides(outline[0], outline[outline.size - 1]) }
  List.filled_by(outline.size, at => {
    next = outline[if at + 1 == outline.size { 0 } else { at + 1 }]
    HalfPlane.left_of(outline[at], outline[at].vector_to(next))
  })
}

// A segment is a rectangle with no width, and a single spot has no length either.
fn flat_sides(low: Spot, high: Spot) -> List<HalfPlane> {
  step = low.vector_to(high)
  along = if step.is_up() { step } else { Vector(1, 0) }
  across = Vector { x: along.y.neg(), y: along.x }
  [
    HalfPlane.left_of(low, along),
    HalfPlane.left_of(high, across),
    HalfPlane.left_of(high, along.negated()),
    HalfPlane.left_of(low, across.negated()),
  ]
}

fn lowest(spots: [Spot]) -> Spot {
  var best = spots[0]
  for spot in spots {
    if spot.vector_to(best).is_up() { best = spot }
  }

  best
}

// Returns the corners from one end of the hull to the other, including both.
fn chain(spots: [Spot], start: Spot, is_rising: Bool) -> List<Spot> {
  var found: List<Spot> = [start]
  while next_corner(spots, found[found.size - 1], is_rising) is some(next) { found.push(next) }
  found
}

// Of the spots that are ahead, returns the one that's furthest to the right, and the farthest of
// any that are in line.
fn next_corner(spots: [Spot], from: Spot, is_rising: Bool) -> Spot? {
  var best: Spot? = none
  for spot in spots {
    if not is_ahead(from, spot, is_rising) { continue }
    if best is some(to) and not is_better(from, to, spot, is_rising) { continue }
    best = spot
  }

  best
}

fn is_better(from: Spot, to: Spot, other: Spot, is_rising: Bool) -> Bool {
  turn = from.vector_to(to).cross(from.vector_to(other)).sign()
  turn < 0 or (turn == 0 and is_ahead(to, other, is_rising))
}

fn is_ahead(from: Spot, to: Spot, is_rising: Bool) -> Bool {
  if is_rising { from.vector_to(to).is_up() } else { to.vector_to(from).is_up() }
}
