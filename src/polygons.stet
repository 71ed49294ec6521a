// Convex polygons that are cut down by one half-plane at a time.

import ./edges { Corner, Edge }
import ./exact { Place }
import ./grid { Point }
import ./plane { Spot }

// The spots that are inside every edge. It's never empty, but it may be just a segment or one spot.
//
// The edges are in order of heading, each turns left from the one before, and each touches the
// polygon. An edge may touch it at only one spot, as those that close off a segment's ends do.
internal type Polygon { internal readonly edges: List<Edge> }

internal spec fn Polygon.holds(self, place: Place) -> Bool {
  every edge in @edges { edge.holds(place) }
}

// Returns the upright rectangle with these corners.
internal fn Polygon.box(low: Point, high: Point) -> Polygon {
  require low.x <= high.x, low.y <= high.y

  Polygon {
    edges: [
      Edge(Point(0, low.y), Point(1, low.y)),
      Edge(Point(high.x, 0), Point(high.x, 1)),
      Edge(Point(1, high.y), Point(0, high.y)),
      Edge(Point(low.x, 1), Point(low.x, 0)),
    ],
  }
}

internal fn Polygon.contains(self, point: Point) -> Bool {
  claim result == @holds(point.place())

  @edges.all(edge => edge.contains(point))
}

internal fn Polygon.contains_spot(self, spot: Spot) -> Bool {
  claim result == @holds(spot.place())

  @edges.all(edge => edge.contains_spot(spot))
}

// Cuts off all that's outside `edge`. If that would leave nothing, it returns false instead.
internal fn Polygon.clip(edit self, edge: Edge) -> Bool {
  claim if result {
    every place: Place {
      @holds(place) == ((old self).holds(place) and edge.holds(place))
    }
  }

  // The corner at which an edge's heading belongs is the first that it would cut off, and the
  // corner for the opposite heading is the last.
  at = @place_for(edge)
  if @corner_before(at).implies(edge) { return true }
  if not @corner_before(@place_for(edge.reversed())).is_inside(edge) { return false }

  @edges.insert(at, edge)
  @remove_needless_around(at)
  true
}

// Cuts off all that's outside `other`. If that would leave nothing, it stops and returns false.
internal fn Polygon.intersect(edit self, other: Polygon) -> Bool {
  claim if result {
    every place: Place {
      @holds(place) == ((old self).holds(place) and other.holds(place))
    }
  }

  for edge in other.edges {
    if not @clip(edge) { return false }
  }

  true
}

// Returns the distinct corners, counterclockwise from the leftmost of the lowest.
internal fn Polygon.corners(self) -> List<Spot> {
  var corners = List.filled_by(@edges.size, at => @corner_before(at).spot())
  corners.dedup()
  if corners.size > 1 and corners.first() == corners.last() { _ = corners.pop() }
  corners
}

fn Polygon.place_for(self, edge: Edge) -> Int {
  @edges.partition_point(other => other.heads_before(edge))
}

// Removes the neighbors of a new edge, on both sides, for as long as it has cut them off.
fn Polygon.remove_needless_around(edit self, added: Int) {
  claim every place: Place { @holds(place) == (old self).holds(place) }

  var at = added
  for step in [1, -1] {
    invariant every place: Place { @holds(place) == (old self).holds(place) }

    while @is_needless(@wrapped(at + step)) {
      neighbor = @wrapped(at + step)
      _ = @edges.remove(neighbor)
      if neighbor < at { at -= 1 }
    }
  }
}

fn Polygon.is_needless(self, at: Int) -> Bool {
  claim if result {
    every place: Place {
      @holds(place) == every edge in @edges.without(at) { edge.holds(place) }
    }
  }

  Corner { first: @edges[@wrapped(at - 1)], second: @edges[@wrapped(at + 1)] }.implies(@edges[at])
}

fn Polygon.corner_before(self, at: Int) -> Corner {
  Corner { first: @edges[@wrapped(at - 1)], second: @edges[@wrapped(at)] }
}

// The edges form a ring, so one step past either end of the list is the other end.
fn Polygon.wrapped(self, at: Int) -> Int {
  if at == -1 { @edges.size - 1 } else if at == @edges.size { 0 } else { at }
}
