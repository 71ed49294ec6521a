// The polygons of a finished stack, each of which shares most of its edges with its neighbors.

import ./edges { Edge }
import ./exact { Place }
import ./grid { Point }
import ./layers { Stack }
import ./plane { Spot }
import ./polygons { Polygon }
import ./rings { corner_is_inside, is_inside }

// A whole layer, and the edges of the partial layers that follow it.
data Band { outer: Polygon, trims: List<Trim> }

// An edge that cuts the stack's polygons from index `first` onward.
data Trim { edge: Edge, first: Size }

// The stack's polygon at index `at`.
internal type Shape { band: Frozen<Band>, at: Size, internal readonly polygon: ProofOnly<Polygon> }
  claim @band.value.has_polygon(@at, @polygon)

internal fn Shape.contains(self, point: Point) -> Bool {
  claim result == @polygon.holds(point.place())

  @band.outer.contains(point)
    and @band.trims.all(trim => @at < trim.first or trim.edge.contains(point))
}

internal fn Shape.contains_spot(self, spot: Spot) -> Bool {
  claim result == @polygon.holds(spot.place())

  @band.outer.contains_spot(spot)
    and @band.trims.all(trim => @at < trim.first or trim.edge.contains_spot(spot))
}

internal fn Shape.to_polygon(self) -> Polygon {
  claim every place: Place { result.holds(place) == @polygon.holds(place) }

  // A shape has a corner, so the cuts always leave something.
  proof corner_is_inside(@polygon.edges, 0)
  var polygon = copy @band.outer
  _ = polygon.intersect(@band.trims.filter(trim => trim.first <= @at).map(trim => trim.edge))
  polygon
}

// Returns the stack's polygons, up to the first that's empty.
internal fn of(take stack: Stack) -> List<Shape> {
  claim (old stack).has_polygons(result.map(shape => shape.polygon))

  (finished, polygons) = stack.finish()
  height = finished.size
  var found = List<Shape>(), latest: Band? = none
  found.reserve(height)
  for at, layer in take finished {
    invariant are_first_of(found, polygons) and found.size <= at
    invariant if latest is some(band) { band.covers(found.size, at, polygons) } else { at == 0 }

    match take layer {
      :whole(outer) => {
        if latest.take() is some(band) { share(edit found, band, at, polygons) }
        latest = Band { outer, trims: [] }
      }
      :partial(partial) => if edit latest is some(band) { band.trim(partial.edges, at) }
    }
  }

  if latest.take() is some(band) { share(edit found, band, height, polygons) }
  found
}

fn Band.trim(edit self, edges: [Edge], first: Size) {
  claim every at: Int {
    every place: Place {
      @holds(at, place) == ((old self).holds(at, place) and (at < first or is_inside(edges, place)))
    }
  }

  @trims.append(edges.map(edge => Trim { edge, first }))
}

// Adds the band's shapes, which come before index `end`.
fn share(edit found: List<Shape>, take band: Band, end: Size, polygons: ProofOnly<List<Polygon>>) {
  proved require are_first_of(found, polygons), band.covers(found.size, end, polygons)
  claim are_first_of(found, polygons) and found.size == end

  common = Frozen.of(band)
  for at in found.size..end {
    found.push(Shape { band: common, at, polygon: proof_only(polygons[at]) })
  }
}

// The claims above are written in terms of these definitions, which are never compiled.

spec fn Band.holds(self, at: Int, place: Place) -> Bool {
  opaque

  @outer.holds(place) and every trim in @trims { at < trim.first or trim.edge.holds(place) }
}

spec fn Band.has_polygon(self, at: Int, polygon: Polygon) -> Bool {
  every place: Place { polygon.holds(place) == @holds(at, place) }
}

// Whether the band has the polygons from `start` up to `end`, and makes no cuts after those.
spec fn Band.covers(self, start: Int, end: Int, polygons: [Polygon]) -> Bool {
  0 <= start < end <= polygons.size and every at: Int {
    if at >= start { @has_polygon(at, polygons[min(at, end - 1)]) }
  }
}

spec fn are_first_of(shapes: [Shape], polygons: [Polygon]) -> Bool {
  shapes.size <= polygons.size
    and every at, shape in shapes { identical(shape.polygon, polygons[at]) }
}
