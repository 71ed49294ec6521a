// Outlines each level of depth by intersecting half-planes.
//
// A spot is at least k deep exactly when it's in every half-plane that leaves out fewer than k
// items. Of those, it's enough to take the ones whose boundaries pass through two distinct items,
// and the tightest upright box, which closes off the ends when all the items are in line.

import ./centroid
import ./deep {
  are_sorted_coordinates, box_is_between_ranks, deep_is_boxed, deep_is_inside, is_boxed, is_deep,
}
import ./edges { Edge }
import ./exact { Place }
import ./grid { Point }
import ./plane { HalfPlane, Spot }
import ./polygons { Polygon }
import ./sites { in_strips, items_outside, tally }
import ./sweep

// The spots whose depth is at least `level`. It's convex, includes its boundary, and is never
// empty.
pub type Region { pub readonly level: Size, polygon: Polygon }

// What `contains` and `contains_spot` return, for claims to use.
pub spec fn Region.holds_point(self, point: Point) -> Bool { @polygon.holds(point.place()) }
pub spec fn Region.holds(self, spot: Spot) -> Bool { @polygon.holds(spot.place()) }

// Whether the regions' levels count up from 1, and each lies within all those before it.
pub spec fn are_nested(regions: [Region]) -> Bool {
  (every at, region in regions { region.level == at + 1 }) and every deeper in 0..regions.size {
    every shallower in 0..deeper {
      every spot: Spot {
        if regions[deeper].holds(spot) { regions[shallower].holds(spot) }
      }
    }
  }
}

// Whether each region includes every spot that's as deep as its level, and no level is missing.
pub spec fn are_exact(regions: [Region], points: [Point]) -> Bool {
  (every at, region in regions {
    every place: Place {
      if is_deep(points, place, at + 1) { region.polygon.holds(place) }
    }
  }) and every place: Place { not is_deep(points, place, regions.size + 1) }
}

// Whether no cut so far has lost a place that's deep enough for its level.
spec fn keeps_deep_places(cut: [Polygon], points: [Point]) -> Bool {
  opaque

  every place: Place {
    not is_deep(points, place, cut.size + 1) and every at, polygon in cut {
      if is_deep(points, place, at + 1) { polygon.holds(place) }
    }
  }
}

pub fn Region.contains(self, point: Point) -> Bool {
  claim result == @holds_point(point)
  claim every spot: Spot {
    if spot.is_point(point) { result == @holds(spot) }
  }

  @polygon.contains(point)
}

pub fn Region.contains_spot(self, spot: Spot) -> Bool {
  claim result == @holds(spot)

  @polygon.contains_spot(spot)
}

// Returns the outline, counterclockwise from the leftmost of its lowest corners. A region that's
// only a segment has two corners, and one that's a single spot has one.
pub fn Region.corners(self) -> List<Spot> { @polygon.corners() }

// Returns the region's center of gravity, which for a segment is its midpoint.
pub fn Region.centroid(self) -> Spot { centroid.of(@corners()) }

internal fn Region.half_planes(self) -> List<HalfPlane> {
  @polygon.edges.map(edge => edge.half_plane())
}

pub fn regions(points: [Point]) -> List<Region> {
  claim are_nested(result)
  claim are_exact(result, points)

  // The polygon at index k is cut by the edges that leave out exactly k items.
  var cut = boxes(points)
  prove keeps_deep_places(cut, points) by {
    prove every place: Place {
      every at in 0..cut.size + 1 {
        if is_deep(points, place, at + 1) { is_boxed(points, place, at + 1) }
      }
    } by {
      deep_is_boxed(points, place, at + 1)
    }
  }

  sites = tally(points)
  for pivot in in_strips(sites) {
    invariant keeps_deep_places(cut, points)

    for divider in sweep.dividers(sites, pivot.point) {
      invariant keeps_deep_places(cut, points)

      clip_level(edit cut, divider.edge, divider.on_right, proof_only(points))
      clip_level(edit cut, divider.edge.reversed(), divider.on_left, proof_only(points))
    }
  }

  nest(cut)
}

fn clip_level(edit cut: List<Polygon>, edge: Edge, left_out: Int, points: ProofOnly<[Point]>) {
  proved require left_out == items_outside(points, edge.line()), keeps_deep_places(cut, points)
  claim keeps_deep_places(cut, points)

  prove every place: Place {
    if is_deep(points, place, left_out + 1) { edge.holds(place) }
  } by {
    deep_is_inside(points, place, edge.line())
  }

  // Once a level is empty, so are all the deeper ones.
  if left_out < cut.size and not cut[left_out].clip(edge) { cut.truncate(left_out) }
}

// Returns the tightest boxes whose sides each leave out at most 0, 1, 2, … items.
fn boxes(points: [Point]) -> List<Polygon> {
  claim every at, box in result {
    every place: Place { box.holds(place) == is_boxed(points, place, at + 1) }
  }

  claim every place: Place { not is_boxed(points, place, result.size + 1) }

  xs = points.map(point => point.x).sorted()
  ys = points.map(point => point.y).sorted()
  prove are_sorted_coordinates(xs, ys, points)
  var found = List<Polygon>()
  for low in 0..points.size {
    invariant found.size == low
    invariant every at, box in found {
      every place: Place { box.holds(place) == is_boxed(points, place, at + 1) }
    }

    high = points.size - 1 - low
    prove every place: Place {
      is_boxed(points, place, low + 1)
        == (xs[low] * place.scale <= place.x <= xs[high] * place.scale
          and ys[low] * place.scale <= place.y <= ys[high] * place.scale)
    } by {
      box_is_between_ranks(points, xs, ys, place, low)
    }

    if xs[low] > xs[high] or ys[low] > ys[high] { break }
    found.push(Polygon.box(Point(xs[low], ys[low]), Point(xs[high], ys[high])))
  }

  found
}

// Intersects each polygon with the region before it, which adds the edges that leave out fewer
// items.
fn nest(take cut: List<Polygon>) -> List<Region> {
  claim are_nested(result)
  claim are_intersections(result, old cut)
  claim result.size == (old cut).size
    or every place: Place { not are_all_around(old cut, result.size, place) }

  var nested = List<Region>()
  for at, own in take cut {
    invariant nested.size == at and are_intersections(nested, old cut)

    var polygon = own
    if nested.last() is some(outer) and not polygon.intersect(outer.polygon) { break }
    nested.push(Region { level: nested.size + 1, polygon })
  }

  nested
}

// Whether each polygon up to index `last` holds the place.
spec fn are_all_around(cut: [Polygon], last: Int, place: Place) -> Bool {
  last < cut.size and every at in 0..last + 1 { cut[at].holds(place) }
}

spec fn are_intersections(regions: [Region], cut: [Polygon]) -> Bool {
  regions.size <= cut.size and every at, region in regions {
    every place: Place {
      region.polygon.holds(place) == are_all_around(cut, at, place)
    }
  }
}
