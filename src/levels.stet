// Outlines each level of depth by intersecting half-planes.
//
// A spot is at least k deep exactly when it's in every half-plane that leaves out fewer than k
// items. Of those, it's enough to take the ones whose boundaries pass through two distinct items,
// and the tightest upright box, which closes off the ends when all the items are in line.

import ./centroid
import ./edges { Edge }
import ./grid { Point }
import ./plane { HalfPlane, Spot }
import ./polygons { Polygon }
import ./sites { in_strips, tally }
import ./sweep

// The spots whose depth is at least `level`. It's convex, includes its boundary, and is never
// empty.
pub type Region { pub readonly level: Size, polygon: Polygon }

// What `contains` and `contains_spot` return, for claims to use.
pub spec fn Region.holds_point(self, point: Point) -> Bool { @polygon.holds(point.place()) }
pub spec fn Region.holds(self, spot: Spot) -> Bool { @polygon.holds(spot.place()) }

// Whether the regions' levels count up from 1, and each lies within all those before it.
pub spec fn are_nested(regions: [Region]) -> Bool {
  (every at, region in regions { region.level == at + 1 }) and every deeper in 0..regions.size {
    every shallower in 0..deeper {
      every spot: Spot {
        if regions[deeper].holds(spot) { regions[shallower].holds(spot) }
      }
    }
  }
}

pub fn Region.contains(self, point: Point) -> Bool {
  claim result == @holds_point(point)
  claim every spot: Spot {
    if spot.is_point(point) { result == @holds(spot) }
  }

  @polygon.contains(point)
}

pub fn Region.contains_spot(self, spot: Spot) -> Bool {
  claim result == @holds(spot)

  @polygon.contains_spot(spot)
}

// Returns the outline, counterclockwise from the leftmost of its lowest corners. A region that's
// only a segment has two corners, and one that's a single spot has one.
pub fn Region.corners(self) -> List<Spot> { @polygon.corners() }

// Returns the region's center of gravity, which for a segment is its midpoint.
pub fn Region.centroid(self) -> Spot { centroid.of(@corners()) }

internal fn Region.half_planes(self) -> List<HalfPlane> {
  @polygon.edges.map(edge => edge.half_plane())
}

pub fn regions(points: [Point]) -> List<Region> {
  claim are_nested(result)

  // The polygon at index k is cut by the edges that leave out exactly k items.
  var cut = boxes(points)
  sites = tally(points)
  for pivot in in_strips(sites) {
    for divider in sweep.dividers(sites, pivot.point) {
      clip_level(edit cut, divider.edge, divider.on_right)
      clip_level(edit cut, divider.edge.reversed(), divider.on_left)
    }
  }

  nest(cut)
}

fn clip_level(edit cut: List<Polygon>, edge: Edge, left_out: Int) {
  // Once a level is empty, so are all the deeper ones.
  if left_out < cut.size and not cut[left_out].clip(edge) { cut.truncate(left_out) }
}

// Returns the tightest boxes whose sides each leave out at most 0, 1, 2, … items.
fn boxes(points: [Point]) -> List<Polygon> {
  xs = points.map(point => point.x).sorted()
  ys = points.map(point => point.y).sorted()
  var found = List<Polygon>()
  for low in 0..points.size {
    high = points.size - 1 - low
    if xs[low] > xs[high] or ys[low] > ys[high] { break }
    found.push(Polygon.box(Point(xs[low], ys[low]), Point(xs[high], ys[high])))
  }

  found
}

// Intersects each polygon with the region before it, which adds the edges that leave out fewer
// items.
fn nest(take cut: List<Polygon>) -> List<Region> {
  claim are_nested(result)

  var nested = List<Region>()
  for own in take cut {
    var polygon = own
    if nested.last() is some(outer) and not polygon.intersect(outer.polygon) { break }
    nested.push(Region { level: nested.size + 1, polygon })
  }

  nested
}
