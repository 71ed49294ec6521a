// Outlines each level of depth by intersecting half-planes.
//
// A spot is at least k deep exactly when it's in every half-plane that leaves out fewer than k
// items. Of those, it's enough to take the ones whose boundaries pass through two distinct items,
// and the tightest upright box, which closes off the ends when all the items are in line.

part levels_proof

import ./balance { balances_at, center_is_inside }
import ./centroid
import ./deep {
  are_sorted_coordinates, box_is_between_ranks, deep_is_inside, depth_decides_levels, is_boxed,
  is_deep, item_is_deep,
}
import ./edges { Edge, line_through }
import ./exact { Pair, Place }
import ./grid { Point }
import ./invariance { Distortion, deep_places_move }
import ./layers { Stack }
import ./outlines { is_outline, same_polygon_same_outline }
import ./plane { HalfPlane, Inequality, Spot }
import ./polygons { Polygon }
import ./rings
import ./separation { innermost, within_lines_is_deep }
import ./shapes { Shape }
import ./sites { Site, in_strips, items_outside, tally, weight_outside }
import ./sweep { Depth, Divider, has_divider, is_lowest_in_line }
import ./units
import ./wedges

// The spots whose depth is at least `level`. It's convex, includes its boundary, and is never
// empty.
pub type Region { pub readonly level: Size, shape: Shape }

// What `contains` and `contains_spot` return, for claims to use.
pub spec fn Region.holds_point(self, point: Point) -> Bool { @includes(point.place()) }
pub spec fn Region.holds(self, spot: Spot) -> Bool { @includes(spot.place()) }

internal spec fn Region.includes(self, place: Place) -> Bool { @shape.polygon.holds(place) }

spec fn Region.edges(self) -> [Edge] { @shape.polygon.edges }

internal spec fn Region.lines(self) -> [Inequality] { @edges().map(edge => edge.line()) }

// Whether the region is exactly the convex hull of these corners, and they're in order.
pub spec fn Region.has_outline(self, corners: [Spot]) -> Bool { is_outline(corners, @edges()) }

// Whether the spot is the region's center of gravity.
pub spec fn Region.has_center(self, spot: Spot) -> Bool {
  any corners: List<Spot> { @has_outline(corners) and balances_at(corners, spot.place()) }
}

// Whether the regions' levels count up from 1, and each lies within all those before it.
pub spec fn are_nested(regions: [Region]) -> Bool {
  (every at, region in regions { region.level == at + 1 }) and every deeper in 0..regions.size {
    every shallower in 0..deeper {
      every spot: Spot {
        if regions[deeper].holds(spot) { regions[shallower].holds(spot) }
      }
    }
  }
}

// Whether each region is exactly the spots that are as deep as its level, and no level is missing.
pub spec fn are_exact(regions: [Region], points: [Point]) -> Bool {
  (every region in regions { region.is_exact(points) })
    and every place: Place { not is_deep(points, place, regions.size + 1) }
}

pub spec fn Region.is_exact(self, points: [Point]) -> Bool {
  every place: Place { @includes(place) == is_deep(points, place, @level) }
}

// Whether the spot is in the deepest region, at its center of gravity.
pub spec fn is_center(spot: Spot, points: [Point]) -> Bool {
  any region: Region {
    region.is_deepest(points) and region.holds(spot) and region.has_center(spot)
  }
}

internal spec fn Region.is_deepest(self, points: [Point]) -> Bool {
  @is_exact(points) and every place: Place { not is_deep(points, place, @level + 1) }
}

pub fn Region.contains(self, point: Point) -> Bool {
  claim terminates
  claim result == @holds_point(point)
  claim every spot: Spot {
    if spot.is_point(point) { result == @holds(spot) }
  }

  @shape.contains(point)
}

pub fn Region.contains_spot(self, spot: Spot) -> Bool {
  claim terminates
  claim result == @holds(spot)

  @shape.contains_spot(spot)
}

// Returns the outline, counterclockwise from the leftmost of its lowest corners. A region that's
// only a segment has two corners, and one that's a single spot has one.
pub fn Region.corners(self) -> List<Spot> {
  claim terminates
  claim @has_outline(result)

  polygon = @shape.to_polygon()
  corners = polygon.corners()
  proof same_polygon_same_outline(corners, polygon.edges, @edges())
  corners
}

// Returns the region's center of gravity, which for a segment is its midpoint. It's slow if there
// are thousands of corners.
pub fn Region.centroid(self) -> Spot {
  claim terminates
  claim @has_center(result) and @holds(result)

  corners = @corners()
  center = centroid.of(corners)
  proof center_is_inside(corners, @edges(), center.place())
  center
}

// Whether the region is exactly the intersection of these half-planes.
internal spec fn Region.has_sides(self, sides: [HalfPlane]) -> Bool {
  every place: Place {
    @includes(place) == every side in sides { side.inequality().includes(place) }
  }
}

internal fn Region.half_planes(self) -> List<HalfPlane> {
  claim @has_sides(result)

  @shape.to_polygon().edges.map(edge => edge.half_plane())
}

pub fn regions(points: [Point]) -> List<Region> {
  claim are_nested(result)
  claim are_exact(result, points)
  claim result.is_empty() == points.is_empty() by { any_item_makes_a_region(result, points) }

  // The polygon at index k is cut by the edges that leave out at most k items.
  var cut = boxes(points)
  proof boxes_are_bounds(cut, points)
  sites = tally(points)
  pivots = in_strips(sites)
  for done, pivot in pivots {
    invariant are_bounds(cut, points)
    invariant every earlier in pivots[..done] { is_swept_from(cut, points, sites, earlier.point) }

    cut_around(edit cut, sites, pivot.point, proof_only(points))
  }

  spec finished = cut
  nested = numbered(shapes.of(cut))
  proof intersections_are_exact(nested, finished, points, sites)
  nested
}

// Cuts the polygons by both sides of each line on which `pivot` is the lowest site.
fn cut_around(edit cut: Stack, sites: [Site], pivot: Point, points: ProofOnly<[Point]>) {
  proved require are_bounds(cut, points)
  proved require every half: Inequality {
    weight_outside(sites, half) == items_outside(points, half)
  }

  claim are_bounds(cut, points) and is_swept_from(cut, points, sites, pivot)
  claim is_cut_from(cut, old cut, points)

  dividers = sweep.dividers(sites, pivot)
  for done, divider in dividers {
    // A later cut never undoes an earlier one.
    invariant every earlier in dividers[..done] { obeys_line(cut, points, earlier.edge.line()) }

    clip_level(edit cut, divider.edge, divider.on_right, points)
    clip_level(edit cut, divider.edge.reversed(), divider.on_left, points)
  }

  proof dividers_are_enough(cut, points, sites, pivot, dividers)
}

fn clip_level(edit cut: Stack, edge: Edge, left_out: Int, points: ProofOnly<[Point]>) {
  proved require left_out == items_outside(points, edge.line()), are_bounds(cut, points)
  claim are_bounds(cut, points) and obeys(cut, points, edge.line())
  claim is_cut_from(cut, old cut, points)

  prove every place: Place {
    if is_deep(points, place, left_out + 1) { edge.holds(place) }
  } by {
    deep_is_inside(points, place, edge.line())
  }

  cut.clip(left_out, edge)
}

// Returns the tightest boxes whose sides each leave out at most 0, 1, 2, … items.
fn boxes(points: [Point]) -> Stack {
  claim are_boxes(result, points)
  claim every place: Place { not is_boxed(points, place, result.height() + 1) }

  xs = points.map(point => point.x).sorted()
  ys = points.map(point => point.y).sorted()
  prove are_sorted_coordinates(xs, ys, points)
  var found = Stack()
  for low in 0..points.size {
    invariant found.height() == low and are_boxes(found, points)

    high = points.size - 1 - low
    prove every place: Place {
      is_boxed(points, place, low + 1)
        == (xs[low] * place.scale <= place.x <= xs[high] * place.scale
          and ys[low] * place.scale <= place.y <= ys[high] * place.scale)
    } by {
      box_is_between_ranks(points, xs, ys, place, low)
    }

    if xs[low] > xs[high] or ys[low] > ys[high] { break }
    prove every place: Place {
      if is_boxed(points, place, low + 1) { low == 0 or found.holds(low - 1, place) }
    }

    found.push(Polygon.box(Point(xs[low], ys[low]), Point(xs[high], ys[high])))
  }

  found
}

fn numbered(found: [Shape]) -> List<Region> {
  claim result.size == found.size
  claim every at, region in result {
    region.level == at + 1 and identical(region.shape, found[at])
  }

  List.filled_by(found.size, at => Region { level: at + 1, shape: found[at] })
}
