// Finds a spot's depth by sweeping a line around it.
//
// The line starts out heading just short of east, and makes half a turn counterclockwise. On the
// way it crosses every site once: its front crosses those above the spot, which go from its left to
// its right, and its back crosses those below, which go the other way. The depth is the least
// weight that either side ever has, plus the weight at the spot itself.

part dividers_proof, sweep_proof

import ./edges { Edge, line_through }
import ./exact { Pair, headings_are_ordered }
import ./grid { Point, Vector }
import ./plane { HalfPlane, Inequality, Spot }
import ./sites { Site, items_in, tally, weight_in, weight_outside }

// A spot's depth. `witness` has the spot on its boundary and contains exactly `count` items, and no
// half-plane that contains the spot has fewer.
pub data Depth { count: Size, witness: HalfPlane }

// The definition of depth, which is what's proved of every Depth that the package returns.
pub spec fn Depth.is_exact(self, points: [Point], spot: Spot) -> Bool {
  @witness.inequality().margin(spot.place()) == 0
    and items_in(points, @witness.inequality()) == @count
    and every half: Inequality {
      if half.covers(spot) { items_in(points, half) >= @count }
    }
}

// Whether the only items on the witness's boundary are those at the spot.
pub spec fn Depth.has_clear_boundary(self, points: [Point], spot: Spot) -> Bool {
  every point in points {
    if @witness.inequality().touches(point) { spot.offset(point).is_zero() }
  }
}

// A line through two or more sites, and the weight that's strictly on each side of it.
internal data Divider { edge: Edge, on_left: Int, on_right: Int }

internal spec fn Divider.is_exact(self, sites: [Site]) -> Bool {
  @on_right == weight_outside(sites, @edge.line())
    and @on_left == weight_outside(sites, @edge.line().flipped())
}

// Whether `other` is above `pivot`, and no site that's in line with the two is below it.
internal spec fn is_lowest_in_line(sites: [Site], pivot: Point, other: Point) -> Bool {
  pivot.to(other).is_up() and every site in sites {
    if pivot.to(other).cross(pivot.to(site.point)) == 0 { not site.point.to(pivot).is_up() }
  }
}

// Whether one of the dividers runs from `pivot` through `other`.
internal spec fn has_divider(dividers: [Divider], pivot: Point, other: Point) -> Bool {
  any divider in dividers {
    divider.edge.from == pivot and pivot.to(divider.edge.to).cross(pivot.to(other)) == 0
  }
}

// A site that isn't at the spot. One that's level with the spot counts as above if it's to the
// east.
data Ray { point: Point, weight: Size, is_above: Bool }

// One side of the line, when it has just crossed the ray at index `after`.
data Side { after: Size, is_left: Bool, weight: Int }

pub fn depth_at(points: [Point], spot: Spot) -> Depth {
  claim result.is_exact(points, spot)
  claim result.has_clear_boundary(points, spot)

  depth_among(tally(points), spot)
}

pub fn depths(points: [Point]) -> List<Depth> {
  claim result.size == points.size
  claim every at, depth in result { depth.is_exact(points, Spot.at(points[at])) }
  claim every at, depth in result { depth.has_clear_boundary(points, Spot.at(points[at])) }

  sites = tally(points)
  var known = Map<Point, Depth>(), found = List<Depth>()
  for done, point in points {
    invariant every key, depth in known { depth.is_exact(points, Spot.at(key)) }
    invariant every key, depth in known { depth.has_clear_boundary(points, Spot.at(key)) }
    invariant found.size == done

    if not known.has(point) { known[point] = depth_among(sites, Spot.at(point)) }
    found.push(known.get(point) else panic("it was just added"))
  }

  found
}

// Returns each line through `pivot` and another site, if `pivot` is the lowest site on it.
internal fn dividers(sites: [Site], pivot: Point) -> List<Divider> {
  claim every divider in result { divider.is_exact(sites) }
  claim every site in sites {
    if is_lowest_in_line(sites, pivot, site.point) { has_divider(result, pivot, site.point) }
  }

  spot = Spot.at(pivot)
  rays = rays_around(sites, spot)
  total = rays.sum(ray => ray.weight)
  var left = weight_above(rays), right = total - left, is_lowest = true
  var found = List<Divider>()

  // The first of the rays that the line is crossing now.
  spec var start = 0
  proof sides_add_up(rays, 0)
  for at, ray in rays {
    invariant starts_group(rays, spot, start, at)
    invariant left == side_weight(rays, at, true) and right == side_weight(rays, start, false)
    invariant is_lowest == every i in start..at { rays[i].is_above }
    invariant every divider in found { divider.is_exact(sites) }
    invariant every i in 0..start {
      if is_lowest_in_line(sites, pivot, rays[i].point) { has_divider(found, pivot, rays[i].point) }
    }

    proof crossing_one_ray(rays, at)
    proof sides_add_up(rays, at + 1)
    left += ray.gain_on_left()
    is_lowest = is_lowest and ray.is_above
    if not has_gap_after(rays, spot, at) { continue }

    // If the pivot is the lowest, all the other sites on the line have moved from left to right, so
    // neither the new `left` nor the old `right` includes them.
    proof group_has_one_heading(sites, rays, spot, pivot, start, at)
    if is_lowest {
      proof group_divides(sites, rays, spot, pivot, start, at)
      found.push(Divider { edge: Edge(pivot, ray.point), on_left: left, on_right: right })
    }

    right = total - left
    is_lowest = true
    spec start = at + 1
  }

  found
}

fn depth_among(sites: [Site], spot: Spot) -> Depth {
  claim result.witness.inequality().margin(spot.place()) == 0
  claim weight_in(sites, result.witness.inequality()) == result.count
  claim every half: Inequality {
    if half.covers(spot) { weight_in(sites, half) >= result.count }
  } by {
    sliding_loses_weight(sites, spot, half)
  }

  claim every site in sites {
    if result.witness.inequality().touches(site.point) { spot.point == site.point }
  }

  at_spot = sites.sum(site => if spot.point == site.point { site.weight } else { 0 })
  rays = rays_around(sites, spot)
  if rays.is_empty() {
    witness = HalfPlane.left_of(spot, Vector(1, 0))
    prove weight_in(sites, witness.inequality()) == held(sites, spot, Pair { x: 1, y: 0 })
    return Depth { count: at_spot, witness }
  }

  side = lightest_side(rays, spot)
  heading = heading_after(rays, spot, side.after)
  spec line = heading.value()
  witness = HalfPlane.left_of(spot, if side.is_left { heading } else { heading.negated() })
  proof no_ray_is_on_split(rays, spot, line, side.after + 1, side.is_left)
  proof split_is_exact(rays, spot, line, side.after + 1, side.is_left)
  prove every other: Pair {
    if not other.is_zero() { side.weight <= rays_held(rays, spot, other) }
  } by {
    no_line_is_lighter(rays, spot, side.weight, other)
  }

  Depth { count: at_spot + side.weight, witness }
}

// Returns the sites that aren't at the spot, in the order that the line crosses them.
fn rays_around(sites: [Site], spot: Spot) -> List<Ray> {
  claim is_swept_in_order(result, spot)
  claim every ray in result {
    any site in sites { ray.point == site.point }
  }

  claim every site in sites {
    spot.point == site.point or any ray in result { ray.point == site.point }
  }

  claim every line: Pair {
    held(sites, spot, line) == weight_at(sites, spot) + rays_held(result, spot, line)
  }

  var rays = List<Ray>()
  for at, site in sites {
    invariant every ray in rays { ray.bearing(spot).is_up() }
    invariant every line: Pair {
      held(sites[..at], spot, line) == weight_at(sites[..at], spot) + rays_held(rays, spot, line)
    }

    if spot.point != site.point {
      rays.push(Ray {
        point: site.point,
        weight: site.weight,
        is_above: is_above(site.point, spot),
      })
    }
  }

  // Floats sort faster, and are nearly always precise enough. If they weren't, the exact sort mends
  // it.
  if spot.point is some(pivot) { rays.sort_by(ray => rough_heading(pivot, ray.point)) }
  if not is_in_order(rays, spot) {
    rays.sort_with((first, second) => first.is_crossed_before(second, spot))
    if not is_in_order(rays, spot) { panic("an exact sort leaves the rays in order") }
  }

  rays
}

// Rises with the heading of the line through the two points.
fn rough_heading(pivot: Point, point: Point) -> F64 {
  rise = rough_difference(point.y, pivot.y)
  if rise == 0.0 { -F64.infinity() } else { rough_difference(pivot.x, point.x) / rise }
}

// Subtracting first keeps the precision of large numbers that are close, such as timestamps.
fn rough_difference(a: Int, b: Int) -> F64 {
  if a.checked_sub(b) is some(difference) { F64(difference) } else { F64(a) - F64(b) }
}

fn is_in_order(rays: [Ray], spot: Spot) -> Bool {
  proved require every ray in rays { ray.bearing(spot).is_up() }
  claim if result { is_swept_in_order(rays, spot) }

  for at in 1..rays.size {
    invariant every j in 0..at {
      every i in 0..j { not rays[j].bearing(spot).precedes(rays[i].bearing(spot)) }
    }

    if rays[at].is_crossed_before(rays[at - 1], spot) { return false }
    prove every i in 0..at - 1 { not rays[at].bearing(spot).precedes(rays[i].bearing(spot)) } by {
      headings_are_ordered(
        rays[at].bearing(spot),
        rays[at - 1].bearing(spot),
        rays[i].bearing(spot),
      )
    }
  }

  true
}

fn lightest_side(rays: [Ray], spot: Spot) -> Side {
  claim is_gap(rays, spot, result.after)
  claim result.weight == side_weight(rays, result.after + 1, result.is_left)
  claim is_lightest(rays, spot, result.weight, rays.size)

  total = rays.sum(ray => ray.weight)
  var left = weight_above(rays)
  var lightest: Side? = none
  for at, ray in rays {
    invariant left == side_weight(rays, at, true)
    invariant if lightest is some(side) {
      is_gap(rays, spot, side.after)
        and side.weight == side_weight(rays, side.after + 1, side.is_left)
        and is_lightest(rays, spot, side.weight, at)
    } else {
      every earlier in 0..at { not is_gap(rays, spot, earlier) }
    }

    proof crossing_one_ray(rays, at)
    proof sides_add_up(rays, at + 1)
    left += ray.gain_on_left()
    weight = min(left, total - left)
    if lightest is some(side) and side.weight <= weight { continue }
    if has_gap_after(rays, spot, at) {
      lightest = Side { after: at, is_left: weight == left, weight }
    }
  }

  lightest else panic("there's a gap after the last ray")
}

// The weight that's on the line's left before it turns.
fn weight_above(rays: [Ray]) -> Int {
  rays.sum(ray => if ray.is_above { ray.weight } else { 0 })
}

fn Ray.gain_on_left(self) -> Int {
  if @is_above { -@weight } else { @weight }
}

// The line can't stop between two rays that it crosses at the same moment.
fn has_gap_after(rays: [Ray], spot: Spot, at: Size) -> Bool {
  claim result == is_gap(rays, spot, at)

  at + 1 == rays.size or rays[at].is_crossed_before(rays[at + 1], spot)
}

// Returns a heading that's strictly inside the gap after a ray, so that no ray is on the line.
fn heading_after(rays: [Ray], spot: Spot, at: Size) -> Vector {
  proved require is_swept_in_order(rays, spot), is_gap(rays, spot, at)
  claim splits(rays, spot, result.value(), at + 1) by {
    line_in_gap_splits(rays, spot, result.value(), at)
  }

  crossed = rays[at].heading(spot)
  if at + 1 < rays.size { return crossed.plus(rays[at + 1].heading(spot)) }

  // The last gap ends at due west, which would cancel a heading that's due east.
  crossed.plus(if crossed.y.is_zero() { Vector(0, 1) } else { Vector(-1, 0) })
}

// The line's heading at the moment when it crosses this ray.
fn Ray.heading(self, spot: Spot) -> Vector {
  claim result.value() == @bearing(spot)

  offset = spot.offset_to(@point)
  if @is_above { offset } else { offset.negated() }
}

fn Ray.is_crossed_before(self, other: Ray, spot: Spot) -> Bool {
  claim result == @bearing(spot).precedes(other.bearing(spot))

  side = spot.turn(@point, other.point)
  (if @is_above == other.is_above { side } else { -side }) > 0
}

fn is_above(point: Point, spot: Spot) -> Bool {
  claim result == spot.offset(point).is_up()

  if spot.point is some(pivot) { return (point.y, point.x) > (pivot.y, pivot.x) }
  spot.offset_to(point).is_up()
}
