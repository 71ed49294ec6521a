// Finds a spot's depth by sweeping a line around it.
//
// The line starts out heading just short of east, and makes half a turn counterclockwise. On the
// way it crosses every site once: its front crosses those above the spot, which go from its left to
// its right, and its back crosses those below, which go the other way. The depth is the least
// weight that either side ever has, plus the weight at the spot itself.

import ./edges { Edge }
import ./grid { Point, Vector }
import ./plane { HalfPlane, Spot }
import ./sites { Site, in_strips, tally }

// A spot's depth. `witness` has the spot on its boundary and contains exactly `count` items, and no
// half-plane that contains the spot has fewer.
pub data Depth { count: Size, witness: HalfPlane }

// A site that isn't at the spot. One that's level with the spot counts as above if it's to the
// east.
data Ray { point: Point, weight: Size, is_above: Bool }

// One side of the line, when it has just crossed the ray at index `after`.
data Side { after: Size, is_left: Bool, weight: Int }

pub fn depth_at(points: [Point], spot: Spot) -> Depth { depth_among(tally(points), spot) }

pub fn depths(points: [Point]) -> List<Depth> {
  sites = tally(points)
  var known = Map<Point, Depth>(), found = List<Depth>()
  for point in points {
    if not known.has(point) { known[point] = depth_among(sites, Spot.at(point)) }
    found.push(known.get(point) else panic("it was just added"))
  }

  found
}

// Visits both sides of every line through two or more sites, each with the weight that it leaves
// out.
internal fn each_edge(sites: [Site], visit: fn(Edge, Int)) {
  for pivot in in_strips(sites) {
    spot = Spot.at(pivot.point)
    rays = rays_around(sites, spot)
    total = rays.sum(ray => ray.weight)
    var left = weight_above(rays), right = total - left, is_lowest = true
    for at, ray in rays {
      left += ray.gain_on_left()
      is_lowest = is_lowest and ray.is_above
      if not has_gap_after(rays, spot, at) { continue }

      // Every site on a line finds it, but only the lowest reports it. All the others then move
      // from left to right, so neither the new `left` nor the old `right` includes them.
      if is_lowest {
        visit(Edge(pivot.point, ray.point), right)
        visit(Edge(ray.point, pivot.point), left)
      }

      right = total - left
      is_lowest = true
    }
  }
}

fn depth_among(sites: [Site], spot: Spot) -> Depth {
  at_spot = sites.sum(site => if spot.point == site.point { site.weight } else { 0 })
  rays = rays_around(sites, spot)
  if rays.is_empty() {
    return Depth { count: at_spot, witness: HalfPlane.left_of(spot, Vector(1, 0)) }
  }

  side = lightest_side(rays, spot)
  heading = heading_after(rays, spot, side.after)
  witness = HalfPlane.left_of(spot, if side.is_left { heading } else { heading.negated() })
  Depth { count: at_spot + side.weight, witness }
}

// Returns the sites that aren't at the spot, in the order that the line crosses them.
fn rays_around(sites: [Site], spot: Spot) -> List<Ray> {
  var rays = List<Ray>()
  for site in sites {
    if spot.point != site.point {
      rays.push(Ray {
        point: site.point,
        weight: site.weight,
        is_above: is_above(site.point, spot),
      })
    }
  }

  rays.sort_with((first, second) => order(spot, first, second) > 0)
  rays
}

fn lightest_side(rays: [Ray], spot: Spot) -> Side {
  total = rays.sum(ray => ray.weight)
  var left = weight_above(rays)
  var lightest: Side? = none
  for at, ray in rays {
    left += ray.gain_on_left()
    weight = min(left, total - left)
    if lightest is some(side) and side.weight <= weight { continue }
    if has_gap_after(rays, spot, at) {
      lightest = Side { after: at, is_left: weight == left, weight }
    }
  }

  lightest else panic("there's a gap after the last ray")
}

// The weight that's on the line's left before it turns.
fn weight_above(rays: [Ray]) -> Int {
  rays.sum(ray => if ray.is_above { ray.weight } else { 0 })
}

fn Ray.gain_on_left(self) -> Int {
  if @is_above { -@weight } else { @weight }
}

// The line can't stop between two rays that it crosses at the same moment.
fn has_gap_after(rays: [Ray], spot: Spot, at: Size) -> Bool {
  at + 1 == rays.size or order(spot, rays[at], rays[at + 1]) > 0
}

// Returns a heading that's strictly inside the gap after a ray, so that no ray is on the line.
fn heading_after(rays: [Ray], spot: Spot, at: Size) -> Vector {
  crossed = rays[at].heading(spot)
  if at + 1 < rays.size { return crossed.plus(rays[at + 1].heading(spot)) }

  // The last gap ends at due west, which would cancel a heading that's due east.
  crossed.plus(if crossed.y.is_zero() { Vector(0, 1) } else { Vector(-1, 0) })
}

// The line's heading at the moment when it crosses this ray.
fn Ray.heading(self, spot: Spot) -> Vector {
  offset = spot.offset_to(@point)
  if @is_above { offset } else { offset.negated() }
}

// Returns 1 if the line crosses `first` before `second`, -1 if after, and 0 if at the same moment.
fn order(spot: Spot, first: Ray, second: Ray) -> Int {
  side = spot.turn(first.point, second.point)
  if first.is_above == second.is_above { side } else { -side }
}

fn is_above(point: Point, spot: Spot) -> Bool {
  if spot.point is some(pivot) { return (point.y, point.x) > (pivot.y, pivot.x) }
  offset = spot.offset_to(point)
  (offset.y.sign(), offset.x.sign()) > (0, 0)
}
