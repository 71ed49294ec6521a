// Why the sweep's count is exact.
//
// A line through the spot splits the sorted rays in two: those that the sweep would have crossed by
// that heading, and the rest. So its left side holds at least what the sweep counted at some gap,
// and exactly that if no ray is on the line.

part of sweep

// The weight on or to the left of a line that runs through the spot.
spec fn held(sites: [Site], spot: Spot, line: Pair) -> Int {
  sites.sum(site => if line.cross(spot.offset(site.point)) >= 0 { site.weight } else { 0 })
}

spec fn rays_held(rays: [Ray], spot: Spot, line: Pair) -> Int {
  rays.sum(ray => ray.held(spot, line))
}

spec fn Ray.held(self, spot: Spot, line: Pair) -> Int {
  if line.cross(spot.offset(@point)) >= 0 { @weight } else { 0 }
}

spec fn weight_at(sites: [Site], spot: Spot) -> Int {
  sites.sum(site => if spot.point == site.point { site.weight } else { 0 })
}

spec fn Ray.bearing(self, spot: Spot) -> Pair {
  opaque

  if @is_above { spot.offset(@point) } else { spot.offset(@point).negated() }
}

spec fn Ray.weight_if(self, is_above: Bool) -> Int {
  if @is_above == is_above { @weight } else { 0 }
}

// What the sweep counts on one side of the line, once it has crossed this many rays.
spec fn side_weight(rays: [Ray], crossed: Int, is_left: Bool) -> Int {
  require 0 <= crossed <= rays.size

  rays[..crossed].sum(ray => ray.weight_if(not is_left))
    + rays[crossed..].sum(ray => ray.weight_if(is_left))
}

spec fn is_swept_in_order(rays: [Ray], spot: Spot) -> Bool {
  (every ray in rays { ray.bearing(spot).is_up() }) and every j in 0..rays.size {
    every i in 0..j { not rays[j].bearing(spot).precedes(rays[i].bearing(spot)) }
  }
}

spec fn is_gap(rays: [Ray], spot: Spot, at: Int) -> Bool {
  0 <= at < rays.size
    and (at + 1 == rays.size or rays[at].bearing(spot).precedes(rays[at + 1].bearing(spot)))
}

// The line has passed the first `crossed` rays, and hasn't reached the others.
spec fn splits(rays: [Ray], spot: Spot, line: Pair, crossed: Int) -> Bool {
  every at, ray in rays {
    if at < crossed { ray.bearing(spot).precedes(line) } else { line.precedes(ray.bearing(spot)) }
  }
}

// The same, except that the line may still be touching some that it has passed.
spec fn splits_loosely(rays: [Ray], spot: Spot, line: Pair, crossed: Int) -> Bool {
  every at, ray in rays { line.precedes(ray.bearing(spot)) == (at >= crossed) }
}

spec fn is_lightest(rays: [Ray], spot: Spot, weight: Int, seen: Int) -> Bool {
  every at in 0..seen {
    if is_gap(rays, spot, at) {
      weight <= side_weight(rays, at + 1, true) and weight <= side_weight(rays, at + 1, false)
    }
  }
}

spec fn facing(line: Pair, is_left: Bool) -> Pair {
  if is_left { line } else { line.negated() }
}

proof fn sides_add_up(rays: [Ray], crossed: Int) {
  require 0 <= crossed <= rays.size
  claim side_weight(rays, crossed, true) + side_weight(rays, crossed, false)
    == rays.sum(ray => ray.weight)
}

proof fn crossing_one_ray(rays: [Ray], at: Int) {
  require 0 <= at < rays.size
  claim side_weight(rays, at + 1, true)
    == side_weight(rays, at, true) + rays[at].weight_if(false) - rays[at].weight_if(true)
}

proof fn split_is_exact(rays: [Ray], spot: Spot, line: Pair, crossed: Int, is_left: Bool) {
  require 0 <= crossed <= rays.size, splits(rays, spot, line, crossed)
  claim rays_held(rays, spot, facing(line, is_left)) == side_weight(rays, crossed, is_left)

  side = facing(line, is_left)
  prove every at, ray in rays {
    ray.held(spot, side) == ray.weight_if(if at < crossed { not is_left } else { is_left })
  }

  // Add up the rays that have been crossed, and then the rest.
  sum_same(rays[..crossed], ray => ray.held(spot, side), ray => ray.weight_if(not is_left))
  sum_same(rays[crossed..], ray => ray.held(spot, side), ray => ray.weight_if(is_left))
}

proof fn no_ray_is_on_split(rays: [Ray], spot: Spot, line: Pair, crossed: Int, is_left: Bool) {
  require splits(rays, spot, line, crossed)
  claim every ray in rays { facing(line, is_left).cross(spot.offset(ray.point)) != 0 }
}

proof fn loose_split_holds_more(rays: [Ray], spot: Spot, line: Pair, crossed: Int, is_left: Bool) {
  require 0 <= crossed <= rays.size, splits_loosely(rays, spot, line, crossed)
  claim rays_held(rays, spot, facing(line, is_left)) >= side_weight(rays, crossed, is_left)

  side = facing(line, is_left)
  prove every at, ray in rays {
    ray.held(spot, side) >= ray.weight_if(if at < crossed { not is_left } else { is_left })
  }

  // Add up the rays that have been crossed, and then the rest.
  sum_le(rays[..crossed], ray => ray.weight_if(not is_left), ray => ray.held(spot, side))
  sum_le(rays[crossed..], ray => ray.weight_if(is_left), ray => ray.held(spot, side))
}

// The number of rays that the sweep has reached when it has this heading.
spec fn reached(rays: [Ray], spot: Spot, line: Pair) -> Int {
  rays.find_where(ray => line.precedes(ray.bearing(spot))) else rays.size
}

proof fn every_line_is_at_a_gap(rays: [Ray], spot: Spot, line: Pair) {
  require is_swept_in_order(rays, spot), line.is_up()

  spec crossed = reached(rays, spot, line)

  claim splits_loosely(rays, spot, line, crossed)
  claim crossed == 0 or is_gap(rays, spot, crossed - 1)

  prove every at in crossed + 1..rays.size { line.precedes(rays[at].bearing(spot)) } by {
    headings_are_ordered(line, rays[at].bearing(spot), rays[crossed].bearing(spot))
  }
}

proof fn no_line_is_lighter(rays: [Ray], spot: Spot, weight: Int, line: Pair) {
  require rays.size > 0, is_swept_in_order(rays, spot), is_lightest(rays, spot, weight, rays.size)
  require not line.is_zero()
  claim weight <= rays_held(rays, spot, line)

  is_left = line.is_up()
  upward = facing(line, is_left)
  every_line_is_at_a_gap(rays, spot, upward)
  loose_split_holds_more(rays, spot, upward, reached(rays, spot, upward), is_left)

  // A line that has crossed no rays is the one that has crossed them all, facing the other way.
  prove side_weight(rays, 0, is_left) == side_weight(rays, rays.size, not is_left)
  prove is_gap(rays, spot, rays.size - 1)
}

proof fn line_in_gap_splits(rays: [Ray], spot: Spot, line: Pair, after: Int) {
  require is_swept_in_order(rays, spot), 0 <= after < rays.size, line.is_up()
  require rays[after].bearing(spot).precedes(line)
  require after + 1 == rays.size or line.precedes(rays[after + 1].bearing(spot))
  claim splits(rays, spot, line, after + 1)

  prove every at in 0..after { rays[at].bearing(spot).precedes(line) } by {
    headings_are_ordered(rays[after].bearing(spot), rays[at].bearing(spot), line)
  }
}

// Sliding a half-plane's boundary up to the spot can only lose weight.
proof fn sliding_loses_weight(sites: [Site], spot: Spot, half: Inequality) {
  require half.margin(spot.place()) >= 0
  claim held(sites, spot, half.boundary()) <= weight_in(sites, half)

  prove every site in sites {
    if half.boundary().cross(spot.offset(site.point)) >= 0 { half.holds(site.point) }
  }
}
