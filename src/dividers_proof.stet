// Why the sweep's counts on each side of a line through two sites are exact.
//
// The rays between two gaps form a group, which is all the rays on one line through the spot.

part of sweep

// Whether there's a gap just before `start`, and none from there up to `at`.
spec fn starts_group(rays: [Ray], spot: Spot, start: Int, at: Int) -> Bool {
  0 <= start <= at <= rays.size
    and (start == 0 or is_gap(rays, spot, start - 1))
    and (at < rays.size or start == at)
    and every i in start..at { not is_gap(rays, spot, i) }
}

proof fn group_is_tied(rays: [Ray], spot: Spot, first: Int, last: Int) {
  require is_swept_in_order(rays, spot), 0 <= first <= last < rays.size
  require every i in first..last { not is_gap(rays, spot, i) }
  claim not rays[first].bearing(spot).precedes(rays[last].bearing(spot))
  decreases last

  if first < last {
    group_is_tied(rays, spot, first, last - 1)
    headings_are_ordered(
      rays[first].bearing(spot),
      rays[last - 1].bearing(spot),
      rays[last].bearing(spot),
    )
  }
}

proof fn group_splits(rays: [Ray], spot: Spot, start: Int, last: Int, at: Int) {
  require is_swept_in_order(rays, spot),
    starts_group(rays, spot, start, last),
    is_gap(rays, spot, last)
  require 0 <= at < rays.size

  spec line = rays[last].bearing(spot)
  spec own = rays[at].bearing(spot)

  claim own.precedes(line) == (at < start) and line.precedes(own) == (at > last)

  if at < start {
    headings_are_ordered(rays[start - 1].bearing(spot), own, rays[start].bearing(spot))
  } else if at <= last {
    group_is_tied(rays, spot, at, last)
  } else {
    // The line is before the ray that follows the gap, and so before all the later ones.
    headings_are_ordered(line, own, rays[last + 1].bearing(spot))
  }
}

proof fn group_has_one_heading(
  sites: [Site],
  rays: [Ray],
  spot: Spot,
  pivot: Point,
  start: Int,
  last: Int,
) {
  require is_swept_in_order(rays, spot),
    starts_group(rays, spot, start, last),
    is_gap(rays, spot, last)
  require spot.is_point(pivot),
    every ray in rays {
      any site in sites { ray.point == site.point }
    }

  claim rays[last].is_above == pivot.to(rays[last].point).is_up()
  claim every i in start..last + 1 {
    pivot.to(rays[last].point).cross(pivot.to(rays[i].point)) == 0
  } by {
    group_splits(rays, spot, start, last, i)
  }

  claim every i in start..last + 1 {
    every j in start..last + 1 {
      if is_lowest_in_line(sites, pivot, rays[i].point) { rays[j].is_above }
    }
  } by {
    group_is_tied(rays, spot, min(i, j), max(i, j))
    prove pivot.to(rays[i].point).cross(pivot.to(rays[j].point)) == 0
  }
}

proof fn group_divides(
  sites: [Site],
  rays: [Ray],
  spot: Spot,
  pivot: Point,
  start: Int,
  last: Int,
) {
  require is_swept_in_order(rays, spot),
    starts_group(rays, spot, start, last),
    is_gap(rays, spot, last)
  require spot.is_point(pivot), every i in start..last + 1 { rays[i].is_above }
  require every line: Pair {
    held(sites, spot, line) == weight_at(sites, spot) + rays_held(rays, spot, line)
  }

  spec half = line_through(pivot, rays[last].point)

  claim weight_outside(sites, half) == side_weight(rays, start, false)
  claim weight_outside(sites, half.flipped()) == side_weight(rays, last + 1, true)

  line = rays[last].bearing(spot)
  prove every at, ray in rays {
    ray.held(spot, line) == ray.weight_if(at >= start)
      and ray.held(spot, line.negated()) == ray.weight_if(at <= last)
  } by {
    group_splits(rays, spot, start, last, at)
  }

  sum_same(rays[..start], ray => ray.held(spot, line), ray => ray.weight_if(false))
  sum_same(rays[start..], ray => ray.held(spot, line), ray => ray.weight_if(true))
  prove rays_held(rays, spot, line) == side_weight(rays, start, true)
  sum_same(rays[..last + 1], ray => ray.held(spot, line.negated()), ray => ray.weight_if(true))
  sum_same(rays[last + 1..], ray => ray.held(spot, line.negated()), ray => ray.weight_if(false))
  prove rays_held(rays, spot, line.negated()) == side_weight(rays, last + 1, false)

  // Every site is on a line that has no direction.
  everywhere = Pair { x: 0, y: 0 }
  prove held(sites, spot, everywhere) == sites.sum(site => site.weight)
  prove rays_held(rays, spot, everywhere) == rays.sum(ray => ray.weight)
  prove half.boundary() == line and half.margin(spot.place()) == 0
  rest_is_outside(sites, spot, half)
  rest_is_outside(sites, spot, half.flipped())
  sides_add_up(rays, start)
  sides_add_up(rays, last + 1)
}

proof fn rest_is_outside(sites: [Site], spot: Spot, half: Inequality) {
  require half.margin(spot.place()) == 0, spot.denominator.value() == 1
  claim held(sites, spot, half.boundary()) + weight_outside(sites, half)
    == sites.sum(site => site.weight)

  prove every site in sites {
    half.holds(site.point) == (half.boundary().cross(spot.offset(site.point)) >= 0)
  }
}
