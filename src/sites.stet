// Merges the items that share a position, so that duplicates cost a sweep nothing.

import ./grid { Point }
import ./plane { Inequality }

// A position, and the number of items that are there.
internal data Site { point: Point, weight: Size }

internal spec fn items_in(points: [Point], half: Inequality) -> Int {
  points.count(point => half.holds(point))
}

internal spec fn weight_in(sites: [Site], half: Inequality) -> Int {
  sites.sum(site => if half.holds(site.point) { site.weight } else { 0 })
}

// Returns one site for each distinct point.
internal fn tally(points: [Point]) -> List<Site> {
  claim every half: Inequality { weight_in(result, half) == items_in(points, half) }
  claim every point in points {
    any site in result { site.point == point }
  }

  sorted = points.sorted_by(point => (point.x, point.y))
  var sites = List<Site>()
  for at, point in sorted {
    invariant every half: Inequality { weight_in(sites, half) == items_in(sorted[..at], half) }

    if sites.last()?.point == point {
      sites[sites.size - 1].weight += 1
    } else {
      sites.push(Site { point, weight: 1 })
    }
  }

  sites
}

// Reorders a tally so that each site is usually near the one before it. Sweeps around nearby sites
// then reach the same parts of the same regions, which are still in the cache.
internal fn in_strips(sites: [Site]) -> List<Site> {
  sites.chunks(sites.size.isqrt() + 1).map(strip => strip.sorted_by(site => site.point.y)).join([])
}

expect tally([Point(1, 2), Point(0, 5), Point(1, 2)])
  == [Site { point: Point(0, 5), weight: 1 }, Site { point: Point(1, 2), weight: 2 }]
