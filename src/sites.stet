// Merges the items that share a position, so that duplicates cost a sweep nothing.

import ./grid { Point }
import ./plane { Inequality }

// A position, and the number of items that are there.
internal data Site { point: Point, weight: Size }

internal spec fn items_in(points: [Point], half: Inequality) -> Int {
  points.count(point => half.holds(point))
}

internal spec fn weight_in(sites: [Site], half: Inequality) -> Int {
  sites.sum(site => if half.holds(site.point) { site.weight } else { 0 })
}

internal spec fn items_outside(points: [Point], half: Inequality) -> Int {
  points.count(point => not half.holds(point))
}

internal spec fn weight_outside(sites: [Site], half: Inequality) -> Int {
  sites.sum(site => if half.holds(site.point) { 0 } else { site.weight })
}

// Returns one site for each distinct point.
internal fn tally(points: [Point]) -> List<Site> {
  claim every half: Inequality { weight_in(result, half) == items_in(points, half) }
  claim every half: Inequality { weight_outside(result, half) == items_outside(points, half) }
  claim every site in result { points.has(site.point) }
  claim every point in points {
    any site in result { site.point == point }
  }

  sorted = points.sorted_by(point => (point.x, point.y))
  var sites = List<Site>()
  for at, point in sorted {
    invariant every half: Inequality { weight_in(sites, half) == items_in(sorted[..at], half) }
    invariant every half: Inequality {
      weight_outside(sites, half) == items_outside(sorted[..at], half)
    }

    if sites.last()?.point == point {
      sites[sites.size - 1].weight += 1
    } else {
      sites.push(Site { point, weight: 1 })
    }
  }

  sites
}

// Reorders a tally so that each site is usually near the one before it. Sweeps around nearby sites
// then reach the same parts of the same regions, which are still in the cache.
internal fn in_strips(sites: [Site]) -> List<Site> {
  claim every site in sites { result.has(site) }

  width = sites.size.isqrt() + 1
  var ordered = List<Site>()
  while ordered.size < sites.size {
    strip = sites[ordered.size..].first_items(width)
    ordered.append(strip.sorted_by(site => site.point.y))
  }

  ordered
}

// The items' positions, each listed once, and for each item the index of its own.
internal data Positions { distinct: List<Point>, of_item: List<Size> }

internal spec fn Positions.are_of(self, points: [Point]) -> Bool {
  @of_item.size == points.size
    and every at, index in @of_item { index < @distinct.size and @distinct[index] == points[at] }
}

internal fn Positions.new(points: [Point]) -> Positions {
  claim result.are_of(points)
  claim every point in result.distinct { points.has(point) }

  var indexes = Map<Point, Size>(), found = Positions { distinct: [], of_item: [] }
  for done, point in points {
    // A later position never moves an earlier one.
    invariant found.are_of(points[..done])
    invariant every key, index in indexes { found.distinct.get(index) == key }

    index = indexes.get_or_insert(point, found.distinct.size)
    if index == found.distinct.size { found.distinct.push(point) }
    found.of_item.push(index)
  }

  found
}

expect Positions([Point(1, 2), Point(0, 5), Point(1, 2)])
  == Positions { distinct: [Point(1, 2), Point(0, 5)], of_item: [0, 1, 0] }

expect tally([Point(1, 2), Point(0, 5), Point(1, 2)])
  == [Site { point: Point(0, 5), weight: 1 }, Site { point: Point(1, 2), weight: 2 }]
