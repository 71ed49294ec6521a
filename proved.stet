// Laws that compare calls of the package. This file is only here for its proofs.

import ./src/factors { largest_factor }
import ./src/invariance { Distortion, depths_agree, item_is_carried }
import ./src/levels { center_is_deepest, centers_agree, regions_agree_with_depth }
import ./src/plot_laws {
  bag_is_at_one, bags_agree, distances_agree, factor_decides_plot, factor_separates,
  fence_goes_by_distance, larger_count_lowers_factor, larger_factor_is_enough,
  larger_fence_leaves_fewer, limit_is_a_factor, screened_depth_is_exact,
}
import ./tukey { Bagplot, Depth, Distance, FenceFactor, OutlierCount, Point, Spot }

// Stretching, shearing or shifting the data never changes any item's depth.
pub fn both_depths(before: [Point], after: [Point], at: Size) -> (Depth, Depth) {
  require at < before.size, at < after.size
  claim result.0.is_exact(before, Spot.at(before[at]))
  claim result.1.is_exact(after, Spot.at(after[at]))
  claim every map: Distortion {
    if map.turns(before, after) { result.0.count == result.1.count }
  }

  first = tukey.depths(before)[at]
  second = tukey.depths(after)[at]
  prove every map: Distortion {
    if map.turns(before, after) { first.count == second.count }
  } by {
    item_is_carried(map, before, after, at)
    depths_agree(map, before, after, Spot.at(before[at]), Spot.at(after[at]), first, second)
  }

  (first, second)
}

// Nor does it change the depth of a spot that moves with the data, so the regions move with it too.
pub fn both_depths_at(before: [Point], from: Spot, after: [Point], to: Spot) -> (Depth, Depth) {
  claim result.0.is_exact(before, from) and result.1.is_exact(after, to)
  claim every map: Distortion {
    if map.turns(before, after) and map.takes(from, to) { result.0.count == result.1.count }
  }

  first = tukey.depth_at(before, from)
  second = tukey.depth_at(after, to)
  prove every map: Distortion {
    if map.turns(before, after) and map.takes(from, to) { first.count == second.count }
  } by {
    depths_agree(map, before, after, from, to, first, second)
  }

  (first, second)
}

// A spot is in the regions up to its depth, and in no others.
pub fn regions_match_depth(points: [Point], spot: Spot) -> Bool {
  claim result

  regions = tukey.regions(points)
  depth = tukey.depth_at(points, spot)
  proof regions_agree_with_depth(regions, depth, points, spot)

  depth.count <= regions.size
    and regions.all(region => region.contains_spot(spot) == (region.level <= depth.count))
}

// No spot is deeper than the center.
pub fn is_no_deeper_than_center(points: [Point], spot: Spot) -> Bool {
  claim result

  center = tukey.center(points) else return points.is_empty()
  deepest = tukey.depth_at(points, center)
  depth = tukey.depth_at(points, spot)
  proof center_is_deepest(center, points, deepest, spot, depth)

  depth.count <= deepest.count
}

// The center doesn't depend on the units of either axis.
pub fn both_centers(before: [Point], after: [Point]) -> (Spot, Spot)? {
  claim (result is none) == (before.is_empty() or after.is_empty())
  claim every map: Distortion {
    if result is some((first, second)) and map.changes_units() and map.turns(before, after) {
      map.takes(first, second)
    }
  }

  center = try tukey.center(before)
  moved = try tukey.center(after)
  prove every map: Distortion {
    if map.changes_units() and map.turns(before, after) { map.takes(center, moved) }
  } by {
    centers_agree(map, before, after, center, moved)
  }

  (center, moved)
}

// A spot is an outlier exactly when its distance exceeds the fence factor, and exactly when the
// fence doesn't contain it. It's in the bag exactly when its distance is at most 1.
pub fn outliers_match_distance(points: [Point], factor: FenceFactor, spot: Spot) -> Bool {
  claim result

  plot = tukey.bagplot(points, factor) else return points.is_empty()
  (distance, limit, one) = (plot.distance_at(spot), Distance(factor.units, 100), Distance(1))
  proof fence_goes_by_distance(plot, spot, distance)
  proof limit_is_a_factor(distance, limit, factor)
  proof bag_is_at_one(plot, one, spot, distance)

  plot.is_outlier_at(spot) == (distance.compare(limit) > 0)
    and plot.is_outlier_at(spot) == not plot.fence.contains_spot(spot)
    and plot.bag.contains_spot(spot) == (distance.compare(one) <= 0)
}

// The same holds of a point, and for the items, that's exactly the list of outliers.
pub fn point_outliers_match_distance(
  points: [Point],
  factor: FenceFactor,
  point: Point,
  at: Size,
) -> Bool {
  claim result

  plot = tukey.bagplot(points, factor) else return points.is_empty()
  (distance, limit) = (plot.distance(point), Distance(factor.units, 100))
  proof fence_goes_by_distance(plot, Spot.at(point), distance)
  proof limit_is_a_factor(distance, limit, factor)

  plot.is_outlier(point) == (distance.compare(limit) > 0)
    and plot.is_outlier(point) == not plot.fence.contains(point)
    and (points.get(at) != point or plot.is_outlier(point) == plot.outliers.has(at))
}

// A ranking doesn't work out the distances, but it lists each index once, in their order.
pub fn ranking_matches_distances(plot: Bagplot, points: [Point], early: Size, late: Size) -> Bool {
  require early <= late < points.size
  claim result

  (ranking, distances) = (plot.ranking(points), plot.distances(points))
  if ranking.size != points.size or not ranking.has(late) { return false }

  (first, second) = (ranking[early], ranking[late])
  order = distances[first].compare(distances[second])
  early == late or order > 0 or (order == 0 and first < second)
}

// A plot gives a spot the same depth as its items do.
pub fn screening_matches_depth(points: [Point], factor: FenceFactor, spot: Spot) -> Bool {
  claim result

  plot = tukey.bagplot(points, factor) else return points.is_empty()
  (screened, depth) = (plot.depth_at(spot), tukey.depth_at(points, spot))
  proof screened_depth_is_exact(plot, points, spot, screened, depth)

  screened == depth.count
}

// A change of units never changes an item's distance. Nor does any other distortion, provided that
// the center moves with the data. This returns the two centers, and how the two distances compare.
pub fn compare_distances(before: [Point], after: [Point], at: Size) -> (Spot, Spot, Int)? {
  require at < before.size, at < after.size
  claim result is not none
  claim every map: Distortion {
    if result is some((center, moved, order)) and map.turns(before, after) {
      if map.changes_units() or map.takes(center, moved) { order == 0 }
    }
  }

  plots = (try tukey.bagplot(before), try tukey.bagplot(after))
  distances = (plots.0.distance(before[at]), plots.1.distance(after[at]))
  order = distances.0.compare(distances.1)
  prove every map: Distortion {
    if map.turns(before, after)
        and (map.changes_units() or map.takes(plots.0.center, plots.1.center)) {
      order == 0
    }
  } by {
    if map.changes_units() {
      centers_agree(map, before, after, plots.0.center, plots.1.center)
    }

    distances_agree(map, before, after, at, plots, distances)
  }

  (plots.0.center, plots.1.center, order)
}

// The number of outliers never changes the regions, the center, the bag or any distance.
pub fn count_only_moves_fence(
  points: [Point],
  count: OutlierCount,
  factor: FenceFactor,
  spot: Spot,
) -> ProofOnly<Bool> {
  claim result

  plot = tukey.bagplot_with_outliers(points, count) else return proof_only(points.is_empty())
  other = tukey.bagplot(points, factor) else return proof_only(false)
  proof bags_agree(plot, other, points)
  distances = (plot.distance_at(spot), other.distance_at(spot))

  proof_only(
    identical(plot.regions, other.regions)
      and plot.center == other.center
      and identical(plot.bag, other.bag)
      and distances.0 == distances.1
  )
}

// Any lower factor than the one found gives too many outliers, and no higher one comes closer to
// the number. So the plot has exactly that many if any factor gives them.
pub fn found_factor_is_best(points: [Point], count: OutlierCount, factor: FenceFactor) -> Bool {
  claim result

  plot = tukey.bagplot_with_outliers(points, count) else return points.is_empty()
  other = tukey.bagplot(points, factor) else return false
  proof bags_agree(plot, other, points)
  proof larger_fence_leaves_fewer(plot, points, plot.fence_factor, factor)
  proof larger_fence_leaves_fewer(plot, points, factor, largest_factor)
  (found, given) = (plot.outliers.size, other.outliers.size)

  if factor < plot.fence_factor {
    given > max(count, found)
  } else {
    given <= found <= max(count, given)
  }
}

// A plot that's asked for by number is just the one that its factor gives, so every law of those
// holds of it.
pub fn count_gives_ordinary_plot(points: [Point], count: OutlierCount) -> ProofOnly<Bool> {
  claim result

  plot = tukey.bagplot_with_outliers(points, count) else return proof_only(points.is_empty())
  other = tukey.bagplot(points, plot.fence_factor) else return proof_only(false)
  proof factor_decides_plot(plot, other, points)

  proof_only(identical(plot, other))
}

// Each outlier is farther out than any item that isn't one.
pub fn outliers_are_farthest(points: [Point], count: OutlierCount, at: Size, other: Size) -> Bool {
  require at < points.size, other < points.size
  claim result

  plot = tukey.bagplot_with_outliers(points, count) else return false
  (far, near) = (plot.distance(points[at]), plot.distance(points[other]))
  proof fence_goes_by_distance(plot, Spot.at(points[at]), far)
  proof fence_goes_by_distance(plot, Spot.at(points[other]), near)
  proof factor_separates(far, near, plot.fence_factor)

  not plot.outliers.has(at) or plot.outliers.has(other) or far.compare(near) > 0
}

// An item that's an outlier when some number is asked for is still one when a larger number is.
pub fn outliers_stay(points: [Point], fewer: OutlierCount, more: OutlierCount, at: Size) -> Bool {
  require fewer <= more, at < points.size
  claim result

  first = tukey.bagplot_with_outliers(points, fewer) else return false
  second = tukey.bagplot_with_outliers(points, more) else return false
  distance = first.distance(points[at])
  proof bags_agree(first, second, points)
  proof larger_count_lowers_factor(first, second, points, fewer, more)
  proof fence_goes_by_distance(first, Spot.at(points[at]), distance)
  proof fence_goes_by_distance(second, Spot.at(points[at]), distance)
  proof larger_factor_is_enough(distance, second.fence_factor, first.fence_factor)

  not first.outliers.has(at) or second.outliers.has(at)
}

// Any factor that's printed reads back as the same factor.
pub fn read_back(factor: FenceFactor) -> FenceFactor? {
  claim result == factor

  FenceFactor.read("{factor}")
}
