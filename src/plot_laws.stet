// Why a bagplot's answers agree with each other, and why its distances don't change when the data
// is distorted. None of this is compiled.

import ./bagplots { Bagplot, items_beyond, items_within }
import ./deep { depth_decides_levels, is_deep }
import ./distances { Distance, factors_decide_order }
import ./exact { Place }
import ./factors { FenceFactor, units_in_one }
import ./fences { is_beyond }
import ./grid { Point }
import ./invariance { Distortion, deep_places_move, item_is_carried }
import ./levels { same_place_same_region }
import ./plane { Spot }
import ./ratios { Ratio }
import ./scaling { larger_factor_reaches }
import ./sweep { Depth }

// A fence holds all that's up to some distance.
pub proof fn fence_goes_by_distance(plot: Bagplot, spot: Spot, distance: Distance) {
  require plot.has_distance(spot.place(), distance)
  claim plot.fence.holds(spot) == distance.is_at_most(plot.fence_factor.ratio())
}

pub proof fn limit_is_a_factor(distance: Distance, limit: Distance, factor: FenceFactor) {
  require limit.is_exactly(factor.units, units_in_one)
  claim distance.exceeds(limit) == not distance.is_at_most(factor.ratio())
}

pub proof fn bag_is_at_one(plot: Bagplot, one: Distance, spot: Spot, distance: Distance) {
  require one.is_exactly(1, 1), plot.has_distance(spot.place(), distance)
  claim plot.bag.holds(spot) == not distance.exceeds(one)

  unmoved = spot.place().pulled(plot.center.place(), Ratio { top: 1, bottom: 1 })
  same_place_same_region(plot.bag, spot.place(), unmoved)
}

pub proof fn screened_depth_is_exact(
  plot: Bagplot,
  points: [Point],
  spot: Spot,
  count: Int,
  depth: Depth,
) {
  require plot.is_sound(points), plot.has_depth(spot, count), depth.is_exact(points, spot)
  claim count == depth.count

  depth_decides_levels(depth, points, spot, count)
  depth_decides_levels(depth, points, spot, count + 1)
}

spec fn deep_items(points: [Point], level: Int) -> Int {
  points.count(point => is_deep(points, point.place(), level))
}

proof fn bag_has_middle_level(plot: Bagplot, points: [Point], deeper: Int) {
  require plot.is_sound(points), points.size > 0, deeper > plot.bag.level
  claim 2 * deep_items(points, plot.bag.level) >= points.size
  claim 2 * deep_items(points, deeper) < points.size

  level = plot.bag.level
  prove items_within(plot.bag, points) == deep_items(points, level)
  if level < plot.regions.size {
    prove items_within(plot.regions[level], points) == deep_items(points, level + 1)
  }
}

proof fn deep_items_stay(map: Distortion, before: [Point], after: [Point], level: Int) {
  require map.turns(before, after)
  claim deep_items(before, level) == deep_items(after, level)

  prove every at in 0..before.size {
    is_deep(before, before[at].place(), level) == is_deep(after, after[at].place(), level)
  } by {
    deep_places_move(map, before, after, before[at].place(), after[at].place(), level)
  }
}

proof fn bags_have_one_level(
  map: Distortion,
  before: [Point],
  after: [Point],
  first: Bagplot,
  second: Bagplot,
) {
  require map.turns(before, after), before.size > 0, first.is_sound(before), second.is_sound(after)
  claim first.bag.level == second.bag.level

  (own, other) = (first.bag.level, second.bag.level)
  bag_has_middle_level(first, before, max(own + 1, other))
  bag_has_middle_level(second, after, max(other + 1, own))
  deep_items_stay(map, before, after, max(own, other))
}

proof fn pulling_is_carried(
  map: Distortion,
  center: Place,
  new_center: Place,
  from: Place,
  to: Place,
  factor: Ratio,
) {
  require map.carries(center, new_center), map.carries(from, to), factor.top > 0
  claim map.carries(from.pulled(center, factor), to.pulled(new_center, factor))

  Ratio { top, bottom } = factor
  (middle, moved) = (map.forward(center), map.forward(from))
  gap = map.forward(from.pulled(center, factor)).to(to.pulled(new_center, factor))
  of_place = top * bottom * center.scale * new_center.scale
  of_center = top * (top - bottom) * from.scale * to.scale
  prove gap.x == of_place * moved.to(to).x + of_center * middle.to(new_center).x
  prove gap.y == of_place * moved.to(to).y + of_center * middle.to(new_center).y
}

pub proof fn distances_agree(
  map: Distortion,
  before: [Point],
  after: [Point],
  at: Int,
  plots: (Bagplot, Bagplot),
  distances: (Distance, Distance),
) {
  require map.turns(before, after), 0 <= at < before.size
  require plots.0.is_sound(before),
    plots.1.is_sound(after),
    map.takes(plots.0.center, plots.1.center)
  require plots.0.has_distance(before[at].place(), distances.0)
  require plots.1.has_distance(after[at].place(), distances.1)
  claim not distances.0.exceeds(distances.1) and not distances.1.exceeds(distances.0)

  (first, second) = plots
  (center, new_center) = (first.center.place(), second.center.place())
  (from, to) = (before[at].place(), after[at].place())
  bags_have_one_level(map, before, after, first, second)
  item_is_carried(map, before, after, at)
  prove first.bag.is_exact(before) and second.bag.is_exact(after)
  prove every factor: Ratio {
    if factor.top > 0 {
      distances.0.is_at_most(factor) == distances.1.is_at_most(factor)
    }
  } by {
    pulling_is_carried(map, center, new_center, from, to, factor)
    deep_places_move(
      map,
      before,
      after,
      from.pulled(center, factor),
      to.pulled(new_center, factor),
      first.bag.level,
    )
  }

  factors_decide_order(distances.0.slope(), distances.1.slope())
  factors_decide_order(distances.1.slope(), distances.0.slope())
}

pub proof fn bags_agree(first: Bagplot, second: Bagplot, points: [Point]) {
  require 0 < points.size <= Size.max_items(), first.is_sound(points), second.is_sound(points)
  require first.is_derived_from(points), second.is_derived_from(points)
  claim identical(first.regions, second.regions) and identical(first.center, second.center)
  claim identical(first.bag, second.bag) and identical(first.fence.ruler, second.fence.ruler)

  (own, other) = (first.bag.level, second.bag.level)
  bag_has_middle_level(first, points, max(own + 1, other))
  bag_has_middle_level(second, points, max(other + 1, own))
}

pub proof fn factor_decides_plot(first: Bagplot, second: Bagplot, points: [Point]) {
  require 0 < points.size <= Size.max_items(), first.is_sound(points), second.is_sound(points)
  require first.is_derived_from(points), second.is_derived_from(points)
  require first.has_exact_outliers(points, first.fence_factor),
    second.has_exact_outliers(points, first.fence_factor)
  claim identical(first, second)

  bags_agree(first, second, points)
  same_members_sorted(first.outliers, second.outliers, (a, b) => a < b)
}

pub proof fn larger_count_lowers_factor(
  first: Bagplot,
  second: Bagplot,
  points: [Point],
  fewer: Int,
  more: Int,
) {
  require identical(first.fence.ruler, second.fence.ruler)
  require first.has_least_factor(points, fewer),
    second.has_least_factor(points, more),
    fewer <= more
  claim second.fence_factor <= first.fence_factor
}

pub proof fn larger_fence_leaves_fewer(
  plot: Bagplot,
  points: [Point],
  low: FenceFactor,
  high: FenceFactor,
) {
  claim if low <= high {
    items_beyond(plot.fence.ruler, high, points) <= items_beyond(plot.fence.ruler, low, points)
  }

  if low <= high {
    prove every point in points {
      if is_beyond(plot.fence.ruler, high, point.place()) {
        is_beyond(plot.fence.ruler, low, point.place())
      }
    } by {
      larger_factor_reaches(plot.bag, plot.center.place(), low.ratio(), high.ratio(), point.place())
    }
  }
}

pub proof fn factor_separates(far: Distance, near: Distance, factor: FenceFactor) {
  claim if near.is_at_most(factor.ratio()) and not far.is_at_most(factor.ratio()) {
    far.exceeds(near)
  }
}

pub proof fn larger_factor_is_enough(distance: Distance, low: FenceFactor, high: FenceFactor) {
  require low <= high
  claim if distance.is_at_most(low.ratio()) { distance.is_at_most(high.ratio()) }
}
