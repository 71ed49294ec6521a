// Sums up a scatter as a box plot sums up a list of numbers: by its center, the region that holds
// its inner half, and the items that lie far outside that.

import ./distances { Distance }
import ./exact { Place }
import ./factors { FenceFactor, OutlierCount, falls_short, largest_factor }
import ./fences { Fence, is_beyond, loop_is_between }
import ./grid { Point }
import ./levels { Region }
import ./loops { Loop, surrounds }
import ./measure { Ruler, mark_stands_for_distance }
import ./plane { Inequality, Spot }
import ./rankings
import ./scaling { enlarging_keeps_region }
import ./sites { Positions }

// A caller either gives the fence factor, or the number of outliers that it should leave.
pub type FenceChoice = factor(FenceFactor) | outliers(OutlierCount)

pub type Bagplot {
  // Every level's region, from the convex hull inward.
  pub readonly regions: List<Region>,

  // The center of gravity of the deepest region.
  pub readonly center: Spot,

  // The deepest region that holds at least half of the items.
  pub readonly bag: Region,

  // How many times the bag was enlarged to make the fence, whether that was given or found.
  pub readonly fence_factor: FenceFactor,

  // The bag, enlarged about the center by the fence factor.
  pub readonly fence: Fence,

  // The indexes of the items that are beyond the fence, in rising order.
  pub readonly outliers: List<Size>,

  // The items without their repeats, for the loop.
  distinct: List<Point>,
}
  // A fence has to work apart from its plot, so it keeps these, and the fields show them to
  // callers.
  claim identical(
    (@bag, @center, @fence_factor),
    (@fence.ruler.bag, @fence.ruler.center, @fence.factor),
  )
  claim levels.are_nested(@regions)

// Returns the least factor by which the bag must be scaled about the center to contain the point.
// So the center is at 0, and the bag is all that's at 1 or less.
pub fn Bagplot.distance(self, point: Point) -> Distance {
  claim terminates
  claim @has_distance(point.place(), result)

  @distance_at(Spot.at(point))
}

// The same as `distance`, for any spot.
pub fn Bagplot.distance_at(self, spot: Spot) -> Distance {
  claim terminates
  claim @has_distance(spot.place(), result)

  @fence.ruler.distance(spot).reduced()
}

// Returns each point's distance, in order. The points may be the plot's items or new readings.
// Along a curve, this is much slower than `ranking`.
pub fn Bagplot.distances(self, points: [Point]) -> List<Distance> {
  claim terminates
  claim @has_distances(points, result)

  positions = Positions(points)
  found = positions.distinct.map(point => @distance(point))
  positions.of_item.map(index => found[index])
}

// Returns the points' indexes from farthest to nearest. Ties go to the lower index.
pub fn Bagplot.ranking(self, points: [Point]) -> List<Size> {
  claim terminates
  claim every distances: List<Distance> {
    if @has_distances(points, distances) { rankings.is_ranking(result, distances) }
  }

  ruler = @fence.ruler
  positions = Positions(points)
  marks = positions.distinct.map(point => ruler.mark(Spot.at(point)))
  prove every distances: List<Distance> {
    if @has_distances(points, distances) {
      rankings.are_marked(distances, ruler, marks, positions.of_item)
    }
  } by {
    prove every at, index in positions.of_item {
      ruler.stands_for(marks[index], distances[at])
    } by {
      mark_stands_for_distance(ruler, points[at], marks[index], distances[at])
    }
  }

  rankings.farthest_first(ruler, marks, positions.of_item)
}

// Whether the point is beyond the fence, and so whether its distance exceeds the fence factor.
pub fn Bagplot.is_outlier(self, point: Point) -> Bool {
  claim terminates
  claim result == not @fence.holds_point(point)

  not @fence.contains(point)
}

// The same as `is_outlier`, for any spot.
pub fn Bagplot.is_outlier_at(self, spot: Spot) -> Bool {
  claim terminates
  claim result == not @fence.holds(spot)

  not @fence.contains_spot(spot)
}

// Returns the point's depth among the plot's items, without adding it to them.
pub fn Bagplot.depth(self, point: Point) -> Size {
  claim terminates
  claim @has_depth(Spot.at(point), result)

  @depth_at(Spot.at(point))
}

// The same as `depth`, for any spot.
pub fn Bagplot.depth_at(self, spot: Spot) -> Size {
  claim terminates
  claim @has_depth(spot, result)

  depth = @regions.partition_point(region => region.contains_spot(spot))
  prove depth == @regions.size or not @regions[depth].holds(spot)
  depth
}

// Returns the convex hull of the bag and the items that aren't outliers. It's worked out on each
// call, so keep it if you'll use it again.
pub fn Bagplot.loop(self) -> Loop {
  claim terminates
  claim every points: List<Point> {
    if @has_items(points) { @has_loop(result, points) }
  }

  // The bag lies within the loop, and the loop within the fence.
  claim every spot: Spot {
    if @bag.holds(spot) { result.holds(spot) }
  }

  claim every spot: Spot {
    if result.holds(spot) { @fence.holds(spot) }
  }

  ordinary = @distinct.filter(point => @fence.contains(point))
  found = Loop.around(@bag, ordinary)
  prove every spot: Spot {
    (not @bag.holds(spot) or found.holds(spot)) and (not found.holds(spot) or @fence.holds(spot))
  } by {
    loop_is_between(found, @fence, ordinary, spot.place())
  }

  prove every points: List<Point> {
    if @has_items(points) { @has_loop(found, points) }
  } by {
    held = points.filter(point => @fence.holds_point(point))
    prove every half: Inequality {
      surrounds(half, @bag, held) == surrounds(half, @bag, ordinary)
    }
  }

  found
}

internal spec fn Bagplot.has_distance(self, place: Place, distance: Distance) -> Bool {
  measure.is_distance(distance.slope(), @bag, @center.place(), place)
}

pub spec fn Bagplot.has_distances(self, points: [Point], distances: [Distance]) -> Bool {
  distances.size == points.size
    and every at, point in points { @has_distance(point.place(), distances[at]) }
}

// Whether the plot was made from these points, leaving aside their order and repeats.
pub spec fn Bagplot.has_items(self, points: [Point]) -> Bool {
  every point: Point { @distinct.has(point) == points.has(point) }
}

pub spec fn Bagplot.has_loop(self, hull: Loop, points: [Point]) -> Bool {
  hull.is_hull_of(@bag, points.filter(point => @fence.holds_point(point)))
}

// Whether the spot is in just the first `depth` regions.
pub spec fn Bagplot.has_depth(self, spot: Spot, depth: Int) -> Bool {
  0 <= depth <= @regions.size
    and every at, region in @regions { region.holds(spot) == (at < depth) }
}

// What's proved of every Bagplot that the package returns.
pub spec fn Bagplot.is_sound(self, points: [Point]) -> Bool {
  levels.are_nested(@regions)
    and levels.are_exact(@regions, points)
    and levels.is_center(@center, points)
    and 1 <= @bag.level <= @regions.size
    and identical(@bag, @regions[@bag.level - 1])
    and 2 * items_within(@bag, points) >= points.size
    and (@bag.level == @regions.size
      or 2 * items_within(@regions[@bag.level], points) < points.size)
    and are_outside(@outliers, @bag, points)
    and @has_items(points)
}

// Whether each part was worked out from the items alone, or for the fence, from those and the
// factor.
pub spec fn Bagplot.is_derived_from(self, points: [Point]) -> Bool {
  identical(@regions, levels.regions(points))
    and @regions.size > 0
    and identical(@center, @regions[@regions.size - 1].centroid())
    and identical(@fence.ruler, Ruler(@bag, @center))
    and identical(@fence, Fence(@fence.ruler, @fence_factor))
    and @distinct == Positions(points).distinct
}

// Whether the plot has this factor, and its outliers are exactly the items beyond its fence.
pub spec fn Bagplot.has_exact_outliers(self, points: [Point], factor: FenceFactor) -> Bool {
  @fence_factor == factor and are_outliers(@outliers, @fence, points)
}

// Whether the factor is the least that leaves out at most `count` items, or if none does, the least
// that leaves out no more than the largest factor would.
pub spec fn Bagplot.has_least_factor(self, points: [Point], count: Int) -> Bool {
  is_least_factor(@fence_factor, count, @fence.ruler, points)
}

spec fn is_least_factor(least: FenceFactor, count: Int, ruler: Ruler, points: [Point]) -> Bool {
  allowed = max(count, items_beyond(ruler, largest_factor, points))
  every factor: FenceFactor {
    (items_beyond(ruler, factor, points) <= allowed) == (factor >= least)
  }
}

internal spec fn items_beyond(ruler: Ruler, factor: FenceFactor, points: [Point]) -> Int {
  points.count(point => is_beyond(ruler, factor, point.place()))
}

// Whether these are the indexes of the items that are beyond the fence, in rising order.
spec fn are_outliers(indexes: [Size], fence: Fence, points: [Point]) -> Bool {
  indexes.size == items_beyond(fence.ruler, fence.factor, points)
    and (every at in indexes { at < points.size })
    and (every at in 1..indexes.size { indexes[at - 1] < indexes[at] })
    and every at, point in points {
      indexes.has(at) == is_beyond(fence.ruler, fence.factor, point.place())
    }
}

internal spec fn items_within(region: Region, points: [Point]) -> Int {
  points.count(point => region.holds_point(point))
}

spec fn are_outside(indexes: [Size], region: Region, points: [Point]) -> Bool {
  every at in indexes { at < points.size and not region.holds_point(points[at]) }
}

pub fn bagplot(points: [Point], choice: FenceChoice) -> Bagplot? {
  claim (result is none) == points.is_empty()
  claim if result is some(plot) { plot.is_sound(points) }
  claim if result is some(plot) { plot.is_derived_from(points) }
  claim if result is some(plot) { plot.has_exact_outliers(points, plot.fence_factor) }
  claim if result is some(plot) and choice is :factor(given) { plot.fence_factor == given }
  claim if result is some(plot) and choice is :outliers(count) {
    plot.has_least_factor(points, count)
  }

  if points.is_empty() { return none }

  regions = levels.regions(points)
  center = regions[regions.size - 1].centroid()
  positions = Positions(points)
  bag = regions[bag_index(positions, regions, proof_only(points))]
  ruler = Ruler(bag, center)
  fence_factor = match choice {
    :factor(given) => given
    :outliers(count) => factor_for(count, positions, ruler, proof_only(points))
  }

  fence = Fence(ruler, fence_factor)
  outliers = outliers_of(positions, fence, proof_only(points))
  prove are_outside(outliers, bag, points) by {
    prove every point in points {
      if bag.holds_point(point) { fence.holds_point(point) }
    } by {
      enlarging_keeps_region(bag, center.place(), fence_factor.ratio(), point.place())
    }
  }

  Bagplot { regions, center, bag, fence_factor, fence, outliers, distinct: positions.distinct }
}

// The first region is the hull, which holds every item, and each after it holds no more than the
// last.
fn bag_index(positions: Positions, regions: [Region], points: ProofOnly<[Point]>) -> Size {
  proved require positions.are_of(points)
  claim result < regions.size and 2 * items_within(regions[result], points) >= points.size
  claim result + 1 == regions.size or 2 * items_within(regions[result + 1], points) < points.size

  regions.partition_point(region => holds_half(region, positions, points)) - 1
}

fn holds_half(region: Region, positions: Positions, points: ProofOnly<[Point]>) -> Bool {
  proved require positions.are_of(points)
  claim result == (2 * items_within(region, points) >= points.size)

  is_held = positions.distinct.map(point => region.contains(point))
  2 * positions.of_item.count(index => is_held[index]) >= positions.of_item.size
}

fn factor_for(
  count: OutlierCount,
  positions: Positions,
  ruler: Ruler,
  points: ProofOnly<[Point]>,
) -> FenceFactor {
  proved require positions.are_of(points)
  claim is_least_factor(result, count, ruler, points)

  needs = positions.distinct.map(point => need_of(point, ruler))
  of_items = positions.of_item.map(index => needs[index])
  prove every factor: FenceFactor {
    of_items.count(need => falls_short(factor, need)) == items_beyond(ruler, factor, points)
  }

  // The items that no factor reaches are those that the largest leaves out.
  prove of_items.count(need => need is none)
    == of_items.count(need => falls_short(largest_factor, need))

  factors.least_leaving_out(of_items, count)
}

// Returns the least factor whose fence would contain the point, if any would.
fn need_of(point: Point, ruler: Ruler) -> FenceFactor? {
  claim every factor: FenceFactor {
    falls_short(factor, result) == is_beyond(ruler, factor, point.place())
  }

  factors.least_reaching(ruler.distance(Spot.at(point)))
}

fn outliers_of(positions: Positions, fence: Fence, points: ProofOnly<[Point]>) -> List<Size> {
  proved require positions.are_of(points)
  claim are_outliers(result, fence, points)

  is_outlier = positions.distinct.map(point => not fence.contains(point))
  var outliers = List<Size>()
  for at, index in positions.of_item {
    invariant outliers.size == items_beyond(fence.ruler, fence.factor, points[..at])

    if is_outlier[index] { outliers.push(at) }
  }

  outliers
}
