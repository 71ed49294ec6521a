// Ranks points in the plane by Tukey depth. A spot's depth is the fewest items that any closed
// half-plane containing the spot must also contain.
//
// Each function takes the items as a list of points, in which duplicates count separately. All the
// answers are exact, whatever the coordinates are.

pub module

import ./src/bagplots
import ./src/distances
import ./src/factors
import ./src/fences
import ./src/grid
import ./src/levels
import ./src/loops
import ./src/plane
import ./src/sweep

pub type Point = grid.Point
pub type Spot = plane.Spot
pub type HalfPlane = plane.HalfPlane
pub type Depth = sweep.Depth
pub type Region = levels.Region
pub type Bagplot = bagplots.Bagplot
pub type Fence = fences.Fence
pub type FenceFactor = factors.FenceFactor
pub type OutlierCount = factors.OutlierCount
pub type Loop = loops.Loop
pub type Distance = distances.Distance
pub type Fraction = distances.Fraction

// Returns the depth of any spot, which is 0 outside the items' convex hull. It takes n log n time.
pub fn depth_at(points: [Point], spot: Spot) -> Depth {
  claim terminates
  claim result.is_exact(points, spot)
  claim result.has_clear_boundary(points, spot)

  sweep.depth_at(points, spot)
}

// Returns each item's depth, in the order of `points`. An item counts itself, so its depth is at
// least 1. It takes n² log n time for n distinct points.
pub fn depths(points: [Point]) -> List<Depth> {
  claim terminates
  claim result.size == points.size
  claim every at, depth in result { depth.is_exact(points, Spot.at(points[at])) }
  claim every at, depth in result { depth.has_clear_boundary(points, Spot.at(points[at])) }

  sweep.depths(points)
}

// Returns the region of each level that any spot reaches, from level 1, which is the convex hull,
// to the deepest. It usually takes n² log n time for n distinct points, but up to n³ time and n²
// memory if they lie along a curve. Uneven repeats can take a few times the memory.
pub fn regions(points: [Point]) -> List<Region> {
  claim terminates
  claim levels.are_nested(result)
  claim levels.are_exact(result, points)
  claim result.is_empty() == points.is_empty()

  levels.regions(points)
}

// Returns the Tukey median, which is the center of gravity of the deepest region, or none if there
// are no items. It takes as long as `regions`.
pub fn center(points: [Point]) -> Spot? {
  claim terminates
  claim (result is none) == points.is_empty()
  claim if result is some(spot) { levels.is_center(spot, points) }

  regions(points).last()?.centroid()
}

// Returns the regions and the center, along with the bag, which holds the inner half of the items,
// and the outliers, or none if there are no items. An outlier is beyond the fence, which is the bag
// enlarged `fence_factor` times about the center. It takes about as long as `regions`.
//
// The plot's methods say how far out any point is, screen new readings and outline the loop.
pub fn bagplot(points: [Point], fence_factor: FenceFactor = 3) -> Bagplot? {
  claim terminates
  claim (result is none) == points.is_empty()
  claim if result is some(plot) { plot.is_sound(points) }
  claim if result is some(plot) { plot.is_derived_from(points) }
  claim if result is some(plot) { plot.has_exact_outliers(points, fence_factor) }

  bagplots.bagplot(points, :factor(fence_factor))
}

// Returns the bagplot whose outliers are the `count` farthest items, or none if there are no items.
// Its `fence_factor` is the least that leaves all the others within the fence. It takes about as
// long as `bagplot` and a ranking of the items.
//
// Sometimes no factor gives exactly that many. Then there are fewer, since a fence can't leave out
// an item in the bag, or separate two whose distances round up to the same hundredth. But an item
// that no factor reaches is always an outlier, even if that makes too many.
pub fn bagplot_with_outliers(points: [Point], count: OutlierCount) -> Bagplot? {
  claim terminates
  claim (result is none) == points.is_empty()
  claim if result is some(plot) { plot.is_sound(points) }
  claim if result is some(plot) { plot.is_derived_from(points) }
  claim if result is some(plot) { plot.has_exact_outliers(points, plot.fence_factor) }
  claim if result is some(plot) { plot.has_least_factor(points, count) }

  bagplots.bagplot(points, :outliers(count))
}
