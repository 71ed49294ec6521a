// These tests measure a call's cost by the bytes that it allocates. That's the same on any machine,
// and it counts the arithmetic on big integers as well as the memory that's kept.

import sim
import tukey { Point, Spot }
import ./plots { plot_of, plot_with_outliers }
import ./scatters { Cell, Few, enlarged, huge, on_grid, random_scatter, repeated }
import /support/samples { circle, rings }

type Call = depth_at | depths | regions | center | bagplot | bagplot_with_outliers
type RingSize = Int where 1 <= it <= 30

fn cost_of(call: Call, points: [Point]) -> Int {
  sim.bytes_allocated(() => {
    match call {
      :depth_at => _ = tukey.depth_at(points, Spot(1, 1, 2))
      :depths => _ = tukey.depths(points)
      :regions => _ = tukey.regions(points)
      :center => _ = tukey.center(points)
      :bagplot => _ = tukey.bagplot(points)
      :bagplot_with_outliers => _ = tukey.bagplot_with_outliers(points, 5)
    }
  })
}

// What each further repeat costs, once every item has been repeated a few times.
fn cost_per_repeat(call: Call, points: [Point]) -> Int {
  (fewer, more) = (repeated(points, 16), repeated(points, 64))
  (cost_of(call, more) - cost_of(call, fewer)) / (more.size - fewer.size)
}

test "a bagplot costs little more than its center, even if that has thousands of digits" {
  points = rings(202, 1e9)
  expect cost_of(:bagplot, points) <= 2 * cost_of(:center, points)
}

test "asking by number costs about as much as a bagplot and a ranking, at most" {
  points = each(
    random_scatter(1, 200, 1_000_000),
    rings(62, 1e17, inner_scale: 0.3),
    repeated(random_scatter(2, 30, 1000), 100),
  )
  plot = plot_of(points)
  both = cost_of(:bagplot, points) + sim.bytes_allocated(() => _ = plot.ranking(points))
  expect 10 * cost_of(:bagplot_with_outliers, points) <= 11 * both
}

test "readings that repeat a few headings don't each cost an outline" {
  readings = repeated(circle(72, 1e6), 200)
  expect cost_of(:regions, readings) <= 500 * readings.size
}

test "in every call, a repeat costs a few entries in lists, however many corners there are" (
  cells: Few,
  ring_size: RingSize,
) {
  points = on_grid(cells) + circle(ring_size, 1000.0)
  for call in Call.all { expect cost_per_repeat(call, points) <= 600 }
}

// These coordinates are so large that testing an item against a side allocates.
test "the bag and the fence don't test an item's repeats" (first: Cell, rest: Few) {
  points = repeated(enlarged(on_grid([first] + rest), huge), 4)
  expect cost_per_repeat(:bagplot, points) - cost_per_repeat(:center, points) <= 100
}

test "a repeat's distance and rank cost a few entries in lists, even if the center is very long" {
  points = rings(62, 1e17, inner_scale: 0.3)
  plot = plot_of(points)
  costs = [16, 64].map(times => {
    items = repeated(points, times)
    sim.bytes_allocated(() => _ = (plot.distances(items), plot.ranking(items)))
  })

  expect costs[1] - costs[0] <= 200 * 48 * points.size
}

test "the cost of screening a reading grows more slowly than the items do" {
  readings = random_scatter(1, 100, 2_000_000)
  costs = [100, 400].map(size => {
    plot = plot_of(random_scatter(2, size, 1_000_000))
    sim.bytes_allocated(() => {
      for point in readings {
        _ = (plot.distance(point), plot.is_outlier(point), plot.depth(point))
      }
    })
  })

  expect costs[1] <= 3 * costs[0] and costs[1] <= 20_000 * readings.size
}

test "against two circles of large points, a ranking or a number costs at most ten bagplots" {
  points = rings(202, 1e18)
  (plot, limit) = (plot_with_outliers(points, 10), 10 * cost_of(:bagplot, points))
  expect plot.outliers.is_empty() and plot.fence_factor == 1.67
  expect sim.bytes_allocated(() => _ = plot.ranking(points)) <= limit
  expect cost_of(:bagplot_with_outliers, points) <= limit
}

test "against two circles of large points, screening a spot for each item costs at most a bagplot" {
  points = rings(202, 1e18)
  (plot, nudge) = (plot_of(points), each(0, 1))
  spots = points.map(point => Spot(2 * point.x + nudge, 2 * point.y, 2))
  expect sim.bytes_allocated(() => _ = spots.count(spot => plot.is_outlier_at(spot)))
    <= cost_of(:bagplot, points)
}
