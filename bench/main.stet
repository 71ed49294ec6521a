// Times the package on a scatter of a given shape and size, and screens some readings against it,
// as in `bench cloud 1000 100000`.

import big { Integer }
import math { tau }
import random
import tukey { Bagplot, Point, Spot }
import ./common { on_circle, peak_bytes }

type Shape =
  | cloud
  | timestamps
  | whole_range
  | coarse_grid
  | percentages
  | rounded_normal
  | line
  | circle
  | rings
  | wide_rings
  | compass

fn scatter(shape: Shape, size: Size) -> List<Point> {
  var rng = random.new(1)
  List.filled_by(size, at => match shape {
    :cloud => Point(bell(edit rng, 1_000_000), bell(edit rng, 1_000_000))
    :timestamps =>
      Point(1_800_000_000_000_000_000 + bell(edit rng, 1 << 55), bell(edit rng, 10_000))
    :whole_range => Point(bell(edit rng, Int.max_value()), bell(edit rng, Int.max_value()))
    :coarse_grid => Point(bell(edit rng, 15), bell(edit rng, 15))
    :percentages => Point(rng.below(100), rng.below(100))
    :rounded_normal => on_circle(tau * rng.float(), 15.0 * (-2.0 * (1.0 - rng.float()).ln()).sqrt())
    :line => Point(3 * at, -2 * at)
    :circle => on_circle(tau * F64(at) / F64(size), 1e9)
    :rings => on_rings(at, size, 1e9)
    :wide_rings => on_rings(at, size, 1e18)
    :compass => on_circle(tau * F64(rng.below(720)) / 720.0, 1e9)
  })
}

fn bell(edit rng: random.Rng, reach: Int) -> Int { rng.below(reach) - rng.below(reach) }

fn on_rings(at: Int, size: Size, radius: F64) -> Point {
  on_circle(2.0 * tau * F64(at) / F64(size), if 2 * at < size { 0.6 * radius } else { radius })
}

fn timed(name: Str, work: fn() -> Int) {
  start = Clock.monotonic()
  answer = work()
  Console.print("  {name}: {answer} in {(Clock.monotonic() - start).ms()} ms")
}

fn time_plot(plot: Bagplot, points: [Point], readings: Size) {
  timed(
    "outliers, asked for 10",
    () => tukey.bagplot_with_outliers(points, 10)?.outliers.size else 0,
  )
  timed("distances", () => plot.distances(points).size)
  timed("farthest item", () => plot.ranking(points)[0])
  timed("corners of the fence", () => plot.fence.corners().size)
  timed("corners of the loop", () => plot.loop().corners().size)

  // Each reading is next to an item.
  var rng = random.new(2)
  spots = List.filled_by(readings, _ => {
    item = points[rng.below(points.size)]
    Spot.from_big(nudged(item.x, edit rng), nudged(item.y, edit rng), Integer.from_int(7))
  })

  timed("sum of screened depths", () => spots.sum(spot => plot.depth_at(spot)))
  timed("screened outliers", () => spots.count(spot => plot.is_outlier_at(spot)))
  timed("screened distances", () => spots.map(spot => plot.distance_at(spot)).size)
}

// Returns the coordinate in sevenths, moved a little.
fn nudged(coordinate: Int, edit rng: random.Rng) -> Integer {
  Integer.from_int(coordinate).mul_int(7).add_int(bell(edit rng, 7))
}

fn usage() -> u8 {
  Log.line("usage: bench SHAPE ITEMS READINGS, where SHAPE is one of {Shape.all}")
  2
}

fn main() -> u8 {
  [shape_name, count, screened] = Env.args() else return usage()
  shape = Shape.from_name(shape_name) else return usage()
  size = Size.of(count.to_int() else return usage()) else return usage()
  readings = Size.of(screened.to_int() else return usage()) else return usage()

  points = scatter(shape, size)
  var plot: Bagplot? = none
  timed("level of the bag", () => {
    plot = tukey.bagplot(points)
    plot?.bag.level else 0
  })

  Console.print("  peak memory: {peak_bytes() / 1_000_000} MB")
  timed("depth of the origin", () => tukey.depth_at(points, Spot(0, 0)).count)
  timed("sum of all depths", () => tukey.depths(points).sum(depth => depth.count))
  if plot is some(made) { time_plot(made, points, readings) }
  0
}
