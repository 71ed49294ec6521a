// Times the package on a scatter of a given shape and size, and screens some readings against it,
// as in `bench cloud 1000 100000`. It passes no judgment: the checks of cost are in checks/.

import random
import tukey { Bagplot, Point, Spot }
import /support/memory { peak_bytes }
import /support/samples { Shape, readings_near }

fn timed(name: Str, work: fn() -> Int) {
  start = Clock.monotonic()
  answer = work()
  Console.print("  {name}: {answer} in {(Clock.monotonic() - start).ms()} ms")
}

fn time_plot(plot: Bagplot, points: [Point], readings: Size) {
  timed(
    "outliers, asked for 10",
    () => tukey.bagplot_with_outliers(points, 10)?.outliers.size else 0,
  )
  timed("distances", () => plot.distances(points).size)
  timed("farthest item", () => plot.ranking(points)[0])
  timed("corners of the fence", () => plot.fence.corners().size)
  timed("corners of the loop", () => plot.loop().corners().size)

  var rng = random.new(2)
  spots = readings_near(points, readings, edit rng)
  timed("sum of screened depths", () => spots.sum(spot => plot.depth_at(spot)))
  timed("screened outliers", () => spots.count(spot => plot.is_outlier_at(spot)))
  timed("screened distances", () => spots.map(spot => plot.distance_at(spot)).size)
}

fn usage() -> u8 {
  Log.line("usage: bench SHAPE ITEMS READINGS [RADIUS], where SHAPE is one of {Shape.all}")
  2
}

fn main() -> u8 {
  args = Env.args()
  [shape_name, count, screened, ..] = args else return usage()
  if args.size > 4 { return usage() }
  shape = Shape.from_name(shape_name) else return usage()
  size = Size.of(count.to_int() else return usage()) else return usage()
  readings = Size.of(screened.to_int() else return usage()) else return usage()
  radius = if args.get(3) is some(text) { text.to_float() else return usage() } else { 1e9 }

  var rng = random.new(1)
  points = shape.scatter(size, radius, edit rng)
  var plot: Bagplot? = none
  timed("level of the bag", () => {
    plot = tukey.bagplot(points)
    plot?.bag.level else 0
  })

  Console.print("  peak memory: {peak_bytes() / 1_000_000} MB")
  timed("depth of the origin", () => tukey.depth_at(points, Spot(0, 0)).count)
  timed("sum of all depths", () => tukey.depths(points).sum(depth => depth.count))
  if plot is some(made) { time_plot(made, points, readings) }
  0
}
