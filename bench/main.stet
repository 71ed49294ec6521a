// Times the package on a scatter of a given shape and size, as in `bench cloud 10000`.

import math { tau }
import random
import tukey { Point, Spot }

type Shape = cloud | timestamps | whole_range | coarse_grid | line | circle | compass

fn scatter(shape: Shape, size: Size) -> List<Point> {
  var rng = random.new(1)
  List.filled_by(size, at => match shape {
    :cloud => Point(bell(edit rng, 1_000_000), bell(edit rng, 1_000_000))
    :timestamps =>
      Point(1_800_000_000_000_000_000 + bell(edit rng, 1 << 55), bell(edit rng, 10_000))
    :whole_range => Point(bell(edit rng, Int.max_value()), bell(edit rng, Int.max_value()))
    :coarse_grid => Point(bell(edit rng, 15), bell(edit rng, 15))
    :line => Point(3 * at, -2 * at)
    :circle => on_circle(tau * F64(at) / F64(size))
    :compass => on_circle(F64(rng.below(360)).to_radians())
  })
}

fn bell(edit rng: random.Rng, reach: Int) -> Int { rng.below(reach) - rng.below(reach) }

// An odd number of these gives the deepest region a corner for each item, and so a very long
// center.
fn on_circle(angle: F64) -> Point {
  Point(rounded(1e9 * angle.cos()), rounded(1e9 * angle.sin()))
}

fn rounded(x: F64) -> Int { x.round().to_int() else panic("the radius fits in an Int") }

fn timed(name: Str, work: fn() -> Int) {
  start = Clock.monotonic()
  answer = work()
  Console.print("  {name}: {answer} in {(Clock.monotonic() - start).ms()} ms")
}

fn usage() -> u8 {
  Log.line("usage: bench SHAPE ITEMS, where SHAPE is one of {Shape.all}")
  2
}

fn main() -> u8 {
  [shape_name, count] = Env.args() else return usage()
  shape = Shape.from_name(shape_name) else return usage()
  size = Size.of(count.to_int() else return usage()) else return usage()

  points = scatter(shape, size)
  timed("depth of the origin", () => tukey.depth_at(points, Spot(0, 0)).count)
  timed("sum of all depths", () => tukey.depths(points).sum(depth => depth.count))
  timed("level of the bag", () => tukey.bagplot(points)?.bag.level else 0)
  0
}
