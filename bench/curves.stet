// Checks that a plot of points along a curve answers as quickly as the README says, as in
// `curves rings 501 1e18 1`. It goes by the clock, since reducing a fraction allocates little.

import big { Integer }
import math { tau }
import random
import tukey { Point, Spot }
import ./common { circle, on_circle }

type Shape = circle | rings | uneven_rings | sheared_rings | filled_circle

fn scatter(shape: Shape, size: Size, radius: F64, edit rng: random.Rng) -> List<Point> {
  rings = circle(size, radius) + circle(size, 0.6 * radius)
  match shape {
    :circle => circle(size, radius)
    :rings => rings
    :uneven_rings => circle(size, radius) + List.filled_by(
      size,
      at => on_circle(tau * (F64(at) + rng.float() / 9.0) / F64(size), 0.3 * radius),
    )
    :sheared_rings => rings.map(point => Point(point.x + point.y, point.y + 12_345))
    :filled_circle => circle(size, radius)
      + List.filled_by(size, _ => on_circle(tau * rng.float(), radius * rng.float()))
  }
}

// Returns the quickest of three tries, but stops as soon as one is within the limit.
fn time_of(limit: Duration, work: fn() -> Int) -> Duration {
  var least = 24h
  for _ in 0..3 {
    start = Clock.monotonic()
    if work() < 0 { panic("each call returns a count") }
    least = min(least, Clock.monotonic() - start)
    if least <= limit { break }
  }

  least
}

fn is_within(name: Str, limit: Duration, work: fn() -> Int) -> Bool {
  took = time_of(limit, work)
  Console.print("  {name}: {took.ms()} of {limit.ms()} ms")
  took <= limit
}

// Returns a spot with short numbers that's within a millionth of this one.
fn next_to(spot: Spot) -> Spot {
  Spot.from_big(
    millionths(spot.x_numerator, spot),
    millionths(spot.y_numerator, spot),
    Integer.from_int(1_000_000),
  )
}

fn millionths(numerator: Integer, spot: Spot) -> Integer {
  numerator.mul_int(1_000_000).div_rounded(spot.denominator, :half_even)
    else panic("a denominator isn't zero")
}

fn usage() -> u8 {
  Log.line("usage: curves SHAPE SIZE RADIUS SEED, where SHAPE is one of {Shape.all}")
  2
}

fn main() -> u8 {
  [shape_name, count, radius, seed] = Env.args() else return usage()
  shape = Shape.from_name(shape_name) else return usage()
  size = Size.of(count.to_int() else return usage()) else return usage()
  var rng = random.new(seed.to_u64() else return usage())
  points = scatter(shape, size, radius.to_float() else return usage(), edit rng)

  plotting = time_of(0s, () => tukey.bagplot(points)?.outliers.size else 0)
  plot = tukey.bagplot_with_outliers(points, 10) else return usage()
  Console.print("{shape} {size} {radius}: {plot.outliers.size} outliers at {plot.fence_factor}")

  on_grid = points.map(Spot.at)
  off_grid = points.map(point => Spot(3 * point.x + 1, 3 * point.y, 3))
  by_fence = plot.fence.corners().first_items(size / 2).map(next_to)
  passes = [
    is_within("ranking", plotting * 10, () => plot.ranking(points).size),
    is_within(
      "asking for 10",
      plotting * 10,
      () => tukey.bagplot_with_outliers(points, 10)?.outliers.size else 0,
    ),
    is_within("the fence's corners", plotting * 10, () => plot.fence.corners().size),
    is_within("spots on the grid", plotting, () => on_grid.count(spot => plot.is_outlier_at(spot))),
    is_within(
      "spots off the grid",
      plotting,
      () => off_grid.count(spot => plot.is_outlier_at(spot)),
    ),
    is_within(
      "spots by the fence",
      plotting,
      () => by_fence.count(spot => plot.is_outlier_at(spot)),
    ),
  ]

  if passes.has(false) { 1 } else { 0 }
}
