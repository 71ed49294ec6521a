// Checks that a plot of points along a curve answers as quickly as the README says. It goes by
// the clock, since reducing a fraction allocates little.

import big { Integer }
import random
import tukey { Spot }
import /support/samples { Shape }

// `answer` is what asking for 10 outliers has to give, where that's known.
data Case { shape: Shape, size: Size, radius: F64, answer: Text? = none }

fn cases() -> List<Case> {
  var found: List<Case> = [
    Case { shape: :rings, size: 1002, radius: 1e18, answer: "0 outliers at 1.67" },
  ]
  shapes: List<Shape> = [:circle, :rings, :uneven_rings, :sheared_rings, :filled_circle]
  for shape in shapes {
    // A circle's center is much longer if it has an odd number of items.
    for on_each_circle in [200, 201] {
      size = if shape == :circle { on_each_circle } else { 2 * on_each_circle }
      for radius in [1e4, 1e9, 1e18] { found.push(Case { shape, size, radius }) }
    }
  }

  found
}

// Returns the quickest of three tries, but stops as soon as one is within the limit.
fn time_of(limit: Duration, work: fn() -> Int) -> Duration {
  var least = 24h
  for _ in 0..3 {
    start = Clock.monotonic()
    if work() < 0 { panic("each call returns a count") }
    least = min(least, Clock.monotonic() - start)
    if least <= limit { break }
  }

  least
}

fn is_within(name: Str, limit: Duration, work: fn() -> Int) -> Bool {
  took = time_of(limit, work)
  Console.print("  {name}: {took.ms()} of {limit.ms()} ms")
  took <= limit
}

// Returns a spot with short numbers that's within a millionth of this one.
fn next_to(spot: Spot) -> Spot {
  Spot.from_big(
    millionths(spot.x_numerator, spot),
    millionths(spot.y_numerator, spot),
    Integer.from_int(1_000_000),
  )
}

fn millionths(numerator: Integer, spot: Spot) -> Integer {
  numerator.mul_int(1_000_000).div_rounded(spot.denominator, :half_even)
    else panic("a denominator isn't zero")
}

fn passes(case: Case, seed: u64) -> Bool {
  var rng = random.new(seed)
  points = case.shape.scatter(case.size, case.radius, edit rng)
  plotting = time_of(0s, () => tukey.bagplot(points)?.outliers.size else 0)
  plot = tukey.bagplot_with_outliers(points, 10) else panic("there are items")
  answer = "{plot.outliers.size} outliers at {plot.fence_factor}"
  Console.print("{case.shape} {case.size} {case.radius}: {answer}")

  on_grid = points.map(Spot.at)
  off_grid = points.map(point => Spot(3 * point.x + 1, 3 * point.y, 3))
  by_fence = plot.fence.corners().first_items(case.size / 2).map(next_to)
  are_quick = [
    is_within("ranking", plotting * 10, () => plot.ranking(points).size),
    is_within(
      "asking for 10",
      plotting * 10,
      () => tukey.bagplot_with_outliers(points, 10)?.outliers.size else 0,
    ),
    is_within("the fence's corners", plotting * 10, () => plot.fence.corners().size),
    is_within("spots on the grid", plotting, () => on_grid.count(spot => plot.is_outlier_at(spot))),
    is_within(
      "spots off the grid",
      plotting,
      () => off_grid.count(spot => plot.is_outlier_at(spot)),
    ),
    is_within(
      "spots by the fence",
      plotting,
      () => by_fence.count(spot => plot.is_outlier_at(spot)),
    ),
  ]

  not are_quick.has(false) and (case.answer is none or case.answer == answer)
}

fn main() -> u8 {
  all = cases()
  var failures = 0
  for seed, case in all {
    if not passes(case, u64(seed)) { failures += 1 }
  }

  Console.print("{failures} of {all.size} scatters failed")
  if failures == 0 { 0 } else { 1 }
}
