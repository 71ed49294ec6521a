// Checks that repeats cost no more memory than the README says, as in
// `repeats grid 1600 random 100 1`. A process only has one peak, so each run takes one scatter. It
// plots the distinct points, and then their repeats.

import random
import tukey { Point }
import /support/memory { peak_bytes }
import /support/samples { Shape }

type Pattern = even | nearly_even | random | long_tailed | few_stuck | one_stuck

// Returns how often the point at `rank` among `size` is repeated. The mean is roughly `mean`.
fn repeats(pattern: Pattern, mean: Size, rank: Size, size: Size, edit rng: random.Rng) -> Size {
  match pattern {
    :even => mean
    :nearly_even => mean + rng.below(2)
    :random => rng.below(2 * mean + 1)
    :long_tailed => mean * size / (8 * (rank + 1))
    :few_stuck => if rank % 50 == 0 { rng.below(100 * mean + 1) } else { 0 }
    :one_stuck => if rank == 0 { mean * size } else { 0 }
  }
}

fn peak_after_plotting(points: [Point]) -> Int {
  _ = tukey.bagplot(points) else panic("there are items")
  peak_bytes()
}

fn usage() -> u8 {
  Log.line(
    "usage: repeats SHAPE SIZE PATTERN MEAN SEED, with one each of {Shape.all} and {Pattern.all}"
  )
  2
}

fn main() -> u8 {
  [shape_name, size_text, pattern_name, mean_text, seed] = Env.args() else return usage()
  shape = Shape.from_name(shape_name) else return usage()
  size = Size.of(size_text.to_int() else return usage()) else return usage()
  pattern = Pattern.from_name(pattern_name) else return usage()
  mean = Size.of(mean_text.to_int() else return usage()) else return usage()
  var rng = random.new(seed.to_u64() else return usage())

  var points = shape.scatter(size, radius: 1e6, edit rng)
  rng.shuffle(edit points)
  alone = peak_after_plotting(points)
  for rank in 0..size {
    points.grow_by(repeats(pattern, mean, rank, size, edit rng), points[rank])
  }

  (peak, limit) = (peak_after_plotting(points), 4 * alone + 200 * (points.size - size))
  Console.print(
    "{shape} {pattern} {mean}: {alone / 1000} KB alone, {peak / 1000} of {limit / 1000} KB with repeats"
  )
  if peak <= limit { 0 } else { 1 }
}
