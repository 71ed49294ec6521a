// Screens 100,000 readings against a cloud of 1,000 items, and checks that their answers agree. The
// script that runs it sets the time limit.

import random
import tukey { Distance }
import /support/samples { cloud, readings_near }

fn main() -> u8 {
  var rng = random.new(1)
  points = cloud(1000, edit rng)
  plot = tukey.bagplot(points) else panic("there are items")
  (bag_limit, fence_limit) = (Distance(1), Distance(3))

  readings = readings_near(points, 100_000, edit rng)
  agreeing = readings.count(spot => {
    (distance, depth, is_outlier) =
      (plot.distance_at(spot), plot.depth_at(spot), plot.is_outlier_at(spot))
    (distance.compare(bag_limit) <= 0) == (depth >= plot.bag.level)
      and (distance.compare(fence_limit) > 0) == is_outlier
  })

  Console.print("the answers agree for {agreeing} of {readings.size} readings")
  if agreeing == readings.size { 0 } else { 1 }
}
