// Makes plots for the tests, and says what their fences should hold.

import big { Integer }
import tukey { Bagplot, FenceFactor, OutlierCount, Point, Spot }

pub fn plot_of(points: [Point], fence_factor: FenceFactor = 3) -> Bagplot {
  tukey.bagplot(points, fence_factor) else panic("there are items")
}

pub fn plot_with_outliers(points: [Point], count: OutlierCount) -> Bagplot {
  tukey.bagplot_with_outliers(points, count) else panic("there are items")
}

// Whether the bag would contain the spot, if it were scaled by above / below about the center. This
// moves the spot the other way instead.
pub fn scaled_bag_contains(plot: Bagplot, above: Integer, below: Integer, spot: Spot) -> Bool {
  center = plot.center
  if above.is_zero() { return spot == center }

  (of_spot, of_center) = (below.mul(center.denominator), above.sub(below).mul(spot.denominator))
  plot.bag.contains_spot(
    Spot.from_big(
      spot.x_numerator.mul(of_spot).add(center.x_numerator.mul(of_center)),
      spot.y_numerator.mul(of_spot).add(center.y_numerator.mul(of_center)),
      above.mul(center.denominator).mul(spot.denominator),
    )
  )
}

// Whether the fence would hold the point, if its factor were this many hundredths.
pub fn would_hold(plot: Bagplot, hundredths: Int, point: Point) -> Bool {
  scaled_bag_contains(plot, Integer.from_int(hundredths), Integer.from_int(100), Spot.at(point))
}
