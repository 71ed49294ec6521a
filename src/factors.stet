// Finds the fence factor that gives a number of outliers.

import ./distances { Distance }
import ./plane { divide_rounding_up }

// How many times the bag is enlarged to make the fence. Below 1, the fence would be inside the bag.
pub type FenceFactor = Decimal(2) where it >= 1

// The fence and its claims both take a factor's units to be percent.
claim every factor: FenceFactor { (factor.units == 100) == (factor == 1) }

// It may be more than there are items.
pub type OutlierCount = Int where it >= 0

// Returns the least factor whose fence reaches this far, or none if even the largest falls short.
internal fn least_reaching(distance: Distance) -> FenceFactor? {
  :finite(fraction) = distance else return none
  percent = try divide_rounding_up(fraction.numerator.mul_int(100), fraction.denominator).to_int()
  FenceFactor.units(max(percent, 100))
}

// Returns the least factor that leaves out at most `count` items, given the least that reaches each
// one. If more than that are out of any factor's reach, it leaves out just those.
internal fn least_leaving_out(needs: [FenceFactor?], count: OutlierCount) -> FenceFactor {
  var rising = needs.filter_map(need => need)
  rising.sort_by_int(factor => factor.units)
  within = min(needs.size - count, rising.size)
  if within > 0 { rising[within - 1] } else { 1 }
}
