// Fence factors, and how to find the one that gives a number of outliers.

import ./distances { Quotient, is_at_most, is_slope }
import ./division { divide_rounding_up }
import ./ratios { Ratio }

// How many times the bag is enlarged to make the fence. Below 1, the fence would be inside the bag.
pub type FenceFactor = Decimal(2) where it >= 1

// A factor's value is its `units` divided by this.
internal const units_in_one = 100

claim every factor: FenceFactor { (factor.units == units_in_one) == (factor == 1) }

internal spec fn FenceFactor.ratio(self) -> Ratio { Ratio { top: @units, bottom: units_in_one } }

pub const largest_factor = FenceFactor.units(Int.max_value())

// A factor's text, before it's known to be at least 1.
type Hundredths = Decimal(2)

// Reads a decimal number, such as "1.05". Returns none unless that's exactly some factor.
pub fn FenceFactor.read(text: Str) -> FenceFactor? {
  claim terminates
  claim never panics
  claim every factor: FenceFactor {
    (result == factor) == (Hundredths.read(text)?.units == factor.units)
  }

  number = try Hundredths.read(text)
  if number >= 1 { FenceFactor.units(number.units) } else { none }
}

// It may be more than there are items.
pub type OutlierCount = Int where it >= 0

// What an item needs is the least factor that reaches it, if there is one.
internal spec fn falls_short(factor: FenceFactor, need: FenceFactor?) -> Bool {
  if need is some(least) { factor < least } else { true }
}

// Returns the least factor whose fence reaches this far, or none if even the largest falls short.
internal fn least_reaching(distance: Quotient) -> FenceFactor? {
  proved require is_slope(distance.slope())
  claim every factor: FenceFactor {
    falls_short(factor, result) == not is_at_most(distance.slope(), factor.ratio())
  }

  if distance.denominator.is_zero() { return none }
  units = divide_rounding_up(distance.numerator.mul_int(units_in_one), distance.denominator)
  FenceFactor.units(max(try units.to_int(), units_in_one))
}

// Returns the least factor that leaves out at most `count` items, given the least that reaches each
// one. If more than that are out of any factor's reach, it leaves out just those.
internal fn least_leaving_out(needs: [FenceFactor?], count: OutlierCount) -> FenceFactor {
  claim every factor: FenceFactor {
    (needs.count(need => falls_short(factor, need))
        <= max(count, needs.count(need => need is none)))
      == (factor >= result)
  }

  var rising = needs.filter_map(need => need)
  rising.sort_by_int(factor => factor.units)
  within = min(needs.size - count, rising.size)
  least: FenceFactor = if within > 0 { rising[within - 1] } else { 1 }
  prove every factor: FenceFactor {
    (needs.count(need => falls_short(factor, need))
        <= max(count, needs.count(need => need is none)))
      == (factor >= least)
  } by {
    needs_are_met_or_not(needs, factor)
    lowest_are_met_first(rising, factor)
  }

  least
}

spec fn count_met(needs: [FenceFactor], factor: FenceFactor) -> Int {
  needs.count(need => need <= factor)
}

proof fn needs_are_met_or_not(needs: [FenceFactor?], factor: FenceFactor) {
  spec reachable = needs.filter_map(need => need)

  claim needs.count(need => falls_short(factor, need)) + count_met(reachable, factor) == needs.size
  claim needs.count(need => need is none) + reachable.size == needs.size

  if needs.size > 0 { needs_are_met_or_not(needs[..needs.size - 1], factor) }
}

proof fn lowest_are_met_first(rising: [FenceFactor], factor: FenceFactor) {
  require rising.sorted((a, b) => a.units < b.units)
  claim every at, need in rising { (need <= factor) == (at < count_met(rising, factor)) }

  if rising.size > 0 { lowest_are_met_first(rising[..rising.size - 1], factor) }
}
