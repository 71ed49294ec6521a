// Finds a spot's distance from a bagplot's center.
//
// Scaling the bag moves each side on its own. A side that's `room` from the center reaches a spot
// that's `margin` inside it at a factor of 1 - margin / room, so the distance is decided by the
// side where margin / room is least.

import big { Integer }
import ./balance { Ratio }
import ./distances { Distance, equal_fractions_compare_alike }
import ./exact { Place }
import ./levels { Region }
import ./plane { HalfPlane, Spot }
import ./scaling { reaches, scaled_margin, sides_scale_with_region }

// How far inside one side the spot and the center are, each multiplied by its own denominator.
data Reach { margin: Integer, room: Integer }

// The definition of distance: the factors that are enough are exactly those from this one up.
internal spec fn is_distance(distance: Distance, bag: Region, center: Place, place: Place) -> Bool {
  opaque

  every factor: Ratio {
    distance.is_at_most(factor) == reaches(bag, center, factor, place)
  }
}

internal fn distance(
  sides: [HalfPlane],
  center: Spot,
  spot: Spot,
  bag: ProofOnly<Region>,
) -> Distance {
  proved require bag.has_sides(sides), bag.holds(center)
  claim is_distance(result, bag, center.place(), spot.place())

  // This stands for a factor of 0.
  var last = Reach { margin: spot.denominator, room: center.denominator }
  for done, side in sides {
    invariant last.is_last_of(sides[..done], center.place(), spot.place())

    reach = Reach { margin: side.margin(spot), room: side.margin(center) }
    proof one_more_side(last, reach, sides, done, center.place(), spot.place())
    if last.is_before(reach) { last = reach }
  }

  found = last.factor(center, spot)
  prove every factor: Ratio {
    found.is_at_most(factor) == reaches(bag, center.place(), factor, spot.place())
  } by {
    sides_scale_with_region(bag, sides, center.place(), factor, spot.place())
  }

  found
}

// A center's numbers can have thousands of digits, so this avoids multiplying two of them together.
fn Reach.is_before(self, other: Reach) -> Bool {
  claim result == @precedes(other)

  other.margin.mul(@room).compare(@margin.mul(other.room)) < 0
}

fn Reach.factor(self, center: Spot, spot: Spot) -> Distance {
  proved require @is_limit(),
    @margin.value() * center.denominator.value() <= @room.value() * spot.denominator.value()
  claim every factor: Ratio {
    result.is_at_most(factor) == @allows(factor, center.place(), spot.place())
  } by {
    if result is :finite(_) {
      equal_fractions_compare_alike(
        result,
        @room.value() * spot.denominator.value() - @margin.value() * center.denominator.value(),
        @room.value() * spot.denominator.value(),
        factor,
      )
    }
  }

  // A side that runs through the center never moves.
  if @room.is_zero() { return :infinite }
  room = @room.mul(spot.denominator)
  Distance.from_big(room.sub(@margin.mul(center.denominator)), room)
}

// The claims above are written in terms of these definitions, which are never compiled.

spec fn Reach.precedes(self, other: Reach) -> Bool {
  other.margin.value() * @room.value() < @margin.value() * other.room.value()
}

// A side that runs through the center sets no limit for a spot that's inside it.
spec fn Reach.is_limit(self) -> Bool {
  @room.value() > 0 or (@room.value() == 0 and @margin.value() < 0)
}

spec fn Reach.allows(self, factor: Ratio, center: Place, place: Place) -> Bool {
  opaque

  factor.bottom * center.scale * @margin.value()
      + (factor.top - factor.bottom) * place.scale * @room.value()
    >= 0
}

// Whether this allows just the factors that all of these sides do.
spec fn Reach.is_last_of(self, sides: [HalfPlane], center: Place, place: Place) -> Bool {
  @is_limit()
    and @margin.value() * center.scale <= @room.value() * place.scale
    and every factor: Ratio {
      @allows(factor, center, place)
        == (factor.top >= 0
          and every side in sides { scaled_margin(side.inequality(), center, factor, place) >= 0 })
    }
}

proof fn later_reach_decides(
  early: Reach,
  late: Reach,
  factor: Ratio,
  center: Place,
  place: Place,
) {
  require late.is_limit(), early.room.value() >= 0, not late.precedes(early)
  require late.allows(factor, center, place)
  claim early.allows(factor, center, place)

  (of_margin, of_room) = (factor.bottom * center.scale, (factor.top - factor.bottom) * place.scale)
  prove of_margin > 0

  // The spot is inside the earlier side by a sum of two terms, and neither is negative.
  own = of_margin * early.margin.value() + of_room * early.room.value()
  other = of_margin * late.margin.value() + of_room * late.room.value()
  gap = early.margin.value() * late.room.value() - late.margin.value() * early.room.value()
  prove own * late.room.value() == other * early.room.value() + of_margin * gap
}

proof fn one_more_side(
  last: Reach,
  reach: Reach,
  sides: [HalfPlane],
  at: Int,
  center: Place,
  place: Place,
) {
  require 0 <= at < sides.size, last.is_last_of(sides[..at], center, place)
  require reach.margin.value() == sides[at].inequality().margin(place)
  require reach.room.value() == sides[at].inequality().margin(center), reach.room.value() >= 0

  spec later = if last.precedes(reach) { reach } else { last }

  claim later.is_last_of(sides[..at + 1], center, place)

  prove later.is_limit()
  prove every factor: Ratio {
    later.allows(factor, center, place)
      == (last.allows(factor, center, place) and reach.allows(factor, center, place))
  } by {
    if later.allows(factor, center, place) {
      later_reach_decides(last, later, factor, center, place)
    }
  }

  prove every factor: Ratio {
    reach.allows(factor, center, place)
      == (scaled_margin(sides[at].inequality(), center, factor, place) >= 0)
  }
}
