// Finds a spot's distance from a bagplot's center.
//
// Scaling the bag moves each side on its own. A side that's `room` from the center reaches a spot
// that's `margin` inside it at a factor of 1 - margin / room, so the distance is decided by the
// side where margin / room is least.
//
// Along a curve, a center's numbers can have a hundred thousand digits, and so does each room. So
// the rooms are rounded once, and an exact one is only worked out when that's too close to call.

import big { Integer, power }
import ./distances { Distance, Quotient, factors_decide_order, is_at_most, is_slope }
import ./exact { Pair, Place, headings_are_ordered }
import ./grid { Point }
import ./levels { Region }
import ./plane { HalfPlane, Spot }
import ./ratios { Ratio }
import ./scaling { reaches, scaled_margin, sides_scale_with_region }

internal type Ruler {
  internal readonly bag: Region,
  internal readonly sides: List<HalfPlane>,
  internal readonly center: Spot,

  // Each side's room and the center's denominator, without their lowest `dropped_bits`.
  rough_rooms: List<Integer>,
  rough_denominator: Integer,
  dropped_bits: Size,
}
  claim @bag.has_sides(@sides) and @bag.holds(@center)
  claim every at, rough in @rough_rooms {
    at < @sides.size
      and is_rough(rough.value(), room_of(@sides[at], @center), power(2, @dropped_bits))
  }

  claim is_rough(@rough_denominator.value(), @center.place().scale, power(2, @dropped_bits))

// The index of a side, and how far inside it a spot is, multiplied by the spot's denominator.
//
// A mark with no side is at a factor of 0. Its margin is the spot's denominator and its room is the
// center's, so that margin / room is 1.
internal data Mark { side: Size?, margin: Integer }

// Points on a circle can have distances that agree to 64 bits, so a room keeps twice that.
const kept_bits = 128

// The definition of distance: the factors that are enough are exactly those from this one up.
internal spec fn is_distance(slope: Pair, bag: Region, center: Place, place: Place) -> Bool {
  opaque

  every factor: Ratio {
    is_at_most(slope, factor) == reaches(bag, center, factor, place)
  }
}

internal fn Ruler.new(bag: Region, center: Spot) -> Ruler {
  proved require bag.holds(center)
  claim identical(result.bag, bag) and result.center == center

  sides = bag.half_planes()
  dropped_bits = max(center.denominator.magnitude.bit_length() - kept_bits, 0)
  rough_rooms = sides.map(side => side.margin(center).shr(dropped_bits))
  rough_denominator = center.denominator.shr(dropped_bits)
  Ruler { bag, sides, center, rough_rooms, rough_denominator, dropped_bits }
}

internal fn Ruler.distance(self, spot: Spot) -> Quotient {
  claim is_slope(result.slope())
    and is_distance(result.slope(), @bag, @center.place(), spot.place())

  mark = @mark(spot)
  proof mark_gives_distance(self, mark, spot.place())
  room = @room(mark).mul(spot.denominator)
  Quotient { numerator: room.sub(mark.margin.mul(@center.denominator)), denominator: room }
}

// Returns the mark of the side that's the last to reach the spot, if any needs a factor above 0.
internal fn Ruler.mark(self, spot: Spot) -> Mark {
  claim @is_mark(result, spot.place())
  claim if spot.denominator.value() == 1 { @slope(result).is_up() }

  var last = Mark { side: none, margin: spot.denominator }
  for side, half in @sides {
    invariant @bound(last).is_last_of(@sides[..side], @center.place(), spot.place())

    mark = Mark { side, margin: half.margin(spot) }
    proof one_more_side(@bound(last), @bound(mark), @sides, side, @center.place(), spot.place())
    if @is_before(last, mark) { last = mark }
  }

  last
}

// Whether the first is reached at a lower factor. Their spots have to have the same denominator.
internal fn Ruler.is_before(self, first: Mark, second: Mark) -> Bool {
  claim result == @bound(first).precedes(@bound(second))
  claim result == @slope(first).precedes(@slope(second)) by {
    slopes_follow_bounds(self, first, second)
  }

  first_rough = @rough_room(first)
  second_rough = @rough_room(second)
  proof wide_gap_decides(
    @bound(first),
    @bound(second),
    first_rough.value(),
    second_rough.value(),
    power(2, @dropped_bits),
  )
  gap = first.margin.mul(second_rough).sub(second.margin.mul(first_rough))
  error = first.margin.magnitude.add(second.margin.magnitude)
  if gap.magnitude.compare(error) >= 0 { return gap.sign() > 0 }

  first.margin.mul(@room(second)).compare(second.margin.mul(@room(first))) > 0
}

fn Ruler.room(self, mark: Mark) -> Integer {
  claim result.value() == @bound(mark).room

  if mark.side is some(at) { @sides[at].margin(@center) } else { @center.denominator }
}

fn Ruler.rough_room(self, mark: Mark) -> read Integer {
  claim is_rough(result.value(), @bound(mark).room, power(2, @dropped_bits))

  if mark.side is some(at) { @rough_rooms[at] } else { @rough_denominator }
}

// The claims above are written in terms of these definitions, which are never compiled.

// The lower bound that one side puts on the factor. It's given by how far inside that side the spot
// and the center are, each multiplied by its own denominator.
spec data Bound { margin: Int, room: Int }

spec fn room_of(side: HalfPlane, center: Spot) -> Int { side.inequality().margin(center.place()) }

spec fn is_rough(rough: Int, exact: Int, unit: Int) -> Bool {
  opaque

  rough * unit <= exact < (rough + 1) * unit
}

spec fn Ruler.bound(self, mark: Mark) -> Bound {
  Bound { margin: mark.margin.value(), room: @exact_room(mark) }
}

// A claim needs an answer for any index, but the code would panic on one that's out of range.
spec fn Ruler.exact_room(self, mark: Mark) -> Int {
  opaque

  if mark.side is some(at) and @sides.get(at) is some(side) {
    room_of(side, @center)
  } else {
    @center.place().scale
  }
}

// Whether the mark decides the place's distance.
internal spec fn Ruler.is_mark(self, mark: Mark, place: Place) -> Bool {
  opaque

  @bound(mark).is_last_of(@sides, @center.place(), place)
}

// If the mark is a point's, this is a vector whose slope is its distance.
internal spec fn Ruler.slope(self, mark: Mark) -> Pair {
  opaque

  @bound(mark).slope(@center.place(), Place { x: 0, y: 0, scale: 1 })
}

spec fn Bound.precedes(self, other: Bound) -> Bool { other.margin * @room < @margin * other.room }

// A vector whose slope is the least factor that this allows.
spec fn Bound.slope(self, center: Place, place: Place) -> Pair {
  Pair { x: @room * place.scale, y: @room * place.scale - @margin * center.scale }
}

// A side that runs through the center doesn't bind a spot that's inside it.
spec fn Bound.is_binding(self) -> Bool { @room > 0 or (@room == 0 and @margin < 0) }

spec fn Bound.allows(self, factor: Ratio, center: Place, place: Place) -> Bool {
  opaque

  factor.bottom * center.scale * @margin + (factor.top - factor.bottom) * place.scale * @room >= 0
}

// Whether this allows just the factors that all of these sides do.
spec fn Bound.is_last_of(self, sides: [HalfPlane], center: Place, place: Place) -> Bool {
  @is_binding() and @margin * center.scale <= @room * place.scale and every factor: Ratio {
    @allows(factor, center, place)
      == (factor.top >= 0
        and every side in sides { scaled_margin(side.inequality(), center, factor, place) >= 0 })
  }
}

proof fn later_bound_decides(
  early: Bound,
  late: Bound,
  factor: Ratio,
  center: Place,
  place: Place,
) {
  require late.is_binding(), early.room >= 0, not late.precedes(early)
  require late.allows(factor, center, place)
  claim early.allows(factor, center, place)

  (of_margin, of_room) = (factor.bottom * center.scale, (factor.top - factor.bottom) * place.scale)
  prove of_margin > 0

  // The spot is inside the earlier side by a sum of two terms, and neither is negative.
  own = of_margin * early.margin + of_room * early.room
  other = of_margin * late.margin + of_room * late.room
  gap = early.margin * late.room - late.margin * early.room
  prove own * late.room == other * early.room + of_margin * gap
}

proof fn one_more_side(
  last: Bound,
  bound: Bound,
  sides: [HalfPlane],
  at: Int,
  center: Place,
  place: Place,
) {
  require 0 <= at < sides.size, last.is_last_of(sides[..at], center, place)
  require bound.margin == sides[at].inequality().margin(place)
  require bound.room == sides[at].inequality().margin(center), bound.room >= 0

  spec later = if last.precedes(bound) { bound } else { last }

  claim later.is_last_of(sides[..at + 1], center, place)

  prove later.is_binding()
  prove every factor: Ratio {
    later.allows(factor, center, place)
      == (last.allows(factor, center, place) and bound.allows(factor, center, place))
  } by {
    if later.allows(factor, center, place) {
      later_bound_decides(last, later, factor, center, place)
    }
  }

  prove every factor: Ratio {
    bound.allows(factor, center, place)
      == (scaled_margin(sides[at].inequality(), center, factor, place) >= 0)
  }
}

// Rounding takes less than one unit from each room.
proof fn wide_gap_decides(
  first: Bound,
  second: Bound,
  first_rough: Int,
  second_rough: Int,
  unit: Int,
) {
  require is_rough(first_rough, first.room, unit), is_rough(second_rough, second.room, unit)

  spec gap = first.margin * second_rough - second.margin * first_rough
  spec first_size = max(first.margin, -first.margin)
  spec second_size = max(second.margin, -second.margin)

  claim if max(gap, -gap) >= first_size + second_size { first.precedes(second) == (gap > 0) }

  first_error = first.margin * (second.room - second_rough * unit)
  second_error = second.margin * (first.room - first_rough * unit)

  // The exact gap is the rough one plus these two errors.
  prove first.margin * second.room - second.margin * first.room
    == gap * unit + first_error - second_error
  prove max(first_error, -first_error) <= first_size * (unit - 1)
  prove max(second_error, -second_error) <= second_size * (unit - 1)
}

proof fn slopes_follow_bounds(ruler: Ruler, first: Mark, second: Mark) {
  spec near = ruler.bound(first)
  spec far = ruler.bound(second)

  claim ruler.slope(first).precedes(ruler.slope(second)) == near.precedes(far)
}

proof fn mark_gives_distance(ruler: Ruler, mark: Mark, place: Place) {
  require ruler.is_mark(mark, place)

  spec center = ruler.center.place()
  spec slope = ruler.bound(mark).slope(center, place)

  claim is_slope(slope) and is_distance(slope, ruler.bag, center, place)

  prove every factor: Ratio {
    is_at_most(slope, factor) == reaches(ruler.bag, center, factor, place)
  } by {
    prove is_at_most(slope, factor) == ruler.bound(mark).allows(factor, center, place)
    sides_scale_with_region(ruler.bag, ruler.sides, center, factor, place)
  }
}

// Whether the mark and the distance are those of one point.
internal spec fn Ruler.stands_for(self, mark: Mark, distance: Distance) -> Bool {
  opaque

  slope = @slope(mark)
  is_slope(slope) and not slope.precedes(distance.slope()) and not distance.slope().precedes(slope)
}

internal proof fn mark_stands_for_distance(
  ruler: Ruler,
  point: Point,
  mark: Mark,
  distance: Distance,
) {
  require ruler.is_mark(mark, point.place())
  require is_distance(distance.slope(), ruler.bag, ruler.center.place(), point.place())
  claim ruler.stands_for(mark, distance)

  slope = ruler.bound(mark).slope(ruler.center.place(), point.place())
  mark_gives_distance(ruler, mark, point.place())

  // The same factors are enough for both, so neither exceeds the other.
  factors_decide_order(slope, distance.slope())
  factors_decide_order(distance.slope(), slope)
}

internal proof fn marks_keep_order(
  ruler: Ruler,
  marks: (Mark, Mark),
  distances: (Distance, Distance),
) {
  require ruler.stands_for(marks.0, distances.0), ruler.stands_for(marks.1, distances.1)
  claim distances.1.exceeds(distances.0) == ruler.slope(marks.0).precedes(ruler.slope(marks.1))

  // Each mark's slope is swapped for its distance's in turn, and then back.
  (near, far) = (ruler.slope(marks.0), ruler.slope(marks.1))
  headings_are_ordered(near, distances.0.slope(), far)
  headings_are_ordered(distances.0.slope(), distances.1.slope(), far)
  headings_are_ordered(distances.0.slope(), near, distances.1.slope())
  headings_are_ordered(near, far, distances.1.slope())
}
