// Why wrapping finds the hull's outline.

part of hulls

// A multiple of the step between two places, reversed if the outline is falling.
spec fn heading(from: Place, to: Place, is_rising: Bool) -> Pair {
  if is_rising { from.to(to) } else { to.to(from) }
}

spec fn leads(from: Place, to: Place, is_rising: Bool) -> Bool {
  if is_rising { from.is_below(to) } else { to.is_below(from) }
}

proof fn places_are_in_order(a: Place, b: Place, c: Place) {
  claim is_in_order(a, b, c) and is_in_order(b, c, a) and is_in_order(c, a, b)
  claim is_in_order(c, b, a) and is_in_order(a, c, b) and is_in_order(b, a, c)

  below_is_an_order(a, b, c)
  below_is_an_order(b, c, a)
}

spec fn is_in_order(a: Place, b: Place, c: Place) -> Bool {
  if a.is_below(c) {
    not c.is_below(a) and not a.is_at(c) and (a.is_below(b) or b.is_below(c))
  } else {
    c.is_below(a) != a.is_at(c)
  }
}

proof fn below_is_an_order(a: Place, b: Place, c: Place) {
  claim is_in_order(a, b, c)

  prove a.to(c).x * b.scale == a.to(b).x * c.scale + b.to(c).x * a.scale
  prove a.to(c).y * b.scale == a.to(b).y * c.scale + b.to(c).y * a.scale
}

proof fn area_has_symmetry(a: Place, b: Place, c: Place) {
  claim area(b, c, a) == area(a, b, c) and area(c, a, b) == area(a, b, c)
  claim area(a, c, b) == -area(a, b, c)
    and area(b, a, c) == -area(a, b, c)
    and area(c, b, a) == -area(a, b, c)
}

proof fn area_is_a_turn(a: Place, b: Place, c: Place, is_rising: Bool) {
  claim sign(heading(a, b, is_rising).cross(heading(a, c, is_rising))) == sign(area(a, b, c))
  claim sign(heading(b, a, is_rising).cross(heading(c, a, is_rising))) == sign(area(a, b, c))
  claim sign(heading(a, b, is_rising).cross(heading(b, c, is_rising))) == sign(area(a, b, c))

  prove b.to(a).cross(c.to(a)) == area(a, b, c) * a.scale

  scaling_keeps_sign(area(a, b, c), a.scale)
  scaling_keeps_sign(area(a, b, c), b.scale)
}

proof fn same_place_same_area(place: Place, same: Place, b: Place, c: Place) {
  require place.is_at(same)
  claim sign(area(place, b, c)) == sign(area(same, b, c))

  line = Inequality {
    a: b.y * c.scale - c.y * b.scale,
    b: c.x * b.scale - b.x * c.scale,
    c: b.y * c.x - b.x * c.y,
  }

  same_place_same_side(line, place, same)
}

proof fn ends_are_in_line(end: Place, same: Place, other: Place) {
  require end.is_at(same)
  claim area(end, same, other) == 0
}

// Whether `other` would make a better next corner than `to`.
spec fn beats(from: Place, to: Place, other: Place, is_rising: Bool) -> Bool {
  area(from, to, other) < 0 or (area(from, to, other) == 0 and leads(to, other, is_rising))
}

proof fn turns_are_ordered(from: Place, a: Place, b: Place, c: Place, is_rising: Bool) {
  require leads(from, a, is_rising), leads(from, b, is_rising), leads(from, c, is_rising)
  claim if area(from, a, c) > 0 { area(from, a, b) > 0 or area(from, b, c) > 0 }

  headings_are_ordered(
    heading(from, a, is_rising),
    heading(from, b, is_rising),
    heading(from, c, is_rising),
  )
  area_is_a_turn(from, a, c, is_rising)
  area_is_a_turn(from, a, b, is_rising)
  area_is_a_turn(from, b, c, is_rising)
}

proof fn beating_is_an_order(from: Place, a: Place, b: Place, c: Place, is_rising: Bool) {
  require leads(from, a, is_rising), leads(from, b, is_rising), leads(from, c, is_rising)
  claim if beats(from, a, b, is_rising) and beats(from, b, c, is_rising) {
    beats(from, a, c, is_rising)
  }

  claim not beats(from, b, b, is_rising)

  turns_are_ordered(from, b, c, a, is_rising)
  turns_are_ordered(from, c, a, b, is_rising)
  places_are_in_order(a, b, c)
}

// Whether no spot that's ahead would make a better next corner than `to`.
spec fn is_best(spots: [Spot], from: Place, to: Place, is_rising: Bool) -> Bool {
  leads(from, to, is_rising) and every spot in spots {
    if leads(from, spot.place(), is_rising) { not beats(from, to, spot.place(), is_rising) }
  }
}

spec fn is_last(spots: [Spot], end: Place, is_rising: Bool) -> Bool {
  every spot in spots { not leads(end, spot.place(), is_rising) }
}

spec fn is_side(spots: [Spot], from: Place, to: Place) -> Bool {
  every spot in spots { admits(from, to, spot.place()) }
}

spec fn is_chain(spots: [Spot], found: [Spot], is_rising: Bool) -> Bool {
  found.size > 0
    and (every corner in found { spots.has(corner) })
    and (every at in 1..found.size { is_side(spots, found[at - 1].place(), found[at].place()) })
    and every late in 0..found.size {
      every early in 0..late { leads(found[early].place(), found[late].place(), is_rising) }
    }
}

// What's behind a corner is on the left of the side that ends there, and the next turns left of
// that.
proof fn behind_stays_on_left(
  before: Place,
  from: Place,
  to: Place,
  place: Place,
  is_rising: Bool,
) {
  require leads(before, from, is_rising), leads(from, to, is_rising), leads(place, from, is_rising)
  require admits(before, from, to), admits(before, from, place)
  claim admits(from, to, place)

  places_are_in_order(before, from, to)
  headings_are_ordered(
    heading(before, from, is_rising),
    heading(place, from, is_rising),
    heading(from, to, is_rising),
  )
  area_is_a_turn(before, from, to, is_rising)
  area_is_a_turn(from, before, place, is_rising)
  area_is_a_turn(place, from, to, is_rising)
}

proof fn ahead_is_admitted(from: Place, to: Place, place: Place, is_rising: Bool) {
  require leads(from, to, is_rising), not leads(place, from, is_rising)
  require not leads(from, place, is_rising) or not beats(from, to, place, is_rising)
  claim admits(from, to, place)

  if from.is_at(place) { ends_are_in_line(from, place, to) }
}

proof fn chain_grows(spots: [Spot], found: [Spot], next: Spot, is_rising: Bool) {
  require is_chain(spots, found, is_rising), is_last(spots, found[0].place(), not is_rising)

  spec from = found[found.size - 1].place()

  require spots.has(next), is_best(spots, from, next.place(), is_rising)

  claim is_chain(spots, found + [next], is_rising)

  prove every spot in spots { admits(from, next.place(), spot.place()) } by {
    if leads(spot.place(), from, is_rising) {
      behind_stays_on_left(
        found[found.size - 2].place(),
        from,
        next.place(),
        spot.place(),
        is_rising,
      )
    } else {
      ahead_is_admitted(from, next.place(), spot.place(), is_rising)
    }
  }

  prove every early in 0..found.size { leads(found[early].place(), next.place(), is_rising) } by {
    places_are_in_order(found[early].place(), from, next.place())
  }
}

spec fn count_ahead(spots: [Spot], from: Place, is_rising: Bool) -> Int {
  spots.count(spot => leads(from, spot.place(), is_rising))
}

proof fn fewer_are_ahead(spots: [Spot], from: Place, next: Spot, is_rising: Bool) {
  require leads(from, next.place(), is_rising)
  claim count_ahead(spots, next.place(), is_rising) + (if spots.has(next) { 1 } else { 0 })
    <= count_ahead(spots, from, is_rising)

  if spots.last() is some(last) {
    fewer_are_ahead(spots[..spots.size - 1], from, next, is_rising)
    places_are_in_order(from, next.place(), last.place())
  }
}

// A rising side and a falling one could only leave the same corner if it weren't a true one.
proof fn sides_start_apart(from: Place, up: Place, other: Place, down: Place) {
  require from.is_below(up), down.is_below(other), admits(from, up, down), admits(other, down, up)
  claim not from.is_at(other)

  if from.is_at(other) {
    same_place_same_area(from, other, up, down)
    places_are_in_order(from, other, down)
    places_are_in_order(from, up, down)
  }
}

proof fn same_end_admits(from: Place, to: Place, same: Place, place: Place) {
  require to.is_at(same), admits(from, to, place)
  claim admits(from, same, place)

  same_place_same_area(to, same, place, from)
  places_are_in_order(to, same, place)
}

proof fn one_corner_wraps(spots: [Spot], only: [Spot]) {
  require only.size == 1, spots.has(only[0])
  require is_last(spots, only[0].place(), true), is_last(spots, only[0].place(), false)
  claim wraps(only, spots)

  prove every spot in spots { encloses(only, spot.place()) }
}

// The two chains, from the lowest spot to the highest and back.
spec fn are_halves(spots: [Spot], rising: [Spot], falling: [Spot]) -> Bool {
  is_chain(spots, rising, true)
    and is_chain(spots, falling, false)
    and rising.size > 1
    and falling[0] == rising[rising.size - 1]
    and is_last(spots, rising[0].place(), false)
    and is_last(spots, falling[falling.size - 1].place(), false)
}

proof fn halves_meet(spots: [Spot], rising: [Spot], falling: [Spot]) {
  require are_halves(spots, rising, falling)
  claim falling.size > 1 and falling[falling.size - 1].place().is_at(rising[0].place())

  (start, end) = (rising[0], falling[falling.size - 1])
  prove spots.has(start) and spots.has(end)
  places_are_in_order(start.place(), end.place(), end.place())
}

proof fn halves_have_sides(spots: [Spot], rising: [Spot], falling: [Spot], at: Int) {
  require are_halves(spots, rising, falling), falling.size > 1

  spec joined = rising + falling[1..falling.size - 1]

  require 0 <= at < joined.size

  claim is_side(spots, joined[at].place(), following(joined, at).place())

  halves_meet(spots, rising, falling)
  on = at + 1 - rising.size
  if on >= 0 {
    prove is_side(spots, falling[on].place(), falling[on + 1].place())

    // The last side ends at the first corner.
    if at + 1 == joined.size {
      prove following(joined, at) == rising[0]
      prove every spot in spots {
        admits(falling[on].place(), rising[0].place(), spot.place())
      } by {
        same_end_admits(
          falling[on].place(),
          falling[on + 1].place(),
          rising[0].place(),
          spot.place(),
        )
      }
    }
  }
}

proof fn halves_are_apart(spots: [Spot], rising: [Spot], falling: [Spot], early: Int, late: Int) {
  require are_halves(spots, rising, falling), falling.size > 1

  spec joined = rising + falling[1..falling.size - 1]

  require 0 <= early < late < joined.size

  claim not joined[early].place().is_at(joined[late].place())

  places_are_in_order(joined[early].place(), joined[late].place(), joined[late].place())
  (first, second) = (early + 1 - rising.size, late + 1 - rising.size)
  if second <= 0 {
    prove joined[early] == rising[early] and joined[late] == rising[late]
  } else if first >= 0 {
    prove joined[early] == falling[first] and joined[late] == falling[second]
  } else {
    (up, down) = (rising[early + 1], falling[second + 1])
    prove spots.has(up) and is_side(spots, rising[early].place(), up.place())
    prove spots.has(down) and is_side(spots, falling[second].place(), down.place())
    sides_start_apart(rising[early].place(), up.place(), falling[second].place(), down.place())
  }
}

proof fn halves_wrap(spots: [Spot], rising: [Spot], falling: [Spot]) {
  require are_halves(spots, rising, falling)
  claim falling.size > 1 and wraps(rising + falling[1..falling.size - 1], spots)

  joined = rising + falling[1..falling.size - 1]
  prove every corner in joined { spots.has(corner) }
  prove every at in 0..joined.size {
    is_side(spots, joined[at].place(), following(joined, at).place())
  } by {
    halves_have_sides(spots, rising, falling, at)
  }

  prove every spot in spots { encloses(joined, spot.place()) }
  prove every late in 0..joined.size {
    every early in 0..late { not joined[early].place().is_at(joined[late].place()) }
  } by {
    halves_are_apart(spots, rising, falling, early, late)
  }
}
