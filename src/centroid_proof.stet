// Why adding up a triangle from the origin to each side gives the center of gravity.
//
// Call such a triangle a spoke. The spokes of the sides so far weigh the same as the fan from the
// first corner, plus one spoke from that corner to the latest. The last side's spoke cancels that
// one.

part of centroid

spec fn Mass.moment(self, half: Inequality) -> Ratio {
  Ratio {
    top: half.a * @x.value() + half.b * @y.value() - half.c * @mass.value(),
    bottom: @denominator.value(),
  }
}

// The same as `triangle_moment`, with one corner at the origin.
spec fn spoke(start: Place, end: Place, half: Inequality) -> Ratio {
  opaque

  scale = start.scale * end.scale
  distances = half.margin(start) * end.scale + half.margin(end) * start.scale - half.c * scale
  Ratio { top: (start.x * end.y - start.y * end.x) * distances, bottom: scale * scale }
}

spec fn Mass.is_spoke(self, start: Place, end: Place) -> Bool {
  opaque

  cross = start.x * end.y - start.y * end.x
  scale = start.scale * end.scale
  @x.value() == cross * (start.x * end.scale + end.x * start.scale)
    and @y.value() == cross * (start.y * end.scale + end.y * start.scale)
    and @mass.value() == cross * scale * 3
    and @denominator.value() == scale * scale
}

proof fn moment_of_spoke(mass: Mass, start: Place, end: Place, half: Inequality) {
  require mass.is_spoke(start, end)
  claim mass.moment(half) == spoke(start, end, half)

  unfold spoke(start, end, half)
}

spec fn Mass.is_sum_of(self, first: Mass, second: Mass) -> Bool {
  every half: Inequality {
    @moment(half) == first.moment(half).plus(second.moment(half))
  }
}

spec fn is_fan_and_spoke(total: Mass, corners: [Spot], end: Int) -> Bool {
  opaque

  2 <= end <= corners.size and every half: Inequality {
    total.moment(half).equals(
      fan_moment(corners, end, half).plus(spoke(corners[0].place(), corners[end - 1].place(), half))
    )
  }
}

proof fn fan_starts_empty(corners: [Spot], total: Mass) {
  require corners.size >= 2, total.is_spoke(corners[0].place(), corners[1].place())
  claim is_fan_and_spoke(total, corners, 2)

  (a, b) = (corners[0].place(), corners[1].place())
  prove every half: Inequality {
    total.moment(half).equals(fan_moment(corners, 2, half).plus(spoke(a, b, half)))
  } by {
    moment_of_spoke(total, a, b, half)
  }
}

// Both pairs of triangles cover the same four-sided shape.
proof fn spokes_swap_diagonals(a: Place, b: Place, c: Place, half: Inequality) {
  claim spoke(a, b, half)
    .plus(spoke(b, c, half))
    .equals(triangle_moment(a, b, c, half).plus(spoke(a, c, half)))

  (ab, bc, ac) = (spoke(a, b, half), spoke(b, c, half), spoke(a, c, half))
  abc = triangle_moment(a, b, c, half)
  (aa, bb, cc) = (a.scale * a.scale, b.scale * b.scale, c.scale * c.scale)
  distances = distance(a, half).plus(distance(b, half)).plus(distance(c, half))
  prove abc.top == area(a, b, c) * distances.top and abc.bottom == aa * bb * cc
  over_one_bottom(ab, bc, abc, ac, aa, bb, cc)
}

proof fn over_one_bottom(ab: Ratio, bc: Ratio, abc: Ratio, ac: Ratio, a: Int, b: Int, c: Int) {
  require ab.bottom == a * b, bc.bottom == b * c, ac.bottom == a * c, abc.bottom == a * b * c
  require ab.top * c + bc.top * a == abc.top + ac.top * b
  claim ab.plus(bc).equals(abc.plus(ac))

  common = Ratio { top: ab.top * c + bc.top * a, bottom: abc.bottom }
  multiples_are_equal(common, ab.plus(bc), b, abc.plus(ac), ac.bottom)
}

proof fn multiples_are_equal(common: Ratio, first: Ratio, m: Int, second: Ratio, n: Int) {
  require first.top == common.top * m, first.bottom == common.bottom * m
  require second.top == common.top * n, second.bottom == common.bottom * n
  claim first.equals(second)
}

proof fn plus_regroups(a: Ratio, b: Ratio, c: Ratio) {
  claim a.plus(b).plus(c) == a.plus(b.plus(c))
}

proof fn fan_grows(corners: [Spot], at: Int, before: Mass, added: Mass, total: Mass) {
  require 2 <= at < corners.size, is_fan_and_spoke(before, corners, at)
  require added.is_spoke(corners[at - 1].place(), corners[at].place()),
    total.is_sum_of(before, added)
  claim is_fan_and_spoke(total, corners, at + 1)

  (a, b, c) = (corners[0].place(), corners[at - 1].place(), corners[at].place())
  prove every half: Inequality {
    total.moment(half).equals(fan_moment(corners, at + 1, half).plus(spoke(a, c, half)))
  } by {
    fan = fan_moment(corners, at, half)
    (ab, bc, ac) = (spoke(a, b, half), spoke(b, c, half), spoke(a, c, half))
    abc = triangle_moment(a, b, c, half)
    moment_of_spoke(added, b, c, half)
    sums_are_equal(before.moment(half), fan.plus(ab), bc, bc)
    spokes_swap_diagonals(a, b, c, half)
    sums_are_equal(fan, fan, ab.plus(bc), abc.plus(ac))
    plus_regroups(fan, ab, bc)
    plus_regroups(fan, abc, ac)
    equals_is_transitive(total.moment(half), fan.plus(ab).plus(bc), fan.plus(abc).plus(ac))
  }
}

proof fn closed_fan_balances(
  corners: [Spot],
  total: Mass,
  closing: Mass,
  whole: Mass,
  center: Spot,
) {
  require corners.size > 2, is_fan_and_spoke(total, corners, corners.size)
  require closing.is_spoke(corners[corners.size - 1].place(), corners[0].place()),
    whole.is_sum_of(total, closing)
  require whole.mass.value() > 0, center.is_at(whole.x.value(), whole.y.value(), whole.mass.value())
  claim balances_at(corners, center.place())

  (first, last) = (corners[0].place(), corners[corners.size - 1].place())
  unreduced = Place { x: whole.x.value(), y: whole.y.value(), scale: whole.mass.value() }
  prove every half: Inequality {
    sign(moment(corners, half).top) == sign(half.margin(center.place()))
  } by {
    fan = fan_moment(corners, corners.size, half)
    (out, back) = (spoke(first, last, half), spoke(last, first, half))
    moment_of_spoke(closing, last, first, half)
    sums_are_equal(total.moment(half), fan.plus(out), back, back)
    equals_share_sign(whole.moment(half), fan)
    same_place_same_side(half, center.place(), unreduced)
  }
}

proof fn midpoint_balances(ends: [Spot], middle: Place, unreduced: Place) {
  require 1 <= ends.size <= 2, middle.is_at(unreduced)

  spec a = ends[0].place()
  spec b = ends[ends.size - 1].place()

  require unreduced == Place {
    x: a.x * b.scale + b.x * a.scale,
    y: a.y * b.scale + b.y * a.scale,
    scale: 2 * a.scale * b.scale,
  }

  claim balances_at(ends, middle)

  prove every half: Inequality { sign(moment(ends, half).top) == sign(half.margin(middle)) } by {
    prove distance(a, half).plus(distance(b, half)).top == half.margin(unreduced)
    same_place_same_side(half, middle, unreduced)
  }
}
