// Why the center of gravity moves with the outline: each triangle's moment is scaled by the same
// factor, so the shape still tips the same way across each line.

part of units

spec fn times(a: Ratio, b: Ratio) -> Ratio {
  opaque

  Ratio { top: a.top * b.top, bottom: a.bottom * b.bottom }
}

proof fn scaled_sum(new_a: Ratio, a: Ratio, new_b: Ratio, b: Ratio, factor: Ratio) {
  require new_a.equals(times(a, factor)), new_b.equals(times(b, factor))
  claim new_a.plus(new_b).equals(times(a.plus(b), factor))
}

proof fn products_are_equal(a: Ratio, b: Ratio, c: Ratio, d: Ratio) {
  require a.equals(b), c.equals(d)
  claim times(a, c).equals(times(b, d))
}

proof fn times_regroups(a: Ratio, b: Ratio, c: Ratio, d: Ratio) {
  claim times(times(a, b), times(c, d)) == times(times(a, c), times(b, d))
}

proof fn scaled_keeps_sign(new_ratio: Ratio, ratio: Ratio, factor: Ratio) {
  require new_ratio.equals(times(ratio, factor)), factor.top > 0
  claim sign(new_ratio.top) == sign(ratio.top)
}

spec fn distance_factor(map: Distortion) -> Ratio {
  require map.changes_units()

  Ratio { top: 1, bottom: map.divisor }
}

spec fn area_factor(map: Distortion) -> Ratio {
  opaque

  require map.changes_units()
  claim result.top > 0

  Ratio { top: map.xx * map.yy * map.divisor, bottom: map.divisor * map.divisor * map.divisor }
}

spec fn moment_factor(map: Distortion) -> Ratio {
  require map.changes_units()
  claim result.top > 0

  times(area_factor(map), distance_factor(map))
}

proof fn distance_is_scaled(map: Distortion, from: Place, to: Place, half: Inequality) {
  require map.changes_units(), map.carries(from, to)
  claim distance(to, half).equals(times(distance(from, map.source(half)), distance_factor(map)))
}

proof fn triangle_is_scaled(
  map: Distortion,
  a: Place,
  b: Place,
  c: Place,
  new_a: Place,
  new_b: Place,
  new_c: Place,
  half: Inequality,
) {
  require map.changes_units(), map.carries(a, new_a), map.carries(b, new_b), map.carries(c, new_c)
  claim triangle_moment(new_a, new_b, new_c, half)
    .equals(times(triangle_moment(a, b, c, map.source(half)), moment_factor(map)))

  (source, factor) = (map.source(half), distance_factor(map))
  distance_is_scaled(map, a, new_a, half)
  distance_is_scaled(map, b, new_b, half)
  distance_is_scaled(map, c, new_c, half)
  scaled_sum(
    distance(new_a, half),
    distance(a, source),
    distance(new_b, half),
    distance(b, source),
    factor,
  )
  two = distance(a, source).plus(distance(b, source))
  new_two = distance(new_a, half).plus(distance(new_b, half))
  (three, new_three) = (two.plus(distance(c, source)), new_two.plus(distance(new_c, half)))

  size = Ratio { top: area(a, b, c), bottom: a.scale * b.scale * c.scale }
  new_size = Ratio {
    top: area(new_a, new_b, new_c),
    bottom: new_a.scale * new_b.scale * new_c.scale,
  }

  area_is_scaled(map, a, b, c, new_a, new_b, new_c)
  prove new_size.equals(times(size, area_factor(map)))

  products_are_equal(new_size, times(size, area_factor(map)), new_three, times(three, factor))
  times_regroups(size, area_factor(map), three, factor)
}

spec fn are_carried(map: Distortion, corners: [Spot], new_corners: [Spot]) -> Bool {
  map.changes_units()
    and corners.size == new_corners.size
    and every at, corner in corners { map.takes(corner, new_corners[at]) }
}

proof fn fan_is_scaled(
  map: Distortion,
  corners: [Spot],
  new_corners: [Spot],
  end: Int,
  half: Inequality,
) {
  require are_carried(map, corners, new_corners), end <= corners.size
  claim fan_moment(new_corners, end, half)
    .equals(times(fan_moment(corners, end, map.source(half)), moment_factor(map)))

  if end > 2 {
    (a, b, c) = (corners[0].place(), corners[end - 2].place(), corners[end - 1].place())
    (new_a, new_b, new_c) =
      (new_corners[0].place(), new_corners[end - 2].place(), new_corners[end - 1].place())
    fan_is_scaled(map, corners, new_corners, end - 1, half)
    triangle_is_scaled(map, a, b, c, new_a, new_b, new_c, half)
    scaled_sum(
      fan_moment(new_corners, end - 1, half),
      fan_moment(corners, end - 1, map.source(half)),
      triangle_moment(new_a, new_b, new_c, half),
      triangle_moment(a, b, c, map.source(half)),
      moment_factor(map),
    )
  }
}

proof fn shape_tips_alike(map: Distortion, corners: [Spot], new_corners: [Spot], half: Inequality) {
  require are_carried(map, corners, new_corners), corners.size > 0
  claim sign(moment(new_corners, half).top) == sign(moment(corners, map.source(half)).top)

  source = map.source(half)
  if corners.size > 2 {
    fan_is_scaled(map, corners, new_corners, corners.size, half)
    scaled_keeps_sign(moment(new_corners, half), moment(corners, source), moment_factor(map))
  } else {
    (a, b) = (corners[0].place(), corners[corners.size - 1].place())
    (new_a, new_b) = (new_corners[0].place(), new_corners[corners.size - 1].place())
    distance_is_scaled(map, a, new_a, half)
    distance_is_scaled(map, b, new_b, half)
    scaled_sum(
      distance(new_a, half),
      distance(a, source),
      distance(new_b, half),
      distance(b, source),
      distance_factor(map),
    )
    scaled_keeps_sign(moment(new_corners, half), moment(corners, source), distance_factor(map))
  }
}

internal proof fn center_of_gravity_moves(
  map: Distortion,
  corners: List<Spot>,
  edges: List<Edge>,
  center: Place,
  new_corners: List<Spot>,
  new_edges: List<Edge>,
  new_center: Place,
) {
  require are_alike(map, edges, new_edges),
    is_outline(corners, edges),
    is_outline(new_corners, new_edges)
  require balances_at(corners, center), balances_at(new_corners, new_center)
  claim map.carries(center, new_center)

  outlines_match(Outlines { map, corners, edges, new_corners, new_edges })
  moved = map.forward(center)
  prove every half: Inequality { half.includes(moved) == half.includes(new_center) } by {
    shape_tips_alike(map, corners, new_corners, half)
    source_has_same_margin(map, half, center)
  }

  prove beyond(moved, 1, 0).includes(moved) and beyond(moved, -1, 0).includes(moved)
  prove beyond(moved, 0, 1).includes(moved) and beyond(moved, 0, -1).includes(moved)
  upright_halves_meet(moved, new_center)
}
