// What it means to scale a region about a center. None of this is compiled.

import ./exact { Place }
import ./levels { Region, region_is_bounded }
import ./plane { HalfPlane, Inequality }
import ./ratios { Ratio }

// Whether the region includes the place, once it's scaled by `factor` about `center`.
internal spec fn reaches(region: Region, center: Place, factor: Ratio, place: Place) -> Bool {
  if factor.top > 0 {
    region.includes(place.pulled(center, factor))
  } else {
    factor.top == 0 and place.is_at(center)
  }
}

// A multiple of how far the place is inside the half-plane, once that's scaled in the same way.
internal spec fn scaled_margin(
  half: Inequality,
  center: Place,
  factor: Ratio,
  place: Place,
) -> Int {
  opaque

  factor.bottom * center.scale * half.margin(place)
    + (factor.top - factor.bottom) * place.scale * half.margin(center)
}

internal proof fn pulling_scales_margin(
  half: Inequality,
  center: Place,
  factor: Ratio,
  place: Place,
) {
  require factor.top > 0
  claim half.margin(place.pulled(center, factor)) == scaled_margin(half, center, factor, place)
}

// A region is scaled by scaling each of its sides.
internal proof fn sides_scale_with_region(
  region: Region,
  sides: [HalfPlane],
  center: Place,
  factor: Ratio,
  place: Place,
) {
  require region.has_sides(sides)
  claim reaches(region, center, factor, place)
    == (factor.top >= 0
      and every side in sides { scaled_margin(side.inequality(), center, factor, place) >= 0 })

  if factor.top > 0 {
    prove every side in sides {
      side.inequality().margin(place.pulled(center, factor))
        == scaled_margin(side.inequality(), center, factor, place)
    }
  } else if factor.top == 0 {
    step = center.to(place)
    prove every side in sides {
      (scaled_margin(side.inequality(), center, factor, place) >= 0)
        == (side.inequality().a * step.x + side.inequality().b * step.y >= 0)
    } by {
      shrunk_side_faces_step(side.inequality(), center, factor, place)
    }

    // If no side were in the way of a step from the center, the region would go on forever.
    if not step.is_zero() {
      region_is_bounded(region, step)
      prove every last: Place {
        if region.includes(last) and not region.includes(last.moved(step)) {
          any side in sides {
            side.inequality().a * step.x + side.inequality().b * step.y < 0
          }
        }
      } by {
        prove every side in sides {
          side.inequality().margin(last.moved(step))
            == side.inequality().margin(last)
              + side.inequality().a * step.x
              + side.inequality().b * step.y
        }
      }
    }
  }
}

proof fn shrunk_side_faces_step(half: Inequality, center: Place, factor: Ratio, place: Place) {
  require factor.top == 0

  spec rise = half.a * center.to(place).x + half.b * center.to(place).y

  claim (scaled_margin(half, center, factor, place) >= 0) == (rise >= 0)
}

internal proof fn enlarging_keeps_region(
  region: Region,
  center: Place,
  factor: Ratio,
  place: Place,
) {
  require region.includes(center), factor.top >= factor.bottom
  claim if region.includes(place) { reaches(region, center, factor, place) }

  // Once it's pulled, the place is inside each line by a sum of two terms, and neither is negative.
  prove every line in region.lines() {
    if line.includes(place) { line.includes(place.pulled(center, factor)) }
  } by {
    pulling_scales_margin(line, center, factor, place)
  }
}

internal proof fn larger_factor_reaches(
  region: Region,
  center: Place,
  small: Ratio,
  large: Ratio,
  place: Place,
) {
  require region.includes(center), 0 < small.top <= large.top, small.bottom == large.bottom
  claim if reaches(region, center, small, place) { reaches(region, center, large, place) }

  prove every line in region.lines() {
    line.margin(place.pulled(center, small)) <= line.margin(place.pulled(center, large))
  } by {
    pulling_scales_margin(line, center, small, place)
    pulling_scales_margin(line, center, large, place)
  }
}

// The half-plane, scaled by `factor` about `center`.
internal spec fn enlarged(half: Inequality, center: Place, factor: Ratio) -> Inequality {
  opaque

  scale = factor.bottom * center.scale
  Inequality {
    a: half.a * scale,
    b: half.b * scale,
    c: half.c * scale - (factor.top - factor.bottom) * half.margin(center),
  }
}

internal proof fn enlarging_undoes_pulling(half: Inequality, center: Place, factor: Ratio) {
  require factor.top > 0, half.is_half_plane()
  claim enlarged(half, center, factor).is_half_plane()
  claim every place: Place {
    enlarged(half, center, factor).margin(place) == half.margin(place.pulled(center, factor))
  }
}
