// The outline around all that a bagplot takes to be ordinary.

import ./exact { Place }
import ./grid { Point }
import ./hulls { is_in_hull, is_inside, is_outline }
import ./levels { Region, corners_span_region }
import ./plane { HalfPlane, Inequality, Spot }

// The convex hull of the bag and the items that aren't outliers. It includes its boundary, and may
// be just a segment or one spot.
pub type Loop { outline: List<Spot>, sides: List<HalfPlane> }
  claim is_outline(@outline)
  claim every place: Place { is_inside(@sides, place) == is_in_hull(@outline, place) }

// What `contains` and `contains_spot` return, for claims to use.
pub spec fn Loop.holds_point(self, point: Point) -> Bool { @includes(point.place()) }
pub spec fn Loop.holds(self, spot: Spot) -> Bool { @includes(spot.place()) }

internal spec fn Loop.includes(self, place: Place) -> Bool { is_inside(@sides, place) }

// Whether the loop is exactly the convex hull of these corners, and they're in order.
pub spec fn Loop.has_outline(self, corners: [Spot]) -> Bool {
  is_outline(corners) and every place: Place { @includes(place) == is_in_hull(corners, place) }
}

// Whether the loop is exactly the convex hull of the bag and these points. That's all that's in
// each half-plane that includes them.
internal spec fn Loop.is_hull_of(self, bag: Region, points: [Point]) -> Bool {
  every place: Place {
    @includes(place) == every half: Inequality {
      if half.is_half_plane() and surrounds(half, bag, points) { half.includes(place) }
    }
  }
}

internal spec fn surrounds(half: Inequality, bag: Region, points: [Point]) -> Bool {
  opaque

  (every place: Place {
    if bag.includes(place) { half.includes(place) }
  }) and every point in points { half.includes(point.place()) }
}

internal fn Loop.around(bag: Region, points: [Point]) -> Loop {
  claim result.is_hull_of(bag, points)

  spots = candidates(bag, points)
  outline = hulls.corners(spots)
  sides = hulls.sides(outline)
  prove every half: Inequality {
    if half.is_half_plane() {
      surrounds(half, bag, points) == every corner in outline { half.includes(corner.place()) }
    }
  }

  Loop { outline, sides }
}

// Returns the spots that could be corners of the loop. A point that's in the bag adds nothing.
fn candidates(bag: Region, points: [Point]) -> List<Spot> {
  claim result.size > 0 and are_enough(result, bag, points)

  var spots = bag.corners()
  prove are_enough(spots, bag, points[..0]) by {
    prove every half: Inequality {
      if half.is_half_plane() {
        surrounds(half, bag, points[..0]) == every spot in spots { half.includes(spot.place()) }
      }
    } by {
      corners_span_region(bag, spots, half)
    }
  }

  for done, point in points {
    invariant spots.size > 0 and are_enough(spots, bag, points[..done])

    prove every half: Inequality {
      surrounds(half, bag, points[..done + 1])
        == (surrounds(half, bag, points[..done]) and half.includes(point.place()))
    }

    if not bag.contains(point) { spots.push(Spot.at(point)) }
  }

  spots
}

// Whether the spots have the same hull as the bag and the points.
spec fn are_enough(spots: [Spot], bag: Region, points: [Point]) -> Bool {
  every half: Inequality {
    if half.is_half_plane() {
      surrounds(half, bag, points) == every spot in spots { half.includes(spot.place()) }
    }
  }
}

pub fn Loop.contains(self, point: Point) -> Bool {
  claim terminates
  claim result == @holds_point(point)

  @sides.all(side => side.contains(point))
}

pub fn Loop.contains_spot(self, spot: Spot) -> Bool {
  claim terminates
  claim result == @holds(spot)

  @sides.all(side => side.contains_spot(spot))
}

// Returns the outline, just as a Region's `corners` does.
pub fn Loop.corners(self) -> List<Spot> {
  claim terminates
  claim @has_outline(result)

  @outline
}
