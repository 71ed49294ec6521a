// The bag, enlarged about the center. All that's beyond it is an outlier.

import ./exact { Place }
import ./grid { Point }
import ./levels { Region, region_has_lines }
import ./loops { Loop, surrounds }
import ./plane { HalfPlane, Spot }
import ./scaling { enlarged, enlarging_keeps_region, enlarging_undoes_pulling }

// It's convex and includes its boundary. It's a segment or one spot if the bag is.
pub type Fence {
  bag: Region,
  center: Spot,
  percent: Int,
  bag_sides: List<HalfPlane>,

  // Its own sides, rounded in a way that's exact for points, but not for the spots between them.
  grid_sides: List<HalfPlane>,
} where percent >= 100
  claim @bag.holds(@center) and @bag.has_sides(@bag_sides)
  claim @grid_sides.size == @bag_sides.size
    and every at, side in @grid_sides { side.rounds(@bag_sides[at], @center, @percent) }
  claim every point: Point {
    @bag.includes(@center.pull(point, @percent))
      == every side in @grid_sides { side.inequality().holds(point) }
  }

// What `contains` and `contains_spot` return, for claims to use.
pub spec fn Fence.holds_point(self, point: Point) -> Bool { @includes(point.place()) }
pub spec fn Fence.holds(self, spot: Spot) -> Bool { @includes(spot.place()) }

internal spec fn Fence.includes(self, place: Place) -> Bool {
  @bag.includes(place.pulled(@center.place(), @percent, 100))
}

internal spec fn Fence.enlarges(self, bag: Region, center: Spot) -> Bool {
  identical(@bag, bag) and @center == center
}

pub spec fn Fence.has_percent(self, percent: Int) -> Bool { @percent == percent }

// Whether these are the bag's corners, in the same order, each moved outward.
pub spec fn Fence.has_outline(self, corners: [Spot]) -> Bool {
  any inner: List<Spot> {
    @bag.has_outline(inner) and corners.size == inner.size and every at, corner in corners {
      corner.place().is_at(inner[at].place().pulled(@center.place(), 100, @percent))
    }
  }
}

internal fn Fence.new(bag: Region, sides: [HalfPlane], center: Spot, percent: Int) -> Fence {
  proved require bag.has_sides(sides), bag.holds(center), percent >= 100
  claim result.enlarges(bag, center) and result.has_percent(percent)

  grid_sides = sides.map(side => side.enlarged(center, percent))
  Fence { bag, center, percent, bag_sides: sides, grid_sides }
}

pub fn Fence.contains(self, point: Point) -> Bool {
  claim terminates
  claim result == @holds_point(point)

  proof enlarging_keeps_region(@bag, @center.place(), @percent, point.place())

  // The bag is inside the fence, and is much quicker to test.
  @bag.contains(point) or @grid_sides.all(side => side.contains(point))
}

pub fn Fence.contains_spot(self, spot: Spot) -> Bool {
  claim terminates
  claim result == @holds(spot)

  for at, side in @bag_sides {
    if not side.enlarged_contains(@grid_sides[at], @center, @percent, spot) { return false }
  }

  true
}

// Returns the outline, just as a Region's `corners` does. It may reach beyond the range of Int.
pub fn Fence.corners(self) -> List<Spot> {
  claim terminates
  claim @has_outline(result)

  @bag.corners().map(corner => corner.scaled(@center, @percent, 100))
}

// Each of the fence's sides is a half-plane that includes the bag and the points, and so their
// hull.
internal proof fn loop_is_between(
  bag: Region,
  hull: Loop,
  fence: Fence,
  points: [Point],
  place: Place,
) {
  require identical(bag, fence.bag), hull.is_hull_of(bag, points)
  require every point in points { fence.holds_point(point) }
  claim if bag.includes(place) { hull.includes(place) }
  claim if hull.includes(place) { fence.includes(place) }

  (center, percent) = (fence.center.place(), fence.percent)
  region_has_lines(bag)
  prove every inner: Place {
    if bag.includes(inner) { fence.includes(inner) }
  } by {
    enlarging_keeps_region(bag, center, percent, inner)
  }

  prove every line in bag.lines() {
    if hull.includes(place) { line.includes(place.pulled(center, percent, 100)) }
  } by {
    enlarging_undoes_pulling(line, center, percent)
    prove surrounds(enlarged(line, center, percent), bag, points)
  }
}
