// The bag, enlarged about the center. All that's beyond it is an outlier.

import ./grid { Point }
import ./levels { Region }
import ./plane { HalfPlane, Spot }

// It's convex and includes its boundary. It's a segment or one spot if the bag is.
pub type Fence {
  bag: Region,
  center: Spot,
  percent: Int,

  // Its sides, rounded in a way that's exact for points, but not for the spots between them.
  grid_sides: List<HalfPlane>,
} where percent >= 100

// `sides` are the bag's.
internal fn Fence.new(bag: Region, sides: [HalfPlane], center: Spot, percent: Int) -> Fence {
  Fence { bag, center, percent, grid_sides: sides.map(side => side.enlarged(center, percent)) }
}

pub fn Fence.contains(self, point: Point) -> Bool {
  // The bag is inside the fence, and is much quicker to test.
  @bag.contains(point) or @grid_sides.all(side => side.contains(point))
}

pub fn Fence.contains_spot(self, spot: Spot) -> Bool {
  @bag.contains_spot(spot.scaled(@center, 100, @percent))
}

// Returns the outline, just as a Region's `corners` does. It may reach beyond the range of Int.
pub fn Fence.corners(self) -> List<Spot> {
  @bag.corners().map(corner => corner.scaled(@center, @percent, 100))
}
