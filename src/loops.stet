// The outline around all that a bagplot takes to be ordinary.

import ./grid { Point }
import ./hulls
import ./levels { Region }
import ./plane { HalfPlane, Spot }

// The convex hull of the bag and the items that aren't outliers. It includes its boundary, and may
// be just a segment or one spot.
pub type Loop { outline: List<Spot>, sides: List<HalfPlane> }

internal fn Loop.around(bag: Region, points: [Point]) -> Loop {
  // A point that's in the bag adds nothing.
  outside = points.filter(point => not bag.contains(point))
  outline = hulls.corners(bag.corners() + outside.map(point => Spot.at(point)))
  Loop { sides: hulls.sides(outline), outline }
}

pub fn Loop.contains(self, point: Point) -> Bool { @sides.all(side => side.contains(point)) }

pub fn Loop.contains_spot(self, spot: Spot) -> Bool { @sides.all(side => side.contains_spot(spot)) }

// Returns the outline, just as a Region's `corners` does.
pub fn Loop.corners(self) -> List<Spot> { @outline }
