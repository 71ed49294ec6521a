// Finds a spot's distance from a bagplot's center.
//
// Scaling the bag moves each side on its own. A side that's `room` from the center reaches a spot
// that's `margin` inside it at a factor of 1 - margin / room, so the distance is decided by the
// side where margin / room is least.

import big { Integer }
import ./distances { Distance }
import ./plane { HalfPlane, Spot }

// How far inside one side the spot and the center are, each multiplied by its own denominator.
data Reach { margin: Integer, room: Integer }

// The center has to be inside all of the bag's sides.
internal fn distance(sides: [HalfPlane], center: Spot, spot: Spot) -> Distance {
  // This stands for a factor of 0.
  var last = Reach { margin: spot.denominator, room: center.denominator }
  for side in sides {
    reach = Reach { margin: side.margin(spot), room: side.margin(center) }
    if last.is_before(reach) { last = reach }
  }

  // A side that runs through the center never moves.
  if last.room.is_zero() { return :infinite }
  room = last.room.mul(spot.denominator)
  Distance.from_big(room.sub(last.margin.mul(center.denominator)), room)
}

// A center's numbers can have thousands of digits, so this avoids multiplying two of them together.
fn Reach.is_before(self, other: Reach) -> Bool {
  other.margin.mul(@room).compare(@margin.mul(other.room)) < 0
}
