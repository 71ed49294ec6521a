// What the programs in this folder share.

import math { tau }
import tukey { Point }
import unix

// An odd number of these gives the deepest region a corner for each item, and so a very long
// center.
pub fn circle(size: Size, radius: F64) -> List<Point> {
  List.filled_by(size, at => on_circle(tau * F64(at) / F64(size), radius))
}

pub fn on_circle(angle: F64, radius: F64) -> Point {
  Point(rounded(radius * angle.cos()), rounded(radius * angle.sin()))
}

fn rounded(x: F64) -> Int { x.round().to_int() else panic("the radius fits in an Int") }

// Returns the most memory that the process has held so far.
pub fn peak_bytes() -> Int {
  :ok(_, _, bytes) = Process.resource_usage() else panic("a process can read its own usage")
  bytes
}
