// Ranks points in the plane by Tukey depth.

pub module

import ./src/grid
import ./src/plane

pub type Point = grid.Point
pub type Spot = plane.Spot
pub type HalfPlane = plane.HalfPlane
