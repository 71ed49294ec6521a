// Ranks points in the plane by Tukey depth.

pub module
