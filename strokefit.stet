// Replaces a dense run of noisy points with a few cubic Bézier curves.

pub module

import ./src/geometry

pub type Point = geometry.Point
pub type Cubic = geometry.Cubic
