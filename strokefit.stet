// Replaces a dense run of noisy points with a few cubic Bézier curves.

pub module

import ./src/geometry
import ./src/knots
import ./src/pieces

pub type Point = geometry.Point
pub type Cubic = geometry.Cubic
pub type Piece = pieces.Piece

// `not_finite` has the index that the point would have had in the stroke.
pub type Problem = bad_tolerance | not_finite(Size)

Problem is Shown {
  fn text(self) -> Text {
    match self {
      :bad_tolerance => "the tolerance has to be a finite number above 0"
      :not_finite(index) => "point {index} has a coordinate that isn't finite"
    }
  }
}

// Fits a whole stroke. Every point ends up within `tolerance` of its piece's curve.
pub fn fit(points: [Point], tolerance: F64) -> List<Piece> fails Problem {
  if not (tolerance.is_finite() and tolerance > 0.0) { fail :bad_tolerance }
  if points.find_where(point => not point.is_finite()) is some(index) { fail :not_finite(index) }

  match points {
    [] => []
    [only] => [pieces.dot(only)]
    else => pieces.between(
      points,
      knots.pinned(points, 0),
      knots.pinned(points, points.size - 1),
      tolerance,
    )
  }
}
