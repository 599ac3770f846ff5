// Replaces a dense run of noisy points with a few cubic Bézier curves.
//
// This file has the types, the options and the problems. Each fitter is in a part of its own.

pub module

part src/fitter, src/width_fitter

must only panic explicitly

import ./src/corner_search { Rule }
import ./src/corners { Finder, Progress }
import ./src/cuts { Stroke }
import ./src/geometry
import ./src/joins
import ./src/knots { Knot }
import ./src/pieces
import ./src/promises {
  all_keep_widths, are_finite, are_widths, begins_stroke, begins_with, extent, is_unbroken,
  is_width, refinements_join, refining_keeps_corners, widths_are_still_kept, keeps_corners,
  marks_only, none_ends_after_the_last, refines, replaces, resumes, shapes, stands_for,
}
import ./src/schedules { Schedule }
import ./src/widths

pub type Point = geometry.Point
pub type Cubic = geometry.Cubic
pub type Piece = pieces.Piece
pub type WidthCurve = widths.WidthCurve
pub type WidthPiece = cuts.WidthPiece

// The last pieces of a smooth run stay provisional, since more samples may well reshape them.
const held_back = 2

// `not_finite` has the index that the point would have had in the stroke.
pub type Problem = bad_tolerance | bad_corner_angle | bad_corner_reach | not_finite(Size)

Problem is Shown {
  fn text(self) -> Text {
    match self {
      :bad_tolerance => "the tolerance has to be a finite number above 0"
      :bad_corner_angle => "corner_angle has to be above 0 degrees and at most 180"
      :bad_corner_reach => "corner_reach has to be a finite number above 0"
      :not_finite(index) => "point {index} has a coordinate that isn't finite"
    }
  }
}

// These aren't cases of Problem, so that a program with no widths needn't handle them.
// `bad_width` has the index that the sample would have had in the stroke.
pub type WidthProblem = bad_width_tolerance | bad_width(Size)

WidthProblem is Shown {
  fn text(self) -> Text {
    match self {
      :bad_width_tolerance => "the width tolerance has to be a finite number above 0"
      :bad_width(index) => "the width of sample {index} has to be a finite number, at least 0"
    }
  }
}

// Says what counts as a corner. With the defaults, jitter that's smaller than the tolerance can't
// make one out of a straight line.
pub data Options {
  // The least change of heading, in degrees. With none, the whole stroke is smooth.
  corner_angle: F64? = 60.0,

  // How far to each side the headings are measured, in tolerances.
  corner_reach: F64 = 4.0,
}

pub spec fn are_valid(tolerance: F64, options: Options) -> Bool {
  0.0 < tolerance < F64.infinity()
    and 0.0 < options.corner_reach < F64.infinity()
    and if options.corner_angle is some(angle) { 0.0 < angle <= 180.0 }
}

pub spec fn are_valid_for_widths(tolerance: F64, width_tolerance: F64?, options: Options) -> Bool {
  are_valid(tolerance, options) and 0.0 < (width_tolerance else tolerance) < F64.infinity()
}
