// Fits a stroke, checks the answer against the rules, and returns it for a test to look at further.

import strokefit { Options, Piece, Point, WidthFitter, WidthPiece }
import ./rules { corners_of }
import ./width_rules { paired, plain }

// This also checks that a steady width would change nothing.
pub fn fit(points: [Point], tolerance: F64, options: Options = Options {}) -> List<Piece> {
  pieces = strokefit.fit(points, tolerance, options)
  rules.expect_all(points, pieces, tolerance)

  steady = paired(points, List.filled(points.size, 3.0))
  expect plain(strokefit.fit_with_widths(steady, tolerance, options: options)) == pieces
  pieces
}

// This also checks that drawing it live gives the same pieces, and that the widths move no corner.
pub fn fit_with_widths(
  points: [Point],
  widths: [F64],
  tolerance: F64,
  width_tolerance: F64 = 0.25,
  options: Options = Options {},
) -> List<WidthPiece> {
  pieces = strokefit.fit_with_widths(paired(points, widths), tolerance, width_tolerance, options)
  width_rules.expect_all(points, widths, pieces, tolerance, width_tolerance)

  var fitter = WidthFitter.new(tolerance, width_tolerance, options), painted = List<WidthPiece>()
  for i, point in points { painted.append(fitter.add(point, widths[i])) }
  expect painted + fitter.tail() == pieces
  expect corners_of(plain(pieces)) == corners_of(strokefit.fit(points, tolerance, options))
  pieces
}
