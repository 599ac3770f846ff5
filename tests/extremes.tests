// Coordinates and tolerances at the edges of what a float can hold.

import strokefit { Cubic, Options, Piece, Point, WidthCurve, WidthPiece, fit, fit_with_widths }
import ./checked
import ./rules
import ./strokes { Pressure, at_cells, jittered, point, polyline, pressed, waves, with_pauses }
import ./width_rules { paired, values }

fn is_finite(piece: Piece) -> Bool {
  [piece.curve.start, piece.curve.control1, piece.curve.control2, piece.curve.end].all(
    each_point => each_point.is_finite()
  )
}

fn waves_then_corner() -> List<Point> {
  jittered(waves(200, 2.0) + polyline([point(400.0, 0.0), point(450.0, -40.0)], 30)[1..], 0.4, 1)
}

const magnitudes = [0.0, 5e-324, 1e-300, 1e-160, 1.0, 1e17, 1e160, 1e300, F64.max_value()]
type Magnitude = Int where 0 <= it < 9
data Coordinate { magnitude: Magnitude, is_negative: Bool }

fn Coordinate.value(self) -> F64 {
  if @is_negative { -magnitudes[@magnitude] } else { magnitudes[@magnitude] }
}

test "any finite points get finite curves that cover them" (
  coordinates: List<(Coordinate, Coordinate)>,
) {
  samples = coordinates.map(((x, y)) => point(x.value(), y.value()))
  pieces = fit(samples, magnitudes[each(1..9)])
  rules.expect_covered(samples, pieces)
  expect pieces.all(is_finite)
}

test "the units of the points don't change the fit" {
  (samples, unit) = (waves_then_corner(), 1.0.ldexp(each(-400, -20, 20, 400)))
  scaled = fit(samples.map(sample => sample * unit), unit)
  plain = fit(samples, 1.0)
  expect scaled.map(piece => (piece.last, piece.ends_at_corner))
    == plain.map(piece => (piece.last, piece.ends_at_corner))
  for i, piece in plain {
    expect scaled[i].curve.control1 == piece.curve.control1 * unit
  }
}

test "a stroke that's far from the origin keeps the rules, in few pieces" {
  samples = waves_then_corner().map(sample => sample + point(1e9, -1e9))
  pieces = checked.fit(samples, 1.0)
  expect pieces.size <= 8
}

test "a tolerance that's finer than the coordinates' precision is still met" {
  samples = waves_then_corner()
  pieces = fit(samples, 1e-30)
  rules.expect_covered(samples, pieces)
  rules.expect_close(samples, pieces, 1e-30)
}

test "the tolerance is met where distances can't be squared" {
  unit = 1.0.ldexp(each(-1000, -540, -520, 505, 512, 1000))
  samples = waves_then_corner().map(sample => sample * unit)
  pieces = fit(samples, unit)
  rules.expect_covered(samples, pieces)
  rules.expect_close(samples, pieces, unit)
}

test "each pair of samples gets its own curve only if the tolerance is lost in rounding" {
  line = polyline([point(0.0, 1e6), point(8.0, 1e6)], 8)
  expect fit(line, 3e-9).size == 8 and fit(line, 4e-9).size == 1
}

test "a repeated sample leaves no kink, though the tolerance is lost in rounding" {
  cells = [(10, 14), (10, 10), (10, 10), (11, 14), (10, 15)]
  samples = at_cells(cells)
  rules.expect_clean_joins(samples, fit(samples, 1e-30, Options { corner_angle: none }), 1e-30)
}

type Cell = Int where 10 <= it <= 13

fn paused_at(cells: [(Cell, Cell)], seed: Int) -> List<Point> {
  with_pauses(at_cells(cells.map(((x, y)) => (Int(x), Int(y)))), seed)
}

test "repeats never get a curve of their own, so every join is smooth at any tolerance" (
  cells: List<(Cell, Cell)>,
  seed: u8,
) {
  samples = paused_at(cells, seed)
  tolerance = each(0.01, 1e-9, 1e-14, 1e-30, 5e-324)
  pieces = fit(samples, tolerance, each(Options {}, Options { corner_angle: none }))
  rules.expect_covered(samples, pieces)
  rules.expect_close(samples, pieces, tolerance)
  rules.expect_clean_joins(samples, pieces, tolerance)
  for piece in pieces {
    run = samples[piece.first..=piece.last]
    expect pieces.size == 1 or run.any(sample => sample != run[0])
  }
}

// Fits a shaky stroke that's `offset` from the origin. The check moves it all back there, which is
// exact, so that its own rounding is far too small to matter.
fn expect_close_at(offset: F64, tolerance: F64, seed: Int) {
  away = point(offset, offset)
  samples = jittered(waves(100, 1.0), 0.9, seed).map(sample => sample * tolerance + away)
  pieces = fit(samples, tolerance).map(piece => Piece {
    ..piece,
    curve: Cubic {
      start: piece.curve.start - away,
      control1: piece.curve.control1 - away,
      control2: piece.curve.control2 - away,
      end: piece.curve.end - away,
    },
  })

  rules.expect_close(samples.map(sample => sample - away), pieces, tolerance)
}

test "the tolerance is met where the coordinates are as large as a time in milliseconds" {
  expect_close_at(1.7e12, 0.01, 3)
}

test "the tolerance is met however little of it the coordinates' rounding leaves" (seed: u8) {
  tolerance = each(1e-6, 1.0)
  expect_close_at(tolerance * each(1e12, 1e13, 1e14, 2.7e14, -2.7e14, 1e15), tolerance, seed)
}

test "any finite samples get finite curves and widths that cover them" (
  drawn: List<(Coordinate, Coordinate, Magnitude)>,
) {
  points = drawn.map(((x, y, _)) => point(x.value(), y.value()))
  widths = drawn.map(((_, _, width)) => magnitudes[width])
  (tolerance, width_tolerance) = (magnitudes[each(1..9)], magnitudes[each(1, 4, 8)])
  pieces = fit_with_widths(paired(points, widths), tolerance, width_tolerance)
  rules.expect_covered(points, width_rules.plain(pieces))
  width_rules.expect_sound_widths(widths, pieces)
  expect width_rules.plain(pieces).all(is_finite)
  expect pieces.all(piece => [0.1, 0.5, 0.7].all(t => 0.0 <= piece.width.at(t) < F64.infinity()))
}

test "the units of the points and of the widths don't matter" {
  (unit, width_unit) = (1.0.ldexp(each(-400, 0, 400)), 1.0.ldexp(each(-1000, 0, 1000)))
  (points, widths) = (waves_then_corner(), pressed(230, :swelling, 1))
  samples = paired(points.map(at => at * unit), widths.map(width => width * width_unit))
  scaled = fit_with_widths(samples, unit, 0.25 * width_unit)
  unscaled = fit_with_widths(paired(points, widths), 1.0, 0.25)
  expect scaled.map(piece => piece.last) == unscaled.map(piece => piece.last)
}

test "a stroke with widths that's far from the origin keeps the rules" {
  points = waves_then_corner().map(sample => sample + point(1e7, -1e7))
  widths = pressed(points.size, each(Pressure.all), 1)
  _ = checked.fit_with_widths(points, widths, 1.0)
}

test "blots leave every join smooth at any tolerance" (
  cells: List<(Cell, Cell)>,
  pressure: Pressure,
  seed: u8,
) {
  points = paused_at(cells, seed)
  widths = pressed(points.size, pressure, seed)
  tolerance = each(0.01, 1e-6, 1e-30, 5e-324)
  options = each(Options {}, Options { corner_angle: none })
  pieces = fit_with_widths(paired(points, widths), tolerance, 0.25, options)
  rules.expect_covered(points, width_rules.plain(pieces))
  rules.expect_close(points, width_rules.plain(pieces), tolerance)
  width_rules.expect_clean_joins(points, pieces, tolerance)
  width_rules.expect_no_idle_pieces(points, widths, pieces)
}

// The check takes the offset off again, which is exact, so that its own rounding can't matter.
test "the width tolerance is met however little of it the widths' rounding leaves" (seed: u8) {
  offset = each(1e12, 1e13, 1e14, 1e15)
  points = waves(60, 0.5)
  widths = pressed(60, each(Pressure.swelling, :wandering), seed).map(width => width + offset)
  for piece in fit_with_widths(paired(points, widths), 1.0, 0.25) {
    less = values(piece).map(value => value - offset)
    lowered = WidthPiece {
      ..piece,
      width: WidthCurve { start: less[0], control1: less[1], control2: less[2], end: less[3] },
    }

    expect width_rules.follows(lowered, points, widths.map(width => width - offset), 1.0, 0.25)
  }
}
