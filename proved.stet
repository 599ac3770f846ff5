// Claims that belong to no one function: how calls compare, and that the geometry which the other
// claims are stated in is right.

import ./src/promises { bezier, goes_between, is_as_wide, is_level, is_short, is_width }
import ./strokefit {
  Fitter, Options, Piece, Point, Problem, WidthCurve, WidthFitter, WidthPiece, WidthProblem,
  WidthSample, fit, fit_with_widths,
}

// Returns what a drawing app has painted when the pen lifts: each piece that `add` gave it, and
// then the tail.
pub fn painted(points: [Point], tolerance: F64, options: Options) -> List<Piece> fails Problem {
  claim same as fit

  var fitter = Fitter.new(tolerance, options), canvas = List<Piece>()
  for at, point in points {
    invariant identical(canvas, fitter.settled)
    invariant identical(fitter, fit.after(at).fitter)

    canvas.append(fitter.add(point))
  }

  canvas + fitter.tail()
}

pub fn painted_with_widths(
  samples: [WidthSample],
  tolerance: F64,
  width_tolerance: F64?,
  options: Options,
) -> List<WidthPiece> fails Problem | WidthProblem {
  claim same as fit_with_widths

  var fitter = WidthFitter.new(tolerance, width_tolerance, options), canvas = List<WidthPiece>()
  for at, sample in samples {
    invariant identical(canvas, fitter.settled)
    invariant identical(fitter, fit_with_widths.after(at).fitter)

    canvas.append(fitter.add(sample.point, sample.width))
  }

  canvas + fitter.tail()
}

// Samples that are added and taken back leave every field of the fitter as it was, to the bit. So
// by induction, any mix of the two calls gives the fitter that the remaining samples would alone.
pub fn add_and_take_back(edit fitter: Fitter, junk: [Point], count: Int) -> Size fails Problem {
  require count >= 0

  claim if succeeds and result == junk.size { identical(fitter, old fitter) }

  // They can all go, unless one of them settled a piece.
  claim if succeeds and count <= junk.size and fitter.settled.size == old fitter.settled.size {
    result == count
  }

  spec start = fitter
  for at, point in junk {
    invariant fitter.samples.size == start.samples.size + at
    invariant if fitter.settled.size == start.settled.size {
      fitter.grew_from(start) and fitter.undoable() >= at
    } else {
      fitter.undoable() < at
    }

    _ = fitter.add(point)
  }

  fitter.take_back(count)
}

pub fn add_and_take_back_with_widths(
  edit fitter: WidthFitter,
  junk: [WidthSample],
  count: Int,
) -> Size fails Problem | WidthProblem {
  require count >= 0

  claim if succeeds and result == junk.size { identical(fitter, old fitter) }
  claim if succeeds and count <= junk.size and fitter.settled.size == old fitter.settled.size {
    result == count
  }

  spec start = fitter
  for at, sample in junk {
    invariant fitter.widths.size == start.widths.size + at
    invariant if fitter.settled.size == start.settled.size {
      fitter.grew_from(start) and fitter.undoable() >= at
    } else {
      fitter.undoable() < at
    }

    _ = fitter.add(sample.point, sample.width)
  }

  fitter.take_back(count)
}

spec fn blend(a: F64, b: F64, t: F64) -> F64 { a + (b - a) * t }

// This defines the curve by straight lines alone, so it has no coefficients to get wrong.
spec fn de_casteljau(a: F64, b: F64, c: F64, d: F64, t: F64) -> F64 {
  (early, middle, late) = (blend(a, b, t), blend(b, c, t), blend(c, d, t))
  blend(blend(early, middle, t), blend(middle, late, t), t)
}

// The curve that samples are measured against is the one that a renderer will draw.
pub proof fn bezier_is_de_casteljau(a: F64, b: F64, c: F64, d: F64, t: F64, scale: F64) {
  require 1e-12 <= scale <= 1e12, 0.0 <= t <= 1.0
  require a.abs() <= scale, b.abs() <= scale, c.abs() <= scale, d.abs() <= scale

  claim (bezier(a, b, c, d, t) - de_casteljau(a, b, c, d, t)).abs() <= scale * 1e-13
}

// A piece's first and last samples are measured against its `start` and `end`, which are on the
// curve.
pub proof fn bezier_meets_its_ends(a: F64, b: F64, c: F64, d: F64) {
  require a.is_finite(), b.is_finite(), c.is_finite(), d.is_finite()

  claim bezier(a, b, c, d, 0.0) == a and bezier(a, b, c, d, 1.0) == d
}

// A point that's too far away never passes for a near one, nor a near one for a far one.
pub proof fn is_short_follows_pythagoras(x: F64, y: F64, limit: F64) {
  require x.abs() <= 2e12, y.abs() <= 2e12, 1e-12 <= limit <= 1e12

  claim if is_short(x, y, limit) { x * x + y * y <= limit * limit * (1.0 + 1e-13) }
  claim if not is_short(x, y, limit) { x * x + y * y >= limit * limit * (1.0 - 1e-13) }
}

// Whatever `t` a caller asks for, the width is never negative or infinite, and it's exact at the
// ends.
pub proof fn a_width_is_sound_all_along(width: WidthCurve, t: F64) {
  require goes_between(width, width.start, width.end), 0.0 <= t <= 1.0

  claim is_width(width.at(t))
  claim width.at(0.0) == width.start and width.at(1.0) == width.end

  bezier_meets_its_ends(width.start, width.control1, width.control2, width.end)
}

// This is why a level width needs no times of its own.
pub proof fn a_level_width_suits_any_time(width: WidthCurve, drawn: F64, tolerance: F64, t: F64) {
  require goes_between(width, width.start, width.end), is_width(drawn), 0.0 <= t <= 1.0

  claim if is_level(width, [drawn], tolerance) { is_as_wide(width.at(t), drawn, tolerance) }
}
