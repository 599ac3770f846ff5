// Claims that belong to no one function: how calls compare, and that the geometry which the other
// claims are stated in is right.

import ./src/promises { bezier, is_short }
import ./strokefit { Fitter, Options, Piece, Point, Problem, fit }

// Returns what a drawing app has painted when the pen lifts: each piece that `add` gave it, and
// then the tail.
pub fn painted(points: [Point], tolerance: F64, options: Options) -> List<Piece> fails Problem {
  claim same as fit

  var fitter = Fitter.new(tolerance, options), canvas = List<Piece>()
  for at, point in points {
    invariant identical(canvas, fitter.settled)
    invariant identical(fitter, fit.after(at).fitter)

    canvas.append(fitter.add(point))
  }

  canvas + fitter.tail()
}

spec fn blend(a: F64, b: F64, t: F64) -> F64 { a + (b - a) * t }

// This defines the curve by straight lines alone, so it has no coefficients to get wrong.
spec fn de_casteljau(a: F64, b: F64, c: F64, d: F64, t: F64) -> F64 {
  (early, middle, late) = (blend(a, b, t), blend(b, c, t), blend(c, d, t))
  blend(blend(early, middle, t), blend(middle, late, t), t)
}

// The curve that samples are measured against is the one that a renderer will draw.
pub proof fn bezier_is_de_casteljau(a: F64, b: F64, c: F64, d: F64, t: F64, scale: F64) {
  require 1e-12 <= scale <= 1e12, 0.0 <= t <= 1.0
  require a.abs() <= scale, b.abs() <= scale, c.abs() <= scale, d.abs() <= scale

  claim (bezier(a, b, c, d, t) - de_casteljau(a, b, c, d, t)).abs() <= scale * 1e-13
}

// A piece's first and last samples are measured against its `start` and `end`, which are on the
// curve.
pub proof fn bezier_meets_its_ends(a: F64, b: F64, c: F64, d: F64) {
  require a.is_finite(), b.is_finite(), c.is_finite(), d.is_finite()

  claim bezier(a, b, c, d, 0.0) == a and bezier(a, b, c, d, 1.0) == d
}

// A point that's too far away never passes for a near one, nor a near one for a far one.
pub proof fn is_short_follows_pythagoras(x: F64, y: F64, limit: F64) {
  require x.abs() <= 2e12, y.abs() <= 2e12, 1e-12 <= limit <= 1e12

  claim if is_short(x, y, limit) { x * x + y * y <= limit * limit * (1.0 + 1e-13) }
  claim if not is_short(x, y, limit) { x * x + y * y >= limit * limit * (1.0 - 1e-13) }
}
