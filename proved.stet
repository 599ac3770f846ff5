// Claims about several calls. Each function makes the calls that a user would.

import ./strokefit { Fitter, Options, Piece, Point, Problem, fit }

// Returns what a drawing app has painted when the pen lifts: each piece that `add` gave it, and
// then the tail.
pub fn painted(points: [Point], tolerance: F64, options: Options) -> List<Piece> fails Problem {
  claim same as fit

  var fitter = Fitter.new(tolerance, options), canvas = List<Piece>()
  for at, point in points {
    invariant identical(canvas, fitter.settled)
    invariant identical(fitter, fit.after(at).fitter)

    canvas.append(fitter.add(point))
  }

  canvas + fitter.tail()
}
