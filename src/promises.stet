// The terms that the package's claims are stated in. None of this runs.
//
// They call none of the package's code, so that a slip there can't change what's claimed of it.

import ./geometry { Cubic, Point }
import ./knots { Knot }
import ./pieces { Piece }

// Returns one coordinate of a cubic Bézier curve, from that coordinate of its four points.
pub spec fn bezier(a: F64, b: F64, c: F64, d: F64, t: F64) -> F64 {
  u = 1.0 - t
  a * (u * u * u) + b * (3.0 * u * u * t) + c * (3.0 * u * t * t) + d * (t * t * t)
}

pub spec fn point_on(curve: Cubic, t: F64) -> Point {
  Point {
    x: bezier(curve.start.x, curve.control1.x, curve.control2.x, curve.end.x, t),
    y: bezier(curve.start.y, curve.control1.y, curve.control2.y, curve.end.y, t),
  }
}

// The vector (x, y) is no longer than the limit.
pub spec fn is_short(x: F64, y: F64, limit: F64) -> Bool {
  (x / limit) * (x / limit) + (y / limit) * (y / limit) <= 1.0
}

pub spec fn is_in_disc(point: Point, center: Point, radius: F64) -> Bool {
  is_short(point.x - center.x, point.y - center.y, radius)
}

pub spec fn is_near(a: Point, b: Point, tolerance: F64) -> Bool {
  identical(a, b) or is_in_disc(a, b, tolerance)
}

spec fn magnitude(point: Point) -> F64 { max(point.x.abs(), point.y.abs()) }

// The furthest that rounding can put `point_on` from the true curve. Each term of `bezier` is
// rounded at most nine times, by half an epsilon, so two coordinates make under seven epsilons.
pub spec fn blur(curve: Cubic) -> F64 {
  early = max(magnitude(curve.start), magnitude(curve.control1))
  late = max(magnitude(curve.control2), magnitude(curve.end))
  max(early, late) * (8.0 * F64.epsilon())
}

// Each sample between the run's ends is near the curve's point at its time, however that point was
// rounded, and time never runs backward.
pub spec fn is_timetable(times: [F64], curve: Cubic, run: [Point], tolerance: F64) -> Bool {
  room = tolerance - blur(curve)
  times.size == run.size and every i in 1..run.size - 1 {
    0.0 <= times[i - 1] <= times[i] <= 1.0
      and room > 0.0
      and is_in_disc(point_on(curve, times[i]), run[i], room)
  }
}

// The run has nothing but repeats of its first sample, and then repeats of its last.
pub spec fn is_one_step(run: [Point]) -> Bool {
  every i in 1..run.size - 1 { run[i] == run[i - 1] or run[i] == run[run.size - 1] }
}

// This leaves out the run's ends, which are measured against the curve's.
pub spec fn passes_in_order(curve: Cubic, run: [Point], tolerance: F64) -> Bool {
  is_one_step(run) or any times: List<F64> { is_timetable(times, curve, run, tolerance) }
}

pub spec fn are_finite(points: [Point]) -> Bool {
  every point in points { point.is_finite() }
}

pub spec fn is_finite(curve: Cubic) -> Bool {
  curve.start.is_finite()
    and curve.control1.is_finite()
    and curve.control2.is_finite()
    and curve.end.is_finite()
}

// A knot may stand in for its sample, and a corner or the stroke's start has to be exactly on it.
pub spec fn stands_for(knot: Knot, samples: [Point], tolerance: F64) -> Bool {
  knot.sample < samples.size
    and knot.point.is_finite()
    and is_near(knot.point, samples[knot.sample], tolerance)
    and if knot.is_corner or knot.sample == 0 { identical(knot.point, samples[knot.sample]) }
}

// Every sample in the piece's range is within the tolerance of its curve, which meets them in
// order.
pub spec fn is_faithful(piece: Piece, samples: [Point], tolerance: F64) -> Bool {
  piece.first < piece.last < samples.size
    and is_finite(piece.curve)
    and is_near(piece.curve.start, samples[piece.first], tolerance)
    and is_near(piece.curve.end, samples[piece.last], tolerance)
    and (if piece.ends_at_corner { identical(piece.curve.end, samples[piece.last]) })
    and passes_in_order(piece.curve, samples[piece.first..=piece.last], tolerance)
}

// Each piece begins at the sample and the point where the one before it ended.
pub spec fn is_unbroken(pieces: [Piece]) -> Bool {
  every i in 1..pieces.size {
    pieces[i].first == pieces[i - 1].last
      and identical(pieces[i].curve.start, pieces[i - 1].curve.end)
  }
}

pub spec fn starts_at(piece: Piece, knot: Knot) -> Bool {
  piece.first == knot.sample and identical(piece.curve.start, knot.point)
}

pub spec fn ends_at(piece: Piece, knot: Knot) -> Bool {
  piece.last == knot.sample
    and identical(piece.curve.end, knot.point)
    and piece.ends_at_corner == knot.is_corner
}

// The pieces lead faithfully from one knot to the other, with no corner on the way.
pub spec fn spans(
  pieces: [Piece],
  samples: [Point],
  start: Knot,
  end: Knot,
  tolerance: F64,
) -> Bool {
  pieces.size > 0
    and starts_at(pieces[0], start)
    and ends_at(pieces[pieces.size - 1], end)
    and is_unbroken(pieces)
    and every piece in pieces {
      is_faithful(piece, samples, tolerance)
        and start.sample <= piece.first
        and piece.last <= end.sample
        and if piece.ends_at_corner { piece.last == end.sample and end.is_corner }
    }
}

// The pieces stand faithfully for the stroke from exactly its first sample, as far as they go.
pub spec fn begins_stroke(pieces: [Piece], samples: [Point], tolerance: F64) -> Bool {
  (if pieces.size > 0 {
    samples.size > 0 and pieces[0].first == 0 and identical(pieces[0].curve.start, samples[0])
  })
    and is_unbroken(pieces)
    and every piece in pieces { is_faithful(piece, samples, tolerance) }
}

// Returns the last sample that the pieces stand for, or 0 if there are none.
pub spec fn extent(pieces: [Piece]) -> Int {
  if pieces.size == 0 { 0 } else { pieces[pieces.size - 1].last }
}

// The pieces stand faithfully for the whole stroke, and end exactly on its last sample.
pub spec fn replaces(pieces: [Piece], samples: [Point], tolerance: F64) -> Bool {
  if samples.size == 1 {
    pieces.size == 1
      and pieces[0].first == 0
      and pieces[0].last == 0
      and is_dot(pieces[0].curve, samples[0])
  } else {
    begins_stroke(pieces, samples, tolerance)
      and extent(pieces) == max(samples.size - 1, 0)
      and if pieces.size > 0 {
        identical(pieces[pieces.size - 1].curve.end, samples[samples.size - 1])
      }
  }
}

spec fn is_dot(curve: Cubic, point: Point) -> Bool {
  identical(curve.start, point)
    and identical(curve.control1, point)
    and identical(curve.control2, point)
    and identical(curve.end, point)
}

// A piece ends at each of the corners. If it's faithful, it ends exactly on that sample.
pub spec fn keeps_corners(pieces: [Piece], corners: [Size]) -> Bool {
  every corner in corners {
    any piece in pieces { piece.last == corner and piece.ends_at_corner }
  }
}

// No piece is marked as ending at a corner, unless it ends at one of these.
pub spec fn marks_only(pieces: [Piece], corners: [Size]) -> Bool {
  every piece in pieces {
    if piece.ends_at_corner { corners.has(piece.last) }
  }
}

// The knot is where the pieces leave off.
pub spec fn resumes(pieces: [Piece], knot: Knot) -> Bool {
  if pieces.size == 0 { knot.sample == 0 } else { ends_at(pieces[pieces.size - 1], knot) }
}
