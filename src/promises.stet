// The terms that the package's claims are stated in. None of this runs.
//
// They call none of the package's code, so that a slip there can't change what's claimed of it.

import ./cuts { Stroke, WidthPiece }
import ./geometry { Cubic, Point }
import ./knots { Knot }
import ./pieces { Piece }
import ./widths { WidthCurve }

// Returns one coordinate of a cubic Bézier curve, from that coordinate of its four points.
pub spec fn bezier(a: F64, b: F64, c: F64, d: F64, t: F64) -> F64 {
  u = 1.0 - t
  a * (u * u * u) + b * (3.0 * u * u * t) + c * (3.0 * u * t * t) + d * (t * t * t)
}

pub spec fn point_on(curve: Cubic, t: F64) -> Point {
  Point {
    x: bezier(curve.start.x, curve.control1.x, curve.control2.x, curve.end.x, t),
    y: bezier(curve.start.y, curve.control1.y, curve.control2.y, curve.end.y, t),
  }
}

// The vector (x, y) is no longer than the limit.
pub spec fn is_short(x: F64, y: F64, limit: F64) -> Bool {
  (x / limit) * (x / limit) + (y / limit) * (y / limit) <= 1.0
}

pub spec fn is_in_disc(point: Point, center: Point, radius: F64) -> Bool {
  is_short(point.x - center.x, point.y - center.y, radius)
}

pub spec fn is_near(a: Point, b: Point, tolerance: F64) -> Bool {
  identical(a, b) or is_in_disc(a, b, tolerance)
}

spec fn magnitude(point: Point) -> F64 { max(point.x.abs(), point.y.abs()) }

// The furthest that rounding can put `point_on` from the true curve. Each term of `bezier` is
// rounded at most nine times, by half an epsilon, so two coordinates make under seven epsilons.
pub spec fn blur(curve: Cubic) -> F64 {
  early = max(magnitude(curve.start), magnitude(curve.control1))
  late = max(magnitude(curve.control2), magnitude(curve.end))
  max(early, late) * (8.0 * F64.epsilon())
}

// Each sample between the run's ends is near the curve's point at its time, however that point was
// rounded, and time never runs backward.
pub spec fn is_timetable(times: [F64], curve: Cubic, run: [Point], tolerance: F64) -> Bool {
  room = tolerance - blur(curve)
  times.size == run.size and every i in 1..run.size - 1 {
    0.0 <= times[i - 1] <= times[i] <= 1.0
      and room > 0.0
      and is_in_disc(point_on(curve, times[i]), run[i], room)
  }
}

// The run has nothing but repeats of its first sample, and then repeats of its last.
pub spec fn is_one_step(run: [Point]) -> Bool {
  every i in 1..run.size - 1 { run[i] == run[i - 1] or run[i] == run[run.size - 1] }
}

// This leaves out the run's ends, which are measured against the curve's.
pub spec fn passes_in_order(curve: Cubic, run: [Point], tolerance: F64) -> Bool {
  is_one_step(run) or any times: List<F64> { is_timetable(times, curve, run, tolerance) }
}

pub spec fn are_finite(points: [Point]) -> Bool {
  every point in points { point.is_finite() }
}

pub spec fn is_finite(curve: Cubic) -> Bool {
  curve.start.is_finite()
    and curve.control1.is_finite()
    and curve.control2.is_finite()
    and curve.end.is_finite()
}

// A knot may stand in for its sample, and a corner or the stroke's start has to be exactly on it.
pub spec fn stands_for(knot: Knot, samples: [Point], tolerance: F64) -> Bool {
  knot.sample < samples.size
    and knot.point.is_finite()
    and is_near(knot.point, samples[knot.sample], tolerance)
    and if knot.is_corner or knot.sample == 0 { identical(knot.point, samples[knot.sample]) }
}

// Every sample in the piece's range is within the tolerance of its curve, which meets them in
// order.
pub spec fn is_faithful(piece: Piece, samples: [Point], tolerance: F64) -> Bool {
  piece.first < piece.last < samples.size
    and is_finite(piece.curve)
    and is_near(piece.curve.start, samples[piece.first], tolerance)
    and is_near(piece.curve.end, samples[piece.last], tolerance)
    and (if piece.ends_at_corner { identical(piece.curve.end, samples[piece.last]) })
    and passes_in_order(piece.curve, samples[piece.first..=piece.last], tolerance)
}

// Each piece begins at the sample and the point where the one before it ended.
pub spec fn is_unbroken(pieces: [Piece]) -> Bool {
  every i in 1..pieces.size {
    pieces[i].first == pieces[i - 1].last
      and identical(pieces[i].curve.start, pieces[i - 1].curve.end)
  }
}

pub spec fn starts_at(piece: Piece, knot: Knot) -> Bool {
  piece.first == knot.sample and identical(piece.curve.start, knot.point)
}

pub spec fn ends_at(piece: Piece, knot: Knot) -> Bool {
  piece.last == knot.sample
    and identical(piece.curve.end, knot.point)
    and piece.ends_at_corner == knot.is_corner
}

// The pieces lead faithfully from one knot to the other, with no corner on the way.
pub spec fn spans(
  pieces: [Piece],
  samples: [Point],
  start: Knot,
  end: Knot,
  tolerance: F64,
) -> Bool {
  pieces.size > 0
    and starts_at(pieces[0], start)
    and ends_at(pieces[pieces.size - 1], end)
    and is_unbroken(pieces)
    and every piece in pieces {
      is_faithful(piece, samples, tolerance)
        and start.sample <= piece.first
        and piece.last <= end.sample
        and if piece.ends_at_corner { piece.last == end.sample and end.is_corner }
    }
}

// The pieces stand faithfully for the stroke from exactly its first sample, as far as they go.
pub spec fn begins_stroke(pieces: [Piece], samples: [Point], tolerance: F64) -> Bool {
  (if pieces.size > 0 {
    samples.size > 0 and pieces[0].first == 0 and identical(pieces[0].curve.start, samples[0])
  })
    and is_unbroken(pieces)
    and every piece in pieces { is_faithful(piece, samples, tolerance) }
}

// Returns the last sample that the pieces stand for, or 0 if there are none.
pub spec fn extent(pieces: [Piece]) -> Int {
  if pieces.size == 0 { 0 } else { pieces[pieces.size - 1].last }
}

// The pieces stand faithfully for the whole stroke, and end exactly on its last sample.
pub spec fn replaces(pieces: [Piece], samples: [Point], tolerance: F64) -> Bool {
  if samples.size == 1 {
    pieces.size == 1
      and pieces[0].first == 0
      and pieces[0].last == 0
      and is_dot(pieces[0].curve, samples[0])
  } else {
    begins_stroke(pieces, samples, tolerance)
      and extent(pieces) == max(samples.size - 1, 0)
      and if pieces.size > 0 {
        identical(pieces[pieces.size - 1].curve.end, samples[samples.size - 1])
      }
  }
}

spec fn is_dot(curve: Cubic, point: Point) -> Bool {
  identical(curve.start, point)
    and identical(curve.control1, point)
    and identical(curve.control2, point)
    and identical(curve.end, point)
}

// A piece ends at each of the corners. If it's faithful, it ends exactly on that sample.
pub spec fn keeps_corners(pieces: [Piece], corners: [Size]) -> Bool {
  every corner in corners {
    any piece in pieces { piece.last == corner and piece.ends_at_corner }
  }
}

// No piece is marked as ending at a corner, unless it ends at one of these.
pub spec fn marks_only(pieces: [Piece], corners: [Size]) -> Bool {
  every piece in pieces {
    if piece.ends_at_corner { corners.has(piece.last) }
  }
}

// The knot is where the pieces leave off.
pub spec fn resumes(pieces: [Piece], knot: Knot) -> Bool {
  if pieces.size == 0 { knot.sample == 0 } else { ends_at(pieces[pieces.size - 1], knot) }
}

pub spec fn begins_with<T: Exact>(items: [T], start: [T]) -> Bool {
  start.size <= items.size and identical(items[..start.size], start)
}

pub spec fn is_width(width: F64) -> Bool { 0.0 <= width < F64.infinity() }

pub spec fn are_widths(drawn: [F64]) -> Bool {
  every width in drawn { is_width(width) }
}

spec fn thinnest(width: WidthCurve) -> F64 {
  min(min(width.start, width.control1), min(width.control2, width.end))
}

spec fn thickest(width: WidthCurve) -> F64 {
  max(max(width.start, width.control1), max(width.control2, width.end))
}

// A Bézier curve stays between its least and greatest values, so the clamp only undoes rounding.
pub spec fn width_on(width: WidthCurve, t: F64) -> F64 {
  blend = bezier(width.start, width.control1, width.control2, width.end, t)
  blend.clamp(thinnest(width), thickest(width))
}

pub spec fn is_as_wide(width: F64, drawn: F64, tolerance: F64) -> Bool {
  (width - drawn).abs() <= tolerance
}

// None of the four values is negative or infinite, and the ends are exactly these.
pub spec fn goes_between(width: WidthCurve, start: F64, end: F64) -> Bool {
  identical(width.start, start)
    and identical(width.end, end)
    and is_width(width.start)
    and is_width(width.control1)
    and is_width(width.control2)
    and is_width(width.end)
}

// Each sample between the run's ends is as wide as the line is at its time.
pub spec fn matches_widths(times: [F64], width: WidthCurve, drawn: [F64], tolerance: F64) -> Bool {
  times.size == drawn.size
    and every i in 1..drawn.size - 1 { is_as_wide(width_on(width, times[i]), drawn[i], tolerance) }
}

// The line is as wide as every sample all along, so any times that suit the points will do.
pub spec fn is_level(width: WidthCurve, drawn: [F64], tolerance: F64) -> Bool {
  every wanted in drawn {
    is_as_wide(thinnest(width), wanted, tolerance)
      and is_as_wide(thickest(width), wanted, tolerance)
  }
}

// This is is_one_step, for samples that repeat in width too.
pub spec fn is_one_wide_step(run: [Point], drawn: [F64]) -> Bool {
  run.size == drawn.size and every i in 1..run.size - 1 {
    (run[i] == run[i - 1] and drawn[i] == drawn[i - 1])
      or (run[i] == run[run.size - 1] and drawn[i] == drawn[run.size - 1])
  }
}

// The piece is exactly as wide as the samples at its ends. Each sample between them has one time
// for both its point and its width.
pub spec fn keeps_widths(piece: WidthPiece, stroke: Stroke) -> Bool {
  if not (piece.first <= piece.last < stroke.points.size) { return false }

  (run, drawn) = (stroke.points[piece.first..=piece.last], stroke.widths[piece.first..=piece.last])
  goes_between(piece.width, stroke.widths[piece.first], stroke.widths[piece.last])
    and (is_one_wide_step(run, drawn)
      or is_level(piece.width, drawn, stroke.width_tolerance)
      or any times: List<F64> {
        is_timetable(times, piece.curve, run, stroke.tolerance)
          and matches_widths(times, piece.width, drawn, stroke.width_tolerance)
      })
}

pub spec fn all_keep_widths(pieces: [WidthPiece], stroke: Stroke) -> Bool {
  every piece in pieces { keeps_widths(piece, stroke) }
}

pub spec fn shape(piece: WidthPiece) -> Piece {
  Piece {
    curve: piece.curve,
    first: piece.first,
    last: piece.last,
    ends_at_corner: piece.ends_at_corner,
  }
}

// Leaves out the widths, so that the rules for curves apply.
pub spec fn shapes(pieces: [WidthPiece]) -> [Piece] { pieces.map(piece => shape(piece)) }

pub spec fn start_alike(a: Piece, b: Piece) -> Bool {
  a.first == b.first and identical(a.curve.start, b.curve.start)
}

pub spec fn end_alike(a: Piece, b: Piece) -> Bool {
  a.last == b.last and identical(a.curve.end, b.curve.end) and a.ends_at_corner == b.ends_at_corner
}

pub spec fn has_corners_of(pieces: [Piece], others: [Piece]) -> Bool {
  every other in others {
    if other.ends_at_corner {
      any piece in pieces { piece.last == other.last and piece.ends_at_corner }
    }
  }
}

// The parts lead faithfully from where the guides start to where they end, with the same corners.
pub spec fn refines(parts: [Piece], guides: [Piece], samples: [Point], tolerance: F64) -> Bool {
  (parts.size == 0) == (guides.size == 0)
    and (if parts.size > 0 {
      start_alike(parts[0], guides[0]) and end_alike(parts[parts.size - 1], guides[guides.size - 1])
    })
    and is_unbroken(parts)
    and has_corners_of(parts, guides)
    and has_corners_of(guides, parts)
    and every part in parts { is_faithful(part, samples, tolerance) }
}

// Refining one stretch and then the next refines them both.
pub proof fn refinements_join(
  parts: [WidthPiece],
  guides: [Piece],
  more_parts: [WidthPiece],
  more_guides: [Piece],
  samples: [Point],
  tolerance: F64,
) {
  require refines(shapes(parts), guides, samples, tolerance)
  require refines(shapes(more_parts), more_guides, samples, tolerance)
  require is_unbroken(guides + more_guides)

  claim refines(shapes(parts + more_parts), guides + more_guides, samples, tolerance)

  prove identical(shapes(parts + more_parts), shapes(parts) + shapes(more_parts))
}

pub proof fn refining_keeps_corners(parts: [Piece], guides: [Piece], corners: [Size]) {
  require has_corners_of(parts, guides), has_corners_of(guides, parts)
  require keeps_corners(guides, corners), marks_only(guides, corners)

  claim keeps_corners(parts, corners) and marks_only(parts, corners)
}

pub proof fn none_ends_after_the_last(pieces: [Piece]) {
  require is_unbroken(pieces), every piece in pieces { piece.first < piece.last }

  claim every piece in pieces { piece.last <= extent(pieces) }

  if pieces.size > 1 { none_ends_after_the_last(pieces[..pieces.size - 1]) }
}

// A piece only depends on the samples in its own range.
pub proof fn widths_are_still_kept(pieces: [WidthPiece], before: Stroke, after: Stroke) {
  spec shared_size = min(before.points.size, after.points.size)

  require all_keep_widths(pieces, before), every piece in pieces { piece.last < shared_size }
  require identical(after.points[..shared_size], before.points[..shared_size])
  require identical(after.widths[..shared_size], before.widths[..shared_size])
  require identical(after.tolerance, before.tolerance)
  require identical(after.width_tolerance, before.width_tolerance)

  claim all_keep_widths(pieces, after)
}
