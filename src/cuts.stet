// Gives a fitted curve its width, and cuts it wherever one cubic can't follow the samples' widths.
//
// The curve is fitted first, from the points alone, and is called the guide. Its parts keep its
// shape, so widths can't touch a corner, and a cut in a patch of jitter doesn't follow the jitter.

import vectors { vec2 }
import ./curve_checks
import ./geometry { Cubic, Point, distance }
import ./handles
import ./knots { Knot }
import ./one_curve
import ./pieces { Piece }
import ./promises {
  all_keep_widths, are_finite, are_widths, ends_at, is_faithful, is_near, is_unbroken, keeps_widths,
  refines, shape, shapes, starts_at,
}
import ./widths { WidthCurve, ramp }

// A Piece, with the line's width along it.
pub data WidthPiece {
  curve: Cubic,
  width: WidthCurve,
  first: Size,
  last: Size,
  ends_at_corner: Bool,
}

// Returns the piece without its width.
pub fn WidthPiece.plain(self) -> Piece {
  Piece { curve: @curve, first: @first, last: @last, ends_at_corner: @ends_at_corner }
}

// Says whether the piece is part of a blot, and doesn't move at all.
pub fn WidthPiece.is_spot(self) -> Bool {
  [@curve.control1, @curve.control2, @curve.end].all(point => point == @curve.start)
}

fn with_width(piece: Piece, width: WidthCurve) -> WidthPiece {
  Piece { curve, first, last, ends_at_corner } = piece
  WidthPiece { curve, width, first, last, ends_at_corner }
}

// All of a stroke's samples, and how closely to follow them.
pub data Stroke { points: [Point], widths: [F64], tolerance: F64, width_tolerance: F64 }
  where points.size == widths.size

// A knot, and its `t` on the guide.
data Stop { knot: Knot, time: F64 }

// `times` has a `t` for each sample from the start's to the end's.
data Guide { curve: Cubic, start: Stop, end: Stop, times: List<F64> }
  where times.size == end.knot.sample - start.knot.sample + 1

spec fn is_sound(stroke: Stroke) -> Bool { are_finite(stroke.points) and are_widths(stroke.widths) }

// A part may begin or end at the knot.
spec fn is_on(knot: Knot, stroke: Stroke) -> Bool {
  knot.sample < stroke.points.size
    and knot.point.is_finite()
    and is_near(knot.point, stroke.points[knot.sample], stroke.tolerance)
    and if knot.is_corner { identical(knot.point, stroke.points[knot.sample]) }
}

// There's more of the guide to cut, after `from`.
spec fn is_under_way(stroke: Stroke, guide: Guide, from: Stop) -> Bool {
  is_sound(stroke)
    and is_on(from.knot, stroke)
    and is_on(guide.end.knot, stroke)
    and guide.start.knot.sample <= from.knot.sample < guide.end.knot.sample
}

// The stop is the guide's end, or a smooth join before it.
spec fn is_stop(stroke: Stroke, guide: Guide, stop: Stop) -> Bool {
  is_on(stop.knot, stroke)
    and if stop.knot.sample < guide.end.knot.sample {
      not stop.knot.is_corner
    } else {
      identical(stop, guide.end)
    }
}

spec fn is_part(stroke: Stroke, guide: Guide, from: Stop, part: WidthPiece, to: Stop) -> Bool {
  is_stop(stroke, guide, to)
    and starts_at(shape(part), from.knot)
    and ends_at(shape(part), to.knot)
    and is_faithful(shape(part), stroke.points, stroke.tolerance)
    and keeps_widths(part, stroke)
}

// Returns the pieces that replace those whose curves were fitted to the stroke's points.
// `starts_freely` says that they begin the stroke or follow a corner.
pub fn cut_all(stroke: Stroke, guides: [Piece], starts_freely: Bool) -> List<WidthPiece> {
  proved require is_sound(stroke) and is_unbroken(guides)
  proved require every guide in guides { is_faithful(guide, stroke.points, stroke.tolerance) }

  claim refines(shapes(result), guides, stroke.points, stroke.tolerance)
  claim all_keep_widths(result, stroke)

  var parts = List<WidthPiece>()
  for at, guide in guides {
    invariant refines(shapes(parts), guides[..at], stroke.points, stroke.tolerance)

    parts.append(cut(stroke, guide, parts.last()?.ends_at_corner else starts_freely))
  }

  parts
}

fn cut(stroke: Stroke, piece: Piece, starts_freely: Bool) -> List<WidthPiece> {
  proved require is_sound(stroke) and is_faithful(piece, stroke.points, stroke.tolerance)

  claim refines(shapes(result), [piece], stroke.points, stroke.tolerance)
  claim all_keep_widths(result, stroke)

  guide = guide_for(stroke, piece, starts_freely)
  if fitted(stroke, piece, guide.times) is some(whole) { return [whole] }

  // A width that's near every sample's at every `t` needs no times, and so always gets one piece.
  run = stroke.widths[piece.first..=piece.last]
  if widths.level(run, stroke.width_tolerance) is some(width) { return [with_width(piece, width)] }

  var parts = List<WidthPiece>(), from = guide.start
  while from.knot.sample < piece.last {
    invariant is_on(from.knot, stroke) and all_keep_widths(parts, stroke)
    invariant if parts.is_empty() {
      identical(from, guide.start)
    } else {
      is_stop(stroke, guide, from)
        and piece.first < from.knot.sample
        and promises.spans(
          shapes(parts),
          stroke.points,
          guide.start.knot,
          from.knot,
          stroke.tolerance,
        )
    }

    decreases piece.last - from.knot.sample

    (part, to) = longest_part(stroke, guide, from)
    parts.push(part)
    from = to
  }

  parts
}

fn guide_for(stroke: Stroke, piece: Piece, starts_freely: Bool) -> Guide {
  require piece.first < piece.last < stroke.points.size

  leaving = (piece.curve.control1 - piece.curve.start).normalize()
  start = Knot { sample: piece.first, point: piece.curve.start, direction: leaving }
  end = pieces.knot_after(piece)

  // A piece doesn't keep its times, but fitting it again from the same knots finds the same ones.
  times = one_curve.timetable(
    piece.curve,
    stroke.points[piece.first..=piece.last],
    if starts_freely { Knot { ..start, direction: none } } else { start },
    if piece.last == stroke.points.size - 1 { Knot { ..end, direction: none } } else { end },
    stroke.tolerance,
  )

  Guide {
    curve: piece.curve,
    start: Stop { knot: start, time: 0.0 },
    end: Stop { knot: end, time: 1.0 },
    times,
  }
}

// Returns about the longest part that begins at `from`, and where it ends. It doubles the part
// until that fails, and then halves the difference, so the work depends on the part's own length.
fn longest_part(stroke: Stroke, guide: Guide, from: Stop) -> (WidthPiece, Stop) {
  proved require is_under_way(stroke, guide, from)

  claim is_part(stroke, guide, from, result.0, result.1)

  (first, last) = (from.knot.sample, guide.end.knot.sample)
  var best = one_step(stroke, guide, from), too_far = last + 1
  while best.0.last + 1 < too_far {
    invariant is_part(stroke, guide, from, best.0, best.1) and too_far <= last + 1
    decreases too_far - best.0.last

    reached = best.0.last
    wanted = if too_far > last { min(2 * reached - first, last) } else { (reached + too_far) / 2 }
    to = stop_at(stroke, guide, from, last_repeat(stroke, wanted, last))
    piece = part_between(stroke, guide, from, to)
    if fitted(stroke, piece, times_between(guide, from, to)) is some(part) {
      best = (part, to)
    } else {
      too_far = wanted
    }
  }

  best
}

// Returns the part that leads to the next sample that differs. It has none to pass on the way, so
// it always fits.
fn one_step(stroke: Stroke, guide: Guide, from: Stop) -> (WidthPiece, Stop) {
  proved require is_under_way(stroke, guide, from)

  claim is_part(stroke, guide, from, result.0, result.1)

  (first, last) = (from.knot.sample, guide.end.knot.sample)
  next = min(last_repeat(stroke, first, last) + 1, last)
  to = stop_at(stroke, guide, from, last_repeat(stroke, next, last))

  var piece = part_between(stroke, guide, from, to)
  (before, after) = (stroke.points[first], stroke.points[piece.last])

  // The guide may waver inside a patch of jitter, and a bridge's long handles would make a hook of
  // that. So we keep the guide's own shape wherever it's near enough.
  //
  // A piece doesn't keep its course. The guide's shape was already judged for that, so it only has
  // to meet the looser limit here. Nothing will judge a bridge, so it's built to the stricter
  // limit, which suits either course.
  if not curve_checks.stays_near(piece.curve, before, after, stroke.tolerance, :winding) {
    gap = distance(before, after)
    piece.curve = handles.bridge(from.knot, to.knot, gap, stroke.tolerance, :straight)
  }

  (with_width(piece, ramp(stroke.widths[first], stroke.widths[piece.last])), to)
}

// Skips the samples that repeat this one in both point and width, as far as `limit`.
fn last_repeat(stroke: Stroke, sample: Size, limit: Size) -> Size {
  require sample <= limit < stroke.points.size

  claim sample <= result <= limit and every i in sample..=result {
    i == sample
      or (stroke.points[i] == stroke.points[result] and stroke.widths[i] == stroke.widths[result])
  }

  claim every i in sample..result {
    stroke.points[i + 1] == stroke.points[i] and stroke.widths[i + 1] == stroke.widths[i]
  }

  claim result == sample
    or (stroke.points[sample] == stroke.points[result]
      and stroke.widths[sample] == stroke.widths[result])

  for i in sample..limit {
    if stroke.points[i + 1] != stroke.points[i] or stroke.widths[i + 1] != stroke.widths[i] {
      return i
    }
  }

  limit
}

// Returns the stop for a part that runs from `from` to `sample`.
fn stop_at(stroke: Stroke, guide: Guide, from: Stop, sample: Size) -> Stop {
  proved require is_under_way(stroke, guide, from)
  proved require from.knot.sample < sample <= guide.end.knot.sample

  claim is_stop(stroke, guide, result) and result.knot.sample == sample

  if sample == guide.end.knot.sample { return guide.end }

  time = max(guide.times[sample - guide.start.knot.sample], from.time)
  drawn = stroke.points[sample]
  point = knots.shifted(drawn, guide.curve.at(time) - drawn, stroke.tolerance)

  // A part that's shorter than its handles would double back, so stops that close share one spot.
  for other in [from, guide.end] {
    spot = if knots.may_join(other.knot.point, drawn, stroke.tolerance) {
      other.knot.point
    } else {
      point
    }

    if spot == other.knot.point
        and handles.is_speck(guide.curve.section(time, other.time), stroke.tolerance) {
      // A corner has no direction to share, and this join needs one.
      direction = other.knot.direction else heading_at(guide.curve, other.time)
      return Stop { knot: Knot { sample, point: spot, direction }, time: other.time }
    }
  }

  Stop { knot: Knot { sample, point, direction: heading_at(guide.curve, time) }, time }
}

// Where the curve turns straight back, any direction is as good as another.
fn heading_at(curve: Cubic, time: F64) -> Point {
  curve.velocity(time).normalize() else vec2(1.0, 0.0)
}

// Returns the guide between two stops. If they're at one spot, all four of its points are there.
fn part_between(stroke: Stroke, guide: Guide, from: Stop, to: Stop) -> Piece {
  claim starts_at(result, from.knot) and ends_at(result, to.knot)

  (start, end) = (from.knot.point, to.knot.point)
  curve = if from.time == to.time and start == end {
    Cubic { start, control1: start, control2: end, end }
  } else {
    handles.moved_to(guide.curve.section(from.time, to.time), from.knot, to.knot, stroke.tolerance)
  }

  Piece { curve, first: from.knot.sample, last: to.knot.sample, ends_at_corner: to.knot.is_corner }
}

// Returns the guide's times, rescaled to run from 0 at one stop to 1 at the other.
fn times_between(guide: Guide, from: Stop, to: Stop) -> List<F64> {
  require guide.start.knot.sample <= from.knot.sample < to.knot.sample <= guide.end.knot.sample

  claim result.size == to.knot.sample - from.knot.sample + 1

  offset = guide.start.knot.sample
  var times = guide.times[from.knot.sample - offset..=to.knot.sample - offset].map(
    time => ((time - from.time) / (to.time - from.time)).clamp(0.0, 1.0)
  )
  (times[0], times[times.size - 1]) = (0.0, 1.0)
  times
}

spec fn is_fitted(stroke: Stroke, piece: Piece, part: WidthPiece) -> Bool {
  identical(shape(part), piece)
    and keeps_widths(part, stroke)
    and promises.passes_in_order(
      piece.curve,
      stroke.points[piece.first..=piece.last],
      stroke.tolerance,
    )
    and if piece.last - piece.first > 1 { promises.is_finite(piece.curve) }
}

// Looks for a width to go with the piece. Where the pen rests or crawls, the times of the nearest
// points bunch up or follow the jitter, so it also tries spacing the samples evenly.
fn fitted(stroke: Stroke, piece: Piece, nearest: [F64]) -> WidthPiece? {
  require piece.first < piece.last < stroke.points.size,
    nearest.size == piece.last - piece.first + 1
  proved require is_sound(stroke)

  claim if result is some(part) { is_fitted(stroke, piece, part) }

  fitted_at(stroke, piece, nearest)
    else fitted_at(stroke, piece, List.filled_by(nearest.size, i => F64(i) / F64(nearest.size - 1)))
}

fn fitted_at(stroke: Stroke, piece: Piece, times: [F64]) -> WidthPiece? {
  require piece.first < piece.last < stroke.points.size, times.size == piece.last - piece.first + 1
  proved require is_sound(stroke)

  claim if result is some(part) { is_fitted(stroke, piece, part) }

  run = stroke.points[piece.first..=piece.last]
  if not curve_checks.follows(piece.curve, run, times, stroke.tolerance) { return none }

  width = try widths.attempt(stroke.widths[piece.first..=piece.last], times, stroke.width_tolerance)
  with_width(piece, width)
}

// Returns the piece for a stroke that has only one sample.
pub fn dot(point: Point, width: F64) -> WidthPiece {
  with_width(pieces.dot(point), WidthCurve {
    start: width,
    control1: width,
    control2: width,
    end: width,
  })
}
