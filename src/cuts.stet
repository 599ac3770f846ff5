// Gives a fitted curve its width, and cuts it wherever one cubic can't follow the samples' widths.
//
// The curve is fitted first, from the points alone, and is called the guide. Its parts keep its
// shape, so widths can't touch a corner, and a cut in a patch of jitter doesn't follow the jitter.

import vectors { vec2 }
import ./geometry { Cubic, Point, distance, is_within }
import ./knots { Knot }
import ./one_curve
import ./pieces { Piece }
import ./widths { WidthCurve, ramp }

// A Piece, with the line's width along it.
pub data WidthPiece {
  curve: Cubic,
  width: WidthCurve,
  first: Size,
  last: Size,
  ends_at_corner: Bool,
}

// Returns the piece without its width.
pub fn WidthPiece.plain(self) -> Piece {
  Piece { curve: @curve, first: @first, last: @last, ends_at_corner: @ends_at_corner }
}

// Says whether the piece is part of a blot, and doesn't move at all.
pub fn WidthPiece.is_spot(self) -> Bool {
  [@curve.control1, @curve.control2, @curve.end].all(point => point == @curve.start)
}

fn with_width(piece: Piece, width: WidthCurve) -> WidthPiece {
  Piece { curve, first, last, ends_at_corner } = piece
  WidthPiece { curve, width, first, last, ends_at_corner }
}

// All of a stroke's samples, and how closely to follow them.
pub data Stroke { points: [Point], widths: [F64], tolerance: F64, width_tolerance: F64 }
  where points.size == widths.size

// A knot, and its `t` on the guide.
data Stop { knot: Knot, time: F64 }

// `times` has a `t` for each sample from the start's to the end's.
data Guide { curve: Cubic, start: Stop, end: Stop, times: List<F64> }

// Returns the pieces that replace those whose curves were fitted to the stroke's points.
// `starts_freely` says that they begin the stroke or follow a corner.
pub fn cut_all(stroke: Stroke, guides: [Piece], starts_freely: Bool) -> List<WidthPiece> {
  var parts = List<WidthPiece>()
  for guide in guides {
    parts.append(cut(stroke, guide, parts.last()?.ends_at_corner else starts_freely))
  }

  parts
}

fn cut(stroke: Stroke, piece: Piece, starts_freely: Bool) -> List<WidthPiece> {
  require piece.first < piece.last < stroke.points.size

  guide = guide_for(stroke, piece, starts_freely)
  if fitted(stroke, piece, guide.times) is some(whole) { return [whole] }

  // A width that's near every sample's at every `t` needs no times, and so always gets one piece.
  run = stroke.widths[piece.first..=piece.last]
  if widths.level(run, stroke.width_tolerance) is some(width) { return [with_width(piece, width)] }

  var parts = List<WidthPiece>(), from = guide.start
  while from.knot.sample < piece.last {
    (part, to) = longest_part(stroke, guide, from)
    parts.push(part)
    from = to
  }

  parts
}

fn guide_for(stroke: Stroke, piece: Piece, starts_freely: Bool) -> Guide {
  require piece.first < piece.last < stroke.points.size

  leaving = (piece.curve.control1 - piece.curve.start).normalize()
  start = Knot { sample: piece.first, point: piece.curve.start, direction: leaving }
  end = pieces.knot_after(piece)

  // A piece doesn't keep its times, but fitting it again from the same knots finds the same ones.
  times = one_curve.timetable(
    stroke.points[piece.first..=piece.last],
    if starts_freely { Knot { ..start, direction: none } } else { start },
    if piece.last == stroke.points.size - 1 { Knot { ..end, direction: none } } else { end },
    stroke.tolerance,
  )

  Guide {
    curve: piece.curve,
    start: Stop { knot: start, time: 0.0 },
    end: Stop { knot: end, time: 1.0 },
    times,
  }
}

// Returns about the longest part that begins at `from`, and where it ends. It doubles the part
// until that fails, and then halves the difference, so the work depends on the part's own length.
fn longest_part(stroke: Stroke, guide: Guide, from: Stop) -> (WidthPiece, Stop) {
  (first, last) = (from.knot.sample, guide.end.knot.sample)
  var best = one_step(stroke, guide, from), too_far = last + 1
  while best.0.last + 1 < too_far {
    reached = best.0.last
    wanted = if too_far > last { min(2 * reached - first, last) } else { (reached + too_far) / 2 }
    to = stop_at(stroke, guide, from, last_repeat(stroke, wanted, last))
    piece = part_between(stroke, guide, from, to)
    if fitted(stroke, piece, times_between(guide, from, to)) is some(part) {
      best = (part, to)
    } else {
      too_far = wanted
    }
  }

  best
}

// Returns the part that leads to the next sample that differs. It has none to pass on the way, so
// it always fits.
fn one_step(stroke: Stroke, guide: Guide, from: Stop) -> (WidthPiece, Stop) {
  (first, last) = (from.knot.sample, guide.end.knot.sample)
  next = min(last_repeat(stroke, first, last) + 1, last)
  to = stop_at(stroke, guide, from, last_repeat(stroke, next, last))

  var piece = part_between(stroke, guide, from, to)
  (before, after) = (stroke.points[first], stroke.points[piece.last])

  // The guide may waver inside a patch of jitter, and a bridge's long handles would make a hook of
  // that. So we keep the guide's own shape wherever it's near enough.
  if not one_curve.stays_near(piece.curve, before, after, stroke.tolerance) {
    piece.curve = one_curve.bridge(from.knot, to.knot, distance(before, after), stroke.tolerance)
  }

  (with_width(piece, ramp(stroke.widths[first], stroke.widths[piece.last])), to)
}

// Skips the samples that repeat this one in both point and width, as far as `limit`.
fn last_repeat(stroke: Stroke, sample: Size, limit: Size) -> Size {
  require sample <= limit < stroke.points.size

  for i in sample..limit {
    if stroke.points[i + 1] != stroke.points[i] or stroke.widths[i + 1] != stroke.widths[i] {
      return i
    }
  }

  limit
}

// Returns the stop for a part that runs from `from` to `sample`.
fn stop_at(stroke: Stroke, guide: Guide, from: Stop, sample: Size) -> Stop {
  if sample == guide.end.knot.sample { return guide.end }

  time = max(guide.times[sample - guide.start.knot.sample], from.time)
  drawn = stroke.points[sample]
  point = knots.shifted(drawn, guide.curve.at(time) - drawn, stroke.tolerance)

  // A part that's shorter than its handles would double back, so stops that close share one spot.
  for other in [from, guide.end] {
    if one_curve.is_speck(guide.curve.section(time, other.time), stroke.tolerance)
        and (other.knot.point == point
          or knots.may_join(other.knot.point, drawn, stroke.tolerance)) {
      return Stop { ..other, knot: Knot { ..other.knot, sample, is_corner: false } }
    }
  }

  // Where the guide turns straight back, any direction is as good as another.
  direction = guide.curve.velocity(time).normalize() else vec2(1.0, 0.0)
  Stop { knot: Knot { sample, point, direction }, time }
}

// Returns the guide between two stops. If they're at one spot, all four of its points are there.
fn part_between(stroke: Stroke, guide: Guide, from: Stop, to: Stop) -> Piece {
  (start, end) = (from.knot.point, to.knot.point)
  curve = if from.time == to.time and start == end {
    Cubic { start, control1: start, control2: end, end }
  } else {
    one_curve.moved_to(
      guide.curve.section(from.time, to.time),
      from.knot,
      to.knot,
      stroke.tolerance,
    )
  }

  Piece { curve, first: from.knot.sample, last: to.knot.sample, ends_at_corner: to.knot.is_corner }
}

// Returns the guide's times, rescaled to run from 0 at one stop to 1 at the other.
fn times_between(guide: Guide, from: Stop, to: Stop) -> List<F64> {
  offset = guide.start.knot.sample
  var times = guide.times[from.knot.sample - offset..=to.knot.sample - offset].map(
    time => ((time - from.time) / (to.time - from.time)).clamp(0.0, 1.0)
  )
  (times[0], times[times.size - 1]) = (0.0, 1.0)
  times
}

// Looks for a width to go with the piece. Where the pen rests or crawls, the times of the nearest
// points bunch up or follow the jitter, so it also tries spacing the samples evenly.
fn fitted(stroke: Stroke, piece: Piece, nearest: [F64]) -> WidthPiece? {
  fitted_at(stroke, piece, nearest)
    else fitted_at(stroke, piece, List.filled_by(nearest.size, i => F64(i) / F64(nearest.size - 1)))
}

fn fitted_at(stroke: Stroke, piece: Piece, times: [F64]) -> WidthPiece? {
  run = stroke.points[piece.first..=piece.last]
  if not one_curve.follows(piece.curve, run, times, stroke.tolerance) { return none }

  width = try widths.attempt(stroke.widths[piece.first..=piece.last], times, stroke.width_tolerance)
  with_width(piece, width)
}

// Returns the piece for a stroke that has only one sample.
pub fn dot(point: Point, width: F64) -> WidthPiece {
  with_width(pieces.dot(point), WidthCurve {
    start: width,
    control1: width,
    control2: width,
    end: width,
  })
}
