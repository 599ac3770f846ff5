// Splits a run of samples until each part has a curve that fits it.

import ./curve_checks { Course }
import ./geometry { Cubic, Point, distance, may_be_straight }
import ./handles
import ./joins
import ./knots { Knot }
import ./one_curve
import ./promises { are_finite, is_faithful, spans, stands_for, starts_at, ends_at }
import ./trails { Trail }

// A curve, and the samples that it stands for. Those run from `first` to `last`, inclusive.
// If it ends at a corner, the curve ends exactly on sample `last`. Otherwise it turns smoothly into
// the next piece, if there is one.
pub data Piece { curve: Cubic, first: Size, last: Size, ends_at_corner: Bool }

// Returns the knot that the next piece has to start from.
pub fn knot_after(piece: Piece) -> Knot {
  Knot {
    sample: piece.last,
    point: piece.curve.end,
    direction: if piece.ends_at_corner {
      none
    } else {
      (piece.curve.end - piece.curve.control2).normalize()
    },
    is_corner: piece.ends_at_corner,
  }
}

// Splitting at the worst sample can peel a long run apart a few samples at a time, which takes
// quadratic time. So after this many splits within splits, runs are cut in half instead.
const max_uneven_depth = 24

// Returns the pieces from one knot to another, which turn smoothly into each other. Samples
// after `horizon` have no say in whether the course is straight, since a corner may yet cut them
// off.
pub fn between(
  samples: [Point],
  start: Knot,
  end: Knot,
  tolerance: F64,
  horizon: Size,
) -> List<Piece> {
  require start.sample < end.sample < samples.size
  proved require are_finite(samples)
  proved require stands_for(start, samples, tolerance) and stands_for(end, samples, tolerance)

  claim spans(result, samples, start, end, tolerance)

  known = samples[start.sample..=horizon.clamp(start.sample, end.sample)]
  course: Course = if may_be_straight(known, tolerance) { :straight } else { :winding }
  trail = Trail.new(samples, start, end, tolerance)
  parts = split(samples, start, end, tolerance, course, trail, max_uneven_depth)
  merged(samples, parts, start, end, tolerance, course, trail)
}

// Joins neighbors that one curve can replace. An early split often turns out not to be needed once
// the later ones are made.
fn merged(
  samples: [Point],
  pieces: [Piece],
  start: Knot,
  end: Knot,
  tolerance: F64,
  course: Course,
  trail: Trail,
) -> List<Piece> {
  require trail.covers(start.sample, end.sample)
  proved require spans(pieces, samples, start, end, tolerance)

  claim spans(result, samples, start, end, tolerance)

  var done = List<Piece>(), current = pieces[0], from = start
  for i in 1..pieces.size {
    invariant starts_at(current, from) and is_faithful(current, samples, tolerance)
    invariant ends_at(current, knot_after(pieces[i - 1]))
    invariant every piece in done { not piece.ends_at_corner }
    invariant if done.is_empty() {
      starts_at(current, start)
    } else {
      spans(done, samples, start, from, tolerance)
    }

    to = if i == pieces.size - 1 { end } else { knot_after(pieces[i]) }
    if one_curve.attempt(samples[from.sample..=to.sample], from, to, tolerance, course, trail)
        is :fits(curve) {
      current = Piece { ..pieces[i], curve, first: from.sample }
    } else {
      done.push(current)
      (from, current) = (knot_after(current), pieces[i])
    }
  }

  done + [current]
}

fn split(
  samples: [Point],
  start: Knot,
  end: Knot,
  tolerance: F64,
  course: Course,
  trail: Trail,
  uneven_left: Size,
) -> List<Piece> {
  require start.sample < end.sample < samples.size, trail.covers(start.sample, end.sample)
  proved require are_finite(samples)
  proved require stands_for(start, samples, tolerance) and stands_for(end, samples, tolerance)

  claim spans(result, samples, start, end, tolerance)
  claim terminates

  decreases end.sample - start.sample

  (first, last) = (start.sample, end.sample)

  // A split at a repeat of either end would leave a curve with no length, and so with no direction
  // to pass on. These are the first and last samples that we may split at.
  inner = samples[first + 1..last]
  earliest = first + 1 + (inner.find_where(point => point != samples[first]) else inner.size)
  latest = first + 1 + (inner.find_last_where(point => point != samples[last]) else -1)
  if earliest > latest {
    gap = distance(samples[first], samples[last])
    curve = handles.bridge(start, end, gap, tolerance, course)
    return [Piece { curve, first, last, ends_at_corner: end.is_corner }]
  }

  match one_curve.attempt(samples[first..=last], start, end, tolerance, course, trail) {
    :fits(curve) => [Piece { curve, first, last, ends_at_corner: end.is_corner }]
    :misses(worst) => {
      wanted = first + if uneven_left > 0 { worst } else { (last - first) / 2 }
      join = joins.smooth(samples, trail, first, wanted.clamp(earliest, latest), last, tolerance)

      left = max(uneven_left - 1, 0)

      // allow(deep-input): Past max_uneven_depth each level halves the run, so there are under 80.
      split(samples, start, join, tolerance, course, trail, left)
        + split(samples, join, end, tolerance, course, trail, left)
    }
  }
}

// Returns the piece for a stroke that has only one sample.
pub fn dot(point: Point) -> Piece {
  Piece {
    curve: Cubic { start: point, control1: point, control2: point, end: point },
    first: 0,
    last: 0,
    ends_at_corner: false,
  }
}
