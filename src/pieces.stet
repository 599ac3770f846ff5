// Splits a run of samples until each part has a curve that fits it.

import ./geometry { Cubic, Point, distance }
import ./handles
import ./joins
import ./knots { Knot }
import ./one_curve
import ./passages { Passage }
import ./promises { are_finite, is_faithful, spans, stands_for, starts_at, ends_at }

// A curve, and the samples that it stands for. Those run from `first` to `last`, inclusive.
// If it ends at a corner, the curve ends exactly on sample `last`. Otherwise it turns smoothly into
// the next piece, if there is one.
pub data Piece { curve: Cubic, first: Size, last: Size, ends_at_corner: Bool }

// Returns the knot that the next piece has to start from.
pub fn knot_after(piece: Piece) -> Knot {
  Knot {
    sample: piece.last,
    point: piece.curve.end,
    direction: if piece.ends_at_corner {
      none
    } else {
      (piece.curve.end - piece.curve.control2).normalize()
    },
    is_corner: piece.ends_at_corner,
  }
}

// Splitting at the worst sample can peel a long run apart a few samples at a time, which takes
// quadratic time. So after this many splits within splits, runs are cut in half instead.
const max_uneven_depth = 24

// Returns the pieces from one knot to another, which turn smoothly into each other. Passage.new
// says what `horizon` is.
pub fn between(
  samples: [Point],
  start: Knot,
  end: Knot,
  tolerance: F64,
  horizon: Size,
) -> List<Piece> {
  require start.sample < end.sample < samples.size
  proved require are_finite(samples)
  proved require stands_for(start, samples, tolerance) and stands_for(end, samples, tolerance)

  claim spans(result, samples, start, end, tolerance)

  passage = Passage.new(samples, start, end, tolerance, horizon)
  merged(passage, split(passage, start, end, max_uneven_depth), start, end)
}

// Joins neighbors that one curve can replace. An early split often turns out not to be needed once
// the later ones are made.
fn merged(passage: Passage, pieces: [Piece], start: Knot, end: Knot) -> List<Piece> {
  spec samples = passage.samples
  spec tolerance = passage.tolerance()

  require passage.covers(start, end)
  proved require spans(pieces, samples, start, end, tolerance)

  claim spans(result, samples, start, end, tolerance)

  var done = List<Piece>(), current = pieces[0], from = start
  for i in 1..pieces.size {
    invariant starts_at(current, from) and is_faithful(current, samples, tolerance)
    invariant ends_at(current, knot_after(pieces[i - 1]))
    invariant every piece in done { not piece.ends_at_corner }
    invariant if done.is_empty() {
      starts_at(current, start)
    } else {
      spans(done, samples, start, from, tolerance)
    }

    to = if i == pieces.size - 1 { end } else { knot_after(pieces[i]) }
    if one_curve.attempt(passage, from, to) is :fits(curve) {
      current = Piece { ..pieces[i], curve, first: from.sample }
    } else {
      done.push(current)
      (from, current) = (knot_after(current), pieces[i])
    }
  }

  done + [current]
}

fn split(passage: Passage, start: Knot, end: Knot, uneven_left: Size) -> List<Piece> {
  require passage.covers(start, end)
  proved require are_finite(passage.samples)
  proved require stands_for(start, passage.samples, passage.tolerance())
  proved require stands_for(end, passage.samples, passage.tolerance())

  claim spans(result, passage.samples, start, end, passage.tolerance())
  claim terminates

  decreases end.sample - start.sample

  (samples, first, last) = (passage.samples, start.sample, end.sample)

  // A split at a repeat of either end would leave a curve with no length, and so with no direction
  // to pass on. These are the first and last samples that we may split at.
  inner = samples[first + 1..last]
  earliest = first + 1 + (inner.find_where(point => point != samples[first]) else inner.size)
  latest = first + 1 + (inner.find_last_where(point => point != samples[last]) else -1)
  if earliest > latest {
    gap = distance(samples[first], samples[last])
    curve = handles.bridge(start, end, gap, passage.tolerance(), passage.course)
    return [Piece { curve, first, last, ends_at_corner: end.is_corner }]
  }

  match one_curve.attempt(passage, start, end) {
    :fits(curve) => [Piece { curve, first, last, ends_at_corner: end.is_corner }]
    :misses(worst) => {
      wanted = first + if uneven_left > 0 { worst } else { (last - first) / 2 }
      join = joins.smooth(passage, first, wanted.clamp(earliest, latest), last)

      left = max(uneven_left - 1, 0)

      // allow(deep-input): Past max_uneven_depth each level halves the run, so there are under 80.
      split(passage, start, join, left) + split(passage, join, end, left)
    }
  }
}

// Returns the piece for a stroke that has only one sample.
pub fn dot(point: Point) -> Piece {
  Piece {
    curve: Cubic { start: point, control1: point, control2: point, end: point },
    first: 0,
    last: 0,
    ends_at_corner: false,
  }
}
