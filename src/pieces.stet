// Splits a run of samples until each part has a curve that fits it.

import ./geometry { Cubic, Point, distance }
import ./knots { Knot }
import ./one_curve

// A curve, and the samples that it stands for. Those run from `first` to `last`, inclusive.
pub data Piece { curve: Cubic, first: Size, last: Size }

// Splitting at the worst sample can peel a long run apart a few samples at a time, which takes
// quadratic time. So after this many splits within splits, runs are cut in half instead.
const max_uneven_depth = 24

// Returns the pieces from one knot to another, which turn smoothly into each other.
pub fn between(samples: [Point], start: Knot, end: Knot, tolerance: F64) -> List<Piece> {
  require start.sample < end.sample < samples.size

  split(samples, start, end, tolerance, 0)
}

fn split(samples: [Point], start: Knot, end: Knot, tolerance: F64, depth: Size) -> List<Piece> {
  (first, last) = (start.sample, end.sample)
  if last == first + 1 {
    curve = one_curve.bridge(start, end, distance(samples[first], samples[last]), tolerance)
    return [Piece { curve, first, last }]
  }

  match one_curve.attempt(samples[first..=last], start, end, tolerance) {
    :fits(curve) => [Piece { curve, first, last }]
    :misses(worst) => {
      sample = first + if depth < max_uneven_depth { worst } else { (last - first) / 2 }
      join = knots.smooth(samples, first, sample, last, tolerance)
      split(samples, start, join, tolerance, depth + 1)
        + split(samples, join, end, tolerance, depth + 1)
    }
  }
}

// Returns the piece for a stroke that has only one sample.
pub fn dot(point: Point) -> Piece {
  Piece {
    curve: Cubic { start: point, control1: point, control2: point, end: point },
    first: 0,
    last: 0,
  }
}
