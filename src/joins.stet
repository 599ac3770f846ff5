// Places a knot in the middle of a smooth run, where it follows the stroke and not its noise.

import vectors { vec2 }
import ./geometry { Point, toward }
import ./knots { Knot, shifted }
import ./least_squares { NormalEquations }
import ./passages { Passage }
import ./promises { are_finite, stands_for }
import ./trails { max_jitter, travel }

// A join's direction is read from this share of its shorter side. A long curve needs a long look,
// since a small error in its direction carries it far from the samples.
const window_share = 0.3
const min_window = 3.0  // This is in tolerances.

// How far a parabola may lead it off the trail, in tolerances. One that spans several long steps
// can miss by much more than any noise.
const max_detour = 0.6

// Returns a smooth join at `sample`, for a run from `first` to `last` that's being split there.
//
// Runs are split at their worst sample, which tends to be their noisiest. So the join is put on a
// parabola that's fitted to the trail around it, and not on the sample itself.
pub fn smooth(passage: Passage, first: Size, sample: Size, last: Size) -> Knot {
  require first < sample < last < passage.samples.size, passage.trail.covers(first, last)
  proved require are_finite(passage.samples)

  claim result.sample == sample and not result.is_corner
  claim stands_for(result, passage.samples, passage.tolerance())

  (drawn, tolerance) = (passage.samples[sample], passage.tolerance())
  (run, center) = (passage.trail.part(first, last), sample - first)
  parabola = parabola_at(run, center, tolerance)
  wanted = run[center] + toward(Point.zero(), parabola.shift, max_detour * tolerance)
  point = shifted(drawn, wanted - drawn, tolerance)

  // Near an end of the run, the parabola may have seen nothing but a pause. The trail goes further.
  heading = if parabola.is_cut_short { passage.trail.heading(sample) } else { none }

  // Where the pen rests or turns straight back, any direction is as good as another.
  Knot { sample, point, direction: heading else parabola.direction else vec2(1.0, 0.0) }
}

// Returns a knot for the end of a run that's still growing. It sheds its noise as a smooth join
// does, but leaves the direction free.
pub fn loose(samples: [Point], first: Size, sample: Size, tolerance: F64) -> Knot {
  require first < sample < samples.size - 1
  proved require are_finite(samples)

  claim result.sample == sample and not result.is_corner and stands_for(result, samples, tolerance)

  shift = parabola_at(samples[first..], sample - first, tolerance).shift
  Knot { sample, point: shifted(samples[sample], shift, tolerance), direction: none }
}

// `shift` leads from a point of the run to the parabola. It's cut short if either side of the run
// is shorter than the least window.
data Parabola { shift: Point, direction: Point?, is_cut_short: Bool }

fn parabola_at(run: [Point], center: Size, tolerance: F64) -> Parabola {
  require center < run.size

  traveled = travel(run, tolerance)
  shorter_side = min(traveled[center], traveled[run.size - 1] - traveled[center])
  window = max(shorter_side * window_share, min_window * tolerance)

  // Going one sample past the window gives sparse samples a neighbor on each side.
  from = traveled[..center].find_last_where(so_far => so_far < traveled[center] - window) else 0
  to = traveled.find_where(so_far => so_far > traveled[center] + window) else run.size - 1

  // If one side is only jitter, a parabola would bend to follow it, so we fit a straight line.
  may_bend = shorter_side > max_jitter * tolerance

  var xs = NormalEquations.new(), ys = NormalEquations.new()
  for i in from..=to {
    (u, offset) = ((traveled[i] - traveled[center]) / window, run[i] - run[center])
    row = [1.0, u, if may_bend { u * u } else { 0.0 }, 0.0]
    xs.add(row, offset.x, 1.0)
    ys.add(row, offset.y, 1.0)
  }

  (x, y) = (xs.solve(1e-9), ys.solve(1e-9))
  Parabola {
    shift: vec2(x[0], y[0]),
    direction: vec2(x[1], y[1]).normalize(),
    is_cut_short: shorter_side < min_window * tolerance,
  }
}
