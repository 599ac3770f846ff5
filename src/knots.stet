// The places where curves begin and end.

import ./geometry { Point, is_within }
import ./promises { is_near }

// How far a join may move off its sample to shed that sample's noise, in tolerances.
pub const max_shift = 0.8

// `point` is where the curves meet, and stands for the sample whose index is `sample`. At a smooth
// join, both curves follow `direction`, which is a unit vector. Elsewhere they're free to turn.
pub data Knot { sample: Size, point: Point, direction: Point?, is_corner: Bool = false }

// Returns a knot that's exactly on a sample, and leaves the direction free.
pub fn pinned(samples: [Point], sample: Size) -> Knot {
  require sample < samples.size

  Knot { sample, point: samples[sample], direction: none }
}

pub fn corner(samples: [Point], sample: Size) -> Knot {
  require sample < samples.size

  Knot { ..pinned(samples, sample), is_corner: true }
}

// Says whether a smooth join for `sample` may be at `point`.
pub fn may_join(point: Point, sample: Point, tolerance: F64) -> Bool {
  claim if result { is_near(point, sample, tolerance) }

  // The second test follows from the first, but the prover can't see that at the limits of F64.
  is_within(point, sample, max_shift * tolerance) and is_within(point, sample, tolerance)
}

// Moves a join off its sample, as far along `shift` as it may go.
pub fn shifted(sample: Point, shift: Point, tolerance: F64) -> Point {
  claim is_near(result, sample, tolerance)
  claim if sample.is_finite() { result.is_finite() }

  // Rounding can carry it further than we ask, which matters if the tolerance is tiny beside the
  // coordinates.
  longest = max(max_shift * tolerance - sample.max_abs_component() * F64.epsilon(), 0.0)
  moved = sample + shift * min(1.0, longest / shift.length())

  // The shift may have overflowed, or been too short to measure.
  if is_within(moved, sample, tolerance) { moved } else { sample }
}
