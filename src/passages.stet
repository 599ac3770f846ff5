// All that's known about a part of the stroke before any curve is fitted to it.

import ./curve_checks { Course }
import ./geometry { Point, may_be_straight }
import ./knots { Knot }
import ./trails { Trail }

// `samples` are the whole stroke's. The course and the trail are those from one knot to another,
// and stay the same however that part is split.
pub data Passage { samples: [Point], course: Course, trail: Trail }

// Samples after `horizon` have no say in whether the course is straight, since a corner may yet cut
// them off.
pub fn Passage.new(
  samples: [Point],
  start: Knot,
  end: Knot,
  tolerance: F64,
  horizon: Size,
) -> Passage {
  require start.sample < end.sample < samples.size

  claim identical(result.samples, samples) and identical(result.tolerance(), tolerance)
  claim result.covers(start, end)

  known = samples[start.sample..=horizon.clamp(start.sample, end.sample)]
  Passage {
    samples,
    course: if may_be_straight(known, tolerance) { :straight } else { :winding },
    trail: Trail.new(samples, start, end, tolerance),
  }
}

pub fn Passage.tolerance(self) -> F64 { @trail.tolerance }

pub fn Passage.covers(self, start: Knot, end: Knot) -> Bool {
  start.sample < end.sample < @samples.size and @trail.covers(start.sample, end.sample)
}
