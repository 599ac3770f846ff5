// Judges whether a curve passes its samples, and keeps to the pen's path between them.

import ./geometry { Cubic, Point, distance, is_within, nearest_on_segment }
import ./promises { blur, is_finite, is_timetable }

// How far a curve may bulge between two samples, beyond the tolerance, as a share of their
// distance. It needs some room, or a few samples of a large circle would come out as a polygon.
pub const max_bulge = 0.25

// How far it may be from the steps of a straight course, in tolerances. The promise is 2, and the
// rest is left for cutting the curve to fit its widths, which moves it a little.
pub const max_straight_swing = 1.6

// A step of more than this many tolerances isn't jitter, so it shows which way the pen went.
const min_stride = 4.0

// The curve's heading over such a step stays within 60 degrees of the pen's. This is the cosine.
const min_alignment = 0.5

// Sparse samples don't say just where the pen went. On a winding course a curve may bulge between
// them, so that round strokes stay round. On a straight one it has to keep close to the steps.
pub type Course = straight | winding

// Checks that the curve passes each sample at its time, and keeps to the path between them.
pub fn follows(curve: Cubic, run: [Point], times: [F64], tolerance: F64) -> Bool {
  require times.size == run.size

  claim if result { is_timetable(times, curve, run, tolerance) }
  claim if result and run.size >= 3 { is_finite(curve) }

  passes_samples(curve, run, times, tolerance)
    and stays_on_path(curve, run, times, tolerance, :winding)
}

pub fn passes_samples(curve: Cubic, run: [Point], times: [F64], tolerance: F64) -> Bool {
  require times.size == run.size

  claim result == is_timetable(times, curve, run, tolerance)
  claim if result and run.size >= 3 { is_finite(curve) } by {
    only_a_finite_curve_comes_near(curve, times[1], run[1], tolerance - rounding_error(curve))
  }

  room = tolerance - rounding_error(curve)
  for i in 1..run.size - 1 {
    if not (0.0 <= times[i - 1] <= times[i] <= 1.0) { return false }
    if not (room > 0.0 and is_within(curve.at(times[i]), run[i], room)) { return false }
  }

  true
}

// Returns the furthest that rounding can put `curve.at` from the true curve.
fn rounding_error(curve: Cubic) -> F64 {
  claim identical(result, blur(curve))

  early = max(curve.start.max_abs_component(), curve.control1.max_abs_component())
  late = max(curve.control2.max_abs_component(), curve.end.max_abs_component())
  max(early, late) * (8.0 * F64.epsilon())
}

// Says whether rounding would use up over half of the tolerance, near this point.
pub fn is_lost_in_rounding(tolerance: F64, point: Point) -> Bool {
  tolerance < point.max_abs_component() * (16.0 * F64.epsilon())
}

proof fn only_a_finite_curve_comes_near(curve: Cubic, t: F64, sample: Point, tolerance: F64) {
  claim if is_within(curve.at(t), sample, tolerance) { is_finite(curve) }

  prove if is_within(curve.at(t), sample, tolerance) { curve.at(t).is_finite() }
}

// Checks that the curve doesn't swing out or double back between one sample and the next. A curve
// lies inside the hull of its four points, and each section's ends are already known to be near
// their samples.
pub fn stays_on_path(
  curve: Cubic,
  run: [Point],
  times: [F64],
  tolerance: F64,
  course: Course,
) -> Bool {
  require times.size == run.size

  for i in 1..run.size {
    (from, to) = (run[i - 1], run[i])
    section = curve.section(times[i - 1], times[i])
    if not stays_near(section, from, to, tolerance, course) { return false }
    if distance(from, to) > min_stride * tolerance and not heads_along(section, to - from) {
      return false
    }
  }

  true
}

// Checks that a curve from one sample to the next doesn't swing out.
pub fn stays_near(curve: Cubic, from: Point, to: Point, tolerance: F64, course: Course) -> Bool {
  claim if result { curve.control1.is_finite() and curve.control2.is_finite() }

  var room = tolerance + max_bulge * distance(from, to)
  if course == :straight { room = min(room, max_straight_swing * tolerance) }
  for control in [curve.control1, curve.control2] {
    if not is_within(control, nearest_on_segment(control, from, to), room) { return false }
  }

  true
}

// A curve's heading is always a blend of the three legs between its points.
fn heads_along(curve: Cubic, step: Point) -> Bool {
  heading = step.normalize_or_zero()
  legs = [curve.control1 - curve.start, curve.control2 - curve.control1, curve.end - curve.control2]
  legs.all(leg => is_aligned(leg, heading))
}

// Says whether a leg points nearly the same way as a unit vector.
pub fn is_aligned(leg: Point, heading: Point) -> Bool {
  leg.dot(heading) >= min_alignment * leg.length()
}
