// Builds a curve between two knots, or moves one onto them, by placing its handles. A handle runs
// from an end of the curve to the control point beside it.

import ./curve_checks { Course, is_aligned, is_lost_in_rounding, max_straight_swing }
import ./geometry { Cubic, Point, distance, nearest_on_segment }
import ./knots { Knot }
import ./promises { is_finite }

// A bridge's handles are this share of its gap. Nothing judges a bridge, so this can't be more than
// curve_checks.max_bulge. It's then within its room, whichever way its knots point.
const bridge_handle = 0.25

// A handle at a smooth join is at least this many tolerances long, even where the pen didn't move.
// With none at all, the curve would have no direction, and would hide a kink between its neighbors.
pub const resting_handle = 0.1

pub spec fn runs_between(curve: Cubic, start: Point, end: Point) -> Bool {
  identical(curve.start, start) and identical(curve.end, end)
}

// Returns a curve that follows the knots' directions, with its control points `handle` away.
pub fn first_guess(start: Knot, end: Knot, handle: F64) -> Cubic {
  chord = (end.point - start.point).normalize_or_zero()
  Cubic {
    start: start.point,
    control1: start.point + (start.direction else chord) * handle,
    control2: end.point - (end.direction else chord) * handle,
    end: end.point,
  }
}

// Makes each handle that has a direction reach at least `shortest` along it.
pub fn with_forward_handles(
  curve: Cubic,
  leaving: Point?,
  arriving: Point?,
  shortest: F64,
) -> Cubic {
  claim runs_between(result, curve.start, curve.end)

  var fixed = curve
  if leaving is some(direction) and (curve.control1 - curve.start).dot(direction) < shortest {
    fixed.control1 = curve.start + direction * shortest
  }

  if arriving is some(direction) and (curve.end - curve.control2).dot(direction) < shortest {
    fixed.control2 = curve.end - direction * shortest
  }

  fixed
}

// Returns a curve between the knots of two samples that are `gap` apart, and have nothing between
// them but repeats.
pub fn bridge(start: Knot, end: Knot, gap: F64, tolerance: F64, course: Course) -> Cubic {
  claim runs_between(result, start.point, end.point)
  claim if start.point.is_finite() and end.point.is_finite() { is_finite(result) }

  var guess = first_guess(start, end, gap * bridge_handle)
  guess.control1 = reined_in(guess.control1, start.point, end.point, tolerance, course)
  guess.control2 = reined_in(guess.control2, end.point, start.point, tolerance, course)
  curve = with_forward_handles(guess, start.direction, end.direction, tolerance * resting_handle)
  if curve.control1.is_finite() and curve.control2.is_finite() { return curve }

  // The gap overflowed.
  Cubic { ..curve, control1: start.point, control2: end.point }
}

// Shortens the handle at a bridge's `near` end, if it would swing out from a straight course. On
// any course, one that isn't heading the pen's way would make a hook, or run on past where it
// turned.
fn reined_in(control: Point, near: Point, far: Point, tolerance: F64, course: Course) -> Point {
  if course == :winding and is_aligned(control - near, (far - near).normalize_or_zero()) {
    return control
  }

  // Rounding would lose the direction of a handle that's too short, and so leave a kink.
  if is_lost_in_rounding(tolerance, near) { return control }
  least_room = 1e-8 * distance(near, far)

  // The ends may be off their samples, which uses up some of the room.
  room = max((max_straight_swing - knots.max_shift) * tolerance, least_room)
  swing = distance(control, nearest_on_segment(control, near, far))
  if swing > room { near + (control - near) * (room / swing) } else { control }
}

// Returns the curve with its ends moved onto knots that are close to them, and are heading its way.
pub fn moved_to(curve: Cubic, start: Knot, end: Knot, tolerance: F64) -> Cubic {
  claim runs_between(result, start.point, end.point)

  moved = Cubic {
    start: start.point,
    control1: start.point + (curve.control1 - curve.start),
    control2: end.point + (curve.control2 - curve.end),
    end: end.point,
  }

  with_forward_handles(moved, start.direction, end.direction, tolerance * resting_handle)
}

// Says whether the whole curve is smaller than the shortest handle that a join may have.
pub fn is_speck(curve: Cubic, tolerance: F64) -> Bool {
  others = [curve.control1, curve.control2, curve.end]
  others.all(point => distance(point, curve.start) <= tolerance * resting_handle)
}
