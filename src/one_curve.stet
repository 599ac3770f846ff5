// Fits a single curve to a run of samples, by least squares and Newton steps.

import vectors { vec2 }
import ./geometry { Cubic, Point, distance, is_within, nearest_on_segment }
import ./hooks { has_hook }
import ./knots { Knot }
import ./least_squares { NormalEquations }
import ./promises { blur, is_finite, is_timetable, passes_in_order }
import ./trails { Trail }

// These only decide how hard we try. A run that we give up on is split.
const max_rounds = 16
const plain_steps = 2
const min_progress = 0.9  // A round has to shrink the worst error to this share of what it was.

// How much an error along the curve counts, beside one across it. A Newton step slides such an
// error away for free, so giving it full weight would make the rounds converge very slowly.
const sliding_weight = 0.01

// Keeps a control point still where too few samples say where it should go.
const damping = 1e-4

// A control point at a smooth join stays ahead of its knot by this share of the run's length, or
// the curve could set off backward.
const min_handle = 0.02

// Where the pen didn't move, it stays this many tolerances ahead. With no handle at all, the curve
// would have no direction, and would hide a kink between its neighbors.
const resting_handle = 0.1

// Sparse samples don't say just where the pen went. On a winding course a curve may bulge between
// them, so that round strokes stay round. On a straight one it has to keep close to the steps.
pub type Course = straight | winding

// `worst` is the index in the run of the sample that was furthest from the last curve tried.
pub type Attempt = fits(Cubic) | misses(Size)

// Looks for a curve from `start` to `end` that passes within the tolerance of the samples between,
// in order. `run` includes the knots' own samples.
pub fn attempt(
  run: [Point],
  start: Knot,
  end: Knot,
  tolerance: F64,
  course: Course,
  trail: Trail,
) -> Attempt {
  require run.size >= 3, trail.covers(start.sample, end.sample)

  claim is_sound(result, run, start, end, tolerance)

  if run.any(sample => is_lost_in_rounding(tolerance, sample)) { return :misses(run.size / 2) }
  search(run, start, end, tolerance, (curve, times) => {
    stays_on_path(curve, run, times, tolerance, course)
      and not has_hook(curve, trail, start.sample, end.sample, tolerance)
  }).0
}

// Returns the `t` that each sample is matched with, on a curve that was fitted between these knots.
pub fn timetable(curve: Cubic, run: [Point], start: Knot, end: Knot, tolerance: F64) -> List<F64> {
  require run.size >= 2

  claim result.size == run.size

  // A bridge has nothing but repeats of its ends.
  moved = run.find_where(sample => sample != run[0]) else run.size - 1
  if run.size == 2 or run[moved..].all(sample => sample == run[moved]) {
    return List.filled_by(run.size, i => if i < moved { 0.0 } else { 1.0 })
  }

  search(run, start, end, tolerance, (_, times) => follows(curve, run, times, tolerance)).1
}

spec fn is_sound(outcome: Attempt, run: [Point], start: Knot, end: Knot, tolerance: F64) -> Bool {
  match outcome {
    :fits(curve) => runs_between(curve, start.point, end.point)
      and is_finite(curve)
      and passes_in_order(curve, run, tolerance)
    :misses(worst) => 0 < worst < run.size - 1
  }
}

// Tries ever better curves until one passes the samples, and `will_do` accepts it with their times.
// Returns the outcome, and the times on the last curve tried.
fn search(
  run: [Point],
  start: Knot,
  end: Knot,
  tolerance: F64,
  will_do: fn(Cubic, [F64]) -> Bool,
) -> (Attempt, List<F64>) {
  require run.size >= 3

  claim is_sound(result.0, run, start, end, tolerance) and result.1.size == run.size

  traveled = knots.travel(run, tolerance)
  length = traveled[run.size - 1]
  shortest = max(length * min_handle, tolerance * resting_handle)

  // For each sample, this is the `t` of the point on the curve that it's matched with.
  var times = traveled.map(so_far => if so_far < length { so_far / length } else { 1.0 })
  times[0] = 0.0

  var curve = first_guess(start, end, length / 3.0), worst = 1, last_error = F64.infinity()
  var was_refused = false
  for round in 0..max_rounds {
    invariant runs_between(curve, start.point, end.point) and 0 < worst < run.size - 1

    weight = if round == 0 { 1.0 } else { sliding_weight }
    curve = improved(curve, run, times, start.direction, end.direction, weight)
    curve = with_forward_handles(curve, start.direction, end.direction, shortest)
    retime(edit times, curve, run)

    if passes_samples(curve, run, times, tolerance) {
      if will_do(curve, times) { return (:fits(curve), times) }
      was_refused = true
    }

    (furthest, error) = worst_sample(curve, run, times)
    worst = furthest
    if not (error < last_error * min_progress) { break }
    last_error = error
  }

  // Least squares goes out of its way to meet jitter, where a plain curve may be near enough.
  if was_refused {
    guess = first_guess(start, end, distance(start.point, end.point) / 3.0)
    curve = with_forward_handles(guess, start.direction, end.direction, shortest)
    for _ in 0..plain_steps { retime(edit times, curve, run) }
    if passes_samples(curve, run, times, tolerance) and will_do(curve, times) {
      return (:fits(curve), times)
    }
  }

  (:misses(worst), times)
}

// Matches each sample between the run's ends with a nearer point of the curve.
fn retime(edit times: [F64], curve: Cubic, run: [Point]) {
  require times.size == run.size

  for i in 1..run.size - 1 { times[i] = newton_step(curve, run[i], times[i]) }
  put_in_order(edit times)
}

pub spec fn runs_between(curve: Cubic, start: Point, end: Point) -> Bool {
  identical(curve.start, start) and identical(curve.end, end)
}

// Rounding would use up over half of so fine a tolerance, so it isn't worth trying for a fit. The
// run is split until each sample is the end of a curve, which is exact.
fn is_lost_in_rounding(tolerance: F64, sample: Point) -> Bool {
  tolerance < sample.max_abs_component() * (16.0 * F64.epsilon())
}

// Returns a curve between the knots of two samples that are `gap` apart, and have nothing between
// them but repeats.
pub fn bridge(start: Knot, end: Knot, gap: F64, tolerance: F64, course: Course) -> Cubic {
  claim runs_between(result, start.point, end.point)
  claim if start.point.is_finite() and end.point.is_finite() { is_finite(result) }

  var guess = first_guess(start, end, gap * max_bulge)
  guess.control1 = reined_in(guess.control1, start.point, end.point, tolerance, course)
  guess.control2 = reined_in(guess.control2, end.point, start.point, tolerance, course)
  curve = with_forward_handles(guess, start.direction, end.direction, tolerance * resting_handle)
  if curve.control1.is_finite() and curve.control2.is_finite() { return curve }

  // The gap overflowed.
  Cubic { ..curve, control1: start.point, control2: end.point }
}

// Shortens the handle at a bridge's `near` end, if it would swing out from a straight course. On
// any course, one that isn't heading the pen's way would make a hook, or run on past where it
// turned.
fn reined_in(control: Point, near: Point, far: Point, tolerance: F64, course: Course) -> Point {
  if course == :winding and is_aligned(control - near, (far - near).normalize_or_zero()) {
    return control
  }

  // Rounding would lose the direction of a handle that's too short, and so leave a kink.
  if is_lost_in_rounding(tolerance, near) { return control }
  least_room = 1e-8 * distance(near, far)

  // The ends may be off their samples, which uses up some of the room.
  room = max((max_straight_swing - knots.max_shift) * tolerance, least_room)
  swing = distance(control, nearest_on_segment(control, near, far))
  if swing > room { near + (control - near) * (room / swing) } else { control }
}

// Returns the curve with its ends moved onto knots that are close to them, and are heading its way.
pub fn moved_to(curve: Cubic, start: Knot, end: Knot, tolerance: F64) -> Cubic {
  claim runs_between(result, start.point, end.point)

  moved = Cubic {
    start: start.point,
    control1: start.point + (curve.control1 - curve.start),
    control2: end.point + (curve.control2 - curve.end),
    end: end.point,
  }

  with_forward_handles(moved, start.direction, end.direction, tolerance * resting_handle)
}

// Says whether the whole curve is smaller than the shortest handle that a join may have.
pub fn is_speck(curve: Cubic, tolerance: F64) -> Bool {
  others = [curve.control1, curve.control2, curve.end]
  others.all(point => distance(point, curve.start) <= tolerance * resting_handle)
}

// Returns a curve that follows the knots' directions, with its control points `handle` away.
fn first_guess(start: Knot, end: Knot, handle: F64) -> Cubic {
  chord = (end.point - start.point).normalize_or_zero()
  Cubic {
    start: start.point,
    control1: start.point + (start.direction else chord) * handle,
    control2: end.point - (end.direction else chord) * handle,
    end: end.point,
  }
}

// Moves the control points to where they best match each sample with the curve's point at its time.
fn improved(
  curve: Cubic,
  run: [Point],
  times: [F64],
  leaving: Point?,
  arriving: Point?,
  weight_along: F64,
) -> Cubic {
  require times.size == run.size

  claim runs_between(result, curve.start, curve.end)

  (a, b) = freedom(leaving)
  (c, d) = freedom(arriving)
  var equations = NormalEquations.new()
  for i in 1..run.size - 1 {
    (t, u) = (times[i], 1.0 - times[i])
    (pull1, pull2) = (3.0 * u * u * t, 3.0 * u * t * t)
    miss = run[i] - curve.at(t)
    along = curve.velocity(t).normalize() else vec2(1.0, 0.0)
    for (axis, weight) in [(along, weight_along), (along.perpendicular(), 1.0)] {
      row = [pull1 * a.dot(axis), pull1 * b.dot(axis), pull2 * c.dot(axis), pull2 * d.dot(axis)]
      equations.add(row, miss.dot(axis), weight)
    }
  }

  moves = equations.solve(damping)
  Cubic {
    ..curve,
    control1: curve.control1 + a * moves[0] + b * moves[1],
    control2: curve.control2 + c * moves[2] + d * moves[3],
  }
}

// Returns the two ways that a control point may move. At a smooth join it only has one.
fn freedom(direction: Point?) -> (Point, Point) {
  if direction is some(along) { (along, vec2(0.0, 0.0)) } else { (vec2(1.0, 0.0), vec2(0.0, 1.0)) }
}

fn with_forward_handles(curve: Cubic, leaving: Point?, arriving: Point?, shortest: F64) -> Cubic {
  claim runs_between(result, curve.start, curve.end)

  var fixed = curve
  if leaving is some(direction) and (curve.control1 - curve.start).dot(direction) < shortest {
    fixed.control1 = curve.start + direction * shortest
  }

  if arriving is some(direction) and (curve.end - curve.control2).dot(direction) < shortest {
    fixed.control2 = curve.end - direction * shortest
  }

  fixed
}

// Returns a `t` whose point on the curve is nearer to the sample.
fn newton_step(curve: Cubic, sample: Point, t: F64) -> F64 {
  (offset, velocity) = (curve.at(t) - sample, curve.velocity(t))
  bend = velocity.length_squared() + offset.dot(curve.acceleration(t))

  // Otherwise the step would head for the furthest point, and not the nearest.
  if bend > 0.0 { (t - offset.dot(velocity) / bend).clamp(0.0, 1.0) } else { t }
}

// Newton steps move each time on its own, so a later sample can come to be matched with an earlier
// point. Times that are out of order meet halfway. Jitter loses little by that, but where the pen
// really went back and the curve doesn't, it shows as an error.
fn put_in_order(edit times: [F64]) {
  var earliest_ahead = copy times
  for i in reverse 1..times.size {
    earliest_ahead[i - 1] = min(earliest_ahead[i - 1], earliest_ahead[i])
  }

  var latest = 0.0
  for i in 0..times.size {
    latest = max(latest, times[i])
    times[i] = (latest + earliest_ahead[i]) / 2.0
  }
}

fn worst_sample(curve: Cubic, run: [Point], times: [F64]) -> (Size, F64) {
  require times.size == run.size, run.size >= 3

  claim 0 < result.0 < run.size - 1

  var worst: Size = run.size / 2, largest = 0.0
  for i in 1..run.size - 1 {
    error = (curve.at(times[i]) - run[i]).length_squared()
    if error > largest { (worst, largest) = (i, error) }
  }

  (worst, largest.sqrt())
}

// Checks that the curve passes each sample at its time, and keeps to the path between them.
pub fn follows(curve: Cubic, run: [Point], times: [F64], tolerance: F64) -> Bool {
  require times.size == run.size

  claim if result { is_timetable(times, curve, run, tolerance) }
  claim if result and run.size >= 3 { is_finite(curve) }

  passes_samples(curve, run, times, tolerance)
    and stays_on_path(curve, run, times, tolerance, :winding)
}

fn passes_samples(curve: Cubic, run: [Point], times: [F64], tolerance: F64) -> Bool {
  require times.size == run.size

  claim result == is_timetable(times, curve, run, tolerance)
  claim if result and run.size >= 3 { is_finite(curve) } by {
    only_a_finite_curve_comes_near(curve, times[1], run[1], tolerance - rounding_error(curve))
  }

  room = tolerance - rounding_error(curve)
  for i in 1..run.size - 1 {
    if not (0.0 <= times[i - 1] <= times[i] <= 1.0) { return false }
    if not (room > 0.0 and is_within(curve.at(times[i]), run[i], room)) { return false }
  }

  true
}

// Returns the furthest that rounding can put `curve.at` from the true curve.
fn rounding_error(curve: Cubic) -> F64 {
  claim identical(result, blur(curve))

  early = max(curve.start.max_abs_component(), curve.control1.max_abs_component())
  late = max(curve.control2.max_abs_component(), curve.end.max_abs_component())
  max(early, late) * (8.0 * F64.epsilon())
}

proof fn only_a_finite_curve_comes_near(curve: Cubic, t: F64, sample: Point, tolerance: F64) {
  claim if is_within(curve.at(t), sample, tolerance) { is_finite(curve) }

  prove if is_within(curve.at(t), sample, tolerance) { curve.at(t).is_finite() }
}

// How far a curve may bulge between two samples, beyond the tolerance, as a share of their
// distance. It needs some room, or a few samples of a large circle would come out as a polygon.
const max_bulge = 0.25

// How far it may be from the steps of a straight course, in tolerances. The promise is 2, and the
// rest is left for cutting the curve to fit its widths, which moves it a little.
const max_straight_swing = 1.6

// A step of more than this many tolerances isn't jitter, so it shows which way the pen went.
const min_stride = 4.0

// The curve's heading over such a step stays within 60 degrees of the pen's. This is the cosine.
const min_alignment = 0.5

// Checks that the curve doesn't swing out or double back between one sample and the next. A curve
// lies inside the hull of its four points, and each section's ends are already known to be near
// their samples.
fn stays_on_path(curve: Cubic, run: [Point], times: [F64], tolerance: F64, course: Course) -> Bool {
  require times.size == run.size

  for i in 1..run.size {
    (from, to) = (run[i - 1], run[i])
    section = curve.section(times[i - 1], times[i])
    if not stays_near(section, from, to, tolerance, course) { return false }
    if distance(from, to) > min_stride * tolerance and not heads_along(section, to - from) {
      return false
    }
  }

  true
}

// Checks that a curve from one sample to the next doesn't swing out.
pub fn stays_near(curve: Cubic, from: Point, to: Point, tolerance: F64, course: Course) -> Bool {
  claim if result { curve.control1.is_finite() and curve.control2.is_finite() }

  var room = tolerance + max_bulge * distance(from, to)
  if course == :straight { room = min(room, max_straight_swing * tolerance) }
  for control in [curve.control1, curve.control2] {
    if not is_within(control, nearest_on_segment(control, from, to), room) { return false }
  }

  true
}

// A curve's heading is always a blend of the three legs between its points.
fn heads_along(curve: Cubic, step: Point) -> Bool {
  heading = step.normalize_or_zero()
  legs = [curve.control1 - curve.start, curve.control2 - curve.control1, curve.end - curve.control2]
  legs.all(leg => is_aligned(leg, heading))
}

fn is_aligned(leg: Point, heading: Point) -> Bool {
  leg.dot(heading) >= min_alignment * leg.length()
}
