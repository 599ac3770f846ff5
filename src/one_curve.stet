// Searches for a single curve that fits a run of samples, by least squares and Newton steps.

import vectors { vec2 }
import ./curve_checks { follows, is_lost_in_rounding, passes_samples, stays_on_path }
import ./geometry { Cubic, Point, distance }
import ./handles { first_guess, resting_handle, runs_between, with_forward_handles }
import ./hooks { has_hook }
import ./knots { Knot }
import ./least_squares { NormalEquations }
import ./passages { Passage }
import ./promises { is_finite, passes_in_order }
import ./trails

// These only decide how hard we try. A run that we give up on is split.
const max_rounds = 16
const plain_steps = 2
const min_progress = 0.9  // A round has to shrink the worst error to this share of what it was.

// How much an error along the curve counts, beside one across it. A Newton step slides such an
// error away for free, so giving it full weight would make the rounds converge very slowly.
const sliding_weight = 0.01

// Keeps a control point still where too few samples say where it should go.
const damping = 1e-4

// A control point at a smooth join stays ahead of its knot by this share of the run's length, or
// the curve could set off backward.
const min_handle = 0.02

// A miss has the index in the run of the sample that was furthest from the curve.
pub type Attempt = fits(Cubic) | misses(Size)

// Looks for a curve from `start` to `end` that passes within the tolerance of the samples between,
// in order.
pub fn attempt(passage: Passage, start: Knot, end: Knot) -> Attempt {
  require passage.covers(start, end), end.sample - start.sample >= 2

  claim is_sound(
    result,
    passage.samples[start.sample..=end.sample],
    start,
    end,
    passage.tolerance(),
  )

  (run, tolerance) = (passage.samples[start.sample..=end.sample], passage.tolerance())

  // It isn't worth trying for so fine a fit. The run is split until each sample is the end of a
  // curve, which is exact.
  if run.any(sample => is_lost_in_rounding(tolerance, sample)) { return :misses(run.size / 2) }

  var draft = Draft.new(run, start, end, tolerance)
  fits = draft.search((curve, times) => {
    stays_on_path(curve, run, times, tolerance, passage.course)
      and not has_hook(curve, passage.trail, start.sample, end.sample)
  })

  if fits { :fits(draft.curve) } else { :misses(draft.worst) }
}

// Returns the `t` that each sample is matched with, on a curve that was fitted between these knots.
pub fn timetable(curve: Cubic, run: [Point], start: Knot, end: Knot, tolerance: F64) -> List<F64> {
  require run.size >= 2

  claim result.size == run.size

  // A bridge has nothing but repeats of its ends.
  moved = run.find_where(sample => sample != run[0]) else run.size - 1
  if run.size == 2 or run[moved..].all(sample => sample == run[moved]) {
    return List.filled_by(run.size, i => if i < moved { 0.0 } else { 1.0 })
  }

  var draft = Draft.new(run, start, end, tolerance)
  _ = draft.search((_, times) => follows(curve, run, times, tolerance))
  draft.times
}

spec fn is_sound(outcome: Attempt, run: [Point], start: Knot, end: Knot, tolerance: F64) -> Bool {
  match outcome {
    :fits(curve) => runs_between(curve, start.point, end.point)
      and is_finite(curve)
      and passes_in_order(curve, run, tolerance)
    :misses(worst) => 0 < worst < run.size - 1
  }
}

// The latest curve that has been tried for a run.
type Draft {
  run: [Point],
  start: Knot,
  end: Knot,
  tolerance: F64,
  shortest_handle: F64,
  curve: Cubic,

  // For each sample, this is the `t` of the point on the curve that it's matched with.
  times: List<F64>,

  // The sample that least squares last left furthest from the curve.
  worst: Size = 1,
} where times.size == run.size and 0 < worst < run.size - 1
  claim runs_between(@curve, @start.point, @end.point)

spec fn Draft.passes(self) -> Bool {
  is_finite(@curve) and passes_in_order(@curve, @run, @tolerance)
}

// A curve that's `refused` passes the samples, but isn't what the caller wants.
type Verdict = accepted | refused | too_far

// Spaces the samples along a first guess, by how far the pen had traveled.
fn Draft.new(run: [Point], start: Knot, end: Knot, tolerance: F64) -> Draft {
  require run.size >= 3

  traveled = trails.travel(run, tolerance)
  length = traveled[run.size - 1]
  var times = traveled.map(so_far => if so_far < length { so_far / length } else { 1.0 })
  times[0] = 0.0

  shortest_handle = max(length * min_handle, tolerance * resting_handle)
  curve = first_guess(start, end, length / 3.0)
  Draft { run, start, end, tolerance, shortest_handle, curve, times }
}

// Looks for a curve that passes the samples, and that `will_do` accepts with their times.
fn Draft.search(edit self, will_do: fn(Cubic, [F64]) -> Bool) -> Bool {
  claim if result { @passes() }

  match @try_least_squares(will_do) {
    :accepted => true
    :too_far => false

    // Least squares goes out of its way to meet jitter, where a plain curve may be near enough.
    :refused => @try_plain_curve(will_do) == :accepted
  }
}

// Tries ever closer curves, and returns the best verdict that any of them got.
fn Draft.try_least_squares(edit self, will_do: fn(Cubic, [F64]) -> Bool) -> Verdict {
  claim if result == :accepted { @passes() }

  var best = Verdict.too_far, last_error = F64.infinity()
  for round in 0..max_rounds {
    weight = if round == 0 { 1.0 } else { sliding_weight }
    @set_curve(improved(@curve, @run, @times, @start.direction, @end.direction, weight))
    @retime()
    match @judge(will_do) {
      :accepted => return :accepted
      :refused => best = :refused
      :too_far => {}
    }

    (worst, error) = worst_sample(@curve, @run, @times)
    @worst = worst
    if not (error < last_error * min_progress) { break }
    last_error = error
  }

  best
}

// Tries the curve that only follows the knots, and takes no notice of the samples between them.
fn Draft.try_plain_curve(edit self, will_do: fn(Cubic, [F64]) -> Bool) -> Verdict {
  claim if result == :accepted { @passes() }

  @set_curve(first_guess(@start, @end, distance(@start.point, @end.point) / 3.0))
  for _ in 0..plain_steps { @retime() }
  @judge(will_do)
}

fn Draft.judge(self, will_do: fn(Cubic, [F64]) -> Bool) -> Verdict {
  claim if result == :accepted { @passes() }

  if not passes_samples(@curve, @run, @times, @tolerance) { return :too_far }
  if will_do(@curve, @times) { :accepted } else { :refused }
}

fn Draft.set_curve(edit self, curve: Cubic) {
  proved require runs_between(curve, @start.point, @end.point)

  @curve = with_forward_handles(curve, @start.direction, @end.direction, @shortest_handle)
}

// Matches each sample between the run's ends with a nearer point of the curve.
fn Draft.retime(edit self) {
  for i in 1..@run.size - 1 { @times[i] = newton_step(@curve, @run[i], @times[i]) }
  put_in_order(edit @times)
}

// Moves the control points to where they best match each sample with the curve's point at its time.
fn improved(
  curve: Cubic,
  run: [Point],
  times: [F64],
  leaving: Point?,
  arriving: Point?,
  weight_along: F64,
) -> Cubic {
  require times.size == run.size

  claim runs_between(result, curve.start, curve.end)

  (a, b) = freedom(leaving)
  (c, d) = freedom(arriving)
  var equations = NormalEquations.new()
  for i in 1..run.size - 1 {
    (t, u) = (times[i], 1.0 - times[i])
    (pull1, pull2) = (3.0 * u * u * t, 3.0 * u * t * t)
    miss = run[i] - curve.at(t)
    along = curve.velocity(t).normalize() else vec2(1.0, 0.0)
    for (axis, weight) in [(along, weight_along), (along.perpendicular(), 1.0)] {
      row = [pull1 * a.dot(axis), pull1 * b.dot(axis), pull2 * c.dot(axis), pull2 * d.dot(axis)]
      equations.add(row, miss.dot(axis), weight)
    }
  }

  moves = equations.solve(damping)
  Cubic {
    ..curve,
    control1: curve.control1 + a * moves[0] + b * moves[1],
    control2: curve.control2 + c * moves[2] + d * moves[3],
  }
}

// Returns the two ways that a control point may move. At a smooth join it only has one.
fn freedom(direction: Point?) -> (Point, Point) {
  if direction is some(along) { (along, vec2(0.0, 0.0)) } else { (vec2(1.0, 0.0), vec2(0.0, 1.0)) }
}

// Returns a `t` whose point on the curve is nearer to the sample.
fn newton_step(curve: Cubic, sample: Point, t: F64) -> F64 {
  (offset, velocity) = (curve.at(t) - sample, curve.velocity(t))
  bend = velocity.length_squared() + offset.dot(curve.acceleration(t))

  // Otherwise the step would head for the furthest point, and not the nearest.
  if bend > 0.0 { (t - offset.dot(velocity) / bend).clamp(0.0, 1.0) } else { t }
}

// Newton steps move each time on its own, so a later sample can come to be matched with an earlier
// point. Times that are out of order meet halfway. Jitter loses little by that, but where the pen
// really went back and the curve doesn't, it shows as an error.
fn put_in_order(edit times: [F64]) {
  var earliest_ahead = copy times
  for i in reverse 1..times.size {
    earliest_ahead[i - 1] = min(earliest_ahead[i - 1], earliest_ahead[i])
  }

  var latest = 0.0
  for i in 0..times.size {
    latest = max(latest, times[i])
    times[i] = (latest + earliest_ahead[i]) / 2.0
  }
}

fn worst_sample(curve: Cubic, run: [Point], times: [F64]) -> (Size, F64) {
  require times.size == run.size, run.size >= 3

  claim 0 < result.0 < run.size - 1

  var worst: Size = run.size / 2, largest = 0.0
  for i in 1..run.size - 1 {
    error = (curve.at(times[i]) - run[i]).length_squared()
    if error > largest { (worst, largest) = (i, error) }
  }

  (worst, largest.sqrt())
}
