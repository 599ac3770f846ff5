// The line's width along one piece, and fitting that to the widths of its samples.

import ./least_squares { NormalEquations }
import ./promises { are_widths, goes_between, is_level, is_width, matches_widths, width_on }

// A cubic Bézier in one dimension, over the same `t` as its piece's curve.
pub data WidthCurve { start: F64, control1: F64, control2: F64, end: F64 }

// Returns the width at `t`, which runs from 0 at the start to 1 at the end.
pub fn WidthCurve.at(self, t: F64) -> F64 {
  claim identical(result, width_on(self, t))

  u = 1.0 - t
  blend = @start * (u * u * u)
    + @control1 * (3.0 * u * u * t)
    + @control2 * (3.0 * u * t * t)
    + @end * (t * t * t)

  // The true value is in this range. Rounding could make a steady width waver, or a huge one
  // overflow.
  blend.clamp(@least(), @greatest())
}

fn WidthCurve.least(self) -> F64 { min(min(@start, @control1), min(@control2, @end)) }

fn WidthCurve.greatest(self) -> F64 { max(max(@start, @control1), max(@control2, @end)) }

// Returns a third of the first derivative at `t`, which can't overflow as the whole of it could.
fn WidthCurve.rise(self, t: F64) -> F64 {
  u = 1.0 - t
  (@control1 - @start) * (u * u)
    + (@control2 - @control1) * (2.0 * u * t)
    + (@end - @control2) * (t * t)
}

// Returns a width that changes evenly.
pub fn ramp(start: F64, end: F64) -> WidthCurve {
  claim if is_width(start) and is_width(end) { goes_between(result, start, end) }

  // The control values are already in this range, but the prover can't follow rounding past 1e60.
  (third, low, high) = ((end - start) / 3.0, min(start, end), max(start, end))
  WidthCurve {
    start,
    control1: (start + third).clamp(low, high),
    control2: (end - third).clamp(low, high),
    end,
  }
}

// This only decides how hard we try. A run that we give up on is cut shorter.
const max_rounds = 4

// Keeps a control value on the ramp where too few samples say where it should go.
const damping = 1e-4

// Looks for a width that's within the tolerance of each of `widths` at its time, and is exactly the
// first and the last of them at its ends.
pub fn attempt(widths: [F64], times: [F64], tolerance: F64) -> WidthCurve? {
  require widths.size == times.size, widths.size >= 2
  proved require are_widths(widths)

  claim if result is some(width) {
    goes_between(width, widths[0], widths[widths.size - 1])
      and matches_widths(times, width, widths, tolerance)
  }

  even = ramp(widths[0], widths[widths.size - 1])

  // What counts is the worst error. Weighting each sample by its errors so far leads least squares
  // toward the fit where that's smallest (Lawson's method).
  var weights = List.filled(widths.size, 1.0)
  for _ in 0..max_rounds {
    width = improved(even, widths, times, weights)
    if fits(width, widths, times, tolerance) { return width }

    for i, edit weight in weights { weight *= (width.at(times[i]) - widths[i]).abs() / tolerance }
  }

  // Noise of up to half the tolerance, on a width that changes evenly, can't defeat this.
  if fits(even, widths, times, tolerance) { even } else { none }
}

// Returns a ramp between the first and last widths, if all of it is within the tolerance of them
// all.
pub fn level(widths: [F64], tolerance: F64) -> WidthCurve? {
  require widths.size >= 2
  proved require are_widths(widths)

  claim if result is some(width) {
    goes_between(width, widths[0], widths[widths.size - 1]) and is_level(width, widths, tolerance)
  }

  even = ramp(widths[0], widths[widths.size - 1])
  stays_near = widths.all(
    width => even.least().is_near(width, tolerance) and even.greatest().is_near(width, tolerance)
  )
  if stays_near { even } else { none }
}

// Moves the control values to where they best match the widths, though never below 0.
fn improved(width: WidthCurve, widths: [F64], times: [F64], weights: [F64]) -> WidthCurve {
  require widths.size == times.size, weights.size == times.size

  claim identical(result.start, width.start) and identical(result.end, width.end)
  claim not (result.control1 < 0.0 or result.control2 < 0.0)

  var equations = NormalEquations.new()
  for i in 1..widths.size - 1 {
    (t, u) = (times[i], 1.0 - times[i])
    equations.add([3.0 * u * u * t, 3.0 * u * t * t, 0.0, 0.0], widths[i] - width.at(t), weights[i])
  }

  moves = equations.solve(damping)
  WidthCurve {
    ..width,
    control1: max(width.control1 + moves[0], 0.0),
    control2: max(width.control2 + moves[1], 0.0),
  }
}

fn fits(width: WidthCurve, widths: [F64], times: [F64], tolerance: F64) -> Bool {
  require widths.size == times.size

  claim if result {
    width.control1 < F64.infinity() and width.control2 < F64.infinity()
  }

  claim if result and width.start >= 0.0 { matches_widths(times, width, widths, tolerance) }

  // This leaves room for rounding, as the check of a curve does.
  room = tolerance - width.greatest() * (8.0 * F64.epsilon())
  prove if width.start >= 0.0 {
    not (room > tolerance) and (room.is_nan() or room <= tolerance)
  }

  room > 0.0
    and passes_samples(width, widths, times, room)
    and stays_between(width, widths, times, room)
}

fn passes_samples(width: WidthCurve, widths: [F64], times: [F64], room: F64) -> Bool {
  require widths.size == times.size

  claim result == matches_widths(times, width, widths, room)

  for i in 1..widths.size - 1 {
    if not width.at(times[i]).is_near(widths[i], room) { return false }
  }

  true
}

// Checks that the width doesn't bulge or pinch between one sample and the next. Each such section
// lies between its own four values, and its ends are already known to be near their samples.
fn stays_between(width: WidthCurve, widths: [F64], times: [F64], room: F64) -> Bool {
  require widths.size == times.size

  for i in 1..widths.size {
    (from, to) = (times[i - 1], times[i])
    (low, high) = (min(widths[i - 1], widths[i]), max(widths[i - 1], widths[i]))
    early = width.at(from) + width.rise(from) * (to - from)
    late = width.at(to) - width.rise(to) * (to - from)
    if not [early, late].all(control => low - control <= room and control - high <= room) {
      return false
    }
  }

  true
}
