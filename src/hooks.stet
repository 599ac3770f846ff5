// Tells a hook that only chases jitter from one that the pen drew.

import ./geometry { Cubic, Point, distance, is_within, nearest_on_segment, toward }
import ./trails { Trail }

// A change of heading of `degrees` or more, measured `span` tolerances to each side.
data Sharpness { degrees: F64, span: F64 }

// A hook is 90 degrees over 2 tolerances. We see only some points of a curve, and not its real
// neighbors, so we refuse less than that. Small spikes are refused too, since two can make a hook.
const near_hook = Sharpness { degrees: 70.0, span: 1.6 }
const spike = Sharpness { degrees: 110.0, span: 0.6 }

// Both are allowed where the pen's trail turns this sharply.
const drawn_hook = Sharpness { degrees: 80.0, span: trails.span }

// A pause can take many curves, whose swings would add up. So where the trail stays within the
// first of these, a curve keeps within the second of it. Both are in tolerances.
const pause_radius = 3.0
const max_wander = 0.4

// That's tested at this many evenly spaced points between the curve's ends, which are knots and
// can't move. A cubic has few swings, and each is wide, so a few points see them. Each point may be
// compared with the whole pause, so more would cost time.
const probes = 7

// A hook may be at a join, so this many tolerances of the trail stand in for each neighbor. It's
// just over a span, or an arm from the join would have nowhere to end.
const neighbor_length = 1.01 * trails.span

// Measuring a turn passes every point that's within its span, which in a long pause would take
// quadratic time. So the trail is thinned to points this many tolerances apart. That's small beside
// a span, and so changes its turns little.
const trail_spacing = 0.25

// Says whether the curve for the samples from `first` to `last` would give the line a hook.
pub fn has_hook(curve: Cubic, trail: Trail, first: Size, last: Size) -> Bool {
  require trail.covers(first, last)

  (part, tolerance) = (trail.part(first, last), trail.tolerance)
  is_pause = part.all(point => is_within(point, part[0], pause_radius * tolerance))
  if is_pause and wanders(curve, part, max_wander * tolerance) { return true }

  before = toward(curve.start, trail.behind(first), neighbor_length * tolerance)
  after = toward(curve.end, trail.ahead(last), neighbor_length * tolerance)
  line = [before] + flattened(curve, tolerance) + [after]
  is_sharp = turns_by(line, near_hook, tolerance) or turns_by(line, spike, tolerance)
  if not is_sharp { return false }

  drawn = thinned([before] + part + [after], trail_spacing * tolerance)
  not turns_by(drawn, drawn_hook, tolerance)
}

fn wanders(curve: Cubic, part: [Point], room: F64) -> Bool {
  for probe in 1..=probes {
    if not is_beside(curve.at(F64(probe) / F64(probes + 1)), part, room) { return true }
  }

  false
}

fn is_beside(point: Point, line: [Point], room: F64) -> Bool {
  for i in 1..line.size {
    if is_within(point, nearest_on_segment(point, line[i - 1], line[i]), room) { return true }
  }

  false
}

// Says whether a line is that sharp at any of its points.
fn turns_by(line: [Point], sharpness: Sharpness, tolerance: F64) -> Bool {
  (far, angle) = ((sharpness.span * tolerance).powi(2), sharpness.degrees.to_radians())
  (sine, cosine) = (angle.sin(), angle.cos())
  for i, middle in line {
    from = line[..i].last_where(point => (point - middle).length_squared() > far) else continue
    to = line[i..].first_where(point => (point - middle).length_squared() > far) else continue
    (before, after) = (middle - from, to - middle)
    if before.dot(after) * sine < before.cross(after).abs() * cosine { return true }
  }

  false
}

// Returns points along the curve. It can only bend tightly where it's slow, and there they're
// close.
//
// With n steps, the lines between them miss the curve by at most 0.75 * length / n². So four steps
// for each root of its length in tolerances keep them within a twentieth of a tolerance. Eight more
// show the shape of a tiny curve, and the limit of 256 bounds the time that a huge one takes.
fn flattened(curve: Cubic, tolerance: F64) -> List<Point> {
  length = distance(curve.start, curve.control1)
    + distance(curve.control1, curve.control2)
    + distance(curve.control2, curve.end)
  steps = (8.0 + 4.0 * (length / tolerance).sqrt()).to_int_clamped(8, 256)
  List.filled_by(steps + 1, i => curve.at(F64(i) / F64(steps)))
}

// Leaves out each point that's within `gap` of the last one that was kept.
fn thinned(line: [Point], gap: F64) -> List<Point> {
  var kept = List<Point>()
  for point in line {
    if not (kept.last() is some(latest) and is_within(point, latest, gap)) { kept.push(point) }
  }

  kept
}
