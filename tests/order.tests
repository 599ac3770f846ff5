// A curve meets its samples in the order that they were drawn, and stays near the path between
// them.

import strokefit { Options, fit }
import ./checked
import ./rules { follows }
import ./strokes { Gesture, at_cells, circle, cubic, jittered, on_axis, point, polyline, scribble }

const straight = cubic(on_axis([0.0, 30.0, 60.0, 90.0]))

test "rules.follows allows a step back only if one point of the curve is near both samples" {
  expect follows(straight, on_axis([0.0, 30.0, 50.0, 90.0]), 1.0)
  expect follows(straight, on_axis([0.0, 50.0, 48.001, 90.0]), 1.0)
  expect not follows(straight, on_axis([0.0, 50.0, 47.999, 90.0]), 1.0)
}

test "rules.follows wants a curve to go back wherever the pen did, and nowhere else" {
  folded = cubic(on_axis([0.0, 200.0, -110.0, 90.0]))
  retraced = List.filled_by(401, i => folded.at(F64(i) / 400.0))
  direct = polyline(on_axis([0.0, 90.0]), 90)
  expect follows(folded, retraced, 1.0) and follows(straight, direct, 1.0)
  expect not follows(straight, retraced, 1.0)
  expect not follows(folded, direct, 1.0)
}

test "rules.follows bounds a swing by the tolerance plus a quarter of the gap" {
  // An arch rises three quarters of the way to its control points.
  (height, is_allowed) = each((10.999, true), (11.001, false))
  y = height / 0.75
  arch = cubic([point(0.0, 0.0), point(10.0, y), point(30.0, y), point(40.0, 0.0)])
  expect follows(arch, on_axis([0.0, 40.0]), 1.0) == is_allowed
}

test "rules.follows refuses a curve that runs on past either end" {
  expect not follows(straight, on_axis(each([0.0, 88.0], [2.0, 90.0])), 1.0)
}

test "a pen that goes back over its own line is followed" {
  vertices = on_axis([0.0, 50.0, 50.0 - each(2.5, 3.5, 20.0, 50.0), 90.0])
  samples = jittered(polyline(vertices, each(1, 4, 30)), each(0.0, 0.2), 1)
  options = each(Options {}, Options { corner_angle: none })
  _ = checked.fit(samples, 1.0, options)
}

test "a pen that goes round the same loop again is followed" {
  lap = circle(30, each(1.9, 6.0, 40.0))
  samples = lap + lap + lap
  _ = checked.fit(samples, 1.0)
}

test "any walk to and fro along one line is followed" (steps: List<i8>) {
  var samples = on_axis([0.0])
  for step in steps {
    samples.push(samples[samples.size - 1] + point(F64(step), 0.0))
  }

  (tolerance, options) = (each(0.7, 9.3), each(Options {}, Options { corner_angle: none }))
  _ = checked.fit(samples, tolerance, options)
}

test "strokes that were once fitted out of order are followed" {
  stutter = on_axis([0.0, 58.0, 56.0, 58.0])
  _ = checked.fit(stutter, 0.7)

  hook = [point(9.0, 0.0), point(0.0, 7.0), point(0.0, 0.0), point(-2.0, 0.0), point(0.0, -14.0)]
  _ = checked.fit(hook, 1.0, Options { corner_angle: none })

  dash = Gesture { turn: 0, curl: 0, pace: :writing, steps: 1 }
  shaky = scribble([dash, Gesture { ..dash, pace: :crawling, steps: 7 }], :wild, 65)
  _ = checked.fit(shaky, 1.0)
}

test "jitter that steps backward doesn't split a slow line or a resting pen" (seed: u8) {
  samples = jittered(polyline(on_axis([0.0, each(0.0, 30.0)]), 300), 0.5, seed)
  expect fit(samples, 1.0).size == 1
}

test "a sample may be exactly one tolerance from the end of its curve" {
  cells = [(0, 3), (2, 0), (0, 0), (2, 0), (1, 0), (2, 0), (0, 1), (2, 0), (0, 2)]
  samples = at_cells(cells)
  _ = checked.fit(samples, 1.0)
}
