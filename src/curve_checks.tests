import vectors { vec2 }
import ../tests/strokes { s_curve }

test "a curve that passes the samples but swings out between them is rejected" {
  run = [s_curve.start, s_curve.at(0.5), s_curve.end]
  expect passes_samples(s_curve, run, [0.0, 0.5, 1.0], 0.1)
  expect not stays_on_path(s_curve, run, [0.0, 0.5, 1.0], 0.1, :winding)
}

test "a curve that passes the samples in the wrong order is rejected" {
  times = [0.0, 0.7, 0.3, 1.0]
  expect not passes_samples(s_curve, times.map(t => s_curve.at(t)), times, 0.1)
}

test "a control point may be off the path by the tolerance plus a quarter of the gap" {
  (height, is_allowed) = each((10.999, true), (11.001, false))
  (start, end) = (vec2(0.0, 0.0), vec2(40.0, 0.0))
  arch = Cubic { start, control1: vec2(10.0, height), control2: vec2(30.0, height), end }
  expect stays_on_path(arch, [start, end], [0.0, 1.0], 1.0, :winding) == is_allowed
}

test "on a straight course, a control point may only be off the path by 1.6 tolerances" {
  (height, is_allowed) = each((1.599, true), (1.601, false))
  (start, end) = (vec2(0.0, 0.0), vec2(40.0, 0.0))
  arch = Cubic { start, control1: vec2(10.0, height), control2: vec2(30.0, height), end }
  expect stays_on_path(arch, [start, end], [0.0, 1.0], 1.0, :straight) == is_allowed
}
