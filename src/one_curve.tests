import ../tests/strokes { s_curve }

fn attempt_between(run: [Point], start: Knot, end: Knot, tolerance: F64) -> Attempt {
  trail = trails.Trail.new(run, start, end, tolerance)
  attempt(Passage { samples: run, course: :winding, trail }, start, end)
}

fn free_attempt(run: [Point], tolerance: F64) -> Attempt {
  attempt_between(run, knots.pinned(run, 0), knots.pinned(run, run.size - 1), tolerance)
}

test "the search finds the curve that the samples came from, though they're unevenly spaced" {
  run = List.filled_by(41, i => s_curve.at((F64(i) / 40.0).pow(1.5)))
  :fits(curve) = free_attempt(run, 0.01) else panic("no curve fits")
  expect curve.start == s_curve.start and curve.end == s_curve.end
  expect distance(curve.control1, s_curve.control1) < 0.5
  expect distance(curve.control2, s_curve.control2) < 0.5
}

test "a fitted curve keeps to the directions of smooth knots" {
  run = List.filled_by(21, i => vec2((F64(i) / 20.0).sin(), 1.0 - (F64(i) / 20.0).cos()) * 100.0)
  arriving = vec2(1.0.cos(), 1.0.sin())
  start = Knot { sample: 0, point: run[0], direction: vec2(1.0, 0.0) }
  end = Knot { sample: 20, point: run[20], direction: arriving }
  :fits(curve) = attempt_between(run, start, end, 0.05) else panic("no curve fits")
  expect curve.control1.y == 0.0 and curve.control1.x > 0.0
  expect distance((curve.end - curve.control2).normalize_or_zero(), arriving) < 1e-12
}

test "a miss names the worst sample" {
  run = List.filled_by(30, i => vec2(F64(i) * 10.0, if i == 11 { 5.0 } else { 0.0 }))
  expect free_attempt(run, 1.0) == :misses(11)
}

test "a Newton step lands on the nearest point of a straight curve" {
  line = first_guess(knots.pinned([vec2(0.0, 0.0)], 0), knots.pinned([vec2(9.0, 0.0)], 0), 3.0)
  expect newton_step(line, vec2(6.75, 2.0), 0.1).is_near(0.75, 1e-12)
  expect newton_step(line, vec2(20.0, 2.0), 0.1) == 1.0
}

test "times that are out of order meet halfway, and the rest stay put" {
  var times = [0.0, 0.125, 0.75, 0.625, 0.25, 0.875, 1.0]
  put_in_order(edit times)
  expect times == [0.0, 0.125, 0.5, 0.5, 0.5, 0.875, 1.0]
}

test "the timetable is that of the curve that fits, however the pen's speed changes" {
  power = each(0.7, 1.0, 2.0)
  run = List.filled_by(41, i => s_curve.at((F64(i) / 40.0).pow(power)))
  :fits(curve) = free_attempt(run, 1.0) else panic("no curve fits")
  times = timetable(curve, run, knots.pinned(run, 0), knots.pinned(run, 40), 1.0)
  expect passes_samples(curve, run, times, 1.0) and stays_on_path(curve, run, times, 1.0, :winding)
}
