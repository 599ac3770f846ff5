import strokefit { Point, fit }
import ./rules
import ./strokes { Gestures, Jitter, circle, jittered, point, scribble, traced, waves }

test "any scribble keeps the rules" (gestures: Gestures, jitter: Jitter, seed: u8) {
  samples = scribble(gestures, jitter, seed)
  rules.expect_all(samples, fit(samples, 1.0), 1.0)
}

test "points in no order at all keep the rules" (cells: List<(i8, i8)>) {
  samples = cells.map(((x, y)) => point(F64(x), F64(y)))
  tolerance = each(0.01, 1.0, 40.0)
  rules.expect_all(samples, fit(samples, tolerance), tolerance)
}

test "an empty stroke has no pieces, and a single point is a dot" {
  expect fit([], 1.0).is_empty()
  spot = point(3.0, 4.0)
  [dot] = fit([spot], 1.0) else panic("expected one piece")
  expect dot.first == 0 and dot.last == 0
  expect [dot.curve.start, dot.curve.control1, dot.curve.control2, dot.curve.end] == [spot; 4]
}

test "a pen that never moves makes one piece" {
  expect fit(List.filled(each(2, 3, 500), point(3.0, 4.0)), 1.0).size == 1
}

test "a shaky straight line is one piece" (seed: u8) {
  expect fit(jittered(traced(300, t => point(300.0 * t, 90.0 * t)), 0.4, seed), 1.0).size == 1
}

test "hundreds of jittery samples become a handful of curves" (seed: u8) {
  expect fit(jittered(circle(400, 100.0), 0.5, seed), 1.0).size <= 6
  expect fit(jittered(waves(600, 3.0), 0.5, seed), 1.0).size <= 18  // That is 3 for each half wave.
}

test "a bad tolerance is refused" {
  expect fit([], each(0.0, -1.0, F64.nan(), F64.infinity())) fails :bad_tolerance
}

test "a point that isn't finite is refused, by its index" {
  bad = each(F64.nan(), F64.infinity(), -F64.infinity())
  expect fit([point(0.0, 0.0), each(point(bad, 0.0), point(0.0, bad))], 1.0) fails :not_finite(1)
}

test "a split where the pen turns straight back is still smooth" {
  samples = [1.0, 0.0, 1.0, 5.0].map(y => point(0.0, y))
  rules.expect_all(samples, fit(samples, 0.01), 0.01)
}

test "a repeated sample doesn't hide a kink" {
  samples = [point(0.0, 4.0), point(0.0, 0.0), point(0.0, 0.0), point(1.0, 4.0), point(0.0, 5.0)]
  rules.expect_all(samples, fit(samples, 0.01), 0.01)
}
