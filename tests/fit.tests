import strokefit { Options, Problem, fit }
import ./checked
import ./rules { corners_of }
import ./strokes {
  Gestures, Jitter, at_cells, circle, in_whole_pixels, jittered, point, polyline, scribble, traced,
  waves,
}

const no_corners = Options { corner_angle: none }

test "any scribble keeps the rules" (gestures: Gestures, jitter: Jitter, seed: u8) {
  samples = scribble(gestures, jitter, seed)
  _ = checked.fit(samples, 1.0, each(Options {}, no_corners))
}

test "points in no order at all keep the rules" (cells: List<(i8, i8)>) {
  samples = at_cells(cells.map(((x, y)) => (Int(x), Int(y))))
  tolerance = each(0.01, 1.0, 15.0, 40.0)
  _ = checked.fit(samples, tolerance, each(Options {}, no_corners))
}

test "an empty stroke has no pieces, and a single point is a dot" {
  expect fit([], 1.0).is_empty()
  spot = point(3.0, 4.0)
  [dot] = fit([spot], 1.0) else panic("expected one piece")
  expect dot.first == 0 and dot.last == 0
  expect [dot.curve.start, dot.curve.control1, dot.curve.control2, dot.curve.end] == [spot; 4]
}

test "a pen that never moves makes one piece" {
  expect fit(List.filled(each(2, 3, 500), point(3.0, 4.0)), 1.0).size == 1
}

test "a shaky straight line is one piece" (seed: u8) {
  expect fit(jittered(traced(300, t => point(300.0 * t, 90.0 * t)), 0.4, seed), 1.0).size == 1
}

test "hundreds of jittery samples become a handful of curves" (seed: u8) {
  expect fit(jittered(circle(400, 100.0), 0.5, seed), 1.0).size <= 6
  expect fit(jittered(waves(600, 3.0), 0.5, seed), 1.0).size <= 11
}

test "a bad tolerance is refused" {
  expect fit([], each(0.0, -1.0, F64.nan(), F64.infinity())) fails :bad_tolerance
}

test "a point that isn't finite is refused, by its index" {
  bad = each(F64.nan(), F64.infinity(), -F64.infinity())
  expect fit([point(0.0, 0.0), each(point(bad, 0.0), point(0.0, bad))], 1.0) fails :not_finite(1)
}

test "a split where the pen turns straight back is still smooth" {
  samples = [1.0, 0.0, 1.0, 5.0].map(y => point(0.0, y))
  _ = checked.fit(samples, 0.01, no_corners)
}

test "a repeated sample doesn't hide a kink" {
  samples = [point(0.0, 4.0), point(0.0, 0.0), point(0.0, 0.0), point(1.0, 4.0), point(0.0, 5.0)]
  _ = checked.fit(samples, 0.01, no_corners)
}

const square = [
  point(0.0, 0.0),
  point(50.0, 0.0),
  point(50.0, 50.0),
  point(0.0, 50.0),
  point(0.0, 0.0),
]

test "a square is four straight pieces" {
  steps = each(1, 2, 9, 100)
  pieces = fit(polyline(square, steps), 1.0)
  expect pieces.size == 4 and corners_of(pieces) == [steps, 2 * steps, 3 * steps]
  for i, piece in pieces {
    expect rules.gap(piece.curve.at(0.5), square[i].mix(square[i + 1], 0.5)) < 1e-6
  }
}

test "a shaky square keeps its corners" (seed: u8) {
  pieces = fit(jittered(polyline(square, 100), 0.4, seed), 1.0)
  corners = pieces.filter(piece => piece.ends_at_corner)
  expect corners.size == 3
  for i, piece in corners { expect rules.gap(piece.curve.end, square[i + 1]) < 2.0 }

  // Jitter can put a corner just off its vertex, and then the next side begins with a small hook.
  expect pieces.size <= 5
}

test "the options say what counts as a corner" {
  gentle = polyline([point(0.0, 0.0), point(50.0, 0.0), point(100.0, 40.0)], 50)
  expect corners_of(fit(gentle, 1.0)).is_empty()
  expect corners_of(fit(gentle, 1.0, Options { corner_angle: 30.0 })) == [50]

  // The reach is in tolerances.
  boxy = polyline(square, 50)
  expect corners_of(fit(boxy, 20.0)).is_empty()
  expect corners_of(fit(boxy, 20.0, Options { corner_reach: 1.0 })) == [50, 100, 150]
  expect corners_of(fit(boxy, 1.0, no_corners)).is_empty()
}

test "bad options are refused" {
  expect fit([], 1.0, Options { corner_angle: each(0.0, 180.5, F64.nan()) }) fails :bad_corner_angle
  expect fit([], 1.0, Options {
    corner_reach: each(0.0, -1.0, F64.nan(), F64.infinity()),
  }) fails :bad_corner_reach
}

test "the steps of a traced bitmap aren't corners" {
  samples = in_whole_pixels(circle(500, 60.0))
  pieces = checked.fit(samples, 1.0)
  expect corners_of(pieces).is_empty() and pieces.size <= 6
}

test "a problem says what's wrong" {
  expect "{Problem.bad_tolerance}" == "the tolerance has to be a finite number above 0"
  expect "{Problem.bad_corner_angle}" == "corner_angle has to be above 0 degrees and at most 180"
  expect "{Problem.bad_corner_reach}" == "corner_reach has to be a finite number above 0"
  expect "{Problem.not_finite(3)}" == "point 3 has a coordinate that isn't finite"
}

test "a turn of exactly the corner angle is a corner" {
  (angle, end) = each((90.0, point(50.0, 50.0)), (180.0, point(0.0, 0.0)))
  samples = polyline([point(0.0, 0.0), point(50.0, 0.0), end], 8)
  expect corners_of(fit(samples, 1.0, Options { corner_angle: angle })) == [8]
}

test "both corners of a small Z are kept, and the first isn't lost after it has shown" {
  samples = polyline([point(-11.0, 0.0), point(0.0, 0.0), point(-6.0, 2.0), point(7.0, 2.0)], 16)
  expect corners_of(fit(samples[..=32], 1.0)) == [16]
  expect corners_of(fit(samples, 1.0)) == [16, 32]
}

test "a sample whose arms are in line isn't a corner, though there's a squiggle next to it" {
  squiggle = [point(0.0, 0.0), point(-2.0, -2.0), point(-3.0, 2.0), point(4.0, 0.0)]
  expect not corners_of(fit([point(-20.0, 0.0)] + squiggle + [point(20.0, 20.0)], 1.0)).has(1)
}
