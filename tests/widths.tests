// Strokes with widths. The tolerance is 0.5 and the width tolerance 0.25, unless a test says not.

import random
import strokefit {
  Options, Piece, Point, Problem, WidthFitter, WidthPiece, WidthProblem, WidthSample, fit,
  fit_with_widths,
}
import ./checked
import ./rules { corners_of }
import ./strokes {
  Gestures, Jitter, Pressure, at_cells, circle, elbow, jittered, line_to, point, pressed, scribble,
  waves, with_pauses,
}
import ./width_rules { paired, plain, values }

fn settled_before_the_last(points: [Point], widths: [F64]) -> List<WidthPiece> {
  var fitter = WidthFitter.new(0.5, 0.25)
  for i in 0..points.size - 1 { _ = fitter.add(points[i], widths[i]) }
  fitter.settled
}

fn by_index(last: Size, width_of: fn(F64) -> F64) -> List<F64> {
  List.filled_by(last + 1, i => width_of(F64(i)))
}

// Returns the line's point and width at many places along it.
fn places_along(pieces: [WidthPiece]) -> List<WidthSample> {
  pieces.flat_map(piece => List.filled_by(1001, i => {
    WidthSample { point: piece.curve.at(F64(i) / 1000.0), width: piece.width.at(F64(i) / 1000.0) }
  }))
}

test "a width that rises evenly is one piece" {
  widths = by_index(100, i => 2.0 + 0.08 * i)
  [piece] = checked.fit_with_widths(line_to(100), widths, 0.5) else panic("expected one")
  expect piece.first == 0 and piece.last == 100
  expect piece.width.at(0.0) == 2.0 and piece.width.at(1.0) == 10.0
  middle =
    places_along([piece]).first_where(place => place.point.x >= 50.0) else panic("it's too short")
  expect middle.width.is_near(6.0, 0.4)
}

test "a stroke that tapers in and out keeps its body" {
  widths = by_index(200, i => min(min(i, 200.0 - i), 20.0) / 2.0)
  pieces = checked.fit_with_widths(line_to(200), widths, 0.5)
  expect pieces.size <= 8 and corners_of(plain(pieces)).is_empty()
  expect pieces[0].width.at(0.0) == 0.0 and pieces[pieces.size - 1].width.at(1.0) == 0.0
  expect places_along(pieces).all(place => 0.0 <= place.width <= 10.25)

  samples = paired(line_to(200), widths)
  expect fit_with_widths(samples, 0.5) == fit_with_widths(samples, 0.5, 0.5)
}

test "a corner has exactly its sample's width" {
  points = elbow()
  widths = by_index(100, i => 7.0 - (i - 50.0).abs() / 10.0)
  [before, after] = checked.fit_with_widths(points, widths, 0.5) else panic("expected two pieces")
  expect (before.first, before.last, before.ends_at_corner) == (0, 50, true)
  expect (after.first, after.last, after.ends_at_corner) == (50, 100, false)
  expect before.width.at(1.0) == 7.0 and after.width.at(0.0) == 7.0
  expect settled_before_the_last(points, widths) == [before]
}

test "a pen that presses without moving leaves a blot" {
  points = line_to(50) + List.filled(8, point(50.0, 0.0)) + line_to(100)[51..]
  blot = [4.0, 6.0, 8.0, 10.0, 8.0, 6.0, 4.0, 2.0]
  widths = List.filled(51, 2.0) + blot + List.filled(50, 2.0)
  pieces = checked.fit_with_widths(points, widths, 0.5)
  places = places_along(pieces)
  expect places.any(place => place.width >= 9.75 and (place.point - points[50]).length() <= 0.5)
  expect places.all(place => 48.0 <= place.point.x <= 52.0 or place.width.is_near(2.0, 0.25))
  expect corners_of(plain(pieces)).is_empty()
}

test "a tap swells and fades, one sample is a dot, and none give no pieces" {
  spot = point(5.0, 5.0)
  places = places_along(checked.fit_with_widths([spot; 3], [1.0, 6.0, 0.0], 0.5))
  expect places[0] == WidthSample { point: spot, width: 1.0 }
  expect places[places.size - 1] == WidthSample { point: spot, width: 0.0 }
  expect 5.75 <= (places.map(place => place.width).max() else 0.0) <= 6.25

  [dot] = checked.fit_with_widths([spot], [3.0], 0.5) else panic("expected one piece")
  expect values(dot) == [3.0; 4] and [dot.plain()] == fit([spot], 0.5)
  expect checked.fit_with_widths([], [], 0.5).is_empty()
}

test "a tap is a spot, but a piece that moves at all isn't" {
  spot = point(5.0, 5.0)
  [tap] = checked.fit_with_widths([spot; 3], [1.0, 6.0, 0.0], 0.5) else panic("expected one piece")
  expect (tap.first, tap.last) == (0, 2) and tap.is_spot()

  nudge = checked.fit_with_widths([spot, point(5.01, 5.0)], [3.0, 3.0], 0.5)
  expect nudge.size == 1 and not nudge[0].is_spot()
}

test "a step in the width doesn't ring, and noise is smoothed away" {
  step = by_index(100, i => if i <= 50.0 { 1.0 } else { 9.0 })
  pieces = checked.fit_with_widths(line_to(100), step, 0.5)
  expect places_along(pieces).all(place => 0.75 <= place.width <= 9.25)
  expect corners_of(plain(pieces)).is_empty()

  flicker = List.filled_by(101, i => [4.9, 5.1][i % 2])
  expect checked.fit_with_widths(line_to(100), flicker, 0.5).size == 1
}

test "pieces that only the width needs settle as the stroke goes on" {
  (points, widths) = (line_to(2000), by_index(2000, i => 5.0 + 3.0 * (i / 16.0).sin()))
  expect checked.fit_with_widths(points, widths, 0.5).size <= 100
  expect settled_before_the_last(points, widths).last() is some(piece) and piece.last >= 1500

  steady = checked.fit_with_widths(points, List.filled(2001, 5.0), 0.5)
  expect steady.size == 1 and plain(steady) == fit(points, 0.5)
}

test "pieces that only the width needs settle promptly after a corner, however long the line was" {
  points = line_to(4000) + List.filled_by(300, i => point(4000.0, F64(i + 1)))
  widths = by_index(4300, i => 5.0 + 3.0 * (max(i - 4000.0, 0.0) / 8.0).sin())
  expect settled_before_the_last(points, widths).last() is some(piece) and piece.last >= 4150
}

test "the line leaves a blot as it arrived, wherever the blot falls among the settling pieces" {
  (arc, at) = (circle(200, 60.0), each(40..70))
  points = arc[..at] + List.filled(12, arc[at]) + arc[at..100]
  widths = List.filled(at, 2.0) + pressed(12, :erratic, at) + List.filled(100 - at, 2.0)
  expect checked.fit_with_widths(points, widths, 0.5).any(width_rules.is_spot)
}

test "after every sample, the stroke is covered and what had settled is unchanged" (
  gestures: Gestures,
  jitter: Jitter,
  pressure: Pressure,
  seed: u8,
) {
  points = scribble(gestures, jitter, seed)
  widths = pressed(points.size, pressure, seed)
  var fitter = WidthFitter.new(1.0, 0.25), drawn = List<WidthPiece>()
  for i, spot in points {
    drawn.append(fitter.add(spot, widths[i]))
    expect fitter.settled == drawn
    pieces = drawn + fitter.tail()
    rules.expect_covered(points[..=i], plain(pieces))
    width_rules.expect_clean_joins(points, pieces, 1.0)
    width_rules.expect_sound_widths(widths, pieces)
  }

  expect fitter.pieces() == drawn + fitter.tail()
  expect fitter.pieces() == fit_with_widths(paired(points, widths), 1.0, 0.25)
}

test "a bad width is refused by its index, and leaves the stroke as it was" {
  var fitter = WidthFitter.new(0.5, 0.25)
  for spot in line_to(2) { _ = fitter.add(spot, 1.0) }
  bad = each(-1.0, F64.infinity(), F64.nan())
  expect fitter.add(point(3.0, 0.0), bad) fails WidthProblem.bad_width(3)
  expect fitter.add(point(F64.nan(), 0.0), bad) fails Problem.not_finite(3)
  expect fitter.points() == line_to(2) and fitter.widths == [1.0; 3]

  _ = fitter.add(point(3.0, 0.0), 2.0)
  expect fitter.pieces() == checked.fit_with_widths(line_to(3), [1.0, 1.0, 1.0, 2.0], 0.5)
  samples = paired(line_to(3), [1.0, 1.0, 1.0, bad])
  expect fit_with_widths(samples, 0.5) fails WidthProblem.bad_width(3)
}

test "a bad tolerance of either kind is refused" {
  bad = each(0.0, -1.0, F64.infinity(), F64.nan())
  expect WidthFitter.new(0.5, bad) fails WidthProblem.bad_width_tolerance
  expect fit_with_widths([], 0.5, bad) fails WidthProblem.bad_width_tolerance
  expect WidthFitter.new(bad) fails Problem.bad_tolerance
}

test "of several bad settings, the tolerance is reported, then the angle, then the reach" {
  bad = Options { corner_angle: 0.0, corner_reach: 0.0 }
  expect WidthFitter.new(0.0, 0.0, bad) fails Problem.bad_tolerance
  expect WidthFitter.new(1.0, 0.0, bad) fails Problem.bad_corner_angle
  expect WidthFitter.new(1.0, 0.0, Options { corner_reach: 0.0 }) fails Problem.bad_corner_reach
  expect WidthFitter.new(1.0, 0.0) fails WidthProblem.bad_width_tolerance
}

test "a problem with a width says what's wrong" {
  expect "{WidthProblem.bad_width(3)}"
    == "the width of sample 3 has to be a finite number, at least 0"
  expect "{WidthProblem.bad_width_tolerance}"
    == "the width tolerance has to be a finite number above 0"
}

test "any scribble keeps the rules, with the corners that it has without widths" (
  gestures: Gestures,
  jitter: Jitter,
  pressure: Pressure,
  seed: u8,
) {
  points = scribble(gestures, jitter, seed)
  widths = pressed(points.size, pressure, seed)
  options = each(Options {}, Options { corner_angle: none })
  _ = checked.fit_with_widths(points, widths, 1.0, options: options)
}

test "a width that never changes leaves the curves and ranges as they'd be without it" (
  gestures: Gestures,
  jitter: Jitter,
  seed: u8,
) {
  points = scribble(gestures, jitter, seed)
  (width, width_tolerance) = each((0.0, 0.25), (3.3, 0.25), (3.3, 5e-324), (F64.max_value(), 1.0))
  pieces = fit_with_widths(paired(points, List.filled(points.size, width)), 1.0, width_tolerance)
  expect plain(pieces) == fit(points, 1.0)
  expect pieces.all(piece => values(piece) == [width; 4])
}

test "samples in no order at all keep the rules" (cells: List<(i8, i8, u8)>, seed: u8) {
  // Each sample is repeated, with its width, up to twice.
  points = with_pauses(at_cells(cells.map(((x, y, _)) => (x, y))), seed)
  widths = with_pauses(cells.map(((_, _, width)) => point(F64(width), 0.0)), seed).map(at => at.x)
  (tolerance, width_tolerance) = (each(0.01, 1.0, 40.0), each(0.01, 20.0))
  options = each(Options {}, Options { corner_angle: none })
  _ = checked.fit_with_widths(points, widths, tolerance, width_tolerance, options)
}

// Moves each width by up to half the width tolerance, and often by just that much.
fn noisy(widths: [F64], seed: Int) -> List<F64> {
  var rng = random.new(seed), moved = List<F64>()
  for width in widths {
    moved.push(width + (0.4 * rng.float() - 0.2).clamp(-0.125, 0.125))
  }

  moved
}

test "noise on a steady width takes no more pieces" (gestures: Gestures, jitter: Jitter, seed: u8) {
  points = scribble(gestures, jitter, seed)
  pieces = fit_with_widths(paired(points, noisy(List.filled(points.size, 5.0), seed)), 0.5, 0.25)
  expect plain(pieces) == fit(points, 0.5)
}

test "a noisy swell takes few pieces, whether the pen writes, crawls or rests" (seed: u8) {
  path = each(waves(600, 3.0), line_to(599).map(at => at * 0.05), List.filled(600, point(0.0, 0.0)))
  widths = noisy(by_index(599, i => 5.0 + 3.0 * (i / 16.0).sin()), seed)

  // The width turns twelve times.
  expect fit_with_widths(paired(jittered(path, 0.25, seed), widths), 0.5, 0.25).size <= 20
}

// This only builds while Problem, Options and Piece have nothing in them for widths.
test "a program that gives no widths can name every case and field that it meets" {
  match Problem.bad_tolerance {
    :bad_tolerance | :bad_corner_angle | :bad_corner_reach | :not_finite(_) => {}
  }

  Options { corner_angle, corner_reach } = Options {}
  pieces = fit(line_to(9), 0.5, Options { corner_angle, corner_reach })
  Piece { curve, first, last, ends_at_corner } = pieces[0]
  expect pieces == [Piece { curve, first, last, ends_at_corner }]
}
