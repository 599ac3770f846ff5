// Taking back the latest samples of a live stroke. The tolerance is 0.5, and the width tolerance
// 0.25.

import random
import strokefit {
  Fitter, Options, Piece, Point, WidthFitter, WidthPiece, WidthSample, fit, fit_with_widths,
}
import ./rules { outline }
import ./strokes { Gestures, Jitter, Pressure, elbow, line_to, point, pressed, scribble }
import ./width_rules { paired, plain }

fn drawn(samples: [Point], options: Options = Options {}) -> Fitter {
  var fitter = Fitter.new(0.5, options)
  for sample in samples { _ = fitter.add(sample) }
  fitter
}

fn expect_dot(fitter: Fitter, spot: Point) {
  expect outline(fitter.pieces()) == [(0, 0, false)]
  curve = fitter.pieces()[0].curve
  expect [curve.start, curve.control1, curve.control2, curve.end] == [spot; 4]
}

test "a flick is taken back, and the line goes on" {
  var fitter = drawn(line_to(100) + [point(101.0, 3.0), point(101.0, 7.0)])
  expect fitter.take_back(2) == 2
  expect fitter.samples == line_to(100)
  expect outline(fitter.pieces()) == [(0, 100, false)]
  expect fitter.pieces()[0].curve.end == point(100.0, 0.0)

  for sample in line_to(150)[101..] { _ = fitter.add(sample) }
  expect outline(fitter.pieces()) == [(0, 150, false)]
}

test "a flick of three samples stays, since its corner has settled the line before it" {
  var fitter = drawn(line_to(100) + [point(101.0, 3.0), point(101.0, 7.0), point(101.0, 12.0)])
  expect fitter.take_back(3) == 0 and outline(fitter.settled) == [(0, 100, true)]
}

test "samples that are added to a copy leave the original as it was" {
  var original = drawn(line_to(100))
  var trial = copy original
  for y in [3.0, 7.0, 12.0] { _ = trial.add(point(101.0, y)) }
  expect outline(trial.settled) == [(0, 100, true)]

  expect original.samples.size == 101 and original.settled.is_empty()
  expect outline(original.pieces()) == [(0, 100, false)]
  expect original.take_back(200) == 101
}

test "taking back twice after a corner shortens the last piece" {
  var fitter = drawn(elbow())
  expect fitter.take_back(4) == 4
  expect fitter.take_back(6) == 6
  expect outline(fitter.pieces()) == [(0, 50, true), (50, 90, false)]
  expect fitter.pieces()[1].curve.end == point(50.0, 40.0)
}

test "a short stroke is taken back to a dot, and then to nothing" {
  samples = [point(0.0, 0.0), point(3.0, 0.0), point(6.0, 0.0)]
  var fitter = drawn(samples)
  expect fitter.take_back(0) == 0
  expect fitter.samples == samples and fitter.pieces() == fit(samples, 0.5)

  expect fitter.take_back(2) == 2
  expect_dot(fitter, point(0.0, 0.0))
  expect fitter.take_back(5) == 1
  expect fitter.pieces().is_empty()
  expect fitter.take_back(1) == 0

  _ = fitter.add(point(9.0, 9.0))
  expect_dot(fitter, point(9.0, 9.0))
}

test "repeated points count one each, and a refused one doesn't count" {
  var fitter = drawn(line_to(2) + [point(2.0, 0.0), point(2.0, 0.0)])
  expect fitter.add(point(F64.nan(), 0.0)) fails :not_finite(5)
  expect fitter.take_back(1) == 1
  expect fitter.samples == line_to(2) + [point(2.0, 0.0)]
  expect fitter.add(point(F64.nan(), 0.0)) fails :not_finite(4)
}

test "guesses that are taken back on every frame leave no trace" {
  var fitter = Fitter.new(0.5)
  for sample in line_to(200) {
    for ahead in [point(0.0, 0.0), point(1.0, 0.2), point(2.0, 0.2)] {
      _ = fitter.add(sample + ahead)
    }

    expect fitter.take_back(2) == 2
  }

  expect outline(fitter.pieces()) == [(0, 200, false)]
  expect fitter.pieces() == fit(line_to(200), 0.5)
}

test "a corner that has only shown in the tail goes with its samples" {
  var fitter = drawn(elbow()[..=53])
  expect outline(fitter.tail()) == [(0, 50, true), (50, 53, false)]
  expect fitter.take_back(3) == 3
  for sample in line_to(100)[51..] { _ = fitter.add(sample) }
  expect outline(fitter.pieces()) == [(0, 100, false)]
}

test "taking back stops at the sample that settled a piece" {
  // Sample 56 is three reaches past the corner, and settles the piece before it.
  expect drawn(elbow()[..56]).settled.is_empty()
  painted = drawn(elbow()[..=56]).settled
  expect outline(painted) == [(0, 50, true)]

  var fitter = drawn(elbow())
  expect fitter.take_back(each(44, 45, 101, Int.max_value())) == 44
  expect fitter.take_back(1) == 0
  expect fitter.samples == elbow()[..=56] and fitter.settled == painted
}

// Returns how many samples may go, by drawing ever shorter strokes until less has settled.
fn how_many_go(size: Size, count: Size, settled_by: fn(Size) -> Size) -> Size {
  settled = settled_by(size)
  var gone = 0
  while gone < min(count, size) and settled_by(size - gone - 1) == settled { gone += 1 }

  gone
}

test "whatever is taken back, the stroke is as if the rest had been drawn alone" (
  gestures: Gestures,
  jitter: Jitter,
  seed: u8,
) {
  options = each(Options {}, Options { corner_angle: none })
  var rng = random.new(seed), fitter = Fitter.new(0.5, options)
  var kept = List<Point>(), painted = List<Piece>()
  for sample in scribble(gestures, jitter, seed) {
    painted.append(fitter.add(sample))
    kept.push(sample)
    while rng.below(8) == 0 {
      count = rng.below(7)
      gone = how_many_go(kept.size, count, size => drawn(kept[..size], options).settled.size)
      expect fitter.take_back(count) == gone
      kept.truncate(kept.size - gone)
      expect fitter.samples == kept and fitter.settled == painted
      expect painted + fitter.tail() == fit(kept, 0.5, options)
    }
  }

  expect painted == drawn(kept, options).settled
  expect painted + fitter.tail() == fit(kept, 0.5, options)
}

fn drawn_with_widths(samples: [WidthSample]) -> WidthFitter {
  var fitter = WidthFitter.new(0.5, 0.25)
  for sample in samples { _ = fitter.add(sample.point, sample.width) }
  fitter
}

test "samples go with their widths" {
  widths = List.filled_by(101, i => 2.0 + 8.0 * F64(i) / 100.0)
  var fitter = drawn_with_widths(paired(line_to(102), widths + [0.0, 0.0]))
  expect fitter.take_back(2) == 2
  expect fitter.points() == line_to(100) and fitter.widths == widths
  expect outline(plain(fitter.pieces())) == [(0, 100, false)]
  expect fitter.pieces()[0].width.at(1.0) == 10.0
}

test "a stroke with widths is taken back to nothing, and a refused width doesn't count" {
  var fitter = drawn_with_widths(paired(line_to(2), [1.0, 2.0, 3.0]))
  expect fitter.add(point(3.0, 0.0), -1.0) fails :bad_width(3)
  expect fitter.take_back(0) == 0 and fitter.take_back(2) == 2
  expect fitter.pieces() == fit_with_widths(paired(line_to(0), [1.0]), 0.5, 0.25)
  expect fitter.take_back(Int.max_value()) == 1 and fitter.take_back(1) == 0
  expect fitter.pieces().is_empty() and fitter.points().is_empty() and fitter.widths.is_empty()
  expect fitter.add(point(3.0, 0.0), -1.0) fails :bad_width(0)
}

test "taking back stops at a sample that settled a piece which only the width needs" {
  samples = paired(line_to(300), List.filled_by(301, i => 5.0 + 3.0 * (F64(i) / 16.0).sin()))
  var fitter = drawn_with_widths(samples)
  painted = fitter.settled
  kept = samples.size - fitter.take_back(samples.size)
  expect fitter.widths.size == kept and fitter.settled == painted
  expect drawn_with_widths(samples[..kept]).settled == painted
  expect drawn_with_widths(samples[..kept - 1]).settled.size < painted.size
}

test "whatever is taken back, a stroke with widths is as if the rest had been drawn alone" (
  gestures: Gestures,
  jitter: Jitter,
  pressure: Pressure,
  seed: u8,
) {
  points = scribble(gestures, jitter, seed)
  var rng = random.new(seed), fitter = WidthFitter.new(0.5, 0.25)
  var kept = List<WidthSample>(), painted = List<WidthPiece>()
  for sample in paired(points, pressed(points.size, pressure, seed)) {
    painted.append(fitter.add(sample.point, sample.width))
    kept.push(sample)
    while rng.below(8) == 0 {
      count = rng.below(7)
      gone = how_many_go(kept.size, count, size => drawn_with_widths(kept[..size]).settled.size)
      expect fitter.take_back(count) == gone
      kept.truncate(kept.size - gone)
      expect fitter.widths.size == kept.size and paired(fitter.points(), fitter.widths) == kept
      expect fitter.settled == painted
      expect painted + fitter.tail() == fit_with_widths(kept, 0.5, 0.25)
    }
  }

  expect painted == drawn_with_widths(kept).settled
  expect painted + fitter.tail() == fit_with_widths(kept, 0.5, 0.25)
}
