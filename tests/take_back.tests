// Taking back the latest samples of a live stroke. The tolerance is 0.5.

import random
import strokefit { Fitter, Options, Piece, Point, fit }
import ./strokes { Gestures, Jitter, point, polyline, scribble }

fn drawn(samples: [Point], options: Options = Options {}) -> Fitter {
  var fitter = Fitter.new(0.5, options)
  for sample in samples { _ = fitter.add(sample) }
  fitter
}

fn line_to(last: Size) -> List<Point> { List.filled_by(last + 1, i => point(F64(i), 0.0)) }

fn elbow() -> List<Point> {
  polyline([point(0.0, 0.0), point(50.0, 0.0), point(50.0, 50.0)], 50)
}

fn outline(pieces: [Piece]) -> List<(Size, Size, Bool)> {
  pieces.map(piece => (piece.first, piece.last, piece.ends_at_corner))
}

fn expect_dot(fitter: Fitter, spot: Point) {
  expect outline(fitter.pieces()) == [(0, 0, false)]
  curve = fitter.pieces()[0].curve
  expect [curve.start, curve.control1, curve.control2, curve.end] == [spot; 4]
}

test "a flick is taken back, and the line goes on" {
  var fitter = drawn(line_to(100) + [point(101.0, 3.0), point(101.0, 7.0)])
  expect fitter.take_back(2) == 2
  expect fitter.samples == line_to(100)
  expect outline(fitter.pieces()) == [(0, 100, false)]
  expect fitter.pieces()[0].curve.end == point(100.0, 0.0)

  for sample in line_to(150)[101..] { _ = fitter.add(sample) }
  expect outline(fitter.pieces()) == [(0, 150, false)]
}

test "taking back twice after a corner shortens the last piece" {
  var fitter = drawn(elbow())
  expect fitter.take_back(4) == 4
  expect fitter.take_back(6) == 6
  expect outline(fitter.pieces()) == [(0, 50, true), (50, 90, false)]
  expect fitter.pieces()[1].curve.end == point(50.0, 40.0)
}

test "a short stroke is taken back to a dot, and then to nothing" {
  samples = [point(0.0, 0.0), point(3.0, 0.0), point(6.0, 0.0)]
  var fitter = drawn(samples)
  expect fitter.take_back(0) == 0
  expect fitter.samples == samples and fitter.pieces() == fit(samples, 0.5)

  expect fitter.take_back(2) == 2
  expect_dot(fitter, point(0.0, 0.0))
  expect fitter.take_back(5) == 1
  expect fitter.pieces().is_empty()
  expect fitter.take_back(1) == 0

  _ = fitter.add(point(9.0, 9.0))
  expect_dot(fitter, point(9.0, 9.0))
}

test "repeated points count one each, and a refused one doesn't count" {
  var fitter = drawn(line_to(2) + [point(2.0, 0.0), point(2.0, 0.0)])
  expect fitter.add(point(F64.nan(), 0.0)) fails :not_finite(5)
  expect fitter.take_back(1) == 1
  expect fitter.samples == line_to(2) + [point(2.0, 0.0)]
  expect fitter.add(point(F64.nan(), 0.0)) fails :not_finite(4)
}

test "guesses that are taken back on every frame leave no trace" {
  var fitter = Fitter.new(0.5)
  for sample in line_to(200) {
    for ahead in [point(0.0, 0.0), point(1.0, 0.2), point(2.0, 0.2)] {
      _ = fitter.add(sample + ahead)
    }

    expect fitter.take_back(2) == 2
  }

  expect outline(fitter.pieces()) == [(0, 200, false)]
  expect fitter.pieces() == fit(line_to(200), 0.5)
}

test "a corner that has only shown in the tail goes with its samples" {
  var fitter = drawn(elbow()[..=53])
  expect outline(fitter.tail()) == [(0, 50, true), (50, 53, false)]
  expect fitter.take_back(3) == 3
  for sample in line_to(100)[51..] { _ = fitter.add(sample) }
  expect outline(fitter.pieces()) == [(0, 100, false)]
}

test "taking back stops at the sample that settled a piece" {
  // Sample 56 is three reaches past the corner, and settles the piece before it.
  expect drawn(elbow()[..56]).settled.is_empty()
  painted = drawn(elbow()[..=56]).settled
  expect outline(painted) == [(0, 50, true)]

  var fitter = drawn(elbow())
  expect fitter.take_back(each(44, 45, 101, Int.max_value())) == 44
  expect fitter.take_back(1) == 0
  expect fitter.samples == elbow()[..=56] and fitter.settled == painted
}

// Returns how many samples may go, by drawing ever shorter strokes until less has settled.
fn how_many_go(samples: [Point], count: Size, settled_by: fn(Size) -> Size) -> Size {
  settled = settled_by(samples.size)
  var gone = 0
  while gone < min(count, samples.size) and settled_by(samples.size - gone - 1) == settled {
    gone += 1
  }

  gone
}

test "whatever is taken back, the stroke is as if the rest had been drawn alone" (
  gestures: Gestures,
  jitter: Jitter,
  seed: u8,
) {
  options = each(Options {}, Options { corner_angle: none })
  var rng = random.new(seed), fitter = Fitter.new(0.5, options)
  var kept = List<Point>(), painted = List<Piece>()
  for sample in scribble(gestures, jitter, seed) {
    painted.append(fitter.add(sample))
    kept.push(sample)
    while rng.below(8) == 0 {
      count = rng.below(7)
      gone = how_many_go(kept, count, size => drawn(kept[..size], options).settled.size)
      expect fitter.take_back(count) == gone
      kept.truncate(kept.size - gone)
      expect fitter.samples == kept and fitter.settled == painted
      expect painted + fitter.tail() == fit(kept, 0.5, options)
    }
  }

  expect painted == drawn(kept, options).settled
  expect painted + fitter.tail() == fit(kept, 0.5, options)
}
