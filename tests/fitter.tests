import math { tau }
import strokefit { Fitter, Options, Piece, fit }
import ./rules { outline }
import ./strokes { Gestures, Jitter, elbow, jittered, point, polyline, scribble, waves }

test "after every point, the stroke is covered and what had settled is unchanged" (
  gestures: Gestures,
  jitter: Jitter,
  seed: u8,
) {
  samples = scribble(gestures, jitter, seed)
  options = each(Options {}, Options { corner_angle: none })
  var fitter = Fitter.new(1.0, options), drawn = List<Piece>()
  for i, sample in samples {
    drawn.append(fitter.add(sample))
    expect fitter.settled == drawn
    tail = fitter.tail()
    rules.expect_covered(samples[..=i], drawn + tail)
    rules.expect_close(samples, tail, 1.0)
    rules.expect_clean_joins(samples, drawn + tail, 1.0)
  }

  expect fitter.samples == samples
  expect fitter.pieces() == drawn + fitter.tail() and fitter.pieces() == fit(samples, 1.0, options)
}

test "a corner shows in the tail first, and soon settles what came before it" {
  samples = elbow()
  var fitter = Fitter.new(1.0)
  for sample in samples[..=54] { _ = fitter.add(sample) }
  expect fitter.settled.is_empty()
  expect fitter.tail().map(piece => (piece.last, piece.ends_at_corner)) == [(50, true), (54, false)]

  for sample in samples[55..=62] { _ = fitter.add(sample) }
  expect fitter.settled.map(piece => (piece.last, piece.ends_at_corner)) == [(50, true)]
}

test "a corner settles three samples later if they're a reach apart, or six if they're just under" {
  (step, settled_by) = each((4.0, 23), (3.9, 26))
  var fitter = Fitter.new(1.0)
  for i in 0..=40 {
    finished = fitter.add(point(step * F64(min(i, 20)), step * F64(max(i - 20, 0))))
    expect finished.is_empty() == (i != settled_by)
  }

  expect outline(fitter.settled) == [(0, 20, true)]
  expect outline(fitter.pieces()) == [(0, 20, true), (20, 40, false)]
}

test "a refused point leaves the stroke as it was" {
  var fitter = Fitter.new(1.0)
  _ = fitter.add(point(0.0, 0.0))
  expect fitter.add(point(F64.nan(), 0.0)) fails :not_finite(1)
  _ = fitter.add(point(9.0, 0.0))
  expect fitter.pieces() == fit([point(0.0, 0.0), point(9.0, 0.0)], 1.0)
}

test "a long smooth stroke settles as it goes, with corners on or off" {
  // Each wave has 100 samples.
  samples = jittered(waves(2000, 20.0), 0.4, 7)
  var fitter = Fitter.new(1.0, each(Options {}, Options { corner_angle: none }))
  for i, sample in samples {
    _ = fitter.add(sample)
    expect i - (fitter.settled.last()?.last else 0) < 400
  }

  expect fitter.settled.all(piece => not piece.ends_at_corner)
  rules.expect_all(samples, fitter.pieces(), 1.0)
}

test "the corner reach holds settling back, even with corners off" {
  samples = List.filled_by(1001, i => point(2.0 * F64(i), 40.0 * (tau * F64(i) / 100.0).sin()))
  var usual = Fitter.new(1.0, Options { corner_angle: none })
  var far = Fitter.new(1.0, Options { corner_angle: none, corner_reach: 1_000_000.0 })
  for sample in samples {
    _ = usual.add(sample)
    _ = far.add(sample)
  }

  expect usual.settled.size >= 15 and far.settled.is_empty()
  rules.expect_all(samples, far.tail(), 1.0)
}

test "a corner is kept wherever it falls among the settling pieces" {
  curved = copy waves(300, 3.0)[..each(150..260)]
  (vertex, before) = (curved[curved.size - 1], curved[curved.size - 2])
  away = (vertex - before).perpendicular().normalize_or_zero()
  pieces = fit(curved + polyline([vertex, vertex + away * 30.0], 15)[1..], 1.0)
  expect pieces.filter(piece => piece.ends_at_corner).map(piece => piece.curve.end) == [vertex]
}

test "after a long line, settling lags by no more than a quarter of it" {
  // The waves take up to 200 samples to make the pieces that have to follow the line's.
  length = each(1000, 1300, 1600, 1900)
  var fitter = Fitter.new(1.0)
  for i in 0..length { _ = fitter.add(point(F64(i - length), 0.0)) }
  expect fitter.settled.is_empty()

  for sample in waves(1000, 10.0)[..200 + (length + 200) / 4] { _ = fitter.add(sample) }
  expect not fitter.settled.is_empty()
}
