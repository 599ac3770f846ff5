// The rules in NOTES.md, checked the slow and plain way. This shares no geometry with the package.

import strokefit { Cubic, Piece, Point }

pub fn gap(a: Point, b: Point) -> F64 { (a.x - b.x).hypot(a.y - b.y) }

// This is de Casteljau's construction.
fn point_on(curve: Cubic, t: F64) -> Point {
  middle = blend(curve.control1, curve.control2, t)
  early = blend(blend(curve.start, curve.control1, t), middle, t)
  late = blend(middle, blend(curve.control2, curve.end, t), t)
  blend(early, late, t)
}

fn blend(a: Point, b: Point, t: F64) -> Point { a * (1.0 - t) + b * t }

// Searches the whole curve by halving, and skips each stretch that's too far away to come close.
pub fn comes_within(curve: Cubic, point: Point, radius: F64) -> Bool {
  legs = [
    gap(curve.start, curve.control1),
    gap(curve.control1, curve.control2),
    gap(curve.control2, curve.end),
  ]
  top_speed = 3.0 * (legs.max() else 0.0)
  if gap(curve.start, point) <= radius or gap(curve.end, point) <= radius { return true }

  var stretches: List<(F64, F64)> = [(0.5, 0.5)]
  while stretches.pop() is some((middle, half)) {
    away = gap(point_on(curve, middle), point)
    if away <= radius * (1.0 + 1e-9) { return true }  // Our rounding differs from the package's.
    if away - top_speed * half <= radius and half > 1e-15 {
      stretches.push((middle - half / 2.0, half / 2.0))
      stretches.push((middle + half / 2.0, half / 2.0))
    }
  }

  false
}

fn gap_to_segment(point: Point, a: Point, b: Point) -> F64 {
  if a == b { return gap(point, a) }
  gap(point, blend(a, b, ((point - a).dot(b - a) / (b - a).dot(b - a)).clamp(0.0, 1.0)))
}

pub fn expect_covered(samples: [Point], pieces: [Piece]) {
  expect pieces.is_empty() == samples.is_empty()
  if samples.is_empty() { return }

  expect pieces[0].first == 0 and pieces[0].curve.start == samples[0]
  last = pieces[pieces.size - 1]
  expect last.last == samples.size - 1 and last.curve.end == samples[samples.size - 1]
  expect pieces.all(piece => piece.first < piece.last) or (samples.size == 1 and pieces.size == 1)
  for i in 1..pieces.size {
    expect pieces[i].first == pieces[i - 1].last
      and pieces[i].curve.start == pieces[i - 1].curve.end
  }
}

pub fn expect_close(samples: [Point], pieces: [Piece], tolerance: F64) {
  for piece in pieces {
    for sample in samples[piece.first..=piece.last] {
      expect comes_within(piece.curve, sample, tolerance)
    }
  }
}

fn expect_no_swings(samples: [Point], pieces: [Piece], tolerance: F64) {
  for piece in pieces.filter(each_piece => each_piece.first < each_piece.last) {
    segment_starts = List.filled_by(piece.last - piece.first, i => piece.first + i)
    for step in 0..=16 {
      point = point_on(piece.curve, F64(step) / 16.0)
      expect segment_starts.any(i => {
        (a, b) = (samples[i], samples[i + 1])
        gap_to_segment(point, a, b) <= (tolerance + gap(a, b) / 4.0) * (1.0 + 1e-9)
      })
    }
  }
}

fn expect_clean_joins(samples: [Point], pieces: [Piece]) {
  for i in 1..pieces.size {
    (before, after) = (pieces[i - 1].curve, pieces[i].curve)
    if pieces[i - 1].ends_at_corner {
      expect before.end == samples[pieces[i].first]
      continue
    }

    (arriving, leaving) = (before.end - before.control2, after.control1 - after.start)
    expect arriving.cross(leaving).atan2(arriving.dot(leaving)).abs() < 1e-6
  }
}

pub fn expect_all(samples: [Point], pieces: [Piece], tolerance: F64) {
  expect_covered(samples, pieces)
  expect_close(samples, pieces, tolerance)
  expect_no_swings(samples, pieces, tolerance)
  expect_clean_joins(samples, pieces)
}
