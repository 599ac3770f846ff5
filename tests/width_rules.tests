// The rules for widths in NOTES.md, checked the slow and plain way, as rules.tests does the others.

import strokefit { Piece, Point, WidthPiece, WidthSample }
import ./rules { Stretch }
import ./strokes { cubic, on_axis, point }

pub fn paired(points: [Point], widths: [F64]) -> List<WidthSample> {
  List.filled_by(points.size, i => WidthSample { point: points[i], width: widths[i] })
}

pub fn plain(pieces: [WidthPiece]) -> List<Piece> { pieces.map(piece => piece.plain()) }

pub fn values(piece: WidthPiece) -> [F64; 4] {
  [piece.width.start, piece.width.control1, piece.width.control2, piece.width.end]
}

// Returns the stretches where the width is between `a` and `b`, give or take the tolerance. It lays
// the width out as a curve along the x axis.
fn stretches_between(piece: WidthPiece, a: F64, b: F64, tolerance: F64) -> List<Stretch> {
  laid_out = cubic(on_axis(values(piece)))
  rules.stretches_near(laid_out, point(a, 0.0), point(b, 0.0), tolerance)
}

fn overlaps(some_stretches: [Stretch], others: [Stretch]) -> List<Stretch> {
  some_stretches
    .flat_map(a => others.map(b => Stretch { from: max(a.from, b.from), to: min(a.to, b.to) }))
    .filter(both => both.from <= both.to)
}

// Says whether one trip along the piece can meet each sample's point and width at once, in turn,
// and stay near both the path and the two widths on the way from each to the next.
pub fn follows(
  piece: WidthPiece,
  points: [Point],
  widths: [F64],
  tolerance: F64,
  width_tolerance: F64,
) -> Bool {
  (run, drawn) = (points[piece.first..=piece.last], widths[piece.first..=piece.last])
  rules.can_travel(
    run.size,
    i => overlaps(
      rules.passes_by(piece.curve, run[i], tolerance),
      stretches_between(piece, drawn[i], drawn[i], width_tolerance),
    ),
    i => overlaps(
      rules.lanes_between(piece.curve, run[i - 1], run[i], tolerance),
      stretches_between(piece, drawn[i - 1], drawn[i], width_tolerance),
    ),
  )
}

// No width is negative or infinite, and every piece is exactly as wide as the samples at its ends.
pub fn expect_sound_widths(widths: [F64], pieces: [WidthPiece]) {
  for piece in pieces {
    expect values(piece).all(value => 0.0 <= value < F64.infinity())
    expect piece.width.start == widths[piece.first] and piece.width.end == widths[piece.last]
  }
}

pub fn is_spot(piece: WidthPiece) -> Bool {
  curve = piece.curve
  [curve.control1, curve.control2, curve.end].all(other => other == curve.start)
}

// A piece that's only a spot has no direction, so the pieces on either side of it have to agree.
pub fn expect_clean_joins(points: [Point], pieces: [WidthPiece], tolerance: F64) {
  var moving = List<Piece>()
  for piece in pieces {
    if piece.ends_at_corner { expect piece.curve.end == points[piece.last] }
    expect rules.gap(piece.curve.end, points[piece.last]) <= 0.8 * tolerance * (1.0 + 1e-6)
    if not is_spot(piece) {
      moving.push(piece.plain())
    } else if piece.ends_at_corner and not moving.is_empty() {
      moving[moving.size - 1].ends_at_corner = true
    }
  }

  // One that isn't a spot has a direction at each smooth join, even if only spots lie beyond it.
  for i in 1..pieces.size {
    (before, after) = (pieces[i - 1], pieces[i])
    if not before.ends_at_corner {
      expect is_spot(before) or before.curve.control2 != before.curve.end
      expect is_spot(after) or after.curve.control1 != after.curve.start
    }
  }

  for i in 1..moving.size {
    if not moving[i - 1].ends_at_corner {
      rules.expect_smooth(moving[i - 1].curve, moving[i].curve)
    }
  }
}

// Samples that are the same in both point and width have no need of a piece.
pub fn expect_no_idle_pieces(points: [Point], widths: [F64], pieces: [WidthPiece]) {
  for piece in pieces {
    expect pieces.size == 1
      or points[piece.first..=piece.last].any(other => other != points[piece.first])
      or widths[piece.first..=piece.last].any(other => other != widths[piece.first])
  }
}

pub fn expect_all(
  points: [Point],
  widths: [F64],
  pieces: [WidthPiece],
  tolerance: F64,
  width_tolerance: F64,
) {
  rules.expect_covered(points, plain(pieces))
  rules.expect_close(points, plain(pieces), tolerance)
  rules.expect_sharp_corners(points, plain(pieces), tolerance)
  expect_clean_joins(points, pieces, tolerance)
  expect_sound_widths(widths, pieces)
  expect_no_idle_pieces(points, widths, pieces)
  for piece in pieces {
    expect follows(piece, points, widths, tolerance, width_tolerance)
  }
}
