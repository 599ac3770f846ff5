import strokefit
import ../tests/rules
import ../tests/strokes { Gestures, Jitter, Pressure, point, pressed, scribble, waves }
import ../tests/width_rules { is_spot }

fn cut_stroke(points: [Point], drawn: [F64]) -> List<WidthPiece> {
  stroke = Stroke { points, widths: drawn, tolerance: 1.0, width_tolerance: 0.25 }
  parts = cut_all(stroke, strokefit.fit(points, 1.0), true)
  width_rules.expect_all(points, drawn, parts, 1.0, 0.25)
  parts
}

test "any scribble's curves can be cut to fit any widths" (
  gestures: Gestures,
  jitter: Jitter,
  pressure: Pressure,
  seed: u8,
) {
  points = scribble(gestures, jitter, seed)
  if points.size > 1 { _ = cut_stroke(points, pressed(points.size, pressure, seed)) }
}

test "a step in the width is cut out exactly" {
  points = List.filled_by(101, i => point(F64(i) * 3.0, 0.0))
  step = each(1, 37, 64, 98)
  parts = cut_stroke(points, List.filled_by(101, i => if i <= step { 1.0 } else { 9.0 }))
  expect parts.size <= 3 and parts.any(part => part.last == step + 1 or part.last == step + 2)
}

test "the parts keep the guide's shape" {
  points = waves(200, 0.5)
  [guide] = strokefit.fit(points, 1.0) else panic("expected one piece")
  parts = cut_stroke(points, pressed(200, :swelling, 0))
  expect parts.size > 4
  for part in parts {
    expect rules.comes_within(guide.curve, part.curve.at(0.5), 0.2)
  }
}

test "a blot's own pieces are spots" {
  points = List.filled_by(41, i => point(F64(min(i, 10) + max(i - 30, 0)) * 2.0, 0.0))
  parts = cut_stroke(points, pressed(41, :erratic, 1))
  inside = parts.filter(part => 10 <= part.first and part.last <= 30)
  expect inside.size > 3 and inside.all(is_spot)
}

test "width_rules.follows wants the point and the width at one t, and no bulge between samples" {
  points = [point(0.0, 0.0), point(10.0, 0.0), point(30.0, 0.0)]
  curve = Cubic {
    start: points[0],
    control1: points[1],
    control2: point(20.0, 0.0),
    end: points[2],
  }

  piece = WidthPiece { curve, width: ramp(0.0, 30.0), first: 0, last: 2, ends_at_corner: false }
  expect width_rules.follows(piece, points, [0.0, 11.249, 30.0], 1.0, 0.25)
  expect not width_rules.follows(piece, points, [0.0, 11.251, 30.0], 1.0, 0.25)

  bulging = WidthPiece { ..piece, width: WidthCurve { ..piece.width, control2: 60.0 } }
  expect not width_rules.follows(
    bulging,
    points,
    [0.0, bulging.width.at(1.0 / 3.0), 30.0],
    1.0,
    0.25,
  )
}
