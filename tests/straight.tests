// A stroke that was drawn straight stays straight, and stops where the pen turned back.

import strokefit { Options, Point, fit }
import ./checked
import ./rules { strays }
import ./strokes { Pressure, at_cells, dash, point, pressed }
import ./width_rules { plain }

test "a wobble at the end of a quick, straight stroke doesn't swing it out" {
  cells = each([(0, 0), (1, 1), (60, 0), (120, 0)], [(0, 1), (49, 23), (122, 55), (122, 56)])
  pieces = checked.fit(at_cells(cells), 1.0)
  expect strays(at_cells(cells), pieces) <= 2.0 and rules.corners_of(pieces).is_empty()
}

test "a wobble doesn't swing a straight run out when the stroke goes on round a corner" {
  samples = at_cells([(0, 0), (1, 1), (60, 0), (120, 0), (120, 60), (120, 120)])
  pieces = checked.fit(samples, 1.0)
  expect strays(samples, pieces) <= 2.0 and rules.corners_of(pieces) == [3]
}

test "a small recoil doesn't carry the line on past where the pen turned back" {
  (xs, options) = each(
    ([0, 100, 97], Options {}),
    ([0, 300, 297], Options {}),
    ([3, 0, 100], Options {}),
    ([0, 100, 20], Options { corner_angle: none }),
  )

  line = rules.drawn_line(checked.fit(at_cells(xs.map(x => (x, 0))), 1.0, options))
  expect line.all(spot => -2.0 <= spot.x <= F64(max(xs[1], xs[2])) + 2.0)
  expect line[line.size - 1] == point(F64(xs[2]), 0.0)
}

test "rules.is_straight tells straight samples from others, whichever way they lie" {
  (angle, height) = (each(0.0, 0.7, 2.0), each(2.0, 2.001))
  along = point(angle.cos(), angle.sin())
  samples = [along * 9.0, along * 30.0 + along.perpendicular() * height, along * 50.0, along * -4.0]
  expect rules.is_straight(samples, 1.0) == (height == 2.0)
}

fn expect_kept_straight(samples: [Point], widths: [F64], options: Options) {
  rules.expect_straight_runs_kept(samples, checked.fit(samples, 1.0, options), 1.0)
  parts = checked.fit_with_widths(samples, widths, 1.0, options: options)
  rules.expect_straight_runs_kept(samples, plain(parts), 1.0)
}

test "any straight stroke stays straight, whatever its widths" (seed: u16, pressure: Pressure) {
  samples = dash(seed)
  expect rules.is_straight(samples, 1.0)
  options = each(Options {}, Options { corner_angle: none })
  expect_kept_straight(samples, pressed(samples.size, pressure, seed), options)
}

test "any straight run between two corners stays straight" (seed: u16, pressure: Pressure) {
  var samples = dash(seed)
  for leg in 1..3 {
    end = samples[samples.size - 1]
    samples.extend(dash(Int(seed) + leg)[1..].map(sample => sample + end))
  }

  expect_kept_straight(samples, pressed(samples.size, pressure, seed), Options {})
}

test "a run stays straight though its widths settle it before its corner is found" {
  run = [(0, 0), (60, 0), (65, 1), (70, 1), (75, 1), (76, 1), (77, 1), (78, 1)]
  samples = at_cells(run + [(78, 4), (78, 7), (78, 10), (78, 13)])
  expect rules.corners_of(fit(samples, 1.0)) == [7]
  expect_kept_straight(samples, List.filled_by(samples.size, i => [1.0, 9.0][i % 2]), Options {})
}

test "a quick round stroke stays round" {
  samples = strokes.circle(13, 100.0)[..7]
  pieces = checked.fit(samples, 1.0)
  expect pieces.size <= 2 and rules.corners_of(pieces).is_empty()
  expect rules.drawn_line(pieces).all(spot => spot.length().is_near(100.0, 1.0))
  expect strays(samples, pieces) > 3.0
}
