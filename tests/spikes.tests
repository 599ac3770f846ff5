// Where the pen only turned gently, the line has no spike, hook or loop.

import strokefit { Piece, Point, fit }
import ./checked
import ./rules
import ./strokes {
  Pressure, at_cells, flourish, in_whole_pixels, jittered, point, pressed, stroll, with_pauses,
}
import ./width_rules { plain }

fn expect_no_spikes(samples: [Point]) {
  pieces = checked.fit(samples, 1.0)
  expect rules.sharpest_turn(pieces, 2.0) < 90.0
}

test "a quick stroke with a slight bend doesn't double back" {
  cells = [(0, 0), (41, 0), (62, 14), (98, 13), (113, 13)]
  expect_no_spikes(at_cells(cells))
}

test "two samples that are close together are joined by a plain line" {
  [piece] = fit([point(0.0, 0.0), point(0.01, 0.0)], 1.0) else panic("expected one piece")
  expect 0.0 <= piece.curve.control1.x <= piece.curve.control2.x <= 0.01
}

test "no quick, gentle stroke has a spike" (seed: u16) {
  expect_no_spikes(jittered(flourish(seed), each(0.0, 0.5), seed))
}

test "a pause at the end of a quick stroke doesn't leave a hook" {
  dash = [point(0.0, 0.0), point(67.0, 4.0), point(83.0, 12.0), point(123.0, 7.0)]
  expect_no_spikes(dash + [point(122.6, 6.9)])
}

test "no quick, gentle stroke has a hook where the pen paused" (seed: u16) {
  expect_no_spikes(jittered(with_pauses(flourish(seed), seed), each(0.0, 0.1, 0.5), seed))
}

test "a pause in a stroke that's straight to half a pixel doesn't leave a hook" {
  cells: List<(Int, Int)> = each(
    [(1, 0), (1, 0), (1, 3), (2, 3), (2, 3), (3, 6), (3, 6)],
    [(0, 0), (17, -7), (17, -7), (16, -7), (16, -7), (17, -8), (16, -7), (17, -7), (16, -7)],
  )

  pieces = checked.fit(at_cells(cells), 1.0)
  expect rules.corners_of(pieces).is_empty() and rules.sharpest_turn(pieces, 2.0) < 90.0
}

fn expect_no_spikes_with_widths(seed: Int, jitter: F64, pressure: Pressure) {
  points = jittered(with_pauses(flourish(seed), seed), jitter, seed)
  widths = pressed(points.size, pressure, seed)
  pieces = checked.fit_with_widths(points, widths, 1.0)
  expect rules.sharpest_turn(plain(pieces), 2.0) < 90.0
}

test "a cut in a pause's jitter doesn't leave a hook" {
  expect_no_spikes_with_widths(each(111, 1853, 1890, 2171, 2416, 3198), 0.5, each(Pressure.all))
}

test "a shaky pause in a quick stroke doesn't leave a hook, with widths or without" {
  expect_no_spikes(jittered(with_pauses(flourish(52617), 52617), 0.5, 52617))
  expect_no_spikes_with_widths(52617, 0.5, each(Pressure.all))
}

test "no quick, gentle stroke has a hook, whatever its widths" (seed: u16, pressure: Pressure) {
  expect_no_spikes_with_widths(seed, each(0.0, 0.1, 0.5), pressure)
}

// Jitter can make a bend sharp enough to be a corner, where the line is free to turn.
fn expect_no_hooks(pieces: [Piece]) {
  for run in rules.runs(pieces) { expect rules.sharpest_turn(run, 2.0) < 90.0 }
}

fn expect_no_hooks_either_way(points: [Point], pressure: Pressure, seed: Int) {
  expect_no_hooks(checked.fit(points, 1.0))
  expect_no_hooks(plain(checked.fit_with_widths(points, pressed(points.size, pressure, seed), 1.0)))
}

test "no pause leaves a hook, though the pen shakes by up to a whole tolerance" (
  seed: u16,
  pressure: Pressure,
) {
  points = each(stroll(seed, 0.7), stroll(seed, 1.0), in_whole_pixels(stroll(seed, 0.5)))
  expect_no_hooks_either_way(points, pressure, seed)
}

test "nor does a piece that settles in a pause at the very start" {
  first = [(-1, 0), (0, 0), (1, 0), (0, 0), (1, 0), (-1, 0), (0, -1), (1, 0), (0, 0), (0, -1)]
  step = [(-1, 0), (0, -1), (1, 0), (2, 4), (1, 7), (2, 6), (2, 6), (1, 7), (1, 7), (2, 6)]
  second = [(2, 6), (2, 7), (2, 7), (2, 8), (2, 6), (2, 8), (1, 7), (2, 7), (2, 6), (1, 7)]
  longer = [(2, 6), (3, 7), (3, 7), (2, 8), (2, 6), (3, 7), (1, 7), (2, 7), (2, 7)]
  away = [(-3, 24), (-9, 33), (-9, 32), (-9, 33), (-10, 33), (-22, 52)]
  expect_no_hooks(checked.fit(at_cells(first[..] + step + second + longer + away), 1.0))
}

test "nor does a cut that settles in a pause, just where the line points backward" {
  expect_no_hooks_either_way(stroll(54027, 1.0), :erratic, 54027)
}
