// Where the pen only turned gently, the line has no spike, hook or loop.

import strokefit { Piece, Point, fit }
import ./checked
import ./rules
import ./strokes {
  Pressure, at_cells, flourish, in_whole_pixels, jittered, point, pressed, stroll, with_pauses,
}
import ./width_rules { plain }

// Jitter can make a bend sharp enough to be a corner, where the line is free to turn. So each run
// is measured by itself.
fn expect_no_hooks(pieces: [Piece]) {
  for run in rules.runs(pieces) { expect rules.sharpest_turn(run, 2.0) < 90.0 }
}

// A stroke that's known to have no corner is one run, so all of its line is measured.
fn expect_no_hooks_or_corners(pieces: [Piece]) {
  expect rules.corners_of(pieces).is_empty()
  expect_no_hooks(pieces)
}

fn fit_pressed(points: [Point], pressure: Pressure, seed: Int) -> List<Piece> {
  plain(checked.fit_with_widths(points, pressed(points.size, pressure, seed), 1.0))
}

fn paused_flourish(seed: Int, jitter: F64) -> List<Point> {
  jittered(with_pauses(flourish(seed), seed), jitter, seed)
}

test "a quick stroke with a slight bend doesn't double back" {
  cells = [(0, 0), (41, 0), (62, 14), (98, 13), (113, 13)]
  expect_no_hooks_or_corners(checked.fit(at_cells(cells), 1.0))
}

test "two samples that are close together are joined by a plain line" {
  [piece] = fit([point(0.0, 0.0), point(0.01, 0.0)], 1.0) else panic("expected one piece")
  expect 0.0 <= piece.curve.control1.x <= piece.curve.control2.x <= 0.01
}

test "no quick, gentle stroke has a spike" (seed: u16) {
  expect_no_hooks(checked.fit(jittered(flourish(seed), each(0.0, 0.5), seed), 1.0))
}

test "a pause at the end of a quick stroke doesn't leave a hook" {
  dash = [point(0.0, 0.0), point(67.0, 4.0), point(83.0, 12.0), point(123.0, 7.0)]
  expect_no_hooks_or_corners(checked.fit(dash + [point(122.6, 6.9)], 1.0))
}

test "no quick, gentle stroke has a hook where the pen paused" (seed: u16) {
  expect_no_hooks(checked.fit(paused_flourish(seed, each(0.0, 0.1, 0.5)), 1.0))
}

test "a pause in a stroke that's straight to half a pixel doesn't leave a hook" {
  cells: List<(Int, Int)> = each(
    [(1, 0), (1, 0), (1, 3), (2, 3), (2, 3), (3, 6), (3, 6)],
    [(0, 0), (17, -7), (17, -7), (16, -7), (16, -7), (17, -8), (16, -7), (17, -7), (16, -7)],
  )

  expect_no_hooks_or_corners(checked.fit(at_cells(cells), 1.0))
}

test "a cut in a pause's jitter doesn't leave a hook" {
  seed = each(111, 1853, 1890, 2171, 2416, 3198)
  expect_no_hooks_or_corners(fit_pressed(paused_flourish(seed, 0.5), each(Pressure.all), seed))
}

test "a shaky pause in a quick stroke doesn't leave a hook, with widths or without" {
  points = paused_flourish(52617, 0.5)
  expect_no_hooks_or_corners(checked.fit(points, 1.0))
  expect_no_hooks_or_corners(fit_pressed(points, each(Pressure.all), 52617))
}

test "a corner that jitter makes in a quick stroke isn't taken for a hook" {
  seed = each(23128, 57430)
  points = paused_flourish(seed, 0.5)
  pieces = each(checked.fit(points, 1.0), fit_pressed(points, each(Pressure.all), seed))
  expect not rules.corners_of(pieces).is_empty()
  expect_no_hooks(pieces)
}

test "no quick, gentle stroke has a hook, whatever its widths" (seed: u16, pressure: Pressure) {
  expect_no_hooks(fit_pressed(paused_flourish(seed, each(0.0, 0.1, 0.5)), pressure, seed))
}

test "no pause leaves a hook, though the pen shakes by up to a whole tolerance" (
  seed: u16,
  pressure: Pressure,
) {
  points = each(stroll(seed, 0.7), stroll(seed, 1.0), in_whole_pixels(stroll(seed, 0.5)))
  expect_no_hooks(checked.fit(points, 1.0))
  expect_no_hooks(fit_pressed(points, pressure, seed))
}

test "a piece that settles in a pause at the very start doesn't leave a hook" {
  first = [(-1, 0), (0, 0), (1, 0), (0, 0), (1, 0), (-1, 0), (0, -1), (1, 0), (0, 0), (0, -1)]
  step = [(-1, 0), (0, -1), (1, 0), (2, 4), (1, 7), (2, 6), (2, 6), (1, 7), (1, 7), (2, 6)]
  second = [(2, 6), (2, 7), (2, 7), (2, 8), (2, 6), (2, 8), (1, 7), (2, 7), (2, 6), (1, 7)]
  longer = [(2, 6), (3, 7), (3, 7), (2, 8), (2, 6), (3, 7), (1, 7), (2, 7), (2, 7)]
  away = [(-3, 24), (-9, 33), (-9, 32), (-9, 33), (-10, 33), (-22, 52)]
  cells = first[..] + step + second + longer + away
  expect_no_hooks_or_corners(checked.fit(at_cells(cells), 1.0))
}

test "a cut that settles in a pause, just where the line points backward, doesn't leave a hook" {
  points = stroll(54027, 1.0)
  expect_no_hooks_or_corners(checked.fit(points, 1.0))
  expect_no_hooks_or_corners(fit_pressed(points, :erratic, 54027))
}

// This is the limit in README.md. The line may turn sharply here, but it keeps the other rules.
test "close pauses that flicker by a whole tolerance are followed smoothly, with no corner" {
  cells = [(-1, 1), (0, 1), (0, 2), (0, 2), (1, 0), (2, 1), (1, 0), (1, 1), (1, 1), (1, 2), (1, 3)]
  expect rules.outline(checked.fit(at_cells(cells), 1.0)) == [(0, 5, false), (5, 10, false)]
}
