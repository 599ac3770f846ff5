// With widths, the line only changes direction at a corner, however the pen presses.

import strokefit { Options, WidthPiece }
import ./checked
import ./rules { corners_of }
import ./strokes { at_cells }
import ./width_rules { plain }

// Each sample is an x, a y and a width. The tolerance is 2.
fn fit_pressed(
  samples: [(Int, Int, Int)],
  width_tolerance: F64,
  options: Options,
) -> List<WidthPiece> {
  points = at_cells(samples.map(((x, y, _)) => (x, y)))
  widths = samples.map(((_, _, width)) => F64(width))
  checked.fit_with_widths(points, widths, 2.0, width_tolerance, options)
}

test "a press on a corner leaves no kink before it" {
  samples = [(-25, 0, 2), (-20, 0, 2), (-10, -1, 2), (0, 0, 6), (0, 1, 7), (0, -1, 6), (0, 24, 2)]
  expect corners_of(plain(fit_pressed(samples, 0.25, Options {}))) == [5]
}

test "a press that settles pieces while the pen only jitters leaves no kink" {
  rising = [(-9, 7, 3), (-8, 9, 6), (-8, 9, 6), (-8, 9, 7), (-8, 9, 7), (-7, 10, 7), (-8, 10, 7)]
  falling = [(-7, 9, 8), (-8, 9, 5), (-8, 9, 6), (-8, 10, 5), (-7, 9, 4), (-8, 9, 2), (-2, 11, 0)]
  _ = fit_pressed(rising[..] + falling, 0.5, Options { corner_angle: none, corner_reach: 0.5 })
}

// The pen presses a few times around one place, which may be a corner or an end of the stroke.
type Nudge = Int where -1 <= it <= 1
type Press = Int where 0 <= it <= 9
type Presses = List<(Nudge, Nudge, Press)> where it.size <= 12
type Reach = Int where -25 <= it <= 25

test "no pressing leaves a kink, wherever the pen comes from and goes to" (
  presses: Presses,
  x: Reach,
  y: Reach,
) {
  approach: List<(Int, Int, Int)> = [(-25, 0, 2), (-20, 0, 2), (-10, -1, 2)]
  dwell = presses.map(((across, down, width)) => (Int(across), Int(down), Int(width)))
  samples = each(approach + dwell + [(x, y, 2)], approach + dwell, dwell + [(x, y, 2)])
  hasty = Options { corner_angle: none, corner_reach: 0.5 }
  _ = fit_pressed(samples, 0.25, each(Options {}, hasty))
}
