// A stroke that was drawn straight stays straight, and stops where the pen turned back.

import strokefit { Options }
import ./rules { strays }
import ./strokes { at_cells }
import ./width_rules { fit_both_ways }

test "a wobble at the end of a quick, straight stroke doesn't swing it out" {
  cells = each([(0, 0), (1, 1), (60, 0), (120, 0)], [(0, 1), (49, 23), (122, 55), (122, 56)])
  pieces = fit_both_ways(at_cells(cells))
  expect strays(at_cells(cells), pieces) <= 2.0 and rules.corners_of(pieces).is_empty()
}

test "nor does it when the stroke goes on round a corner" {
  samples = at_cells([(0, 0), (1, 1), (60, 0), (120, 0), (120, 60), (120, 120)])
  pieces = fit_both_ways(samples)
  expect strays(samples, pieces) <= 2.0 and rules.corners_of(pieces) == [3]
}

test "a small recoil doesn't carry the line on past where the pen turned back" {
  (xs, options) = each(
    ([0, 100, 97], Options {}),
    ([0, 300, 297], Options {}),
    ([3, 0, 100], Options {}),
    ([0, 100, 20], Options { corner_angle: none }),
  )

  line = rules.drawn_line(fit_both_ways(at_cells(xs.map(x => (x, 0))), options))
  expect line.all(point => -2.0 <= point.x <= F64(max(xs[1], xs[2])) + 2.0)
  expect line[line.size - 1] == strokes.point(F64(xs[2]), 0.0)
}

test "a quick round stroke stays round" {
  samples = strokes.circle(13, 100.0)[..7]
  pieces = fit_both_ways(samples)
  expect pieces.size <= 2 and rules.corners_of(pieces).is_empty()
  expect rules.drawn_line(pieces).all(point => point.length().is_near(100.0, 1.0))
  expect strays(samples, pieces) > 3.0
}
