// A clearly sharp turn gets its corner, however shaky the stroke is.

import ./rules { corners_of }
import ./strokes { at_cells }
import ./width_rules { fit_both_ways }

test "a V in whole pixels has a corner" {
  down = [(7, -7), (8, -8), (8, -9), (9, -9), (10, -10), (10, -11), (11, -11), (12, -12), (13, -13)]
  bottom = [(13, -14), (14, -14), (15, -14), (16, -13), (17, -13), (17, -12)]
  up = [(18, -12), (19, -11), (20, -11), (21, -10), (22, -10), (23, -9)]
  [corner] = corners_of(fit_both_ways(at_cells(down[..] + bottom + up))) else panic("expected one")
  expect 10 <= corner <= 11
}

test "so does a V with a blunt tip" {
  out = [(7, 6), (9, 8), (12, 9), (14, 11), (16, 13), (19, 15), (19, 16), (19, 17), (19, 18)]
  back = [(19, 19), (16, 20), (14, 22), (11, 24), (9, 25)]
  [corner] = corners_of(fit_both_ways(at_cells(out[..] + back))) else panic("expected one")
  expect 6 <= corner <= 8
}
