// A clearly sharp turn gets its corner, however shaky the stroke is.

import strokefit { Options, Point, fit }
import ./checked
import ./rules { corners_of, gap, missed_corners }
import ./strokes { Gestures, Jitter, at_cells, circle, in_whole_pixels, jittered, scribble, vee }

test "a V in whole pixels has a corner" {
  down = [(7, -7), (8, -8), (8, -9), (9, -9), (10, -10), (10, -11), (11, -11), (12, -12), (13, -13)]
  bottom = [(13, -14), (14, -14), (15, -14), (16, -13), (17, -13), (17, -12)]
  up = [(18, -12), (19, -11), (20, -11), (21, -10), (22, -10), (23, -9)]
  [corner] =
    corners_of(checked.fit(at_cells(down[..] + bottom + up), 1.0)) else panic("expected one")
  expect 10 <= corner <= 11
}

test "a V with a blunt tip has a corner" {
  out = [(7, 6), (9, 8), (12, 9), (14, 11), (16, 13), (19, 15), (19, 16), (19, 17), (19, 18)]
  back = [(19, 19), (16, 20), (14, 22), (11, 24), (9, 25)]
  [corner] = corners_of(checked.fit(at_cells(out[..] + back), 1.0)) else panic("expected one")
  expect 6 <= corner <= 8
}

test "a circle has a corner if its radius is under the reach, and none at twice the reach" {
  expect not corners_of(checked.fit(circle(61, 3.0), 1.0)).is_empty()

  samples = circle(61, 8.0)
  pieces = checked.fit(samples, 1.0)
  expect corners_of(pieces).is_empty()
  expect pieces[0].curve.start == samples[0] and pieces[pieces.size - 1].curve.end == samples[60]
}

// README.md gives this, in degrees.
const margin = 8.0

test "any shaky V that's sharp enough has a corner" (seed: u16) {
  // A miss is rare, so each run tries many.
  for nth in 0..16 {
    shaky = jittered(vee(16 * Int(seed) + nth), 0.3 * F64(nth % 4), seed)
    samples = if nth < 12 { in_whole_pixels(shaky) } else { shaky }
    pieces = fit(samples, 1.0)
    rules.expect_sharp_corners(samples, pieces, 1.0)
    expect missed_corners(samples, pieces, 60.0 + margin, 4.0).is_empty()
  }
}

// Says whether the pen travels three reaches from a sample before it gets one away.
fn dithers(samples: [Point], from: Size, reach: F64) -> Bool {
  var traveled = 0.0
  for i in from + 1..samples.size {
    if gap(samples[i], samples[from]) >= reach { break }
    traveled += gap(samples[i - 1], samples[i])
  }

  traveled >= 3.0 * reach
}

// Says whether the sample is on a bend whose tip may be within reach of either end of the stroke.
fn is_by_an_end(samples: [Point], sample: Size, reach: F64) -> Bool {
  ends = [samples[0], samples[samples.size - 1]]
  samples.any(tip => gap(tip, samples[sample]) < reach and ends.any(end => gap(tip, end) < reach))
}

test "any sharp turn in a scribble has a corner, unless the pen dithers on it or it's by an end" (
  gestures: Gestures,
  jitter: Jitter,
  seed: u8,
) {
  drawn = scribble(gestures, jitter, seed)
  samples = if seed % 2 == 0 { in_whole_pixels(drawn) } else { drawn }
  (angle, reach) = each((60.0, 4.0), (30.0, 8.0), (100.0, 1.5))
  pieces = fit(samples, 1.0, Options { corner_angle: angle, corner_reach: reach })
  missed = missed_corners(samples, pieces, angle + margin, reach)
  expect missed.all(
    sample => dithers(samples, sample, reach) or is_by_an_end(samples, sample, reach)
  )
}
