const swell = WidthCurve { start: 1.0, control1: 9.0, control2: 5.0, end: 2.0 }

fn evenly(count: Size) -> List<F64> { List.filled_by(count, i => F64(i) / F64(count - 1)) }

expect swell.at(0.0) == 1.0 and swell.at(0.5) == 5.625 and swell.at(1.0) == 2.0
expect ramp(2.0, 8.0) == WidthCurve { start: 2.0, control1: 4.0, control2: 6.0, end: 8.0 }

test "a steady width is exact at every t, however large it is" {
  steady = each(0.0, 5e-324, 0.1, F64.max_value())
  for t in evenly(101) { expect ramp(steady, steady).at(t) == steady }
}

test "a width's rise is a third of the slope" {
  t = each(0.1, 0.3, 0.9)
  expect (3.0 * swell.rise(t)).is_near((swell.at(t + 1e-5) - swell.at(t - 1e-5)) / 2e-5, 1e-6)
}

test "an attempt finds the width that the samples came from" {
  times = evenly(30).map(t => t * t)
  width = attempt(times.map(t => swell.at(t)), times, 0.01) else panic("no width fits")
  expect width.start == 1.0 and width.end == 2.0
  expect width.control1.is_near(9.0, 0.01) and width.control2.is_near(5.0, 0.01)
}

test "a step in the width has no fit" {
  expect attempt([1.0, 1.0, 1.0, 9.0, 9.0, 9.0], evenly(6), 0.25) is none
}

test "a dip in the width has no fit if that would take a value below 0" {
  dip = WidthCurve { start: 9.0, control1: -2.0, control2: -2.0, end: 9.0 }
  expect attempt(evenly(20).map(t => dip.at(t)), evenly(20), 0.25) is none
}

test "a width that passes the samples but bulges or pinches between them is rejected" {
  (control, is_allowed) = each((5.249, true), (5.251, false), (4.751, true), (4.749, false))
  level = ramp(5.0, 5.0)
  width = each(WidthCurve { ..level, control1: control }, WidthCurve { ..level, control2: control })
  expect fits(width, [5.0, 5.0], [0.0, 1.0], 0.25) == is_allowed
}

test "noise of nearly half the tolerance never hides an even change" (highs: List<Bool>) {
  times = evenly(highs.size + 2)
  signs = [-1.0] + highs.map(is_high => if is_high { 1.0 } else { -1.0 }) + [each(-1.0, 1.0)]
  widths = List.filled_by(times.size, i => 2.0 + 8.0 * times[i] + 0.1249 * signs[i])
  expect attempt(widths, times, 0.25) is not none
}
