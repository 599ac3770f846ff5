import vectors { vec2 }
import ../tests/strokes { circle, dash }

const arch = Cubic {
  start: vec2(0.0, 0.0),
  control1: vec2(0.0, 8.0),
  control2: vec2(16.0, 8.0),
  end: vec2(8.0, 0.0),
}

expect arch.at(0.0) == arch.start and arch.at(1.0) == arch.end
expect arch.at(0.5) == vec2(7.0, 6.0)

test "the derivatives match the curve's differences" {
  t = each(0.0, 0.3, 1.0)
  (before, after) = (t - 1e-5, t + 1e-5)
  expect distance(arch.velocity(t), (arch.at(after) - arch.at(before)) / 2e-5) < 1e-6
  expect distance(arch.acceleration(t), (arch.velocity(after) - arch.velocity(before)) / 2e-5)
    < 1e-6
}

test "a section retraces its stretch of the curve, in either direction" {
  (from, to) = each((0.2, 0.7), (0.9, 0.1))
  t = each(0.0, 0.25, 0.6, 1.0)
  expect distance(arch.section(from, to).at(t), arch.at(from + (to - from) * t)) < 1e-12
}

test "is_within includes its boundary, at any scale" {
  unit = each(1.0, 1.0.ldexp(-1000), 1.0.ldexp(1000))
  expect is_within(vec2(0.0, 0.0), vec2(0.0, 5.0) * unit, 5.0 * unit)
  expect not is_within(vec2(0.0, 0.0), vec2(3.0, 4.01) * unit, 5.0 * unit)
}

expect not is_within(vec2(F64.nan(), 0.0), vec2(0.0, 0.0), 1.0)

test "any straight stroke may be straight, and an arc may not" (seed: u16) {
  expect may_be_straight(dash(seed), 1.0)
  expect not may_be_straight(circle(13, 16.0)[..3], 1.0)
}

test nearest_on_segment {
  vec2(1.0, 3.0), vec2(0.0, 0.0), vec2(4.0, 0.0)  => vec2(1.0, 0.0)
  vec2(-1.0, 3.0), vec2(0.0, 0.0), vec2(4.0, 0.0) => vec2(0.0, 0.0)
  vec2(9.0, 3.0), vec2(0.0, 0.0), vec2(4.0, 0.0)  => vec2(4.0, 0.0)
  vec2(9.0, 3.0), vec2(2.0, 2.0), vec2(2.0, 2.0)  => vec2(2.0, 2.0)
}
