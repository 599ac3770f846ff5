import ./geometry { distance }
import ./knots { pinned }

// Splits the run from `first` to the stroke's end.
fn smooth_at(samples: [Point], first: Size, sample: Size) -> Knot {
  last = samples.size - 1
  passage = Passage.new(samples, pinned(samples, 0), pinned(samples, last), 1.0, last)
  smooth(passage, first, sample, last)
}

test "a smooth knot follows the stroke, and not its own noisy sample" {
  samples = List.filled_by(201, i => vec2(F64(i), if i == 100 { 0.5 } else { 0.0 }))
  knot = smooth_at(samples, 0, 100)
  expect knot.point.y.abs() < 0.05 and distance(knot.point, samples[100]) < 0.5
  expect knot.direction is some(direction) and distance(direction, vec2(1.0, 0.0)) < 0.001
}

test "a smooth knot stays within the tolerance of an outlier" {
  samples = List.filled_by(201, i => vec2(F64(i), if i == 100 { 1.5 } else { 0.0 }))
  expect distance(smooth_at(samples, 0, 100).point, samples[100]) <= 1.0
}

test "a smooth knot in a pause heads the stroke's way, though its run is all jitter" {
  pause = [vec2(30.0, 0.9), vec2(29.5, -0.8), vec2(29.2, 0.3), vec2(30.4, -0.7)]
  knot = smooth_at([vec2(0.0, 0.0)][..] + pause, 1, each(2, 3))
  expect knot.direction is some(direction) and direction.x > 0.95
  expect distance(knot.point, vec2(29.8, 0.0)) < 0.7
}
