import vectors { vec2 }
import ../tests/strokes { circle, jittered }

fn trail_of(samples: [Point]) -> Trail {
  Trail.new(samples, knots.pinned(samples, 0), knots.pinned(samples, samples.size - 1), 1.0)
}

// The pen goes along the x axis, and shakes at the origin on its way.
fn paused(radius: F64, seed: Int) -> List<Point> {
  shaking = jittered(List.filled(40, vec2(0.0, 0.0)), radius, seed)
  [vec2(-30.0, 0.0)][..] + shaking + [vec2(30.0, 0.0)]
}

test "the trail stays near each sample, and heads on through a pause" (seed: u8) {
  samples = paused(1.0, seed)
  trail = trail_of(samples)
  for i, point in trail.points { expect distance(point, samples[i]) <= 0.8 + 1e-9 }
  expect trail.part(10, 30).all(point => point.length() < 0.7)
  expect trail.heading(each(1, 20, 40)) is some(heading) and heading.x > 0.99
}

test "samples that are far apart are their own trail" {
  samples = circle(13, 100.0)
  expect trail_of(samples).points == samples
}

test "jitter doesn't add to the distance traveled" {
  run = [0.0, 1.0, 0.0, 1.0, 0.0, 5.0, 6.0, 5.0, 10.0].map(x => vec2(x, 7.0))
  expect travel(run, 1.0) == [0.0, 1.0, 0.0, 1.0, 0.0, 5.0, 6.0, 5.0, 10.0]
}

test "going back adds to the distance traveled" {
  expect travel([vec2(0.0, 0.0), vec2(3.0, 4.0), vec2(0.0, 0.0)], 1.0) == [0.0, 5.0, 10.0]
}
