import vectors { vec2 }

test "jitter doesn't add to the distance traveled" {
  run = [0.0, 1.0, 0.0, 1.0, 0.0, 5.0, 6.0, 5.0, 10.0].map(x => vec2(x, 7.0))
  expect travel(run, 1.0) == [0.0, 1.0, 0.0, 1.0, 0.0, 5.0, 6.0, 5.0, 10.0]
}

test "going back does add to it" {
  expect travel([vec2(0.0, 0.0), vec2(3.0, 4.0), vec2(0.0, 0.0)], 1.0) == [0.0, 5.0, 10.0]
}
