import ../tests/rules
import ../tests/strokes { waves }

test "runs that are cut in half keep the rules" {
  samples = waves(201, 4.0)
  (start, end) = (knots.pinned(samples, 0), knots.pinned(samples, 200))
  halved = split(Passage.new(samples, start, end, 1.0, 200), start, end, 0)
  expect halved.any(piece => piece.last == 100) and halved.any(piece => piece.last == 50)
  rules.expect_all(samples, halved, 1.0)
}
