import ../tests/strokes { at_cells, cubic, on_axis }
import ./knots

fn is_refused(curve: Cubic, samples: [Point]) -> Bool {
  last = samples.size - 1
  trail = Trail.new(samples, knots.pinned(samples, 0), knots.pinned(samples, last), 1.0)
  has_hook(curve, trail, 0, last)
}

test "a curve may only double back where the pen did" {
  // This runs on to 31.6, and comes back to 28.
  overshoot = cubic(on_axis([0.0, 20.0, 40.0, 28.0]))
  expect is_refused(overshoot, on_axis([0.0, 15.0, 28.0]))
  expect not is_refused(overshoot, on_axis([0.0, 15.0, 31.6, 28.0]))
  expect not is_refused(cubic(on_axis([0.0, 9.0, 19.0, 28.0])), on_axis([0.0, 15.0, 28.0]))
}

test "in a pause, a curve keeps to the trail" {
  pause = on_axis([0.0, 0.7, -0.7, 0.0])
  expect not is_refused(cubic(on_axis([0.0, 0.5, 0.5, 0.0])), pause)
  expect is_refused(cubic(on_axis([0.0, 0.6, 0.6, 0.0])), pause)
}

test "a flattened curve stays within a twentieth of a tolerance of the real one" (
  cells: [(i8, i8); 4],
) {
  curve = cubic(at_cells(cells.map(((x, y)) => (Int(x), Int(y)))))
  tolerance = each(0.5, 30.0)
  line = flattened(curve, tolerance)
  for i in 1..line.size {
    middle = curve.at((F64(i) - 0.5) / F64(line.size - 1))
    expect is_within(middle, line[i - 1].mix(line[i], 0.5), tolerance / 20.0)
  }
}
