import vectors { vec2 }

test "a bridge keeps to its course, whichever way its knots point" (leaving: u8, arriving: u8) {
  (start, end) = (join_at(0.0, leaving), join_at(40.0, arriving))
  course = each(Course.all)
  curve = bridge(start, end, 40.0, 1.0, course)
  expect curve_checks.stays_near(curve, start.point, end.point, 1.0, course)
}

// Returns a smooth join on the x axis.
fn join_at(x: F64, turn: u8) -> Knot {
  angle = (2.0 * F64(turn)).to_radians()
  Knot { sample: 0, point: vec2(x, 0.0), direction: vec2(angle.cos(), angle.sin()) }
}

expect bridge_handle <= curve_checks.max_bulge
