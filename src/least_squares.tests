test "least squares finds the cubic polynomial behind some values" (a: i8, b: i8, c: i8, d: i8) {
  wanted = [F64(a), F64(b), F64(c), F64(d)]
  var equations = NormalEquations.new()
  for x in [-2.0, -1.0, 0.5, 1.0, 2.0, 3.0] {
    value = wanted[0] + x * (wanted[1] + x * (wanted[2] + x * wanted[3]))
    equations.add([1.0, x, x * x, x * x * x], value, 1.0)
  }

  found = equations.solve(0.0)
  for i in 0..4 { expect found[i].is_near(wanted[i], 1e-9) }
}

test "rows that disagree count by their weights, and an unknown that's in no row is 0" {
  var equations = NormalEquations.new()
  equations.add([0.0, 1.0, 0.0, 0.0], 10.0, 3.0)
  equations.add([0.0, 1.0, 0.0, 0.0], 2.0, 1.0)
  found = equations.solve(1e-12)
  expect found[1].is_near(8.0, 1e-9)
  expect found[0] == 0.0 and found[2] == 0.0 and found[3] == 0.0
}
