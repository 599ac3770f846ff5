// Linear least squares in four unknowns, which is as many as a curve's two control points have.

pub type Unknowns = [F64; 4]

// The matrix is symmetric, so only its lower triangle is read. It's quicker to add to all of it.
pub type NormalEquations { matrix: [Unknowns; 4] = [[0.0; 4]; 4], targets: Unknowns = [0.0; 4] }

pub fn NormalEquations.new() -> NormalEquations { NormalEquations {} }

// Asks for the dot product of `row` and the unknowns to be close to `target`.
pub fn NormalEquations.add(edit self, row: Unknowns, target: F64, weight: F64) {
  for i in 0..4 {
    for j in 0..4 { @matrix[i][j] += weight * row[i] * row[j] }
    @targets[i] += weight * row[i] * target
  }
}

// Returns the unknowns with the least weighted squared error. Each is also pulled toward 0 with
// the weight `damping`, so that there's an answer when the rows don't decide one.
pub fn NormalEquations.solve(self, damping: F64) -> Unknowns {
  var matrix = @matrix, x = @targets
  for i in 0..4 { matrix[i][i] += damping }

  // The matrix is positive definite, so elimination needs no pivoting.
  for pivot in 0..4 {
    for i in pivot + 1..4 {
      factor = matrix[i][pivot] / matrix[pivot][pivot]
      for j in pivot + 1..=i { matrix[i][j] -= factor * matrix[j][pivot] }
      x[i] -= factor * x[pivot]
    }
  }

  for i in reverse 0..4 {
    for j in i + 1..4 { x[i] -= matrix[j][i] * x[j] }
    x[i] /= matrix[i][i]
  }

  x
}
