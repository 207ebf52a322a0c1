// Solves A x = b by conjugate gradients, for a positive definite A that's known only by its
// products (Golub and Van Loan, Matrix Computations, section 11.5).

import math
import ./matrix

// `is_close` says whether the length of b - A x came within the tolerance.
pub data Solution { x: List<F64>, is_close: Bool }

// `times` multiplies by A. The closer `rough_solve` is to undoing that, the fewer steps it takes.
pub fn solve(
  b: [F64],
  tolerance: F64,
  max_steps: Int,
  times: fn([F64]) -> List<F64>,
  rough_solve: fn([F64]) -> List<F64>,
) -> Solution {
  var x = List.filled(b.size, 0.0), residual = copy b
  var direction = List.filled(b.size, 0.0), last_overlap = 1.0
  for _ in 0..max_steps {
    if matrix.length(residual) <= tolerance { break }
    var guess = rough_solve(residual)
    overlap = math.dot(residual, guess)
    matrix.add_scaled(edit guess, overlap / last_overlap, direction)
    direction = guess
    last_overlap = overlap

    // If A is nearly singular, float error can leave a direction with no curvature to follow.
    image = times(direction)
    stride = overlap / math.dot(direction, image)
    if not (stride > 0.0 and stride.is_finite()) { break }
    matrix.add_scaled(edit x, stride, direction)
    matrix.add_scaled(edit residual, -stride, image)
  }

  Solution { x, is_close: matrix.length(residual) <= tolerance }
}
