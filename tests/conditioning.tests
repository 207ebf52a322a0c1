import corrgen
import random
import ./checks { SmallSize, expect_eigenvalues }

test "the summary of two variables follows from their correlation" {
  var rng = random.new(each(0..5))
  drawn = corrgen.draw_even(edit rng, 2)
  r = drawn.matrix[0][1].abs()
  summary = drawn.conditioning()
  expect summary.rank == 2
  expect summary.largest_eigenvalue.is_near(1.0 + r, 1e-14)
  expect summary.smallest_eigenvalue.is_near(1.0 - r, 1e-14)
  expect summary.condition_number.is_near((1.0 + r) / (1.0 - r), 1e-9)
  expect summary.log_determinant.is_near((1.0 - r * r).ln(), 1e-12)
}

test "the eigenvalues agree with counting pivots" (seed: Int, size: SmallSize) {
  var rng = random.new(seed)
  drawn = corrgen.draw_lkj(edit rng, size, 2.0)
  eigenvalues = drawn.eigenvalues()
  expect eigenvalues.reversed().is_sorted()
  expect_eigenvalues(drawn.matrix, eigenvalues, 1e-9)
  expect drawn.conditioning().log_determinant.is_near(eigenvalues.sum(x => x.ln()), 1e-7)
}

test "a singular matrix is reported as singular" {
  var rng = random.new(1)
  summary = corrgen.draw_lkj(edit rng, 6, 1e-300).conditioning()
  expect summary.rank == 5 and summary.smallest_eigenvalue == 0.0
  expect summary.condition_number == F64.infinity()
  expect summary.log_determinant == -F64.infinity()
}

test "a summary can be printed" {
  var rng = random.new(1)
  expect "{corrgen.draw_even(edit rng, 1).conditioning()}"
    == "rank 1, eigenvalues from 1 to 1, condition number 1, log determinant 0"
}
