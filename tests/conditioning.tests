import corrgen { Correlation, Covariance }
import random
import ./checks { SmallSize, expect_eigenvalues }

test "the summary of two variables follows from their correlation" {
  var rng = random.new(each(0..5))
  drawn = corrgen.draw_even(edit rng, 2)
  r = drawn.matrix[0][1].abs()
  summary = drawn.conditioning()
  expect summary.rank == 2
  expect summary.largest_eigenvalue.is_near(1.0 + r, 1e-14)
  expect summary.smallest_eigenvalue.is_near(1.0 - r, 1e-14)
  expect summary.condition_number.is_near((1.0 + r) / (1.0 - r), 1e-9)
  expect summary.log_determinant.is_near((1.0 - r * r).ln(), 1e-12)
}

test "the eigenvalues agree with Jacobi's method" (seed: Int, size: SmallSize) {
  var rng = random.new(seed)
  drawn = corrgen.draw_lkj(edit rng, size, 2.0)
  eigenvalues = drawn.eigenvalues()
  expect eigenvalues.reversed().is_sorted()
  expect_eigenvalues(drawn.matrix, eigenvalues, 1e-12)
  expect drawn.conditioning().log_determinant.is_near(eigenvalues.sum(x => x.ln()), 1e-7)
}

test "a singular matrix is reported as singular" {
  var rng = random.new(1)
  summary = corrgen.draw_lkj(edit rng, 6, 1e-300).conditioning()
  expect summary.rank == 5 and summary.smallest_eigenvalue == 0.0
  expect summary.condition_number == F64.infinity()
  expect summary.log_determinant == -F64.infinity()
}

test "a summary can be printed" {
  var rng = random.new(1)
  expect "{corrgen.draw_even(edit rng, 1).conditioning()}"
    == "rank 1, eigenvalues from 1 to 1, condition number 1, log determinant 0"
}

test "a covariance matrix's summary shows the eigenvalues that were chosen" (seed: Int) {
  var rng = random.new(seed)
  chosen = [500.0, 20.0, 3.0, 0.01]
  drawn = corrgen.draw_covariance_with_eigenvalues(edit rng, chosen)
  for k, value in drawn.eigenvalues() { expect value.is_near(chosen[k], 1e-11) }
  summary = drawn.conditioning()
  expect summary.rank == 4
  expect summary.largest_eigenvalue.is_near(500.0, 1e-11)
  expect summary.smallest_eigenvalue.is_near(0.01, 1e-12)
  expect summary.condition_number.is_near(50_000.0, 1e-5)
  expect summary.log_determinant.is_near((300.0).ln(), 1e-10)
}

test "very different units don't make a covariance matrix singular" {
  pair = Correlation.of([[1.0, 0.6], [0.6, 1.0]])
  summary = Covariance.from_deviations(pair, each([1e-20, 1e20], [1e20, 1e-20])).conditioning()
  expect summary.rank == 2
  expect summary.largest_eigenvalue.is_near(1e40, 1e26)
  expect summary.smallest_eigenvalue.is_near(0.64e-40, 1e-54)
  expect summary.log_determinant.is_near((0.64).ln(), 1e-13)
}

test "a variable that doesn't vary lowers the rank" {
  summary = Covariance.of([[4.0, 0.0], [0.0, 0.0]]).conditioning()
  expect summary.rank == 1 and summary.largest_eigenvalue == 4.0
  nothing = Covariance.of([[0.0, 0.0], [0.0, 0.0]]).conditioning()
  expect nothing.rank == 0 and nothing.largest_eigenvalue == 0.0
  expect nothing.condition_number == F64.infinity()
}
