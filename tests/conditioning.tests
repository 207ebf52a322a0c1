import corrgen { Correlation, Covariance }
import random
import ./checks { SmallSize, expect_eigenvalues, plain_eigenvalues }
import ./tables { equicorrelated }

test "the summary of two variables follows from their correlation" {
  var rng = random.new(each(0..5))
  drawn = corrgen.draw_even(edit rng, 2)
  r = drawn.matrix[0][1].abs()
  summary = drawn.conditioning()
  expect summary.rank == 2
  expect summary.largest_eigenvalue.is_near(1.0 + r, 1e-14)
  expect summary.smallest_eigenvalue.is_near(1.0 - r, 1e-14)
  expect summary.condition_number.is_near((1.0 + r) / (1.0 - r), 1e-9)
  expect summary.log_determinant.is_near((1.0 - r * r).ln(), 1e-12)
}

test "the eigenvalues agree with Jacobi's method" (seed: Int, size: SmallSize) {
  var rng = random.new(seed)
  drawn = corrgen.draw_lkj(edit rng, size, 2.0)
  eigenvalues = drawn.eigenvalues()
  expect eigenvalues.reversed().is_sorted()
  expect_eigenvalues(drawn.matrix, eigenvalues, 1e-12)
  expect drawn.conditioning().log_determinant.is_near(eigenvalues.sum(x => x.ln()), 1e-7)
}

test "a singular matrix is reported as singular" {
  var rng = random.new(1)
  summary = corrgen.draw_lkj(edit rng, 6, 1e-300).conditioning()
  expect summary.rank == 5 and summary.smallest_eigenvalue == 0.0
  expect summary.condition_number == F64.infinity()
  expect summary.log_determinant == -F64.infinity()
}

// One pair is correlated by 1 - gap, and the rest not at all. So the eigenvalues are gap, 2 - gap
// and ones.
fn nearly_singular(size: Size, gap: F64) -> Correlation {
  var rows = equicorrelated(size, 0.0)
  rows[0][1] = 1.0 - gap
  rows[1][0] = 1.0 - gap
  Correlation.of(rows)
}

// The noise level in README.md, as a share of the largest eigenvalue.
fn noise_share(size: Int) -> F64 { 8.0 * F64(size).sqrt() / F64(1 << 52) }

test "a correlation matrix is singular just when an eigenvalue is under the noise level" {
  size = each(2, 9, 100)
  noise = 2.0 * noise_share(size)

  below = nearly_singular(size, 0.9 * noise)
  expect below.eigenvalues()[size - 1] == 0.0
  expect below.conditioning().rank == size - 1
  expect Covariance.of(below.matrix).conditioning().rank == size - 1

  above = nearly_singular(size, 1.1 * noise)
  expect above.eigenvalues()[size - 1].is_near(1.1 * noise, 0.1 * noise)
  expect above.conditioning().rank == size
  expect Covariance.of(above.matrix).conditioning().rank == size
}

test "a nearly singular reference has a true summary" {
  asked = each(6e-15, 1e-13, 2e-11, 1e-9)
  reference = nearly_singular(2, asked)
  gap = 1.0 - reference.matrix[0][1]
  summary = each(reference.conditioning(), Covariance.of(reference.matrix).conditioning())
  expect summary.rank == 2
  expect summary.smallest_eigenvalue.is_near(gap, 4e-16)
  expect summary.log_determinant.is_near((2.0 * gap).ln(), 1e-9 + 4e-16 / gap)
}

test "a summary can be printed" {
  var rng = random.new(1)
  expect "{corrgen.draw_even(edit rng, 1).conditioning()}"
    == "rank 1, eigenvalues from 1 to 1, condition number 1, log determinant 0"
}

test "a covariance matrix's summary shows the eigenvalues that were chosen" (seed: Int) {
  var rng = random.new(seed)
  chosen = [500.0, 20.0, 3.0, 0.01]
  drawn = corrgen.draw_covariance_with_eigenvalues(edit rng, chosen)
  for k, value in drawn.eigenvalues() { expect value.is_near(chosen[k], 1e-11) }
  summary = drawn.conditioning()
  expect summary.rank == 4
  expect summary.largest_eigenvalue.is_near(500.0, 1e-11)
  expect summary.smallest_eigenvalue.is_near(0.01, 1e-12)
  expect summary.condition_number.is_near(50_000.0, 1e-5)
  expect summary.log_determinant.is_near((300.0).ln(), 1e-10)
}

test "very different units don't make a covariance matrix singular" {
  pair = Correlation.of([[1.0, 0.6], [0.6, 1.0]])
  summary = Covariance.from_deviations(pair, each([1e-20, 1e20], [1e20, 1e-20])).conditioning()
  expect summary.rank == 2
  expect summary.largest_eigenvalue.is_near(1e40, 1e26)
  expect summary.smallest_eigenvalue.is_near(0.64e-40, 1e-54)
  expect summary.log_determinant.is_near((0.64).ln(), 1e-13)
}

test "a covariance matrix's summary keeps a smallest eigenvalue that its list loses" {
  given = Covariance.from_deviations(Correlation.of(equicorrelated(2, 0.6)), [1e6, 0.01])
  [largest, smallest] = given.eigenvalues() else panic("there are two variables")
  expect largest.is_near(1e12, 1e-3) and smallest == 0.0
  summary = given.conditioning()
  expect summary.rank == 2 and summary.smallest_eigenvalue.is_near(6.4e-5, 1e-11)
}

test "an eigenvalue that overflows is infinite, but its condition number isn't" {
  pair = Correlation.of(equicorrelated(2, 0.6))
  summary = Covariance.from_deviations(pair, [1.3e154, 1.3e154]).conditioning()
  expect summary.largest_eigenvalue == F64.infinity()
  expect summary.condition_number.is_near(4.0, 1e-6)
}

test "units that span the whole range of a float still give the smallest eigenvalue" {
  pair = Correlation.of([[1.0, 0.6], [0.6, 1.0]])
  summary = Covariance.from_deviations(pair, each([1e-150, 1e150], [1e150, 1e-150])).conditioning()
  expect summary.rank == 2
  expect summary.smallest_eigenvalue.is_near(0.64e-300, 1e-314)
}

test "the condition number is right even if an eigenvalue overflows or loses its digits" {
  correlations = each(nearly_singular(2, 0.4), nearly_singular(2, 1e-14))
  deviation = each(1.3e154, 1.5e-154)
  expected = Covariance.from_deviations(correlations, [1.0, 1.0]).conditioning().condition_number
  summary = Covariance.from_deviations(correlations, [deviation, deviation]).conditioning()
  expect summary.rank == 2
  expect summary.condition_number.is_near(expected, 1e-14 * expected)
}

test "a covariance matrix has its eigenvalues, though its variances are 0 or far apart" {
  expect Covariance.of([[0.0, 0.0], [0.0, 0.0]]).eigenvalues() == [0.0, 0.0]
  expect Covariance.of([[0.0, 0.0], [0.0, 4.0]]).eigenvalues() == [4.0, 0.0]
  found = Covariance.of([[1e-300, 0.0], [0.0, 1e300]]).eigenvalues()
  expect found[0].is_near(1e300, 1e285) and found[1] == 0.0
}

test "a variable that doesn't vary lowers the rank" {
  summary = Covariance.of([[4.0, 0.0], [0.0, 0.0]]).conditioning()
  expect summary.rank == 1 and summary.largest_eigenvalue == 4.0
  nothing = Covariance.of([[0.0, 0.0], [0.0, 0.0]]).conditioning()
  expect nothing.rank == 0 and nothing.largest_eigenvalue == 0.0
  expect nothing.condition_number == F64.infinity()
}

test "a covariance matrix's summary agrees with Jacobi's method" (seed: Int, size: SmallSize) {
  var rng = random.new(seed)
  deviations = List.filled_by(size, _ => 0.5 + 3.0 * rng.float())
  drawn = Covariance.from_deviations(corrgen.draw_lkj(edit rng, size, 5.0), deviations)
  plain = plain_eigenvalues(drawn.matrix)
  (smallest, largest) = (plain[0], plain[size - 1])
  summary = drawn.conditioning()
  expect summary.rank == size
  expect summary.largest_eigenvalue.is_near(largest, 1e-11)
  expect summary.smallest_eigenvalue.is_near(smallest, 1e-11)
  expect (summary.condition_number * smallest / largest).is_near(1.0, 1e-9)
  expect summary.log_determinant.is_near(plain.sum(value => value.ln()), 1e-9)
}
