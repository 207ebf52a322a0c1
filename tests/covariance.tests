import corrgen { Correlation, Covariance }
import random
import ./checks { SmallSize, expect_valid_covariance }
import ./tables { equicorrelated, in_units, symmetric }

test "a covariance matrix keeps its entries, and is taken apart" {
  given = Covariance.of([[4.0, 6.0], [6.0, 25.0]])
  expect given.matrix == [[4.0, 6.0], [6.0, 25.0]]
  expect given.deviations == [2.0, 5.0]
  expect given.correlation.matrix == [[1.0, 0.6], [0.6, 1.0]]
  expect given.factor == [[2.0, 0.0], [3.0, 4.0]]
}

test "deviations in any units give a valid matrix, which is accepted back" (
  seed: Int,
  size: SmallSize,
) {
  var rng = random.new(seed)
  choices = [0.0, 2e-154, 1e-4, 1.0, 3e5, 1e154]
  deviations = List.filled_by(size, _ => choices[rng.below(choices.size)])
  drawn = Covariance.from_deviations(corrgen.draw_even(edit rng, size), deviations)
  expect drawn.deviations == deviations
  expect_valid_covariance(drawn)
  again = Covariance.of(drawn.matrix)
  expect again.matrix == drawn.matrix
  expect_valid_covariance(again)
}

test "each kind of invalid covariance matrix is reported" {
  expect Covariance.of([]) fails :bad_size(0)
  expect Covariance.of([[1.0], [1.0]]) fails :not_square(0)
  expect Covariance.of([[F64.nan()]]) fails :not_finite(0, 0)
  expect Covariance.of([[1.0, 0.0], [0.0, -1.0]]) fails :bad_variance(1)
  expect Covariance.of([[1e-320]]) fails :bad_variance(0)
  expect Covariance.of([[4.0, 7.0], [7.0, 9.0]]) fails :correlation_out_of_range(1, 0)
  expect Covariance.of([[0.0, 1e-9], [1e-9, 9.0]]) fails :correlation_out_of_range(1, 0)
  expect Covariance.of([[0.0, 1e-9], [0.0, 9.0]]) fails :not_symmetric(1, 0)
}

test "float errors are judged as correlations, and the entries below the diagonal are kept" {
  unit = each(1e-150, 1.0, 1e150)
  (first, second, scale) = (4.0 * unit, 25.0 * unit, 10.0 * unit)
  (close, far) = (0.9e-10 * scale, 1.1e-10 * scale)
  entry = each(0.6, -0.6) * scale
  expect Covariance.of([[first, entry + close], [entry, second]]).matrix
    == [[first, entry], [entry, second]]
  expect Covariance.of([[first, entry + far], [entry, second]]) fails :not_symmetric(1, 0)

  edge = Covariance.of([[first, scale + close], [scale + close, second]])
  expect edge.matrix[1][0] == scale + close and edge.correlation.matrix[1][0] == 1.0
  beyond: List<List<F64>> = [[first, scale + far], [scale + far, second]]
  expect Covariance.of(beyond) fails :correlation_out_of_range(1, 0)
}

// These are the tables that come closest to failing the checks on a factor.
test "a singular table that's off by nearly the tolerance gets a factor, in any units" (
  seed: Int,
  size: SmallSize,
  degrees: SmallSize,
) {
  var rng = random.new(seed)
  choices = [0.0, 1.5e-154, 1e-4, 1.0, 3e5, 1.3e154]
  deviations = List.filled_by(size, _ => choices[rng.below(choices.size)])
  exact = corrgen.draw_near(edit rng, corrgen.draw_even(edit rng, size), degrees).matrix

  // Inflating the correlations takes each eigenvalue of 0 to -0.99e-10.
  rows = in_units(symmetric(size, (i, j) => exact[i][j] * (1.0 + 0.99e-10)), deviations)
  given = Covariance.of(rows)
  expect given.matrix == rows
  expect_valid_covariance(given, 2e-10)
}

test "a variance may be the smallest or the largest normal float" {
  variance = each(F64.smallest_normal(), F64.max_value())
  given = Covariance.of([[variance, 0.5 * variance], [0.5 * variance, variance]])
  expect given.matrix[0] == [variance, 0.5 * variance]
  expect given.correlation.matrix[0][1].is_near(0.5, 1e-15)
  expect given.conditioning().condition_number.is_near(3.0, 1e-14)
  expect Covariance.of([[F64.smallest_normal() * (1.0 - F64.epsilon())]]) fails :bad_variance(0)
}

test "small units don't hide an invalid matrix" {
  expect Covariance.of([[1e-20, 1e-21], [5e-21, 1e-20]]) fails :not_symmetric(1, 0)
  rows = equicorrelated(3, -0.75).map(row => row.map(entry => entry * 1e-20))
  expect Covariance.of(rows) fails :not_positive_semidefinite(_)
}

test "bad deviations are refused" {
  pair = Correlation.of(equicorrelated(2, 0.5))
  expect Covariance.from_deviations(pair, [1.0]) fails :wrong_count(1, 2)
  expect Covariance.from_deviations(pair, [1.0, -2.0]) fails :negative_deviation(1)
  deviation = each(1e-200, 1e200, F64.infinity(), F64.nan())
  expect Covariance.from_deviations(pair, [deviation, 1.0]) fails :bad_variance(0)
}
