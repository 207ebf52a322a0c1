import corrgen { Correlation }
import math
import random
import ./checks { SmallSize, expect_valid, plain_eigenvalues }
import ./tables { build, equicorrelated, symmetric }

test "a valid reference keeps its entries, and gets its Cholesky factor" {
  reference = Correlation.of([[1.0, 0.6], [0.6, 1.0]])
  expect reference.matrix == [[1.0, 0.6], [0.6, 1.0]]
  expect reference.factor == [[1.0, 0.0], [0.6, 0.8]]
}

test "each kind of invalid reference is reported, with its place" {
  expect Correlation.of([]) fails :bad_size(0)
  expect Correlation.of([[1.0, 0.0]]) fails :not_square(0)
  expect Correlation.of([[1.0, 0.0], [0.0]]) fails :not_square(1)
  expect Correlation.of([[1.0, F64.nan()], [0.0, 1.0]]) fails :not_finite(0, 1)
  expect Correlation.of([[1.0, 0.0], [F64.infinity(), 1.0]]) fails :not_finite(1, 0)
  expect Correlation.of([[1.0, 0.5], [0.500001, 1.0]]) fails :not_symmetric(1, 0)
  expect Correlation.of([[1.0, 0.0], [0.0, 0.999999]]) fails :diagonal_not_one(1)
  expect Correlation.of([[1.0, -1.000001], [-1.000001, 1.0]]) fails :correlation_out_of_range(1, 0)
}

test "correlations that contradict each other are reported with their eigenvalue" {
  _ = Correlation.of(equicorrelated(3, -0.75)) catch problem {
    expect problem is :not_positive_semidefinite(smallest) and smallest.is_near(-0.5, 1e-14)
    return
  }

  panic("the reference was accepted")
}

test "a zero pivot doesn't hide a contradiction" {
  rows: List<List<F64>> = [[1.0, 1.0, 0.5], [1.0, 1.0, 0.4], [0.5, 0.4, 1.0]]
  expect Correlation.of(rows) fails :not_positive_semidefinite(_)
}

test "the edge of validity is found to within the tolerance" {
  size = each(3, 5, 30)
  edge = -1.0 / F64(size - 1)
  expect_valid(Correlation.of(equicorrelated(size, edge)))
  expect_valid(Correlation.of(equicorrelated(size, edge * (1.0 + 0.9e-10))), 1e-10)
  expect Correlation.of(
    equicorrelated(size, edge * (1.0 + 1.1e-10))
  ) fails :not_positive_semidefinite(_)
}

test "another program's float error is accepted and removed" {
  reference = Correlation.of([[0.9999999999999998, 0.30000000000000004], [0.3, 1.0]])
  expect reference.matrix == [[1.0, 0.3], [0.3, 1.0]]
  expect Correlation.of(equicorrelated(2, 1.0000000000000002)).matrix == [[1.0, 1.0], [1.0, 1.0]]
}

test "each kind of float error may be up to 1e-10 and no more" {
  sign = each(-1.0, 1.0)
  (close, far) = (sign * 0.9e-10, sign * 1.1e-10)
  expect Correlation.of([[1.0, 0.5], [0.5, 1.0 + close]]).matrix == [[1.0, 0.5], [0.5, 1.0]]
  expect Correlation.of([[1.0, 0.5], [0.5, 1.0 + far]]) fails :diagonal_not_one(1)
  expect Correlation.of([[1.0, 0.5 + close], [0.5, 1.0]]).matrix == [[1.0, 0.5], [0.5, 1.0]]
  expect Correlation.of([[1.0, 0.5 + far], [0.5, 1.0]]) fails :not_symmetric(1, 0)
  expect Correlation.of(equicorrelated(2, sign + close)).matrix == equicorrelated(2, sign)
  expect Correlation.of(equicorrelated(2, sign + far)) fails :correlation_out_of_range(1, 0)
}

test "a matrix of ones is valid, and has rank 1" {
  reference = Correlation.of(equicorrelated(each(1, 2, 3, 40), 1.0))
  expect_valid(reference)
  expect reference.conditioning().rank == 1
}

test "the correlations of any data are accepted" (seed: Int, size: SmallSize, count: SmallSize) {
  var rng = random.new(seed)
  series = List.filled_by(size, _ => List.filled_by(count, _ => rng.normal()))
  lengths = series.map(x => math.dot(x, x).sqrt())
  rows = build(size, (i, j) => math.dot(series[i], series[j]) / lengths[i] / lengths[j])
  reference = Correlation.of(rows)
  expect_valid(reference)
  expect reference.conditioning().rank == min(size, count)
}

test "a table of random correlations is accepted just when it has no negative eigenvalue" {
  var rng = random.new(each(0..300))
  rows = symmetric(4, (_, _) => 2.0 * rng.float() - 1.0)
  if plain_eigenvalues(rows)[0] >= 0.0 {
    expect Correlation.of(rows).matrix == rows
  } else {
    expect Correlation.of(rows) fails :not_positive_semidefinite(_)
  }
}
