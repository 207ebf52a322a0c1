import corrgen { Covariance }
import random
import ./checks { SmallSize, expect_valid_covariance }
import ./tables { equicorrelated, in_units, three }

test "the correlations are repaired, and the report speaks of them" {
  rows: List<List<F64>> = each(
    [[4.0, 0.072], [0.072, 0.0009]],
    [[4.0, 0.072, 0.0], [0.072, 0.0009, 0.0], [0.0, 0.0, 0.0]],
  )

  (repaired, report) = corrgen.repair_covariance(rows, floor: 0.1)
  expect_valid_covariance(repaired)
  expect repaired.matrix[0][0] == 4.0 and repaired.matrix[1][1] == 0.0009
  expect repaired.matrix[1][0].is_near(0.054, 1e-12)
  expect repaired.matrix[2..] == rows[2..]
  expect report.distance.is_near(0.4242641, 1e-6)
  expect report.smallest_eigenvalue_before.is_near(-0.2, 1e-12)
  expect report.largest_move is some(move)
    and (move.row, move.column) == (1, 0)
    and move.old_value.is_near(1.2, 1e-12)
    and move.new_value.is_near(0.9, 1e-12)
}

test "units make no difference, and variances and held covariances keep every digit" (
  seed: Int,
  size: SmallSize,
) {
  var rng = random.new(seed)
  floor = [0.0, 0.2][rng.below(2)]
  (table, held) = checks.random_request(edit rng, size, floor, 0.05)
  choices = [1.5e-154, 1e-4, 0.3, 7.0, 3e5, 0.9e154]
  rows = in_units(table, List.filled_by(size, _ => choices[rng.below(choices.size)]))
  (repaired, report) = corrgen.repair_covariance(rows, held, floor)
  expect_valid_covariance(repaired, 1e-10)
  for i in 0..size { expect repaired.matrix[i][i].bits() == rows[i][i].bits() }
  for (i, j) in held { expect repaired.matrix[i][j].bits() == rows[i][j].bits() }

  (plain, plain_report) = corrgen.repair(table, held, floor)
  expect checks.distance(repaired.correlation.matrix, plain.matrix) < 1e-7
  expect report.distance.is_near(plain_report.distance, 1e-7)
  expect checks.plain_eigenvalues(repaired.correlation.matrix)[0] >= floor - 1e-10

  expect Covariance.of(repaired.matrix) == repaired
  (again, second_report) = corrgen.repair_covariance(repaired.matrix, held, floor)
  expect again == repaired and second_report.largest_move is none
}

test "a variable that doesn't vary keeps its zeros, wherever it is and whether or not it's held" {
  var rows = in_units(equicorrelated(5, -0.6), [2.0, 0.3, 7.0, 0.01, 1.0])
  still = each(0..5)
  for k in 0..5 { (rows[still][k], rows[k][still]) = (0.0, 0.0) }
  held = List.filled(each(0, 1), (still, (still + 1) % 5))
  repaired = corrgen.repair_covariance(rows, held, 0.1).0
  expect repaired.matrix[still].all(entry => entry.bits() == 0)
  expect repaired.correlation.matrix[(still + 1) % 5][(still + 2) % 5].is_near(-0.3, 1e-12)
}

test "a valid covariance table comes back as a reference would, with its float errors" {
  rows: List<List<F64>> = [[4.0, 10.0000000005], [10.0000000004, 25.0]]
  (repaired, report) = corrgen.repair_covariance(rows, [(0, 1)])
  expect repaired == Covariance.of(rows) and repaired.matrix[0][1] == 10.0000000004
  expect report.distance == 0.0 and report.largest_move is none
}

test "the form is judged first, then the floor, the pairs and what's held" {
  (held, floor) = ([(7, 7)], -1.0)
  expect corrgen.repair_covariance([[1.0], [1.0]], held, floor) fails :not_square(0)
  expect corrgen.repair_covariance([[F64.nan()]], held, floor) fails :not_finite(0, 0)
  expect corrgen.repair_covariance([[-1.0]], held, floor) fails :bad_variance(0)
  expect corrgen.repair_covariance([[1.0, 0.1], [0.2, 1.0]], held, floor) fails :not_symmetric(1, 0)
  beyond: List<List<F64>> = each([[4.0, 12.1], [12.1, 9.0]], [[0.0, 1e-9], [1e-9, 9.0]])
  expect corrgen.repair_covariance(beyond, held, floor) fails :correlation_out_of_range(1, 0)

  rows = in_units(three([0.9, 0.7, -0.4]), [2.0, 0.03, 5.0])
  expect corrgen.repair_covariance(rows, held, floor) fails :bad_floor(_)
  expect corrgen.repair_covariance(rows, [(1, 0), (7, 7)], 0.2) fails :bad_pair(7, 7)
  expect corrgen.repair_covariance(rows, [(1, 0)], 0.2) fails :cannot_hold
}
