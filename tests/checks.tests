// Plain versions of the rules, which share no code with the package.

import corrgen { Correlation, Covariance, Report }
import math
import random { Rng }
import ./tables { Rows, build, symmetric, three }

pub type SmallSize = Int where 1 <= it <= 12

// Expects rules 1 and 2 of NOTES.md. By default it allows far less error than the package promises.
pub fn expect_valid(drawn: Correlation, tolerance: F64 = 1e-13) {
  size = drawn.size()
  expect drawn.matrix.size == size and drawn.factor.size == size
  for i in 0..size {
    expect drawn.matrix[i].size == size and drawn.factor[i].size == size
    expect drawn.matrix[i][i] == 1.0
    expect drawn.factor[i][i] >= 0.0
    for j in 0..size {
      entry = drawn.matrix[i][j]
      expect entry.bits() == drawn.matrix[j][i].bits() and entry.abs() <= 1.0
      expect j <= i or drawn.factor[i][j] == 0.0
      expect math.exact_dot(drawn.factor[i], drawn.factor[j]).is_near(entry, tolerance)
    }
  }
}

pub fn expect_valid_covariance(drawn: Covariance, tolerance: F64 = 1e-13) {
  expect_valid(drawn.correlation, tolerance)
  for i, row in drawn.matrix {
    expect drawn.factor[i][i] >= 0.0
    for j, entry in row {
      scale = drawn.deviations[i] * drawn.deviations[j]
      expect entry.is_finite() and entry.bits() == drawn.matrix[j][i].bits()
      expect entry.is_near(scale * drawn.correlation.matrix[i][j], tolerance * scale)
      expect j <= i or drawn.factor[i][j] == 0.0
      expect math.exact_dot(drawn.factor[i], drawn.factor[j]).is_near(entry, tolerance * scale)
    }
  }
}

pub fn mean(sample: [F64]) -> F64 { math.exact_sum(sample) / F64(sample.size) }

// Expects a sample's mean to be within 4.5 standard errors of the true one.
pub fn expect_mean(sample: [F64], expected: F64) {
  center = mean(sample)
  standard_error = (mean(sample.map(x => (x - center).powi(2))) / F64(sample.size)).sqrt()
  expect center.is_near(expected, 4.5 * standard_error)
}

// A two-sample Kolmogorov-Smirnov test, at a level of about 1 in 10,000.
pub fn expect_same_distribution(first: [F64], second: [F64]) {
  require first.size == second.size

  sorted = second.sorted()
  var widest_gap = 0
  for rank, x in first.sorted() {
    widest_gap = max(widest_gap, (rank - sorted.partition_point(y => y < x)).abs())
  }

  expect F64(widest_gap) < 2.23 * (2.0 * F64(first.size)).sqrt()
}

// Finds the eigenvalues by Jacobi's method, which rotates each pair's entry to 0 in turn. Returns
// the smallest first.
pub fn plain_eigenvalues(matrix: [List<F64>]) -> List<F64> {
  var rows = copy matrix
  for _ in 0..20 {
    for p in 0..rows.size {
      for q in 0..p {
        if rows[p][q] == 0.0 { continue }
        angle = 0.5 * (2.0 * rows[p][q] / (rows[p][p] - rows[q][q])).atan()
        (cos, sin) = (angle.cos(), angle.sin())
        for k in 0..rows.size {
          (a, b) = (rows[p][k], rows[q][k])
          (rows[p][k], rows[q][k]) = (cos * a + sin * b, cos * b - sin * a)
        }

        for edit row in rows {
          (row[p], row[q]) = (cos * row[p] + sin * row[q], cos * row[q] - sin * row[p])
        }
      }
    }
  }

  List.filled_by(rows.size, k => rows[k][k]).sorted()
}

pub fn expect_eigenvalues(matrix: [List<F64>], expected: [F64], tolerance: F64) {
  found = plain_eigenvalues(matrix)
  expect found.size == expected.size
  for k, value in expected.sorted() { expect found[k].is_near(value, tolerance) }
}

// The covariances of `count` observations of normal data, whose mean is known to be 0.
pub fn simulate_covariances(edit rng: Rng, factor: [List<F64>], count: Size) -> Rows {
  observations = List.filled_by(count, _ => {
    shocks = List.filled_by(factor.size, _ => rng.normal())
    factor.map(row => math.dot(row, shocks))
  })

  build(factor.size, (i, j) => observations.sum(x => x[i] * x[j]) / F64(count))
}

pub fn expect_near(found: [List<F64>], expected: [List<F64>], tolerance: F64 = 1e-7) {
  for i, row in expected {
    for j, entry in row { expect found[i][j].is_near(entry, tolerance) }
  }
}

// Expects a valid matrix of three variables, with these entries at (1, 0), (2, 0) and (2, 1), to
// within 1e-6.
pub fn expect_entries_near(found: Correlation, expected: [F64]) {
  expect_valid(found)
  expect_near(found.matrix, three(expected), 1e-6)
}

pub fn distance(first: [List<F64>], second: [List<F64>]) -> F64 {
  var total = 0.0
  for i, row in first {
    for j, entry in row { total += (entry - second[i][j]).powi(2) }
  }

  total.sqrt()
}

pub fn expect_true_report(report: Report, before: [List<F64>], after: [List<F64>]) {
  expect report.distance.is_near(distance(before, after), 1e-12 * report.distance)
  expect report.smallest_eigenvalue_before.is_near(plain_eigenvalues(before)[0], 1e-11)
  expect (report.largest_move is none) == (before == after)
  move = report.largest_move else return
  expect move.column < move.row
  expect move.old_value == before[move.row][move.column]
  expect move.new_value == after[move.row][move.column]
  for i, row in after {
    for j, entry in row {
      expect (entry - before[i][j]).abs() <= (move.new_value - move.old_value).abs()
    }
  }
}

// Draws a table and pairs to hold that would be possible with a floor of `floor + room`. The held
// entries come from a matrix that has just that floor, and the others are moved by chance.
pub fn random_request(
  edit rng: Rng,
  size: Size,
  floor: F64,
  room: F64,
) -> (Rows, List<(Int, Int)>) {
  degrees = rng.between(1, size)
  singular = corrgen.draw_near(edit rng, corrgen.draw_even(edit rng, size), degrees).matrix
  share_held = [0.0, 0.1, 0.3, 0.6, 0.9][rng.below(5)]
  spread = [1e-8, 1e-4, 0.05, 0.5, 5.0][rng.below(5)]
  var held = List<(Int, Int)>()
  rows = symmetric(size, (i, j) => {
    entry = (1.0 - floor - room) * singular[i][j]
    if not rng.chance(share_held) { return (entry + spread * rng.normal()).clamp(-2.0, 2.0) }
    held.push(if rng.chance(0.5) { (i, j) } else { (j, i) })
    entry
  })

  (rows, held)
}
