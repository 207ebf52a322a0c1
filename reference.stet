// Checks a matrix that a caller gives, and finds its factor.

import math
import ./numeric/eigen
import ./numeric/matrix { Rows, is_square }
import ./numeric/triangular
import ./problem { Problem }

// How far input may be from valid, on the scale of a correlation. Other programs' matrices are
// seldom exactly symmetric, and the zero eigenvalues of a singular one come out slightly negative.
pub const input_tolerance = 1e-10

// Beyond this, a matrix has over 2^48 entries, which no address space can hold.
const max_size = 1 << 24

internal fn checked_size(size: Int) -> Size {
  if not (1 <= size <= max_size) { fail Problem.bad_size(size) }
  size
}

internal fn check_square_and_finite(rows: [List<F64>]) fails Problem {
  claim succeeds == is_finite_square(rows)
  claim if fails {
    fails :bad_size(_) or fails :not_square(_) or fails :not_finite(_, _)
  }

  if rows.is_empty() { fail :bad_size(0) }
  for i, row in rows {
    if row.size != rows.size { fail :not_square(i) }
    if row.find_where(entry => not entry.is_finite()) is some(j) { fail :not_finite(i, j) }
  }
}

internal fn check_diagonal(rows: [List<F64>]) fails Problem {
  proved require is_square(rows, rows.size)
  claim succeeds == has_unit_diagonal(rows)
  claim if fails { fails :diagonal_not_one(_) }

  for i, row in rows {
    if not row[i].is_near(1.0, input_tolerance) { fail :diagonal_not_one(i) }
  }
}

// Checks that a square matrix is symmetric, and that no entry is further than `limit` from 0.
internal fn check_pairs(rows: [List<F64>], limit: F64 = 1.0) fails Problem {
  proved require is_square(rows, rows.size)
  claim succeeds == has_sound_pairs(rows, limit)
  claim if fails {
    fails :correlation_out_of_range(_, _) or fails :not_symmetric(_, _)
  }

  for i, row in rows {
    for j in 0..i + 1 {
      invariant every k in 0..j { is_sound_pair(rows, i, k, limit) }

      if not (row[j].abs() <= limit + input_tolerance) { fail :correlation_out_of_range(i, j) }
      if not row[j].is_near(rows[j][i], input_tolerance) { fail :not_symmetric(i, j) }
    }
  }
}

// Removes the float errors that would break symmetry, the unit diagonal or the range, and keeps the
// entries below the diagonal. One that's beyond -1 or 1 by more than `slack` is a real overshoot,
// and stays.
internal fn cleaned(rows: [List<F64>], slack: F64 = input_tolerance) -> Rows {
  claim if is_square(rows, rows.size) {
    is_square(result, rows.size) and every i in 0..rows.size {
      every j in 0..i {
        is_barely_past_one = 1.0 < rows[i][j].abs() <= 1.0 + slack
        identical(
          result[i][j],
          if is_barely_past_one { rows[i][j].clamp(-1.0, 1.0) } else { rows[i][j] },
        )
      }
    }
  }

  matrix.build(rows.size, (i, j) => {
    if i == j { return 1.0 }
    entry = matrix.lower_entry(rows, i, j)
    if entry.is_nan() { panic("a correlation isn't a number") }
    if entry.abs() <= 1.0 + slack { entry.clamp(-1.0, 1.0) } else { entry }
  })
}

// Returns the triangular factor of a symmetric matrix with a unit diagonal, if it has one.
internal fn factorize(entries: [List<F64>]) -> Rows fails Problem {
  claim if fails {
    fails :not_positive_semidefinite(smallest) and smallest < -1e-10
  }

  if triangular.cholesky(entries, input_tolerance) is some(lower) { return lower }

  // The matrix is invalid, singular or nearly so, and only its eigenvalues can tell which.
  (values, vectors) = eigen.decompose(entries)
  weakest = values.find_min_by(value => value) else panic("a reference isn't empty")
  smallest = variance_along(entries, vectors[weakest])
  if smallest < -input_tolerance { fail :not_positive_semidefinite(smallest) }

  // Noise is dropped, so that draws around a singular reference are singular in the same way. Only
  // half of the noise level counts, so that `conditioning` never sees an eigenvalue that the factor
  // lacks.
  largest = values.max() else panic("a reference isn't empty")
  noise = min(eigen.noise_level(values.size, largest) / 2.0, input_tolerance)
  roots = values.map(value => if value > noise { value.sqrt() } else { 0.0 })
  triangular.from_square(matrix.build(entries.size, (i, k) => vectors[k][i] * roots[k]))
}

// For an eigenvector, this is its eigenvalue. With thousands of variables, the computed eigenvalue
// can be off by `input_tolerance`, but this is never negative for a valid matrix, beyond float
// error.
fn variance_along(entries: [List<F64>], direction: [F64]) -> F64 {
  math.exact_dot(direction, entries.map(row => math.exact_dot(row, direction)))
}

internal spec fn is_finite_square(rows: [List<F64>]) -> Bool {
  rows.size > 0 and is_square(rows, rows.size) and every row in rows {
    every entry in row { entry.is_finite() }
  }
}

internal spec fn has_unit_diagonal(rows: [List<F64>]) -> Bool {
  is_square(rows, rows.size) and every i in 0..rows.size { rows[i][i].is_near(1.0, 1e-10) }
}

internal spec fn has_sound_pairs(rows: [List<F64>], limit: F64) -> Bool {
  every i in 0..rows.size {
    every j in 0..=i { is_sound_pair(rows, i, j, limit) }
  }
}

internal spec fn is_sound_pair(rows: [List<F64>], i: Int, j: Int, limit: F64) -> Bool {
  0 <= j < rows.size
    and 0 <= i < rows[j].size
    and i < rows.size
    and j < rows[i].size
    and rows[i][j].abs() <= limit + 1e-10
    and rows[i][j].is_near(rows[j][i], 1e-10)
}
