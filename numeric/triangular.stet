// Ways to find a lower triangular factor L, with no negative entry on its diagonal, and to
// invert one.

import math
import ./matrix { Rows }
import ./reflection

// Returns L with L Lᵀ = symmetric, or none if a squared diagonal entry isn't above `least_pivot`.
pub simd fn cholesky(symmetric: [List<F64>], least_pivot: F64) -> Rows? {
  var lower = matrix.zeros(symmetric.size)
  for i, row in symmetric {
    for j in 0..i {
      lower[i][j] = (row[j] - math.dot(lower[i][..j], lower[j][..j])) / lower[j][j]
    }

    pivot = row[i] - math.dot(lower[i][..i], lower[i][..i])
    if not (pivot > least_pivot) { return none }
    lower[i][i] = pivot.sqrt()
  }

  lower
}

// Returns L with L Lᵀ = rows × rowsᵀ. Unlike Cholesky's method, it's accurate even when that
// product is singular, since it only reflects the rows.
pub fn from_square(take rows: Rows) -> Rows {
  for k in 0..rows.size {
    (mirror, landing) = reflection.onto_first_axis(rows[k][k..])
    rows[k][k] = landing.abs()
    rows[k][k + 1..].fill(0.0)
    for edit row in rows[k + 1..] {
      mirror.apply(edit row)
      if landing < 0.0 { row[k] = -row[k] }
    }
  }

  rows
}

// Returns the inverse of a lower triangular matrix that has no zero on its diagonal.
pub simd fn invert(lower: [List<F64>]) -> Rows {
  var inverse = List<List<F64>>()
  for i, row in lower {
    var solved = List.filled(lower.size, 0.0)
    for k in 0..i {
      matrix.add_scaled(edit solved[..k + 1], -row[k] / row[i], inverse[k][..k + 1])
    }

    solved[i] = 1.0 / row[i]
    inverse.push(solved)
  }

  inverse
}
