// Square matrices, kept as lists of rows, and the loops over rows that the other modules share.

import math

pub type Rows = List<List<F64>>

pub spec fn is_square(rows: [List<F64>], size: Int) -> Bool {
  rows.size == size and every row in rows { row.size == size }
}

// Whether each entry has the same bits as its mirror image.
pub spec fn is_symmetric(rows: [List<F64>]) -> Bool {
  is_square(rows, rows.size) and every i in 0..rows.size {
    every j in 0..rows.size { identical(rows[i][j], rows[j][i]) }
  }
}

pub spec fn is_lower_triangular(rows: [List<F64>]) -> Bool {
  is_square(rows, rows.size) and every i in 0..rows.size {
    every j in i + 1..rows.size { rows[i][j] == 0.0 }
  }
}

// Entry (i, j) of L Lᵀ, for a lower triangular L and j <= i. The terms that it leaves out are 0.
pub spec fn product_entry(lower: [List<F64>], i: Int, j: Int) -> F64 {
  require is_square(lower, lower.size), 0 <= j <= i < lower.size

  dot(lower[i][..j + 1], lower[j][..j + 1])
}

pub fn zeros(size: Size) -> Rows { List.filled(size, List.filled(size, 0.0)) }

// Builds a matrix from `entry(row, column)`.
pub fn build(size: Size, entry: fn(Int, Int) -> F64) -> Rows {
  List.filled_by(size, i => List.filled_by(size, j => entry(i, j)))
}

// Entry (i, j) or its mirror image, whichever isn't above the diagonal.
pub inline fn lower_entry(rows: [List<F64>], i: Int, j: Int) -> F64 { rows[max(i, j)][min(i, j)] }

// This and the next function also take matrices that aren't square.
pub fn transpose(rows: [List<F64>]) -> Rows {
  List.filled_by(rows[0].size, j => rows.map(row => row[j]))
}

// Returns left × rightᵀ.
pub simd fn row_products(left: [List<F64>], right: [List<F64>]) -> Rows {
  left.map(row => right.map(other => math.dot(row, other)))
}

// Multiplies two rows entry by entry.
pub fn times_each(a: [F64], b: [F64]) -> List<F64> {
  require a.size == b.size

  List.filled_by(a.size, k => a[k] * b[k])
}

// Returns L Lᵀ for a lower triangular L.
pub simd fn times_transpose(lower: [List<F64>]) -> Rows {
  proved require is_square(lower, lower.size)
  claim is_square(result, lower.size)
  claim every i in 0..lower.size {
    every j in 0..=i { identical(result[i][j], product_entry(lower, i, j)) }
  }

  var product = zeros(lower.size)
  for i, row in lower {
    invariant every k in 0..i {
      every j in 0..=k { identical(product[k][j], product_entry(lower, k, j)) }
    }

    for j in 0..i + 1 {
      invariant is_square(product, lower.size)
      invariant every m in 0..j { identical(product[i][m], product_entry(lower, i, m)) }

      entry = dot(row[..j + 1], lower[j][..j + 1])
      product[i][j] = entry
      product[j][i] = entry
    }
  }

  product
}

// `math.dot` is inlined, so a proof can only tell that two calls agree if they go through this.
pub simd fn dot(a: [F64], b: [F64]) -> F64 {
  require a.size == b.size
  claim never panics

  math.dot(a, b)
}

// Adds `weight` times `other` to `row`.
pub inline fn add_scaled(edit row: [F64], weight: F64, other: [F64]) {
  require other.size == row.size

  for k in 0..row.size { row[k] += weight * other[k] }
}

// The Euclidean length, even of a row whose squares would overflow or underflow.
pub fn length(row: [F64]) -> F64 {
  claim not (result < 0.0)

  var largest = 0.0
  for x in row {
    invariant not (largest < 0.0)

    largest = max(largest, x.abs())
  }

  if largest == 0.0 { return 0.0 }
  largest * math.sum_of(row, x => (x / largest) * (x / largest)).sqrt()
}

// Rotates two rows in their plane, so that the first becomes cos × first + sin × second.
pub simd fn rotate(edit first: [F64], edit second: [F64], cos: F64, sin: F64) {
  require first.size == second.size

  for k in 0..first.size {
    (first[k], second[k]) = (cos * first[k] + sin * second[k], cos * second[k] - sin * first[k])
  }
}

// Returns the product of two lower triangular matrices.
pub simd fn times_lower(left: [List<F64>], right: [List<F64>]) -> Rows {
  var product = zeros(left.size)
  for i, row in left {
    for k in 0..=i {
      add_scaled(edit product[i][..k + 1], row[k], right[k][..k + 1])
    }
  }

  product
}
