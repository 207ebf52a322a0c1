// The type of a valid correlation matrix. Only this module can make one.

import ./conditioning { Conditioning }
import ./numeric/matrix { Rows, is_lower_triangular, is_square, is_symmetric }

// The most by which an entry of factor × factorᵀ may differ from the correlation that it stands
// for.
pub const factor_tolerance = 1e-9

// A correlation matrix and its lower triangular factor, each as a list of rows.
pub type Correlation { pub readonly matrix: Rows, pub readonly factor: Rows }
  claim is_symmetric(@matrix)
  claim every i in 0..@matrix.size { @matrix[i][i] == 1.0 }
  claim every row in @matrix {
    every entry in row { -1.0 <= entry <= 1.0 }
  }
  claim @factor.size == @matrix.size and is_lower_triangular(@factor)

// The number of variables.
pub fn Correlation.size(self) -> Size { @matrix.size }

// The eigenvalues, largest first. One that's too small to tell from rounding is given as 0.
pub fn Correlation.eigenvalues(self) -> List<F64> { conditioning.spectrum(@matrix) }

// Works out how close the matrix is to degenerate. It finds the eigenvalues anew on each call.
pub fn Correlation.conditioning(self) -> Conditioning {
  conditioning.summarize(@eigenvalues(), @factor)
}

// Makes the matrix of a lower triangular factor whose rows have length 1.
internal fn from_factor(lower: [List<F64>]) -> Correlation {
  claim result.size() == lower.size

  size = lower.size
  factor = matrix.build(size, (i, j) => if j <= i { lower[i][j] } else { 0.0 })
  product = matrix.times_transpose(factor)
  entries = matrix.build(size, (i, j) => exact_entry(product, i, j))
  if not is_within_tolerance(entries, product) { panic("a factor doesn't reproduce its matrix") }
  Correlation { matrix: entries, factor }
}

// Removes the rounding errors that would break symmetry, the unit diagonal or the range.
fn exact_entry(rows: [List<F64>], i: Int, j: Int) -> F64 {
  if i == j { return 1.0 }
  entry = rows[max(i, j)][min(i, j)]
  if entry.is_nan() { panic("a correlation isn't a number") }
  entry.clamp(-1.0, 1.0)
}

fn is_within_tolerance(entries: [List<F64>], product: [List<F64>]) -> Bool {
  for i, row in entries {
    for j, entry in row {
      if not entry.is_near(product[i][j], factor_tolerance) { return false }
    }
  }

  true
}
