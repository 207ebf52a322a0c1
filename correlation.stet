// The type of a valid correlation matrix. Only this module can make one.

import ./conditioning { Conditioning }
import ./numeric/matrix { Rows, is_lower_triangular, is_square, is_symmetric }
import ./problem { Problem }
import ./reference { has_sound_pairs, has_unit_diagonal, is_finite_square }

// The most by which an entry of factor × factorᵀ may differ from the correlation that it stands
// for.
pub const factor_tolerance = 1e-9

// A correlation matrix and its lower triangular factor, each as a list of rows.
pub type Correlation { pub readonly matrix: Rows, pub readonly factor: Rows }
  claim @matrix.size > 0
  claim is_symmetric(@matrix)
  claim every i in 0..@matrix.size { @matrix[i][i] == 1.0 }
  claim every row in @matrix {
    every entry in row { -1.0 <= entry <= 1.0 }
  }
  claim @factor.size == @matrix.size and is_lower_triangular(@factor)
  // This one holds because `assemble` tests it each time. The upper half follows by symmetry.
  claim every i in 0..@matrix.size {
    every j in 0..=i {
      @matrix[i][j].is_near(matrix.product_entry(@factor, i, j), 1e-9)
    }
  }

// The number of variables.
pub fn Correlation.size(self) -> Size { @matrix.size }

// The eigenvalues, largest first. One that's too small to tell from float error is given as 0.
pub fn Correlation.eigenvalues(self) -> List<F64> { conditioning.eigenvalues(@matrix) }

// Works out how close the matrix is to degenerate. It finds the eigenvalues anew on each call.
pub fn Correlation.conditioning(self) -> Conditioning {
  values = @eigenvalues()
  rank = conditioning.rank(values)
  if rank < @size() { return conditioning.singular(values[0], rank) }
  (largest, smallest) = (values[0], values[rank - 1])
  conditioning.full_rank(largest, smallest, largest / smallest, @factor)
}

// Checks a matrix of your own, to use it as a reference or to get its factor and conditioning.
// Errors within `input_tolerance` are removed, by keeping the entries below the diagonal.
pub fn Correlation.of(rows: [List<F64>]) -> Correlation fails Problem {
  // A table that has the right form is refused only for a negative eigenvalue.
  claim (succeeds or fails :not_positive_semidefinite(_))
    == (is_finite_square(rows) and has_unit_diagonal(rows) and has_sound_pairs(rows, 1.0))
  claim if fails :not_positive_semidefinite(smallest) { smallest < -1e-10 }
  claim if succeeds { result.size() == rows.size and is_square(rows, rows.size) }
  claim if succeeds {
    every i in 0..rows.size {
      every j in 0..i { result.matrix[i][j] == rows[i][j].clamp(-1.0, 1.0) }
    }
  }

  reference.check_square_and_finite(rows)
  reference.check_diagonal(rows)
  reference.check_pairs(rows)
  entries = reference.cleaned(rows)
  lower = reference.factorize(entries)
  from_entries_and_factor(entries, lower)
}

// Pairs entries that need no cleaning with the lower triangular factor that was found for them.
internal fn from_entries_and_factor(take entries: Rows, lower: [List<F64>]) -> Correlation {
  proved require entries.size > 0, is_clean_up_to(entries, entries.size)
  claim identical(result.matrix, entries)

  factor = lower_triangle(lower, entries.size)
  product = matrix.times_transpose(factor)
  assemble(entries, factor, product)
}

// Makes the correlations of lower × lowerᵀ, for a lower triangular matrix.
internal fn from_factor(lower: [List<F64>]) -> Correlation {
  proved require lower.size > 0
  claim result.size() == lower.size

  factor = lower_triangle(List.filled_by(lower.size, i => unit_row(lower[i], i)), lower.size)
  product = matrix.times_transpose(factor)

  // The factor's rows have length 1, so any overshoot in their products is float error.
  assemble(reference.cleaned(product, slack: F64.infinity()), factor, product)
}

// `product` is factor × factorᵀ. It's passed in because it's slow to find, and a draw already has
// it.
fn assemble(take entries: Rows, take factor: Rows, product: [List<F64>]) -> Correlation {
  proved require entries.size > 0, is_clean_up_to(entries, entries.size)
  proved require factor.size == entries.size, is_lower_triangular(factor)
  proved require is_square(product, entries.size),
    every i in 0..entries.size {
      every j in 0..=i { identical(product[i][j], matrix.product_entry(factor, i, j)) }
    }

  // No input should fail this. It's here so that a numerical bug can't return a wrong factor.
  if not is_reproduced(entries, product) { panic("a factor doesn't reproduce its matrix") }
  Correlation { matrix: entries, factor }
}

// A row of zeros is a variable that doesn't vary, so any direction will do for it.
fn unit_row(row: [F64], diagonal: Int) -> List<F64> {
  length = matrix.length(row)
  if length == 0.0 {
    return List.filled_by(row.size, j => if j == diagonal { 1.0 } else { 0.0 })
  }

  row.map(x => x / length)
}

fn lower_triangle(rows: [List<F64>], size: Size) -> Rows {
  matrix.build(size, (i, j) => if j <= i { rows[i][j] } else { 0.0 })
}

fn is_reproduced(entries: [List<F64>], product: [List<F64>]) -> Bool {
  claim if is_square(entries, entries.size) and is_square(product, entries.size) {
    result == every i in 0..entries.size {
      every j in 0..entries.size { entries[i][j].is_near(product[i][j], 1e-9) }
    }
  }

  for i, row in entries {
    for j, entry in row {
      if not entry.is_near(product[i][j], factor_tolerance) { return false }
    }
  }

  true
}

// Whether the first `count` rows have none of the errors that `reference.cleaned` removes.
internal spec fn is_clean_up_to(rows: [List<F64>], count: Int) -> Bool {
  is_square(rows, rows.size) and count <= rows.size and every i in 0..count {
    rows[i][i] == 1.0 and every j in 0..count {
      -1.0 <= rows[i][j] <= 1.0 and identical(rows[i][j], rows[j][i])
    }
  }
}
