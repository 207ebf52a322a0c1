// The type of a valid covariance matrix. Only this module can make one.

import ./conditioning { Conditioning }
import ./correlation { Correlation }
import ./numeric/matrix { Rows, is_lower_triangular, is_symmetric }
import ./numeric/triangular
import ./problem { Problem }
import ./reference

// A covariance matrix and its lower triangular factor, with the standard deviations and the
// correlations that it's made of. A variable may have a deviation of 0, and then its entries in
// `correlation` mean nothing.
pub type Covariance {
  pub readonly matrix: Rows,
  pub readonly factor: Rows,
  pub readonly deviations: List<F64>,
  pub readonly correlation: Correlation,
}
  claim is_symmetric(@matrix)
  claim @factor.size == @matrix.size and is_lower_triangular(@factor)
  claim @deviations.size == @matrix.size and @correlation.size() == @matrix.size

// The number of variables.
pub fn Covariance.size(self) -> Size { @matrix.size }

// Checks a matrix of your own, to use it as a reference or to get its factor and conditioning. It's
// judged by its correlations, so the units of its variables make no difference.
pub fn Covariance.of(rows: [List<F64>]) -> Covariance fails Problem {
  reference.check_square_and_finite(rows)
  for i, row in rows {
    if row[i] != 0.0 and not is_usable_variance(row[i]) { fail :bad_variance(i) }
  }

  // A variable that doesn't vary can't covary. If it does, this gives an infinity, which is
  // refused.
  deviations = List.filled_by(rows.size, i => rows[i][i].abs().sqrt())
  scaled = matrix.build(rows.size, (i, j) => {
    if i == j { return 1.0 }
    if rows[i][j] == 0.0 { 0.0 } else { rows[i][j] / (deviations[i] * deviations[j]) }
  })

  reference.check_pairs(scaled)
  assemble(rows, Correlation.of(scaled), deviations)
}

// Gives each variable of a correlation matrix a standard deviation.
pub fn Covariance.from_deviations(correlations: Correlation, deviations: [F64]) -> Covariance
    fails Problem {
  size = correlations.size()
  if deviations.size != size { fail :wrong_count(deviations.size, size) }
  for i, deviation in deviations {
    if deviation < 0.0 { fail :negative_deviation(i) }
    if deviation != 0.0 and not is_usable_variance(deviation * deviation) { fail :bad_variance(i) }
  }

  rows = matrix.build(size, (i, j) => deviations[i] * deviations[j] * correlations.matrix[i][j])
  assemble(rows, correlations, deviations)
}

// The eigenvalues, largest first. One that's lost in the rounding of the largest is given as 0.
pub fn Covariance.eigenvalues(self) -> List<F64> {
  widest = @deviations.max() else panic("a matrix has a variable")
  @eigenvalues_in(widest).map(value => value * widest * widest)
}

// Works out how close the matrix is to degenerate. The rank is judged by the correlations, so
// variables in very different units give a large condition number, but not a singular matrix.
pub fn Covariance.conditioning(self) -> Conditioning {
  widest = @deviations.max() else panic("a matrix has a variable")
  stretch = @eigenvalues_in(widest)[0]
  largest = stretch * widest * widest
  varying = @deviations.map(deviation => if deviation > 0.0 { 1.0 } else { 0.0 })
  rank = conditioning.rank(@scaled_eigenvalues(varying))
  if rank < @size() { return conditioning.singular(largest, rank) }

  narrowest = @deviations.min() else panic("a matrix has a variable")
  squeeze = @inverse_stretch_in(narrowest)
  smallest = narrowest * narrowest / squeeze

  // This is largest / smallest, but stays right if one of those overflows or underflows.
  span = widest / narrowest
  condition_number = stretch * squeeze * span * span

  // If all the eigenvalues are equal, rounding could put the two in the wrong order.
  conditioning.full_rank(largest, min(smallest, largest), max(condition_number, 1.0), @factor)
}

// The eigenvalues, with the deviations measured in this unit. It's 0 only if they all are.
fn Covariance.eigenvalues_in(self, unit: F64) -> List<F64> {
  if unit == 0.0 { return List.filled(@size(), 0.0) }
  @scaled_eigenvalues(@deviations.map(deviation => deviation / unit))
}

// The eigenvalues that the matrix would have with these deviations.
fn Covariance.scaled_eigenvalues(self, scales: [F64]) -> List<F64> {
  rows = @correlation.matrix
  conditioning.spectrum(matrix.build(rows.size, (i, j) => scales[i] * scales[j] * rows[i][j]))
}

// The inverse's largest eigenvalue, with the deviations measured in this unit. Its reciprocal is
// the smallest eigenvalue, which stays accurate this way however much the deviations differ.
fn Covariance.inverse_stretch_in(self, unit: F64) -> F64 {
  inverse = triangular.invert(@correlation.factor)
  scaled = matrix.build(@size(), (i, k) => inverse[i][k] * (unit / @deviations[k]))
  conditioning.spectrum(matrix.times_transpose(scaled))[0]
}

// A subnormal variance has too few digits for a factor to reproduce it within tolerance.
fn is_usable_variance(variance: F64) -> Bool {
  F64.smallest_normal() <= variance <= F64.max_value()
}

fn assemble(rows: [List<F64>], take correlations: Correlation, deviations: [F64]) -> Covariance {
  require correlations.size() == rows.size, deviations.size == rows.size

  Covariance {
    matrix: matrix.build(rows.size, (i, j) => rows[max(i, j)][min(i, j)]),
    factor: matrix.build(rows.size, (i, j) => {
      if j <= i { deviations[i] * correlations.factor[i][j] } else { 0.0 }
    }),
    deviations: copy deviations,
    correlation: correlations,
  }
}
