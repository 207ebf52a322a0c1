// The type of a valid covariance matrix. Only this module can make one.

import ./conditioning { Conditioning }
import ./correlation { Correlation }
import ./numeric/matrix { Rows, is_lower_triangular, is_square, is_symmetric }
import ./numeric/triangular
import ./problem { Problem }
import ./reference { is_finite_square }

// A covariance matrix and its lower triangular factor, with the standard deviations and the
// correlations that it's made of. A variable may have a deviation of 0, and then its entries in
// `correlation` mean nothing.
pub type Covariance {
  pub readonly matrix: Rows,
  pub readonly factor: Rows,
  pub readonly deviations: List<F64>,
  pub readonly correlation: Correlation,
}
  claim is_symmetric(@matrix)
  claim @factor.size == @matrix.size and is_lower_triangular(@factor)
  claim @deviations.size == @matrix.size and @correlation.size() == @matrix.size
  claim every deviation in @deviations { deviation >= 0.0 }
  // The factor is the correlation's, which has been checked, with each row scaled. So it reproduces
  // the matrix as long as that's the correlation scaled too, which `assemble` tests each time.
  // Multiplying it out again would take cubic time, where `from_deviations` takes quadratic.
  claim every i in 0..@matrix.size {
    every j in 0..=i {
      identical(@factor[i][j], @deviations[i] * @correlation.factor[i][j])
    }
  }
  claim every i in 0..@matrix.size {
    every j in 0..=i {
      is_scaled(@matrix[i][j], @correlation.matrix[i][j], @deviations[i] * @deviations[j])
    }
  }

// The number of variables.
pub fn Covariance.size(self) -> Size { @matrix.size }

// Checks a matrix of your own, to use it as a reference or to get its factor and conditioning. It's
// judged by its correlations, so the units of its variables make no difference.
pub fn Covariance.of(rows: [List<F64>]) -> Covariance fails Problem {
  // A table that has the right form is refused only for a negative eigenvalue.
  claim (succeeds or fails :not_positive_semidefinite(_)) == has_covariance_form(rows, 1.0)
  claim if fails :not_positive_semidefinite(smallest) { smallest < -1e-10 }
  claim if succeeds {
    result.matrix.size == rows.size and every i in 0..rows.size {
      identical(result.deviations[i], deviation_in(rows, i))
        and every j in 0..=i { identical(result.matrix[i][j], rows[i][j]) }
    }
  }

  claim if succeeds {
    every i in 0..rows.size {
      every j in 0..i {
        result.correlation.matrix[i][j] == correlation_in(rows, i, j).clamp(-1.0, 1.0)
      }
    }
  }

  (deviations, scaled) = take_apart(rows, 1.0)
  assemble(rows, Correlation.of(scaled), deviations)
}

// Checks a table's form, with correlations of up to `limit`, and returns its deviations and its
// correlations. They may still have float errors or a negative eigenvalue.
internal fn take_apart(rows: [List<F64>], limit: F64) -> (List<F64>, Rows) fails Problem {
  proved require 1.0 <= limit <= 2.0
  claim succeeds == has_covariance_form(rows, limit)

  reference.check_square_and_finite(rows)
  for i, row in rows {
    invariant every k in 0..i { rows[k][k] == 0.0 or is_normal(rows[k][k]) }

    if row[i] != 0.0 and not is_usable_variance(row[i]) { fail :bad_variance(i) }
  }

  // A variable that doesn't vary can't covary. If it does, this gives an infinity, which is
  // refused.
  deviations = List.filled_by(rows.size, i => rows[i][i].abs().sqrt())
  scaled = matrix.build(rows.size, (i, j) => {
    if i == j { return 1.0 }
    if rows[i][j] == 0.0 { 0.0 } else { rows[i][j] / (deviations[i] * deviations[j]) }
  })

  // The checks on `scaled` are thus the ones that the claims describe.
  prove every i in 0..rows.size {
    every j in 0..i {
      identical(scaled[i][j], correlation_in(rows, i, j))
        and identical(scaled[j][i], correlation_in(rows, j, i))
    }
  }

  reference.check_pairs(scaled, limit)

  // This step keeps the search for the first claim short.
  prove has_covariance_form(rows, limit) and is_finite_square(scaled)
  (deviations, scaled)
}

// Gives each variable of a correlation matrix a standard deviation.
pub fn Covariance.from_deviations(correlations: Correlation, deviations: [F64]) -> Covariance
    fails Problem {
  claim succeeds
    == (deviations.size == correlations.matrix.size and every deviation in deviations {
      deviation == 0.0 or (deviation > 0.0 and is_normal(deviation * deviation))
    })

  claim if deviations.size == correlations.matrix.size and not deviations.any(x => x < 0.0) {
    succeeds or fails :bad_variance(_)
  }

  claim if succeeds {
    identical(result.correlation, correlations) and identical(result.deviations[..], deviations)
  }

  claim if succeeds {
    every i in 0..deviations.size {
      every j in 0..=i {
        identical(result.matrix[i][j], deviations[i] * deviations[j] * correlations.matrix[i][j])
      }
    }
  }

  size = correlations.size()
  if deviations.size != size { fail :wrong_count(deviations.size, size) }
  for i, deviation in deviations {
    if deviation < 0.0 { fail :negative_deviation(i) }
    if deviation != 0.0 and not is_usable_variance(deviation * deviation) { fail :bad_variance(i) }
  }

  rows = matrix.build(size, (i, j) => deviations[i] * deviations[j] * correlations.matrix[i][j])
  assemble(rows, correlations, deviations)
}

// The eigenvalues, largest first. One that's lost in the float error of the largest is given as 0.
pub fn Covariance.eigenvalues(self) -> List<F64> {
  widest = @deviations.max() else panic("a matrix has a variable")
  @eigenvalues_in(widest).map(value => value * widest * widest)
}

// Works out how close the matrix is to degenerate. The rank is judged by the correlations, so
// variables in very different units give a large condition number, but not a singular matrix.
pub fn Covariance.conditioning(self) -> Conditioning {
  widest = @deviations.max() else panic("a matrix has a variable")
  stretch = @eigenvalues_in(widest)[0]
  largest = stretch * widest * widest
  varying = @deviations.map(deviation => if deviation > 0.0 { 1.0 } else { 0.0 })
  rank = conditioning.rank(@scaled_eigenvalues(varying))
  if rank < @size() { return conditioning.singular(largest, rank) }

  narrowest = @deviations.min() else panic("a matrix has a variable")
  squeeze = @inverse_stretch_in(narrowest)
  smallest = narrowest * narrowest / squeeze

  // This is largest / smallest, but stays right if one of those overflows or underflows.
  span = widest / narrowest
  condition_number = stretch * squeeze * span * span

  // If all the eigenvalues are equal, float error could put the two in the wrong order.
  conditioning.full_rank(largest, min(smallest, largest), max(condition_number, 1.0), @factor)
}

// The eigenvalues, with the deviations measured in this unit. It's 0 only if they all are.
fn Covariance.eigenvalues_in(self, unit: F64) -> List<F64> {
  if unit == 0.0 { return List.filled(@size(), 0.0) }
  @scaled_eigenvalues(@deviations.map(deviation => deviation / unit))
}

// The eigenvalues that the matrix would have with these deviations.
fn Covariance.scaled_eigenvalues(self, scales: [F64]) -> List<F64> {
  rows = @correlation.matrix
  conditioning.eigenvalues(matrix.build(rows.size, (i, j) => scales[i] * scales[j] * rows[i][j]))
}

// The inverse's largest eigenvalue, with the deviations measured in this unit. Its reciprocal is
// the smallest eigenvalue, which stays accurate this way however much the deviations differ.
fn Covariance.inverse_stretch_in(self, unit: F64) -> F64 {
  inverse = triangular.invert(@correlation.factor)
  scaled = matrix.build(@size(), (i, k) => inverse[i][k] * (unit / @deviations[k]))
  conditioning.eigenvalues(matrix.times_transpose(scaled))[0]
}

// A subnormal variance has too few digits for a factor to reproduce it within tolerance.
fn is_usable_variance(variance: F64) -> Bool {
  F64.smallest_normal() <= variance <= F64.max_value()
}

fn assemble(rows: [List<F64>], take correlations: Correlation, deviations: [F64]) -> Covariance {
  require correlations.size() == rows.size, deviations.size == rows.size
  proved require is_square(rows, rows.size), every deviation in deviations { deviation >= 0.0 }

  // No input should fail this. It's here so that a numerical bug can't return a wrong factor.
  if not entries_agree(rows, correlations.matrix, deviations) {
    panic("a covariance doesn't agree with its correlation")
  }

  Covariance {
    matrix: matrix.build(rows.size, (i, j) => matrix.lower_entry(rows, i, j)),
    factor: matrix.build(rows.size, (i, j) => {
      if j <= i { deviations[i] * correlations.factor[i][j] } else { 0.0 }
    }),
    deviations: copy deviations,
    correlation: correlations,
  }
}

// Reads only the entries that are kept. One whose correlation was limited to -1 to 1 may be off by
// `input_tolerance`, and as much again leaves room for float error.
fn entries_agree(rows: [List<F64>], correlations: [List<F64>], deviations: [F64]) -> Bool {
  proved require is_square(rows, deviations.size), is_square(correlations, deviations.size)
  claim result == every i in 0..rows.size {
    every j in 0..=i {
      is_scaled(rows[i][j], correlations[i][j], deviations[i] * deviations[j])
    }
  }

  for i, row in rows {
    for j in 0..i + 1 {
      invariant every k in 0..j {
        is_scaled(rows[i][k], correlations[i][k], deviations[i] * deviations[k])
      }

      scale = deviations[i] * deviations[j]
      tolerance = 2.0 * reference.input_tolerance * scale
      if not row[j].is_near(scale * correlations[i][j], tolerance) { return false }
    }
  }

  true
}

// Whether a covariance is this correlation times `scale`, the product of its two deviations.
spec fn is_scaled(entry: F64, level: F64, scale: F64) -> Bool {
  entry.is_near(scale * level, 2e-10 * scale)
}

// Whether a table has what a covariance matrix needs, apart from having no negative eigenvalue.
internal spec fn has_covariance_form(rows: [List<F64>], limit: F64) -> Bool {
  is_finite_square(rows)
    and (every i in 0..rows.size { rows[i][i] == 0.0 or is_normal(rows[i][i]) })
    and every i in 0..rows.size {
      every j in 0..i {
        correlation_in(rows, i, j).abs() <= limit + 1e-10
          and correlation_in(rows, i, j).is_near(correlation_in(rows, j, i), 1e-10)
      }
    }
}

// Whether it's positive and finite, with all of a float's digits.
spec fn is_normal(x: F64) -> Bool { 2.2250738585072014e-308 <= x <= 1.7976931348623157e308 }

spec fn deviation_in(rows: [List<F64>], i: Int) -> F64 {
  require is_square(rows, rows.size), 0 <= i < rows.size

  rows[i][i].abs().sqrt()
}

spec fn correlation_in(rows: [List<F64>], i: Int, j: Int) -> F64 {
  require is_square(rows, rows.size), 0 <= i < rows.size, 0 <= j < rows.size

  if rows[i][j] == 0.0 { return 0.0 }
  rows[i][j] / (deviation_in(rows, i) * deviation_in(rows, j))
}
