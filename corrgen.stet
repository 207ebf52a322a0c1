// Draws valid correlation and covariance matrices, for stress-testing calculations.
//
//     var rng = random.new(42)
//     drawn = corrgen.draw_even(edit rng, 5)
//     first_pair = drawn.matrix[0][1]

pub module

import math
import random { Rng }
import ./blocks
import ./conditioning
import ./correlation
import ./covariance
import ./numeric/matrix { Rows }
import ./numeric/triangular
import ./numeric/variates
import ./problem
import ./reference
import ./repairs
import ./report
import ./rounding
import ./spectrum

pub type Conditioning = conditioning.Conditioning
pub type Correlation = correlation.Correlation
pub type Covariance = covariance.Covariance
pub type Move = report.Move
pub type Problem = problem.Problem
pub type Report = report.Report

// The most by which an entry of factor × factorᵀ may differ from the correlation that it stands
// for.
pub const factor_tolerance = correlation.factor_tolerance

// How far input may be from valid, on the scale of a correlation, and still count as float error.
pub const input_tolerance = reference.input_tolerance

// Draws a matrix so that every valid one of this size is equally likely.
pub fn draw_even(edit rng: Rng, size: Int) -> Correlation fails Problem {
  claim succeeds == (1 <= size <= 1 << 24)
  claim if fails { identical(rng, old rng) } else { result.size() == size }

  draw_lkj(edit rng, size, 1.0)
}

// Draws from the distribution of Lewandowski, Kurowicka and Joe (2009), whose density is
// proportional to determinant^(concentration - 1). A concentration of 1 is even, a larger one
// favors weak correlations, and a smaller one favors matrices that are nearly singular.
pub fn draw_lkj(edit rng: Rng, size: Int, concentration: F64) -> Correlation fails Problem {
  claim succeeds == (1 <= size <= 1 << 24 and concentration > 0.0 and concentration.is_finite())
  claim if fails { identical(rng, old rng) } else { result.size() == size }

  count = reference.checked_size(size)
  if not (concentration > 0.0 and concentration.is_finite()) {
    fail Problem.bad_concentration(concentration)
  }

  // Entry (i, j) comes from the partial correlation of i and j, given the variables before j. Those
  // can be chosen independently, and each takes its share of what's left of the row's unit length.
  var factor = matrix.zeros(count)
  for i in 0..count {
    var length_left = 1.0
    for j in 0..i {
      shape = concentration + F64(count - 2 - j) / 2.0
      (partial, complement) = variates.partial_correlation(edit rng, shape)
      factor[i][j] = partial * length_left
      length_left *= complement
    }

    factor[i][i] = length_left
  }

  correlation.from_factor(factor)
}

// Draws the correlations that you'd estimate from `degrees + 1` observations of normal data whose
// true correlations are `center`, which is a Wishart draw scaled to a unit diagonal. A
// correlation r moves by about (1 - r²) / √degrees. With fewer degrees than variables, the result
// is singular.
pub fn draw_near(edit rng: Rng, center: Correlation, degrees: Int) -> Correlation fails Problem {
  claim fails == (degrees < 1)
  claim if fails { identical(rng, old rng) } else { result.size() == center.size() }

  correlation.from_factor(sample_factor(edit rng, center, degrees))
}

// Draws a matrix that has these eigenvalues, which may be in any order. None may be negative, and
// they must add up to their number, as those of every correlation matrix do.
pub fn draw_with_eigenvalues(edit rng: Rng, eigenvalues: [F64]) -> Correlation fails Problem {
  claim succeeds
    == (eigenvalues.size > 0
      and eigenvalues.all(value => value >= 0.0 and value.is_finite())
      and (math.exact_sum(eigenvalues) / F64(eigenvalues.size)).is_near(1.0, 1e-10))
  claim if fails { identical(rng, old rng) } else { result.size() == eigenvalues.size }

  spectrum.check_eigenvalues(eigenvalues)

  // Any error in the total would all end up in one row, and move an eigenvalue by as much.
  total = math.exact_sum(eigenvalues)
  mean = total / F64(eigenvalues.size)
  if not mean.is_near(1.0, input_tolerance) { fail Problem.wrong_total(total, eigenvalues.size) }

  var rows = spectrum.random_root(edit rng, eigenvalues.map(value => value / mean))
  spectrum.equalize_lengths(edit rows)

  // The rotations treat early rows differently from late ones, which the caller shouldn't see.
  rng.shuffle(edit rows)
  correlation.from_factor(triangular.from_square(rows))
}

// Draws near `block_pattern(sizes, levels)`. To draw many, make the pattern once and call
// `draw_near`, which saves checking it each time.
pub fn draw_in_blocks(edit rng: Rng, sizes: [Int], levels: [List<F64>], degrees: Int) -> Correlation
    fails Problem {
  claim if fails { identical(rng, old rng) } else { result.size() == sizes.sum() }
  claim if degrees < 1 or not blocks.has_pattern_form(sizes, levels) {
    fails
  } else {
    succeeds or fails :not_positive_semidefinite(_)
  }

  draw_near(edit rng, block_pattern(sizes, levels), degrees)
}

// Returns the exact pattern for blocks of these sizes. Two variables in blocks a and b have the
// correlation `levels[a][b]`, so the diagonal of `levels` has the correlation inside each block.
pub fn block_pattern(sizes: [Int], levels: [List<F64>]) -> Correlation fails Problem {
  claim (succeeds or fails :not_positive_semidefinite(_)) == blocks.has_pattern_form(sizes, levels)
  claim if succeeds { blocks.has_levels(result.matrix, sizes, levels) }

  blocks.pattern(sizes, levels)
}

// Puts matrices along the diagonal, with exact zeros between one and another.
pub fn block_diagonal(groups: [Correlation]) -> Correlation fails Problem {
  claim succeeds == (1 <= blocks.variable_count(groups) <= 1 << 24)
  claim if succeeds { blocks.has_groups(result.matrix, groups) }

  blocks.independent(groups)
}

// Draws the covariances that you'd estimate from `degrees + 1` observations of normal data whose
// true covariances are `center`. That's a Wishart draw whose mean is `center`.
pub fn draw_covariance_near(edit rng: Rng, center: Covariance, degrees: Int) -> Covariance
    fails Problem {
  claim if degrees < 1 { fails and identical(rng, old rng) }
  claim (succeeds or fails :bad_variance(_)) == (degrees >= 1)
  claim if succeeds { result.matrix.size == center.matrix.size }

  scale_up(sample_factor(edit rng, center.correlation, degrees), center.deviations)
}

// Draws a covariance matrix that has these eigenvalues, and eigenvectors that favor no direction.
// None may be negative, but they can have any total.
pub fn draw_covariance_with_eigenvalues(edit rng: Rng, eigenvalues: [F64]) -> Covariance
    fails Problem {
  claim (succeeds or fails :bad_variance(_))
    == (eigenvalues.size > 0 and eigenvalues.all(value => value >= 0.0 and value.is_finite()))
  claim if fails { fails :bad_variance(_) or identical(rng, old rng) }
  claim if succeeds { result.matrix.size == eigenvalues.size }

  spectrum.check_eigenvalues(eigenvalues)
  lower = triangular.from_square(spectrum.random_root(edit rng, eigenvalues))
  scale_up(lower, List.filled(lower.size, 1.0))
}

// Returns the valid matrix that's nearest to a table, and a report of what moved. It keeps the
// entries of the `held` pairs exactly, and has no eigenvalue below `floor`, which is from 0 to 1.
// The table has the form of a reference, except that its correlations may be from -2 to 2.
pub fn repair(rows: [List<F64>], held: [(Int, Int)] = [], floor: F64 = 0.0) -> (Correlation, Report)
    fails Problem {
  spec is_table = repairs.has_table_form(rows)

  claim terminates
  claim (succeeds or fails :cannot_hold)
    == (is_table and 0.0 <= floor <= 1.0 and repairs.are_pairs(held, rows.size))
  claim if fails :cannot_hold { not held.is_empty() }
  claim (fails :bad_floor(_)) == (is_table and not (0.0 <= floor <= 1.0))
  claim (fails :bad_pair(_, _))
    == (is_table and 0.0 <= floor <= 1.0 and not repairs.are_pairs(held, rows.size))
  claim if succeeds { repairs.keeps_correlations(result.0.matrix, rows, held) }
  claim if succeeds {
    report.is_largest_move(result.1.largest_move, reference.cleaned(rows, 1e-10), result.0.matrix)
  }

  repairs.correlations(rows, held, floor)
}

// Repairs a covariance table's correlations, and keeps its variances and held covariances exactly.
// The floor and the report speak of the correlations, so units make no difference.
pub fn repair_covariance(
  rows: [List<F64>],
  held: [(Int, Int)] = [],
  floor: F64 = 0.0,
) -> (Covariance, Report) fails Problem {
  spec is_table = covariance.has_covariance_form(rows, 2.0)

  claim terminates
  claim (succeeds or fails :cannot_hold)
    == (is_table and 0.0 <= floor <= 1.0 and repairs.are_pairs(held, rows.size))
  claim if fails :cannot_hold { not held.is_empty() }
  claim (fails :bad_floor(_)) == (is_table and not (0.0 <= floor <= 1.0))
  claim (fails :bad_pair(_, _))
    == (is_table and 0.0 <= floor <= 1.0 and not repairs.are_pairs(held, rows.size))
  claim if succeeds { repairs.keeps_covariances(result.0.matrix, rows, held) }

  repairs.covariances(rows, held, floor)
}

// Rounds each entry to the nearest number with this many decimals, from 1 to 15, and reports what
// moved. It fails with `cannot_round` if those entries aren't a valid matrix, as is common for one
// that's singular or nearly so. Repairing it with a floor first makes room for the rounding, but a
// high floor pulls correlations toward 0, so then keep more decimals.
pub fn round(given: Correlation, decimals: Int) -> (Correlation, Report) fails Problem {
  claim (fails :bad_decimals(_)) == not (1 <= decimals <= 15)
  claim if fails :bad_decimals(number) { number == decimals }
  claim if 1 <= decimals <= 15 {
    succeeds or (fails :cannot_round(smallest) and smallest < -1e-10)
  }

  claim if succeeds { rounding.is_rounded(result.0.matrix, given.matrix, decimals) }
  claim if succeeds {
    report.is_largest_move(result.1.largest_move, given.matrix, result.0.matrix)
  }

  rounding.to_decimals(given, decimals)
}

// Makes the covariance matrix whose factor is `lower`, with each row multiplied by its scale.
fn scale_up(lower: [List<F64>], scales: [F64]) -> Covariance {
  proved require scales.size == lower.size > 0, every scale in scales { scale >= 0.0 }
  claim if succeeds { result.matrix.size == lower.size } else { fails Problem.bad_variance(_) }

  deviations = List.filled_by(lower.size, i => scales[i] * matrix.length(lower[i]))
  prove every i in 0..lower.size { not (deviations[i] < 0.0) }
  Covariance.from_deviations(correlation.from_factor(lower), deviations)
}

// Draws the triangular factor of a Wishart matrix whose mean is `center`.
fn sample_factor(edit rng: Rng, center: Correlation, degrees: Int) -> Rows {
  if degrees < 1 { fail Problem.bad_degrees(degrees) }
  matrix.times_lower(center.factor, variates.wishart_factor(edit rng, center.size(), degrees))
}
