// Repairs a table to the nearest valid matrix. numeric/nearest.stet proposes an answer, and it's
// accepted here only as a reference would be.

import ./correlation { Correlation }
import ./covariance { Covariance }
import ./numeric/eigen
import ./numeric/matrix { Rows }
import ./numeric/nearest
import ./problem { Problem }
import ./reference { input_tolerance }
import ./report { Report }

// Stresses and pairwise estimates overshoot 1, but a number beyond this isn't a correlation at all.
const widest_correlation = 2.0

// When a table pulls very hard against its held entries, rounding can leave an answer just short of
// the floor. Repairing that answer takes little pull, and never moves it away from the nearest.
const max_searches = 3

internal fn correlations(rows: [List<F64>], held: [(Int, Int)], floor: F64) -> (Correlation, Report)
    fails Problem {
  reference.check_square_and_finite(rows)
  reference.check_diagonal(rows)
  reference.check_pairs(rows, widest_correlation)
  check_request(rows.size, held, floor)

  table = without_rounding(rows)
  smallest = smallest_eigenvalue(table)
  repaired = nearest_valid(table, held, floor, smallest) else fail :cannot_hold
  summary = report.compare(table, repaired.matrix, smallest)
  (repaired, summary)
}

internal fn covariances(rows: [List<F64>], held: [(Int, Int)], floor: F64) -> (Covariance, Report)
    fails Problem {
  (deviations, scaled) = covariance.take_apart(rows, widest_correlation)
  check_request(rows.size, held, floor)

  table = without_rounding(scaled)
  smallest = smallest_eigenvalue(table)
  found = nearest_valid(table, held, floor, smallest) else fail :cannot_hold
  repaired = Covariance.of(scaled_back(rows, deviations, table, found.matrix)) catch _ {
    panic("repaired correlations are no longer valid in their units")
  }

  summary = report.compare(table, repaired.correlation.matrix, smallest)
  (repaired, summary)
}

// Gives covariances the correlations `after`. Where that's no change from `before`, the covariance
// is copied, since dividing and multiplying it could change its last digit.
fn scaled_back(
  rows: [List<F64>],
  deviations: [F64],
  before: [List<F64>],
  after: [List<F64>],
) -> Rows {
  matrix.build(rows.size, (i, j) => {
    scale = deviations[i] * deviations[j]
    is_kept = scale == 0.0 or after[i][j] == before[i][j]
    if is_kept { rows[max(i, j)][min(i, j)] } else { scale * after[i][j] }
  })
}

fn check_request(size: Int, held: [(Int, Int)], floor: F64) fails Problem {
  if not (0.0 <= floor <= 1.0) { fail :bad_floor(floor) }
  for (i, j) in held {
    if not (0 <= i < size and 0 <= j < size and i != j) { fail :bad_pair(i, j) }
  }
}

// Removes the errors that `Correlation.of` would, but keeps a real overshoot.
fn without_rounding(rows: [List<F64>]) -> Rows {
  matrix.build(rows.size, (i, j) => {
    if i == j { return 1.0 }
    entry = rows[max(i, j)][min(i, j)]
    if entry.abs() <= 1.0 + input_tolerance { entry.clamp(-1.0, 1.0) } else { entry }
  })
}

// `smallest` is the table's smallest eigenvalue.
fn nearest_valid(table: Rows, held: [(Int, Int)], floor: F64, smallest: F64) -> Correlation? {
  // With no floor, the check on a reference decides alone, so that the two never disagree.
  if (floor == 0.0 or smallest >= floor - input_tolerance) and as_reference(table) is some(valid) {
    return valid
  }

  // Only half of the tolerance is used, so that the answer still passes after a change of units.
  var rows = copy table
  for _ in 0..max_searches {
    rows = with_held(try nearest.find(rows, held, floor), table, held)
    if as_reference(rows) is some(valid)
        and smallest_eigenvalue(valid.matrix) >= floor - input_tolerance / 2.0 {
      return valid
    }
  }

  none
}

// Makes a symmetric table with a unit diagonal, whose held entries are from `table`, and whose
// others are from below the diagonal of `found`.
fn with_held(take found: Rows, table: [List<F64>], held: [(Int, Int)]) -> Rows {
  for (i, j) in held { found[max(i, j)][min(i, j)] = table[max(i, j)][min(i, j)] }
  matrix.build(table.size, (i, j) => if i == j { 1.0 } else { found[max(i, j)][min(i, j)] })
}

fn as_reference(rows: [List<F64>]) -> Correlation? {
  Correlation.of(rows) catch _ { none }
}

// As in a summary, one that's too small to tell from rounding is given as 0.
fn smallest_eigenvalue(rows: [List<F64>]) -> F64 {
  values = eigen.values(rows)
  smallest = values[values.size - 1]
  if smallest.abs() <= eigen.noise_floor(values.size, values[0]) { 0.0 } else { smallest }
}
