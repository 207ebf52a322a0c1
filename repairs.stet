// Repairs a table to the nearest valid matrix. numeric/nearest.stet proposes an answer, and it's
// accepted here only as a reference would be.

import ./correlation { Correlation }
import ./covariance { Covariance }
import ./numeric/matrix { Rows, is_square }
import ./numeric/nearest
import ./numeric/triangular
import ./problem { Problem }
import ./reference { has_sound_pairs, has_unit_diagonal, input_tolerance, is_finite_square }
import ./report { Report }

// Stresses and pairwise estimates overshoot 1, but a number beyond this isn't a correlation at all.
const widest_correlation = 2.0

// When a table pulls very hard against its held entries, float error can leave an answer just short
// of the floor. Repairing that answer takes little pull, and never moves it away from the nearest.
const max_searches = 3

// How far below the floor an answer's eigenvalues may be. It's only half of what a table is
// allowed, so that an answer that's given back still passes after a change of units.
const answer_tolerance = input_tolerance / 2.0

internal fn correlations(rows: [List<F64>], held: [(Int, Int)], floor: F64) -> (Correlation, Report)
    fails Problem {
  reference.check_square_and_finite(rows)
  reference.check_diagonal(rows)
  reference.check_pairs(rows, widest_correlation)
  (table, repaired) = clean_and_repair(rows, held, floor)
  (repaired, report.compare(table, repaired.matrix))
}

internal fn covariances(rows: [List<F64>], held: [(Int, Int)], floor: F64) -> (Covariance, Report)
    fails Problem {
  (deviations, scaled) = covariance.take_apart(rows, widest_correlation)
  (table, found) = clean_and_repair(scaled, held, floor)
  repaired = Covariance.of(scaled_back(rows, deviations, table, found.matrix)) catch _ {
    panic("repaired correlations are no longer valid in their units")
  }

  (repaired, report.compare(table, repaired.correlation.matrix))
}

// Takes correlations whose form has been checked. Returns them without their float errors, which is
// what a report compares, and then their repair.
fn clean_and_repair(rows: [List<F64>], held: [(Int, Int)], floor: F64) -> (Rows, Correlation)
    fails Problem {
  check_request(rows.size, held, floor)
  table = reference.cleaned(rows)
  repaired = unmoved(table, floor) else nearest_valid(table, held, floor) else fail :cannot_hold
  (table, repaired)
}

// Gives covariances the correlations `after`. Where that's no change from `before`, the covariance
// is copied, since dividing and multiplying it could change its last digit.
fn scaled_back(
  rows: [List<F64>],
  deviations: [F64],
  before: [List<F64>],
  after: [List<F64>],
) -> Rows {
  matrix.build(rows.size, (i, j) => {
    scale = deviations[i] * deviations[j]
    is_kept = scale == 0.0 or after[i][j] == before[i][j]
    if is_kept { matrix.lower_entry(rows, i, j) } else { scale * after[i][j] }
  })
}

fn check_request(size: Int, held: [(Int, Int)], floor: F64) fails Problem {
  claim succeeds == (0.0 <= floor <= 1.0 and are_pairs(held, size))
  claim (fails :bad_floor(_)) == not (0.0 <= floor <= 1.0)
  claim if fails { fails :bad_floor(_) or fails :bad_pair(_, _) }

  if not (0.0 <= floor <= 1.0) { fail :bad_floor(floor) }
  for (i, j) in held {
    if not (0 <= i < size and 0 <= j < size and i != j) { fail :bad_pair(i, j) }
  }
}

// The table as it is, if it's valid and meets the floor.
fn unmoved(table: Rows, floor: F64) -> Correlation? {
  // With no floor, the check on a reference decides alone, so that the two never disagree.
  if floor == 0.0 or is_above(table, floor - input_tolerance) { as_reference(table) } else { none }
}

// Searches, again if need be, until an answer is accepted.
fn nearest_valid(table: Rows, held: [(Int, Int)], floor: F64) -> Correlation? {
  proved require is_square(table, table.size), are_pairs(held, table.size)
  claim if result is some(valid) { keeps_correlations(valid.matrix, table, held) }
  claim if held.is_empty() { result is not none }

  var rows = copy table
  for _ in 0..max_searches {
    found = nearest.find(rows, held, floor) else break
    rows = with_held(found, table, held)
    if accepted(rows, floor) is some(valid) { return valid }
  }

  // Zeros meet any floor, so only a numerical bug could leave this request without an answer.
  if held.is_empty() { panic("a repair with nothing held found no answer") }
  none
}

// A search's answer, if it's valid and meets the floor.
fn accepted(rows: [List<F64>], floor: F64) -> Correlation? {
  valid = try as_reference(rows)
  if is_above(valid.matrix, floor - answer_tolerance) { valid } else { none }
}

// Whether every eigenvalue is above `limit`. The eigenvalues themselves are only known to within
// float error of the largest, which in a large table can be more than the floor.
fn is_above(rows: [List<F64>], limit: F64) -> Bool {
  lowered = matrix.build(rows.size, (i, j) => if i == j { rows[i][j] - limit } else { rows[i][j] })
  triangular.cholesky(lowered, 0.0) is not none
}

// Makes a symmetric table with a unit diagonal, whose held entries are from `table`, and whose
// others are from below the diagonal of `found`.
fn with_held(found: [List<F64>], table: [List<F64>], held: [(Int, Int)]) -> Rows {
  proved require is_square(table, table.size), are_pairs(held, table.size)
  claim is_square(result, table.size)
  claim every (i, j) in held {
    identical(result[max(i, j)][min(i, j)], table[max(i, j)][min(i, j)])
  }

  var rows =
    matrix.build(table.size, (i, j) => if i == j { 1.0 } else { matrix.lower_entry(found, i, j) })
  for (i, j) in held {
    entry = matrix.lower_entry(table, i, j)
    (rows[i][j], rows[j][i]) = (entry, entry)
  }

  rows
}

fn as_reference(rows: [List<F64>]) -> Correlation? {
  Correlation.of(rows) catch _ { none }
}

internal spec fn has_table_form(rows: [List<F64>]) -> Bool {
  is_finite_square(rows) and has_unit_diagonal(rows) and has_sound_pairs(rows, 2.0)
}

// Whether each pair names two different variables of a table of this size.
internal spec fn are_pairs(held: [(Int, Int)], size: Int) -> Bool {
  every pair in held {
    0 <= pair.0 < size and 0 <= pair.1 < size and pair.0 != pair.1
  }
}

// Whether each held entry is the table's, from below its diagonal. Only one that was beyond -1 or 1
// by float error may differ.
internal spec fn keeps_correlations(
  repaired: [List<F64>],
  rows: [List<F64>],
  held: [(Int, Int)],
) -> Bool {
  is_square(rows, rows.size)
    and is_square(repaired, rows.size)
    and are_pairs(held, rows.size)
    and every pair in held {
      given = rows[max(pair.0, pair.1)][min(pair.0, pair.1)]
      given.abs() <= 1.0 + 1e-10 and repaired[pair.0][pair.1] == given.clamp(-1.0, 1.0)
    }
}

// Whether the variances, and the held entries from below the diagonal, have all the same bits.
internal spec fn keeps_covariances(
  repaired: [List<F64>],
  rows: [List<F64>],
  held: [(Int, Int)],
) -> Bool {
  is_square(rows, rows.size)
    and is_square(repaired, rows.size)
    and are_pairs(held, rows.size)
    and (every i in 0..rows.size { identical(repaired[i][i], rows[i][i]) })
    and every pair in held {
      identical(repaired[pair.0][pair.1], rows[max(pair.0, pair.1)][min(pair.0, pair.1)])
    }
}
