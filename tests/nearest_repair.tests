// Compares repairs with answers that are found in other ways.

import corrgen { Correlation }
import math
import random
import ./checks { SmallSize, expect_near, expect_valid, plain_eigenvalues, random_request }
import ./tables { Rows, build, equicorrelated, pairs_where, symmetric }

// Repairs a table, and expects rules 7, 8 and 12 of NOTES.md.
fn checked_repair(rows: Rows, held: [(Int, Int)], floor: F64) -> Rows {
  (repaired, report) = corrgen.repair(rows, held, floor)
  expect_valid(repaired, 1e-10)
  expect plain_eigenvalues(repaired.matrix)[0] >= floor - 1e-10
  expect Correlation.of(repaired.matrix) == repaired
  for (i, j) in held { expect repaired.matrix[i][j].bits() == rows[i][j].bits() }
  checks.expect_true_report(report, rows, repaired.matrix)
  expect corrgen.repair(repaired.matrix, held, floor).0 == repaired
  repaired.matrix
}

// Raises each eigenvalue to the floor, by way of |A| = the sign of A times A. Newton and Schulz's
// iteration finds that sign with products alone.
fn plain_lift(rows: Rows, floor: F64) -> Rows {
  size = rows.size
  lowered = build(size, (i, j) => rows[i][j] - if i == j { floor } else { 0.0 })
  scale = checks.distance(lowered, build(size, (_, _) => 0.0))
  var sign = build(size, (i, j) => lowered[i][j] / scale)
  for _ in 0..80 {
    square = build(size, (i, j) => math.dot(sign[i], sign[j]))
    next = build(
      size,
      (i, j) => 1.5 * sign[max(i, j)][min(i, j)]
        - 0.5 * math.dot(square[max(i, j)], sign[min(i, j)]),
    )
    if checks.distance(sign, next) < 1e-15 { break }
    sign = next
  }

  build(size, (i, j) => {
    rows[i][j] + (math.dot(sign[max(i, j)], lowered[min(i, j)]) - lowered[i][j]) / 2.0
  })
}

// Dykstra's method, which takes turns to meet the floor and to restore the fixed entries.
fn plain_nearest(table: Rows, held: [(Int, Int)], floor: F64) -> Rows {
  size = table.size
  var rows = copy table, correction = build(size, (_, _) => 0.0)
  loop {
    start = build(size, (i, j) => rows[i][j] - correction[i][j])
    lifted = plain_lift(start, floor)
    correction = build(size, (i, j) => lifted[i][j] - start[i][j])
    rows = build(size, (i, j) => {
      if i == j or held.has((i, j)) or held.has((j, i)) { table[i][j] } else { lifted[i][j] }
    })

    if checks.distance(rows, lifted) < 1e-11 { return rows }
  }
}

// The plain method is far too slow when there's little room.
test "a repair agrees with a plain method" {
  var rng = random.new(each(0..60))
  floor = [0.0, 0.05, 0.4][rng.below(3)]
  (rows, held) = random_request(edit rng, rng.between(2, 6), floor, 0.2)
  expect_near(checked_repair(rows, held, floor), plain_nearest(rows, held, floor))
}

test "a request with room of 0.001 always succeeds" (seed: Int, size: SmallSize) {
  var rng = random.new(seed)
  floor = [0.0, 0.05, 0.9, 0.999][rng.below(4)]
  (rows, held) = random_request(edit rng, size, floor, 0.001)
  _ = checked_repair(rows, held, floor)
}

test "a request with less room, or none, is repaired by the rules or refused" (
  seed: Int,
  size: SmallSize,
) {
  var rng = random.new(seed)
  (rows, held) =
    random_request(edit rng, size, 0.1, [1e-4, 1e-5, 1e-9, 0.0, -1e-6, -0.1][rng.below(6)])
  _ = checked_repair(rows, held, 0.1) catch problem {
    expect problem is :cannot_hold and not held.is_empty()
    return
  }
}

test "with nothing held, every floor is met" (seed: Int, size: SmallSize) {
  var rng = random.new(seed)

  // Round numbers give eigenvalues that are equal, or exactly at the floor.
  rows = symmetric(size, (_, _) => F64(rng.between(-4, 4)) / 2.0)
  _ = checked_repair(rows, [], 1.0 - (0.1).powi(rng.below(18)))
}

// Each variable is a direction, at a held angle from the one before. Every other pair is as far
// apart as it can be when they all lie along one arc. This needs very large amounts to be added.
test "a chain that's pulled apart ends up along an arc" {
  size = each(5, 30, 70)
  angle = (0.999).acos()
  arc = build(size, (i, j) => (F64(i - j) * angle).cos())
  rows = build(size, (i, j) => if (i - j).abs() <= 1 { arc[i][j] } else { -2.0 })
  expect_near(checked_repair(rows, List.filled_by(size - 1, k => (k, k + 1)), 0.0), arc)
}

// Its eigenvalues of 0 are at the corner of the positive part, where the search is least accurate.
test "a valid singular group stays put while another is repaired" {
  var rng = random.new(each(0..5))
  valid = corrgen.draw_near(edit rng, corrgen.draw_even(edit rng, 8), 3)
  answer = corrgen.block_diagonal([valid, Correlation.of(equicorrelated(5, -0.25))]).matrix
  rows = build(13, (i, j) => if i != j and min(i, j) >= 8 { -2.0 } else { answer[i][j] })
  expect_near(checked_repair(rows, [], 0.0), answer)
}

// Conjugate gradients stall on these without a factor, and many amounts fit the same answer.
test "a held block between two groups may have a low rank, or nearly so" {
  var rng = random.new(each(0..3))
  fading = each(0.0, 0.5)
  loadings = List.filled_by(36, _ => {
    row = List.filled_by(12, k => rng.normal() * if k < 3 { 1.0 } else { fading.powi(k) })
    row.map(x => x / math.dot(row, row).sqrt())
  })

  held = pairs_where(24, (i, j) => j < 12 <= i)
  rows = symmetric(36, (i, j) => {
    if held.has((i, j)) {
      0.999 * math.dot(loadings[i], loadings[j])
    } else {
      4.0 * rng.float() - 2.0
    }
  })

  // The order of the variables changes every float error, but not the answer.
  flipped = checked_repair(
    build(36, (i, j) => rows[35 - i][35 - j]),
    held.map(((i, j)) => (35 - i, 35 - j)),
    0.0,
  )
  expect_near(checked_repair(rows, held, 0.0), build(36, (i, j) => flipped[35 - i][35 - j]))
}
