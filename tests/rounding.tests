import corrgen { Correlation, Move, Report }
import random { Rng }
import ./checks { SmallSize, expect_valid, plain_eigenvalues }
import ./tables { equicorrelated, three }

fn round_three(entries: [F64], decimals: Int) -> (Correlation, Report) {
  corrgen.round(Correlation.of(three(entries)), decimals)
}

// Entries are compared by their bits, so that a negative zero doesn't pass for 0.
fn bits_of(rows: [List<F64>]) -> List<u64> { rows.join([]).map(entry => entry.bits()) }

fn expect_exact_entries(rounded: Correlation, expected: [F64]) {
  expect_valid(rounded)
  expect bits_of(rounded.matrix) == bits_of(three(expected))
}

test "a matrix is rounded, with a report and a summary of its own" {
  (rounded, report) = round_three([0.61803, -0.27449, 0.10562], 2)
  expect_exact_entries(rounded, [0.62, -0.27, 0.11])
  expect report.distance.is_near(0.0092979, 1e-6)
  expect report.smallest_eigenvalue_before.is_near(0.2801108, 1e-6)
  expect report.largest_move == Move { row: 2, column: 0, old_value: -0.27449, new_value: -0.27 }
  expect rounded.conditioning().smallest_eigenvalue.is_near(0.2785783, 1e-6)
}

test "the factor is that of the rounded entries" {
  rounded = round_three([0.61803, -0.27449, 0.10562], 1).0
  expect_exact_entries(rounded, [0.6, -0.3, 0.1])
  factor: List<List<F64>> = [[1.0, 0.0, 0.0], [0.6, 0.8, 0.0], [-0.3, 0.35, 0.8874120]]
  expect checks.distance(rounded.factor, factor) < 1e-6
}

test "the entry that moves most depends on the decimals" {
  (rounded, report) = round_three([0.61803, -0.27449, 0.10562], 4)
  expect_exact_entries(rounded, [0.618, -0.2745, 0.1056])
  expect report.largest_move == Move { row: 1, column: 0, old_value: 0.61803, new_value: 0.618 }
}

test "only an exact tie goes away from zero, and a zero isn't negative" {
  expect_exact_entries(round_three([0.125, -0.375, -0.004], 2).0, [0.13, -0.38, 0.0])
  expect_exact_entries(round_three([0.285, 0.145, 0.005], 2).0, [0.28, 0.14, 0.01])
}

test "a matrix that has few enough decimals comes back exactly" {
  decimals = each(1, 15)
  (rounded, report) = round_three([0.8, -0.3, 0.1], decimals)
  expect_exact_entries(rounded, [0.8, -0.3, 0.1])
  expect report.distance == 0.0 and report.largest_move is none
  expect report.smallest_eigenvalue_before.is_near(0.1090049, 1e-6)

  single = Correlation.of([[1.0]])
  expect corrgen.round(single, decimals)
    == (single, Report { distance: 0.0, smallest_eigenvalue_before: 1.0, largest_move: none })
}

test "a negative zero loses its sign, which isn't a move" {
  (rounded, report) = round_three([0.8, -0.0, 0.1], 1)
  expect_exact_entries(rounded, [0.8, 0.0, 0.1])
  expect report.distance == 0.0 and report.largest_move is none
}

test "a repaired matrix is rounded and drawn around" {
  repaired = corrgen.repair(three([0.9, 0.7, -0.4]), [(0, 1)], 0.05).0
  rounded = corrgen.round(repaired, 3).0
  expect_exact_entries(rounded, [0.9, 0.292, -0.012])
  expect rounded.conditioning().smallest_eigenvalue.is_near(0.0502375, 1e-6)
  var rng = random.new(1)
  expect corrgen.draw_near(edit rng, rounded, 60).conditioning().rank == 3
}

test "rounding moves a held entry like any other, and doesn't keep a repair's floor" {
  repaired = corrgen.repair(three([0.875, 0.7, -0.4]), [(1, 0)], 0.05).0
  checks.expect_entries_near(repaired, [0.875, 0.3255215, -0.0477466])
  (rounded, report) = corrgen.round(repaired, 2)
  expect_exact_entries(rounded, [0.88, 0.33, -0.05])
  expect report.largest_move == Move { row: 1, column: 0, old_value: 0.875, new_value: 0.88 }
  expect rounded.conditioning().smallest_eigenvalue.is_near(0.0428480, 1e-6)
}

test "a large block pattern is rounded, and the first of its largest moves is named" {
  set_time_limit(120s)
  pattern = corrgen.block_pattern([300, 200], [[0.6666, 0.2049], [0.2049, 0.4444]])
  (rounded, report) = corrgen.round(pattern, 2)
  expect rounded.matrix == corrgen.block_pattern([300, 200], [[0.67, 0.2], [0.2, 0.44]]).matrix
  expect rounded.conditioning().smallest_eigenvalue.is_near(0.33, 1e-6)
  expect report.distance.is_near(2.1653314, 1e-6)
  expect report.largest_move == Move { row: 300, column: 0, old_value: 0.2049, new_value: 0.2 }
}

test "decimals outside 1 to 15 are refused" {
  decimals = each(0, -1, 16, Int.min_value(), Int.max_value())
  expect round_three([0.8, -0.3, 0.1], decimals) fails :bad_decimals(given) and given == decimals
}

test "entries that would be invalid once rounded are refused, with their smallest eigenvalue" {
  // These have an eigenvalue of 1 - 6 × 0.166, and would have one of 1 - 6 × 0.17.
  given = Correlation.of(equicorrelated(7, -0.166))
  expect corrgen.round(given, 2) fails :cannot_round(smallest) and smallest.is_near(-0.02, 1e-12)
  expect corrgen.round(given, 3).0 == given

  singular = corrgen.repair(three([0.9, 0.7, -0.4])).0
  expect corrgen.round(singular, 2) fails :cannot_round(_)
}

test "a matrix may become singular, or stop being so" {
  ones = corrgen.round(Correlation.of(equicorrelated(4, 0.996)), 2).0
  expect_valid(ones)
  expect ones.matrix == equicorrelated(4, 1.0) and ones.conditioning().rank == 1

  (rounded, report) = corrgen.round(Correlation.of(equicorrelated(4, -1.0 / 3.0)), 2)
  expect report.smallest_eigenvalue_before == 0.0
  expect rounded.conditioning().smallest_eigenvalue.is_near(0.01, 1e-12)
}

test "the rounded entries may have an eigenvalue down to -1e-10, as a reference may" {
  // The smallest eigenvalue is 1 - 6 × 0.16666666667 with 11 decimals, and -2e-10 with 10.
  given = Correlation.of(equicorrelated(7, -1.0 / 6.0))
  expect_valid(corrgen.round(given, 11).0, 1e-10)
  expect corrgen.round(given, 10) fails :cannot_round(smallest) and smallest.is_near(-2e-10, 1e-14)
}

// Prints each entry and reads it back, as a spreadsheet would. Adding 0 takes the sign off a zero.
fn as_printed(rows: [List<F64>], decimals: Int) -> List<List<F64>> {
  rows.map(row => row.map(x => (x.to_fixed(decimals).to_float() else panic("not a number")) + 0.0))
}

// Draws from each kind of matrix, including ones that are singular or close to it.
fn any_matrix(edit rng: Rng, size: SmallSize) -> Correlation {
  even = corrgen.draw_even(edit rng, size)
  match rng.below(5) {
    0 => even
    1 => corrgen.draw_lkj(edit rng, size, 0.05)
    2 => corrgen.draw_near(edit rng, even, rng.between(1, size))
    3 => corrgen.block_diagonal([even, corrgen.block_pattern([3], [[1.0 - rng.float().powi(8)]])])
    else => corrgen.repair(checks.random_request(edit rng, size, 0.0, 0.0).0).0
  }
}

test "any matrix is rounded as it prints, or else that's invalid" (size: SmallSize, seed: u32) {
  var rng = random.new(seed)
  given = any_matrix(edit rng, size)
  decimals = rng.between(1, 15)
  printed = as_printed(given.matrix, decimals)
  smallest = plain_eigenvalues(printed)[0]
  (rounded, report) = corrgen.round(given, decimals) catch :cannot_round(found) {
    expect found < -1e-10 and found.is_near(smallest, 1e-13)
    return
  }

  expect smallest >= -1e-10 - 1e-13
  expect_valid(rounded, 1e-9)
  expect bits_of(rounded.matrix) == bits_of(printed)
  checks.expect_true_report(report, given.matrix, rounded.matrix)
  expect_valid(corrgen.draw_near(edit rng, rounded, 60))

  // Printing it loses nothing, and rounding it again moves nothing.
  expect Correlation.of(as_printed(rounded.matrix, decimals)) == rounded
  (again, second_report) = corrgen.round(rounded, decimals)
  expect again == rounded and second_report.distance == 0.0 and second_report.largest_move is none
}

// No entry moves by over half a unit of the last decimal, so no eigenvalue moves by this floor.
test "a floor of half a unit for each variable always leaves room" (size: SmallSize, seed: u32) {
  var rng = random.new(seed)
  given = any_matrix(edit rng, size)
  decimals = rng.between(1, 15)
  floor = F64(given.size()) * 0.5 / 10.0.powi(decimals)
  expect_valid(corrgen.round(corrgen.repair(given.matrix, floor: floor).0, decimals).0, 1e-9)
}

test "a large estimate is rounded after the usual floor, though the sure one is too high" {
  set_time_limit(120s)
  var rng = random.new(1)
  drawn = corrgen.draw_in_blocks(edit rng, [300], [[0.3]], 59)
  expect corrgen.round(drawn, 2) fails :cannot_round(smallest)
    and smallest.is_near(-0.0901818, 1e-6)
  expect corrgen.repair(drawn.matrix, floor: 1.5) fails :bad_floor(_)

  roomy = corrgen.repair(drawn.matrix, floor: (300.0).sqrt() * 0.01).0
  expect corrgen.round(roomy, 2).0.conditioning().rank == 300
}

test "a floor leaves no correlation further than 1 - floor from 0" (size: SmallSize, seed: u32) {
  var rng = random.new(seed)
  floor = F64(rng.between(0, 10)) / 10.0
  for i, row in corrgen.repair(any_matrix(edit rng, size).matrix, floor: floor).0.matrix {
    for entry in row[..i] { expect entry.abs() <= 1.0 - floor + 1e-10 }
  }
}
