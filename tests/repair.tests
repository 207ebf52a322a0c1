import corrgen { Correlation, Report }
import random
import ./checks { expect_entries_near, expect_valid }
import ./tables { Rows, equicorrelated, symmetric, three }

fn table_a() -> Rows { three([0.9, 0.7, -0.4]) }

const ring_pairs: List<(Int, Int)> = [(1, 0), (2, 1), (3, 2), (3, 0)]

// Four variables in a chain of 0.9, with `closing` between its ends and `across` elsewhere.
fn ring(closing: F64, across: F64) -> Rows {
  symmetric(4, (i, j) => [0.9, across, closing][i - j - 1])
}

fn expect_move(report: Report, row: Int, column: Int, old_value: F64, new_value: F64) {
  expect report.largest_move is some(move)
    and (move.row, move.column, move.old_value) == (row, column, old_value)
    and move.new_value.is_near(new_value, 1e-6)
}

test "an invalid table is repaired to the nearest valid matrix, but only when asked" {
  (repaired, report) = corrgen.repair(table_a())
  expect_entries_near(repaired, [0.6942185, 0.5258644, -0.2471440])
  expect repaired.conditioning().rank == 2
  expect report.distance.is_near(0.4382561, 1e-6)
  expect report.smallest_eigenvalue_before.is_near(-0.3536360, 1e-6)
  expect_move(report, 1, 0, 0.9, 0.6942185)
  expect Correlation.of(table_a()) fails :not_positive_semidefinite(_)
}

test "a floor becomes the smallest eigenvalue" {
  (repaired, report) = corrgen.repair(table_a(), floor: 0.1)
  expect_entries_near(repaired, [0.6337891, 0.4770957, -0.2058460])
  expect report.distance.is_near(0.5625839, 1e-6)
  summary = repaired.conditioning()
  expect summary.rank == 3 and summary.smallest_eigenvalue.is_near(0.1, 1e-10)
}

test "a held entry is kept exactly, and the others make room" {
  (repaired, report) = corrgen.repair(table_a(), [(0, 1)], 0.05)
  expect_entries_near(repaired, [0.9, 0.2924972, -0.0122609])
  expect repaired.matrix[1][0] == 0.9
  expect report.distance.is_near(0.7954874, 1e-6)
  expect_move(report, 2, 0, 0.7, 0.2924972)
}

test "a held entry that's just short of 1 leaves room enough" {
  (held, expected, distance) = each(
    (0.999, [0.999, 0.4197260, 0.3787250], 0.1590066),
    (0.9999, [0.9999, 0.4061932, 0.3932300], 0.1870377),
  )

  (repaired, report) = corrgen.repair(three([held, 0.5, 0.3]), [(1, 0)])
  expect_entries_near(repaired, expected)
  expect repaired.matrix[1][0] == held and report.distance.is_near(distance, 1e-6)
}

test "pairs may come in either order, or repeat" {
  repaired = corrgen.repair(table_a(), [(1, 0), (0, 2), (0, 1)]).0
  expect_entries_near(repaired, [0.9, 0.7, 0.3187124])
  expect repaired.matrix[0] == [1.0, 0.9, 0.7]
}

test "a valid table that meets the floor comes back unchanged" {
  rows = three([0.8, -0.3, 0.1])
  (repaired, report) = corrgen.repair(rows, floor: 0.1)
  expect repaired == Correlation.of(rows) and repaired.matrix == rows
  expect report.distance == 0.0 and report.largest_move is none
  expect report.smallest_eigenvalue_before.is_near(0.1090049, 1e-6)
  expect corrgen.repair([[1.0]], floor: each(0.0, 1.0)).0.matrix == [[1.0]]
}

test "a valid table is unchanged even if what it holds leaves no room" {
  (repaired, report) = corrgen.repair(equicorrelated(4, 1.0), [(1, 0), (3, 2)])
  expect repaired.matrix == equicorrelated(4, 1.0)
  expect report == Report { distance: 0.0, smallest_eigenvalue_before: 0.0, largest_move: none }
}

test "a floor of 1 leaves no correlation" {
  (repaired, report) = corrgen.repair(three([0.8, -0.3, 0.1]), floor: 1.0)
  expect repaired.matrix == equicorrelated(3, 0.0)
  expect report.distance.is_near(1.2165525, 1e-6)
  expect corrgen.repair(three([0.8, 0.0, 0.1]), [(2, 0)], 1.0).0.matrix == equicorrelated(3, 0.0)
}

test "a table is moved just when it's more than 1e-10 short of the floor" {
  floor = each(0.0, 0.25)
  (shortfall, is_moved) = each((0.9e-10, false), (1.1e-10, true))
  rows = equicorrelated(3, -(1.0 - floor + shortfall) / 2.0)
  (repaired, report) = corrgen.repair(rows, [], floor)
  expect (report.largest_move is not none) == is_moved and (repaired.matrix != rows) == is_moved
  expect report.distance < 2e-10
}

test "held entries that can't be kept are refused" {
  expect corrgen.repair(table_a(), [(1, 0)], each(0.2, 0.999999, 1.0)) fails :cannot_hold
  expect corrgen.repair(equicorrelated(2, 1.2), [(1, 0)]) fails :cannot_hold
  expect corrgen.repair(ring(-0.9, 0.0), ring_pairs) fails :cannot_hold
}

test "a held ring that can be closed settles the pairs across it" {
  (repaired, report) = corrgen.repair(ring(0.5, 0.0), ring_pairs)
  checks.expect_near(repaired.matrix, ring(0.5, 0.9 - (0.05).sqrt()), 1e-6)
  expect report.distance.is_near(1.3527864, 1e-6)
  expect repaired.conditioning().rank == 3
}

test "a table that's held whole comes back if it meets the floor, and is otherwise refused" {
  // Its smallest eigenvalue is 0.1090049.
  rows = three([0.8, -0.3, 0.1])
  held = [(1, 0), (2, 0), (2, 1)]
  (repaired, report) = corrgen.repair(rows, held, 0.1)
  expect repaired.matrix == rows and report.largest_move is none
  expect corrgen.repair(rows, held, 0.11) fails :cannot_hold
}

test "a table of the wrong form is refused first, as a reference is" {
  (held, floor) = ([(7, 7)], -1.0)
  expect corrgen.repair([], held, floor) fails :bad_size(0)
  expect corrgen.repair([[1.0, 0.0], [0.0]], held, floor) fails :not_square(1)
  expect corrgen.repair([[1.0, F64.nan()], [0.0, 1.0]], held, floor) fails :not_finite(0, 1)
  expect corrgen.repair([[1.0, 0.0], [0.0, 1.5]], held, floor) fails :diagonal_not_one(1)
  expect corrgen.repair([[1.0, 1.5], [1.500001, 1.0]], held, floor) fails :not_symmetric(1, 0)
  expect corrgen.repair(equicorrelated(2, 85.0), held, floor) fails :correlation_out_of_range(1, 0)
}

test "a correlation may be from -2 to 2, give or take float error" {
  sign = each(-1.0, 1.0)
  expect corrgen.repair(equicorrelated(2, sign * (2.0 + 0.9e-10))).0.matrix[1][0]
    .is_near(sign, 1e-14)
  expect corrgen.repair(equicorrelated(2, sign * (2.0 + 1.1e-10))) fails :correlation_out_of_range(
    1,
    0,
  )
}

test "a bad floor is refused before a bad pair" {
  floor = each(-0.1, 1.5, F64.nan(), F64.infinity())
  expect corrgen.repair(table_a(), [(1, 1)], floor) fails :bad_floor(_)
}

test "the first bad pair is named as it was given" {
  expect corrgen.repair(table_a(), [(1, 0), (1, 1), (5, 5)], 0.2) fails :bad_pair(1, 1)
  expect corrgen.repair(table_a(), [(0, 3)]) fails :bad_pair(0, 3)
  expect corrgen.repair(table_a(), [(-1, 0)]) fails :bad_pair(-1, 0)
  expect corrgen.repair(equicorrelated(3, 0.0), [(3, 0)]) fails :bad_pair(3, 0)
}

test "float error is removed as from a reference, and isn't a move" {
  rows: Rows = [
    [0.9999999999999998, 1.0000000000000002, 0.30000000000000004],
    [1.0000000000000002, 1.0, 0.3],
    [0.3, 0.3, 1.0],
  ]

  (repaired, report) = corrgen.repair(rows, [(0, 1), (0, 2)])
  expect repaired.matrix == three([1.0, 0.3, 0.3])
  expect report.distance == 0.0 and report.largest_move is none
}

test "an estimate from short data that was rounded is repaired to within its rounding" {
  var rng = random.new(1)
  drawn = corrgen.draw_in_blocks(edit rng, [100], [[0.3]], 59).matrix
  places = each(4, 8)
  rounded = drawn.map(row => row.map(entry => entry.round_to(places)))
  expect Correlation.of(rounded) fails :not_positive_semidefinite(_)

  (repaired, report) = corrgen.repair(rounded)
  expect_valid(repaired, 1e-12)
  expect Correlation.of(repaired.matrix).matrix == repaired.matrix
  expect 0.0 < report.distance <= checks.distance(rounded, drawn)
  (again, second_report) = corrgen.repair(repaired.matrix)
  expect again.matrix == repaired.matrix and second_report.largest_move is none
}

test "a stress between two sectors is held, repaired and drawn around" {
  set_time_limit(120s)
  given: Rows = [[0.5, 0.8, 0.3], [0.8, 0.5, 0.1], [0.3, 0.1, 0.5]]
  rows = symmetric(300, (i, j) => given[i / 100][j / 100])
  (repaired, report) =
    corrgen.repair(rows, List.filled_by(10_000, k => (k / 100, 100 + k % 100)), 0.01)
  levels: Rows = [
    [0.8161322, 0.8, 0.2429972],
    [0.8, 0.7959599, 0.1551541],
    [0.2429972, 0.1551541, 0.5102783],
  ]

  for i, row in repaired.matrix {
    for j, entry in row[..i] {
      expect entry.is_near(
        levels[i / 100][j / 100],
        if i / 100 + j / 100 == 1 { 0.0 } else { 1e-6 },
      )
    }
  }

  expect report.distance.is_near(44.536, 0.001)
  expect repaired.conditioning().smallest_eigenvalue.is_near(0.01, 1e-10)
  var rng = random.new(1)
  expect corrgen.draw_near(edit rng, repaired, 1000).conditioning().rank == 300
}
