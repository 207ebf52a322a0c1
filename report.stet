// What a repair or a rounding changed.

import ./conditioning
import ./numeric/matrix { is_square }

// Its figures are those of the correlations, even for a covariance table.
pub data Report {
  // The root of the sum of squared changes, over the whole table.
  distance: F64,
  smallest_eigenvalue_before: F64,
  // This is none if nothing moved. An exact tie goes to the lowest row, and then column.
  largest_move: Move?,
}

// An entry below the diagonal that changed.
pub data Move { row: Int, column: Int, old_value: F64, new_value: F64 }

pub Report is Shown {
  fn text(self) -> Text {
    moved = if @largest_move is some(move) {
      "entry [{move.row}][{move.column}] moved most, from {move.old_value} to {move.new_value}"
    } else {
      "nothing moved"
    }

    "distance {@distance}, smallest eigenvalue before {@smallest_eigenvalue_before}, {moved}"
  }
}

internal fn compare(before: [List<F64>], after: [List<F64>]) -> Report {
  proved require is_square(before, before.size), is_square(after, before.size)
  claim is_largest_move(result.largest_move, before, after)

  smallest_before = conditioning.smallest_eigenvalue(before)
  changes = matrix.build(before.size, (i, j) => after[i][j] - before[i][j])
  Report {
    distance: matrix.length(changes.map(row => matrix.length(row))),
    smallest_eigenvalue_before: smallest_before,
    largest_move: largest_move(before, after),
  }
}

fn largest_move(before: [List<F64>], after: [List<F64>]) -> Move? {
  proved require is_square(before, before.size), is_square(after, before.size)
  claim is_largest_move(result, before, after)

  var largest: Move? = none, furthest = 0.0
  for i in 0..before.size {
    for j in 0..i {
      invariant is_largest_before(largest, before, after, i, j)
      invariant identical(furthest, length_of(largest))

      change = (after[i][j] - before[i][j]).abs()
      if change > furthest {
        largest = Move { row: i, column: j, old_value: before[i][j], new_value: after[i][j] }
        furthest = change
      }
    }
  }

  largest
}

// Whether this is the entry below the diagonal that changed most, and the first of any that tie.
internal spec fn is_largest_move(largest: Move?, before: [List<F64>], after: [List<F64>]) -> Bool {
  is_largest_before(largest, before, after, before.size, 0)
}

// The same, among the entries that come before this row and column.
spec fn is_largest_before(
  largest: Move?,
  before: [List<F64>],
  after: [List<F64>],
  row: Int,
  column: Int,
) -> Bool {
  is_square(before, before.size)
    and is_square(after, before.size)
    and (every i in 0..before.size {
      every j in 0..i {
        if comes_before(i, j, row, column) {
          not ((after[i][j] - before[i][j]).abs() > length_of(largest))
        }
      }
    })
    and if largest is some(move) {
      0 <= move.column < move.row < before.size
        and comes_before(move.row, move.column, row, column)
        and identical(move.old_value, before[move.row][move.column])
        and identical(move.new_value, after[move.row][move.column])
        and length_of(largest) > 0.0
        and every i in 0..before.size {
          every j in 0..i {
            if comes_before(i, j, move.row, move.column) {
              not ((after[i][j] - before[i][j]).abs() >= length_of(largest))
            }
          }
        }
    } else {
      true
    }
}

spec fn comes_before(i: Int, j: Int, row: Int, column: Int) -> Bool {
  i < row or (i == row and j < column)
}

spec fn length_of(largest: Move?) -> F64 {
  if largest is some(move) { (move.new_value - move.old_value).abs() } else { 0.0 }
}
