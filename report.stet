// What a repair changed.

import ./numeric/matrix

// Its figures are those of the correlations, even for a covariance table.
pub data Report {
  // The root of the sum of squared changes, over the whole table.
  distance: F64,
  smallest_eigenvalue_before: F64,
  // This is none if nothing moved. An exact tie goes to the lowest row, and then column.
  largest_move: Move?,
}

// An entry below the diagonal that changed.
pub data Move { row: Int, column: Int, old_value: F64, new_value: F64 }

pub Report is Shown {
  fn text(self) -> Text {
    moved = if @largest_move is some(move) {
      "entry [{move.row}][{move.column}] moved most, from {move.old_value} to {move.new_value}"
    } else {
      "nothing moved"
    }

    "distance {@distance}, smallest eigenvalue before {@smallest_eigenvalue_before}, {moved}"
  }
}

internal fn compare(before: [List<F64>], after: [List<F64>], smallest_before: F64) -> Report {
  changes = matrix.build(before.size, (i, j) => after[i][j] - before[i][j])
  Report {
    distance: matrix.length(changes.map(row => matrix.length(row))),
    smallest_eigenvalue_before: smallest_before,
    largest_move: largest_move(before, after),
  }
}

fn largest_move(before: [List<F64>], after: [List<F64>]) -> Move? {
  var largest: Move? = none, furthest = 0.0
  for i in 0..before.size {
    for j in 0..i {
      change = (after[i][j] - before[i][j]).abs()
      if change > furthest {
        largest = Move { row: i, column: j, old_value: before[i][j], new_value: after[i][j] }
        furthest = change
      }
    }
  }

  largest
}
