// The tables and lists of pairs that tests and scripts start from. This isn't a .tests file, since
// a script can't import one.

import corrgen
import random { Rng }

pub type Rows = List<List<F64>>

// Makes any square table from `entry(row, column)`.
pub fn build(size: Size, entry: fn(Int, Int) -> F64) -> Rows {
  List.filled_by(size, i => List.filled_by(size, j => entry(i, j)))
}

// Makes a table with a unit diagonal from its entries below it, which it asks for once each, in
// order.
pub fn symmetric(size: Size, entry: fn(Int, Int) -> F64) -> Rows {
  lower = List.filled_by(size, i => List.filled_by(i, j => entry(i, j)))
  build(size, (i, j) => if i == j { 1.0 } else { lower[max(i, j)][min(i, j)] })
}

// The table in which every pair of variables has the same correlation.
pub fn equicorrelated(size: Size, level: F64) -> Rows { symmetric(size, (_, _) => level) }

// The table of three variables that has these entries at (1, 0), (2, 0) and (2, 1).
pub fn three(entries: [F64]) -> Rows { symmetric(3, (i, j) => entries[i + j - 1]) }

// The covariances of variables that have these correlations and standard deviations.
pub fn in_units(correlations: [List<F64>], deviations: [F64]) -> Rows {
  build(deviations.size, (i, j) => deviations[i] * deviations[j] * correlations[i][j])
}

// The correlations that 60 observations show of variables in three sectors of about equal size.
// With more than 59 variables, they're singular.
pub fn sector_estimate(edit rng: Rng, size: Size) -> Rows {
  third = size / 3
  levels: Rows = [[0.5, 0.3, 0.2], [0.3, 0.5, 0.1], [0.2, 0.1, 0.5]]
  corrgen.draw_in_blocks(edit rng, [third, third, size - 2 * third], levels, 59).matrix
}

// Rounds a table to 2 decimals, except for its held entries.
pub fn rounded_except(table: [List<F64>], held: [(Int, Int)]) -> Rows {
  var rows = table.map(row => row.map(entry => entry.round_to(2)))
  for (i, j) in held { (rows[i][j], rows[j][i]) = (table[i][j], table[i][j]) }
  rows
}

// The pairs below the diagonal that `is_held` chooses. It's asked once for each, in order.
pub fn pairs_where(size: Size, is_held: fn(Int, Int) -> Bool) -> List<(Int, Int)> {
  var held = List<(Int, Int)>()
  for i in 0..size {
    for j in 0..i {
      if is_held(i, j) { held.push((i, j)) }
    }
  }

  held
}
