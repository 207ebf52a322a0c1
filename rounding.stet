// Rounds a correlation matrix to a number of decimals.

import ./conditioning
import ./correlation { Correlation }
import ./numeric/decimal
import ./numeric/matrix
import ./problem { Problem }
import ./report { Report }

internal fn to_decimals(given: Correlation, decimals: Int) -> (Correlation, Report) fails Problem {
  if not (1 <= decimals <= decimal.max_decimals) { fail :bad_decimals(decimals) }
  rows = matrix.build(given.size(), (i, j) => decimal.nearest(given.matrix[i][j], decimals))

  // Rounding can take a small eigenvalue below 0, and then no factor reproduces the entries.
  rounded = Correlation.of(rows) catch :not_positive_semidefinite(smallest) {
    fail :cannot_round(smallest)
  }

  smallest_before = conditioning.smallest_eigenvalue(given.matrix)
  summary = report.compare(given.matrix, rounded.matrix, smallest_before)
  (rounded, summary)
}
