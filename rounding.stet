// Rounds a correlation matrix to a number of decimals.

import ./correlation { Correlation }
import ./numeric/decimal
import ./numeric/matrix { is_square }
import ./problem { Problem }
import ./reference
import ./report { Report }

internal fn to_decimals(given: Correlation, decimals: Int) -> (Correlation, Report) fails Problem {
  claim (fails :bad_decimals(_)) == not (1 <= decimals <= 15)
  claim if fails :bad_decimals(number) { number == decimals }
  claim if 1 <= decimals <= 15 {
    succeeds or (fails :cannot_round(smallest) and smallest < -1e-10)
  }

  claim if succeeds { is_rounded(result.0.matrix, given.matrix, decimals) }
  claim if succeeds {
    report.is_largest_move(result.1.largest_move, given.matrix, result.0.matrix)
  }

  if not (1 <= decimals <= decimal.max_decimals) { fail :bad_decimals(decimals) }
  rows = matrix.build(given.size(), (i, j) => decimal.nearest(given.matrix[i][j], decimals))
  prove is_rounded(rows, given.matrix, decimals)
  prove every i in 0..rows.size {
    every j in 0..rows.size {
      -1.0 <= rows[i][j] <= 1.0 and identical(rows[i][j], rows[j][i])
    }
  }

  prove reference.has_sound_pairs(rows, 1.0)

  // Rounding can take a small eigenvalue below 0, and then no factor reproduces the entries.
  rounded = Correlation.of(rows) catch :not_positive_semidefinite(smallest) {
    fail :cannot_round(smallest)
  }

  prove every i in 0..rows.size {
    every j in 0..rows.size {
      decimal.is_rounding(rounded.matrix[i][j], given.matrix[i][j], decimals)
    }
  } by {
    decimal.equal_roundings(rows[i][j], rounded.matrix[i][j], given.matrix[i][j], decimals)
  }

  (rounded, report.compare(given.matrix, rounded.matrix))
}

// Whether each entry is the rounding of the one that was given.
internal spec fn is_rounded(rounded: [List<F64>], given: [List<F64>], decimals: Int) -> Bool {
  is_square(given, given.size) and is_square(rounded, given.size) and every i in 0..given.size {
    every j in 0..given.size { decimal.is_rounding(rounded[i][j], given[i][j], decimals) }
  }
}

// A matrix that was rounded once keeps its entries if it's rounded again, and no move is reported.
pub proof fn second_rounding_moves_nothing(
  given: [List<F64>],
  once: [List<F64>],
  twice: [List<F64>],
  decimals: Int,
  second_report: Report,
) {
  require is_rounded(once, given, decimals), is_rounded(twice, once, decimals)
  require report.is_largest_move(second_report.largest_move, once, twice)
  claim every i in 0..given.size {
    every j in 0..given.size { twice[i][j] == once[i][j] }
  }

  claim second_report.largest_move is none
}
