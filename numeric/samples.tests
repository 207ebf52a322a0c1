// The random matrices and lists of cells that this folder's tests share.

import random { Rng }
import ../tests/tables { pairs_where }
import ./matrix { Rows }
import ./positive_part { Cell }

// The diagonal and the pairs that `is_held` chooses, in order.
pub fn cells_where(size: Size, is_held: fn(Int, Int) -> Bool) -> List<Cell> {
  (List.filled_by(size, i => (i, i)) + pairs_where(size, is_held)).sorted()
}

// Its entries are normal, so no two of its eigenvalues are equal.
pub fn random_symmetric(edit rng: Rng, size: Size) -> Rows {
  entries = matrix.build(size, (_, _) => rng.normal())
  matrix.build(size, (i, j) => entries[i][j] + entries[j][i])
}

// Its entries are -1, 0 and 1, so many of its eigenvalues are equal, or 0.
pub fn random_with_ties(edit rng: Rng, size: Size) -> Rows {
  entries = matrix.build(size, (_, _) => F64(rng.between(-1, 1)))
  matrix.build(size, (i, j) => entries[max(i, j)][min(i, j)])
}
