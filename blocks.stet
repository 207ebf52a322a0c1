// Correlation matrices whose variables come in groups.

import ./correlation { Correlation }
import ./numeric/matrix
import ./problem { Problem }
import ./reference

// The levels are checked before they're spread out, so that a problem's position is in `levels`.
internal fn pattern(sizes: [Int], levels: [List<F64>]) -> Correlation fails Problem {
  if levels.size != sizes.size { fail :wrong_count(levels.size, sizes.size) }
  reference.check_square_and_finite(levels)
  reference.check_pairs(levels)

  var block_of = List<Int>()
  for block, size in sizes { block_of.grow_by(reference.checked_size(size), block) }
  Correlation.of(matrix.build(block_of.size, (i, j) => {
    if i == j { 1.0 } else { levels[block_of[i]][block_of[j]] }
  }))
}

internal fn independent(blocks: [Correlation]) -> Correlation fails Problem {
  size = reference.checked_size(blocks.sum(block => block.size()))
  var entries = matrix.zeros(size), factor = matrix.zeros(size), start = 0
  for block in blocks {
    end = start + block.size()
    for i in 0..block.size() {
      entries[start + i][start..end].copy_from(block.matrix[i])
      factor[start + i][start..end].copy_from(block.factor[i])
    }

    start = end
  }

  correlation.from_entries_and_factor(entries, factor)
}
