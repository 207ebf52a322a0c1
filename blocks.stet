// Correlation matrices whose variables come in groups.

import ./correlation { Correlation, is_clean_up_to }
import ./numeric/matrix { is_square }
import ./problem { Problem }
import ./reference { has_sound_pairs, is_finite_square }

// The levels are checked before they're spread out, so that a problem's position is in `levels`.
internal fn pattern(sizes: [Int], levels: [List<F64>]) -> Correlation fails Problem {
  claim (succeeds or fails :not_positive_semidefinite(_)) == has_pattern_form(sizes, levels)
  claim if succeeds { has_levels(result.matrix, sizes, levels) }

  if levels.size != sizes.size { fail :wrong_count(levels.size, sizes.size) }
  reference.check_square_and_finite(levels)
  reference.check_pairs(levels)

  block_of = block_of_each(sizes)
  rows = matrix.build(block_of.size, (i, j) => {
    if i == j { 1.0 } else { levels[block_of[i]][block_of[j]] }
  })

  prove is_finite_square(rows)
  prove has_sound_pairs(rows, 1.0)
  Correlation.of(rows)
}

// Lists the block that each variable is in.
fn block_of_each(sizes: [Int]) -> List<Int> fails Problem {
  claim succeeds == are_block_sizes(sizes)
  claim if fails { fails :bad_size(_) }
  claim if succeeds {
    result.size == sizes.sum()
      and (every block in result { 0 <= block < sizes.size })
      and every i in 0..result.size {
        every j in 0..i { result[j] <= result[i] }
      }
  }

  claim if succeeds {
    every block in 0..sizes.size {
      every i in 0..result.size {
        if is_in_block(sizes, block, i) { result[i] == block }
      }
    }
  }

  for size in sizes { _ = reference.checked_size(size) }
  _ = reference.checked_size(sizes.sum())

  var block_of = List<Int>()
  for block, size in sizes {
    invariant block_of.size == sizes[..block].sum()
    invariant every earlier in block_of { 0 <= earlier < block }

    block_of.grow_by(size, block)
  }

  block_of
}

internal fn independent(blocks: [Correlation]) -> Correlation fails Problem {
  claim succeeds == (1 <= variable_count(blocks) <= 1 << 24)
  claim if succeeds { has_groups(result.matrix, blocks) }

  size = reference.checked_size(blocks.sum(block => block.size()))
  var entries = matrix.zeros(size), factor = matrix.zeros(size), start = 0
  for at, block in blocks {
    invariant start == variable_count(blocks[..at])
    invariant is_square(entries, size)
    invariant every k in 0..at {
      has_group(entries, blocks[k].matrix, variable_count(blocks[..k]))
    }

    invariant every k in 0..at { variable_count(blocks[..k]) + blocks[k].matrix.size <= start }
    invariant is_clean_up_to(entries, start)
    invariant every i in 0..start {
      every j in start..size { identical(entries[i][j], 0.0) }
    }

    invariant every i in start..size {
      every j in 0..size { identical(entries[i][j], 0.0) }
    }

    end = start + block.size()
    spec before = entries
    for i in 0..block.size() {
      invariant is_square(entries, size)
      invariant every k in 0..size {
        if k < start or k >= start + i { identical(entries[k], before[k]) }
      }

      invariant every k in start..start + i {
        every j in 0..size {
          identical(
            entries[k][j],
            if start <= j < end { block.matrix[k - start][j - start] } else { 0.0 },
          )
        }
      }

      entries[start + i][start..end].copy_from(block.matrix[i])
      factor[start + i][start..end].copy_from(block.factor[i])
    }

    start = end
  }

  correlation.from_entries_and_factor(entries, factor)
}

// Whether blocks have what a pattern needs, apart from its having no negative eigenvalue.
internal spec fn has_pattern_form(sizes: [Int], levels: [List<F64>]) -> Bool {
  are_block_sizes(sizes)
    and levels.size == sizes.size
    and is_finite_square(levels)
    and has_sound_pairs(levels, 1.0)
}

spec fn are_block_sizes(sizes: [Int]) -> Bool {
  (every size in sizes { size >= 1 }) and 1 <= sizes.sum() <= 1 << 24
}

// Whether each entry below the diagonal is the level of its two blocks, limited to -1 to 1.
internal spec fn has_levels(rows: [List<F64>], sizes: [Int], levels: [List<F64>]) -> Bool {
  is_square(rows, sizes.sum()) and is_square(levels, sizes.size) and every i in 0..rows.size {
    every j in 0..i {
      every a in 0..sizes.size {
        every b in 0..sizes.size {
          if is_in_block(sizes, a, i) and is_in_block(sizes, b, j) {
            rows[i][j] == levels[a][b].clamp(-1.0, 1.0)
          }
        }
      }
    }
  }
}

// Blocks take their variables in order.
spec fn is_in_block(sizes: [Int], block: Int, variable: Int) -> Bool {
  0 <= block < sizes.size and 0 <= variable - sizes[..block].sum() < sizes[block]
}

internal spec fn variable_count(groups: [Correlation]) -> Int {
  groups.sum(group => group.matrix.size)
}

// Whether the rows are those of each group in turn.
internal spec fn has_groups(rows: [List<F64>], groups: [Correlation]) -> Bool {
  rows.size == variable_count(groups) and every k in 0..groups.size {
    has_group(rows, groups[k].matrix, variable_count(groups[..k]))
  }
}

// Whether the rows from `start` on have the group on the diagonal, and zeros on either side of it.
spec fn has_group(rows: [List<F64>], group: [List<F64>], start: Int) -> Bool {
  end = start + group.size
  is_square(rows, rows.size)
    and is_square(group, group.size)
    and 0 <= start
    and end <= rows.size
    and every i in start..end {
      every j in 0..rows.size {
        rows[i][j] == if start <= j < end { group[i - start][j - start] } else { 0.0 }
      }
    }
}
