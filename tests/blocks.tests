import corrgen
import random
import ./checks {
  SmallSize, expect_mean, expect_same_distribution, expect_valid, simulate_covariances,
}
import ./tables { Rows }

const levels: Rows = [[0.7, -0.2], [-0.2, 0.4]]

test "a pattern has each level in its place" {
  pattern = corrgen.block_pattern([2, 3], levels)
  expect_valid(pattern)
  expect pattern.matrix == [
    [1.0, 0.7, -0.2, -0.2, -0.2],
    [0.7, 1.0, -0.2, -0.2, -0.2],
    [-0.2, -0.2, 1.0, 0.4, 0.4],
    [-0.2, -0.2, 0.4, 1.0, 0.4],
    [-0.2, -0.2, 0.4, 0.4, 1.0],
  ]
}

test "a pattern of three blocks may have one of a single variable" {
  three_levels: Rows = [[0.5, 0.1, -0.2], [0.1, -1.0, 0.3], [-0.2, 0.3, 0.6]]
  expect corrgen.block_pattern([2, 1, 2], three_levels).matrix == [
    [1.0, 0.5, 0.1, -0.2, -0.2],
    [0.5, 1.0, 0.1, -0.2, -0.2],
    [0.1, 0.1, 1.0, 0.3, 0.3],
    [-0.2, -0.2, 0.3, 1.0, 0.6],
    [-0.2, -0.2, 0.3, 0.6, 1.0],
  ]
}

test "a draw stays near its levels" (seed: Int, first: SmallSize, second: SmallSize) {
  var rng = random.new(seed)
  drawn = corrgen.draw_in_blocks(edit rng, [first, second], levels, 10_000)
  expect drawn.size() == first + second
  expect_valid(drawn)
  for i, row in drawn.matrix {
    for j in 0..i {
      level = levels[Int(i >= first)][Int(j >= first)]
      expect row[j] != level and row[j].is_near(level, 0.06)
    }
  }
}

test "draws in blocks match the correlations of simulated data" {
  degrees = each(2, 3, 20)
  pattern = corrgen.block_pattern([2, 2], levels)
  var rng = random.new(10)
  drawn = List.filled_by(3000, _ => {
    corrgen.draw_in_blocks(edit rng, [2, 2], levels, degrees).matrix
  })

  simulated = List.filled_by(3000, _ => simulate_covariances(edit rng, pattern.factor, degrees))
  for (i, j) in [(0, 1), (1, 2), (2, 3)] {
    expect_same_distribution(
      drawn.map(rows => rows[i][j]),
      simulated.map(rows => rows[i][j] / (rows[i][i] * rows[j][j]).sqrt()),
    )
  }
}

test "a level r moves by about (1 - r²) / √degrees" {
  degrees = 10_000
  var rng = random.new(11)
  drawn = List.filled_by(3000, _ => {
    corrgen.draw_in_blocks(edit rng, [2, 2], levels, degrees).matrix
  })

  for (i, j, level) in [(0, 1, 0.7), (1, 2, -0.2), (2, 3, 0.4)] {
    spread = (1.0 - level * level) / F64(degrees).sqrt()
    expect_mean(drawn.map(rows => ((rows[i][j] - level) / spread).powi(2)), 1.0)
  }
}

test "a draw in blocks is the same as a draw near their pattern" (seed: Int, degrees: SmallSize) {
  var rng = random.new(seed), twin = random.new(seed)
  expect corrgen.draw_in_blocks(edit rng, [2, 3], levels, degrees).matrix
    == corrgen.draw_near(edit twin, corrgen.block_pattern([2, 3], levels), degrees).matrix
}

test "levels that suit small blocks can be impossible for large ones" {
  strong_between: Rows = [[0.2, 0.5], [0.5, 0.2]]
  expect corrgen.block_pattern([2, 2], strong_between) succeeds
  var rng = random.new(1)
  expect corrgen.draw_in_blocks(
    edit rng,
    [3, 3],
    strong_between,
    50,
  ) fails :not_positive_semidefinite(_)
  expect rng.next() == {
    var fresh = random.new(1)
    fresh.next()
  }
}

test "bad blocks are reported by their place in the levels" {
  expect corrgen.block_pattern([], []) fails :bad_size(0)
  expect corrgen.block_pattern([2, 0], levels) fails :bad_size(0)
  expect corrgen.block_pattern([Int.max_value(), 1], levels) fails :bad_size(_)
  expect corrgen.block_pattern([1 << 24, 1], levels) fails :bad_size(16_777_217)
  expect corrgen.block_pattern([3, 3], [[0.5, 0.1], [0.1]]) fails :not_square(1)
  expect corrgen.block_pattern([3, 3], [[0.5, F64.nan()], [0.1, 0.5]]) fails :not_finite(0, 1)
  expect corrgen.block_pattern([2, 2, 2], levels) fails :wrong_count(2, 3)
  expect corrgen.block_pattern([3, 3], [[0.5, 0.1], [0.2, 0.5]]) fails :not_symmetric(1, 0)

  // The level inside a block of one variable is never used, but it must be in range too.
  too_high: Rows = [[0.5, 0.1], [0.1, 1.5]]
  expect corrgen.block_pattern([3, each(1, 3)], too_high) fails :correlation_out_of_range(1, 1)
}

test "independent blocks keep their entries, with exact zeros between them" (
  seed: Int,
  first: SmallSize,
  second: SmallSize,
) {
  var rng = random.new(seed)
  groups = [corrgen.draw_even(edit rng, first), corrgen.draw_even(edit rng, second)]
  joined = corrgen.block_diagonal(groups)
  expect_valid(joined)
  expect joined.matrix
    == groups[0].matrix.map(row => row + List.filled(second, 0.0))
      + groups[1].matrix.map(row => List.filled(first, 0.0) + row)
}

test "any number of independent blocks keep their factors and their ranks" (
  seed: Int,
  count: SmallSize,
) {
  var rng = random.new(seed)
  groups = List.filled_by(count, _ => {
    center = corrgen.draw_lkj(edit rng, rng.between(1, 4), 5.0)
    corrgen.draw_near(edit rng, center, [1, 50][rng.below(2)])
  })

  joined = corrgen.block_diagonal(groups)
  expect_valid(joined)
  expect joined.conditioning().rank == groups.sum(group => group.conditioning().rank)
  var start = 0
  for group in groups {
    (left, right) =
      (List.filled(start, 0.0), List.filled(joined.size() - start - group.size(), 0.0))
    for i in 0..group.size() {
      expect joined.matrix[start + i] == left + group.matrix[i] + right
      expect joined.factor[start + i] == left + group.factor[i] + right
    }

    start += group.size()
  }
}

expect corrgen.block_diagonal([]) fails :bad_size(0)
