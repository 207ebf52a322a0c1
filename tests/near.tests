import corrgen { Correlation }
import random
import ./checks { SmallSize, expect_same_distribution, expect_valid, simulate_covariances }

fn example() -> Correlation {
  Correlation.of([[1.0, 0.8, -0.3], [0.8, 1.0, 0.1], [-0.3, 0.1, 1.0]])
}

test "a draw is valid, and its degrees limit its rank" (
  seed: Int,
  size: SmallSize,
  degrees: SmallSize,
) {
  var rng = random.new(seed)
  center = corrgen.draw_lkj(edit rng, size, 5.0)
  drawn = corrgen.draw_near(edit rng, center, degrees)
  expect_valid(drawn)
  expect drawn.conditioning().rank == min(size, degrees)
}

test "draws match the correlations of simulated data" {
  degrees = each(2, 3, 12)
  center = example()
  var rng = random.new(4)
  drawn = List.filled_by(4000, _ => corrgen.draw_near(edit rng, center, degrees).matrix)
  simulated = List.filled_by(4000, _ => simulate_covariances(edit rng, center.factor, degrees))
  for (i, j) in [(0, 1), (0, 2), (1, 2)] {
    expect_same_distribution(
      drawn.map(rows => rows[i][j]),
      simulated.map(rows => rows[i][j] / (rows[i][i] * rows[j][j]).sqrt()),
    )
  }
}

test "more degrees of freedom keep a draw closer" {
  degrees = each(10_000, 1_000_000_000, Int.max_value())
  center = example()
  var rng = random.new(5)
  drawn = corrgen.draw_near(edit rng, center, degrees)
  expect drawn.matrix != center.matrix
  for i, row in center.matrix {
    for j, entry in row {
      expect drawn.matrix[i][j].is_near(entry, 5.0 / F64(degrees).sqrt())
    }
  }
}

test "variables that move as one in the reference still do" {
  center = Correlation.of([[1.0, -1.0, 0.5], [-1.0, 1.0, -0.5], [0.5, -0.5, 1.0]])
  var rng = random.new(each(0..20))
  drawn = corrgen.draw_near(edit rng, center, 20)
  expect_valid(drawn)
  expect drawn.matrix[0][1].is_near(-1.0, 1e-14)
  expect drawn.conditioning().rank == 2
}

test "too few degrees of freedom are refused" {
  var rng = random.new(1)
  expect corrgen.draw_near(edit rng, example(), each(0, Int.min_value())) fails :bad_degrees(_)
}
