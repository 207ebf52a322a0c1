import corrgen { Covariance }
import math
import random { Rng }
import ./checks {
  SmallSize, expect_eigenvalues, expect_mean, expect_same_distribution, expect_valid_covariance,
  simulate_covariances,
}
import ./tables { build }

fn example() -> Covariance {
  Covariance.of([[4.0, 3.0, -0.1], [3.0, 9.0, 0.0], [-0.1, 0.0, 0.01]])
}

test "draws near a reference average to it, and match simulated data" {
  degrees = each(1, 2, 10)
  center = example()
  var rng = random.new(8)
  drawn = List.filled_by(3000, _ => corrgen.draw_covariance_near(edit rng, center, degrees).matrix)
  simulated = List.filled_by(3000, _ => simulate_covariances(edit rng, center.factor, degrees))
  for i in 0..3 {
    for j in 0..=i {
      expect_mean(drawn.map(rows => rows[i][j]), center.matrix[i][j])
      expect_same_distribution(drawn.map(rows => rows[i][j]), simulated.map(rows => rows[i][j]))
    }
  }
}

test "a variable that doesn't vary still doesn't in a draw" (seed: Int, degrees: SmallSize) {
  var rng = random.new(seed)
  center = Covariance.of([[1e-8, 0.0, 0.5], [0.0, 0.0, 0.0], [0.5, 0.0, 1e8]])
  drawn = corrgen.draw_covariance_near(edit rng, center, degrees)
  expect_valid_covariance(drawn)
  expect drawn.matrix[1] == [0.0, 0.0, 0.0]
}

test "a draw has the chosen eigenvalues, at any scale" (seed: Int, size: SmallSize) {
  var rng = random.new(seed)
  scale = [1e-280, 1.0, 1e300][rng.below(3)]
  chosen = List.filled_by(size, _ => scale * F64(rng.below(4)))
  drawn = corrgen.draw_covariance_with_eigenvalues(edit rng, chosen)
  expect_valid_covariance(drawn)
  expect_eigenvalues(drawn.matrix, chosen, 1e-12 * scale)
}

// Gives each eigenvalue a direction of its own, by Gram and Schmidt's method on normal vectors.
fn plain_rotation(edit rng: Rng, eigenvalues: [F64]) -> List<List<F64>> {
  size = eigenvalues.size
  var axes = List<List<F64>>()
  for _ in 0..size {
    var axis = List.filled_by(size, _ => rng.normal())
    for earlier in axes {
      overlap = math.dot(axis, earlier)
      for k in 0..size { axis[k] -= overlap * earlier[k] }
    }

    length = math.dot(axis, axis).sqrt()
    axes.push(axis.map(x => x / length))
  }

  build(size, (i, j) => {
    math.sum_of_pairs(eigenvalues, axes, (value, axis) => value * axis[i] * axis[j])
  })
}

test "draws with chosen eigenvalues match a plain rotation that favors no direction" {
  chosen = each<List<F64>>([5.0, 1.0], [0.0, 0.0, 2.0], [0.1, 9.0, 0.0, 3.0])
  var rng = random.new(9)
  drawn = List.filled_by(3000, _ => {
    corrgen.draw_covariance_with_eigenvalues(edit rng, chosen).matrix
  })

  rotated = List.filled_by(3000, _ => plain_rotation(edit rng, chosen))
  for i in 0..chosen.size {
    for j in 0..=i {
      entries = drawn.map(rows => rows[i][j])
      expect_mean(entries, if i == j { chosen.sum() / F64(chosen.size) } else { 0.0 })
      expect_same_distribution(entries, rotated.map(rows => rows[i][j]))
    }
  }
}

test "eigenvalues that are all 0 give a matrix of zeros" {
  zeros = List.filled(each(1, 2, 5), 0.0)
  var rng = random.new(1)
  drawn = corrgen.draw_covariance_with_eigenvalues(edit rng, zeros)
  expect_valid_covariance(drawn)
  expect drawn.matrix == List.filled(zeros.size, zeros)
}

test "bad requests for a covariance matrix are refused" {
  var rng = random.new(1)
  expect corrgen.draw_covariance_near(edit rng, example(), 0) fails :bad_degrees(0)
  expect corrgen.draw_covariance_with_eigenvalues(edit rng, []) fails :bad_size(0)
  expect corrgen.draw_covariance_with_eigenvalues(edit rng, [5.0, -1.0]) fails :negative_eigenvalue(
    1
  )
}

test "a draw whose variance overflows fails, and returns no infinity" {
  var rng = random.new(1)
  huge = Covariance.from_deviations(corrgen.draw_even(edit rng, 12), List.filled(12, 1.34e154))
  expect corrgen.draw_covariance_near(edit rng, huge, 100) fails :bad_variance(_)
}
