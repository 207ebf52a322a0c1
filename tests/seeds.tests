// Users rely on a seed to repeat its matrices, so these are the answers that each draw must keep.

import corrgen { Correlation, Covariance }
import random
import ./checks { expect_entries_near, expect_near, expect_valid_covariance }
import ./tables { three }

test "an even draw keeps its answer" {
  var rng = random.new(42)
  expect_entries_near(corrgen.draw_even(edit rng, 3), [-0.8597334, 0.3614710, -0.1878421])
}

test "an LKJ draw keeps its answer" {
  var rng = random.new(42)
  expect_entries_near(corrgen.draw_lkj(edit rng, 3, 0.5), [-0.9216783, 0.4010533, -0.2411398])
}

test "a draw near a reference keeps its answer" {
  var rng = random.new(42)
  drawn = corrgen.draw_near(edit rng, Correlation.of(three([0.8, -0.3, 0.1])), 60)
  expect_entries_near(drawn, [0.7215132, -0.0888227, 0.3707039])
}

test "a draw with chosen eigenvalues keeps its answer" {
  var rng = random.new(42)
  drawn = corrgen.draw_with_eigenvalues(edit rng, [2.0, 0.7, 0.3])
  expect_entries_near(drawn, [-0.6610555, -0.5034590, 0.3154912])
}

test "a draw in blocks keeps its answer" {
  var rng = random.new(42)
  drawn = corrgen.draw_in_blocks(edit rng, [2, 1], [[0.7, 0.2], [0.2, 0.5]], 60)
  expect_entries_near(drawn, [0.6154743, 0.2800226, 0.2848796])
}

test "a covariance draw near a reference keeps its answer" {
  var rng = random.new(42)
  drawn = corrgen.draw_covariance_near(edit rng, Covariance.of([[4.0, 3.0], [3.0, 9.0]]), 10)
  expect_valid_covariance(drawn)
  expect_near(drawn.matrix, [[1.1231848, 1.2543397], [1.2543397, 10.6956635]], 1e-6)
}

test "a covariance draw with chosen eigenvalues keeps its answer" {
  var rng = random.new(42)
  drawn = corrgen.draw_covariance_with_eigenvalues(edit rng, [5.0, 1.0])
  expect_valid_covariance(drawn)
  expect_near(drawn.matrix, [[4.8806972, 0.6804249], [0.6804249, 1.1193028]], 1e-6)
}
