import math { pi }
import random

expect values([[3.0]]) == [3.0]
expect values(matrix.zeros(3)) == [0.0, 0.0, 0.0]

test "the matrix of min(i, j) has its known eigenvalues" {
  size = each(2, 3, 10, 60)
  found = values(matrix.build(size, (i, j) => F64(min(i, j) + 1)))
  for k, value in found {
    expected = 0.25 / (F64(2 * k + 1) * pi / F64(4 * size + 2)).sin().powi(2)
    expect value.is_near(expected, noise_floor(size, found[0]))
  }
}

test "a matrix of ones has one eigenvalue, and the rest are noise" {
  size = each(2, 3, 7, 50, 150)
  found = values(matrix.build(size, (_, _) => 1.0))
  noise = noise_floor(size, F64(size))
  expect found[0].is_near(F64(size), noise)
  expect found[1..].all(value => value.abs() <= noise)
}

test "the eigenvectors are orthonormal, and each has its eigenvalue" (seed: Int) {
  var rng = random.new(seed)
  size = rng.between(1, 9)

  // Small integers give many repeated eigenvalues, and zeros in the band.
  entries = matrix.build(size, (_, _) => F64(rng.between(-1, 1)))
  rows = matrix.build(size, (i, j) => entries[min(i, j)][max(i, j)])
  (found, vectors) = decompose(rows)
  for k, vector in vectors {
    for i in 0..size {
      expect math.exact_dot(vector, vectors[i]).is_near(if i == k { 1.0 } else { 0.0 }, 1e-13)
      expect math.exact_dot(rows[i], vector).is_near(found[k] * vector[i], 1e-13)
    }
  }
}
