import math { pi }
import random
import ./samples { random_with_ties }

expect values([[3.0]]) == [3.0]
expect values(matrix.zeros(3)) == [0.0, 0.0, 0.0]

test "the matrix of min(i, j) has its known eigenvalues" {
  size = each(2, 3, 10, 60)
  found = values(matrix.build(size, (i, j) => F64(min(i, j) + 1)))
  for k, value in found {
    expected = 0.25 / (F64(2 * k + 1) * pi / F64(4 * size + 2)).sin().powi(2)
    expect value.is_near(expected, noise_level(size, found[0]))
  }
}

test "a matrix of ones has one eigenvalue, and the rest are noise" {
  size = each(2, 3, 7, 50, 150)
  found = values(matrix.build(size, (_, _) => 1.0))
  noise = noise_level(size, F64(size))
  expect found[0].is_near(F64(size), noise)
  expect found[1..].all(value => value.abs() <= noise)
}

// Equal entries all err in the same direction, so blocks are the hardest case. A reference is
// judged to 1e-10, which for 4,000 variables is only about 100 epsilons of its largest eigenvalue.
test "large blocks have their known eigenvalues, to a few epsilons of the largest" {
  var rng = random.new(each(0..16))
  size = rng.between(700, 900)
  first = [1, 2, 10, size / 2, size - 10, size - 2, size - 1][rng.below(7)]
  second = size - first
  inside = List.filled_by(2, _ => if rng.chance(0.5) { 1.0 } else { 0.6 + 0.4 * rng.float() })
  between = 0.6 * rng.float()
  found = values(matrix.build(size, (i, j) => {
    if i == j { return 1.0 }
    if max(i, j) < first { inside[0] } else if min(i, j) >= first { inside[1] } else { between }
  }))

  // Two eigenvalues belong to the blocks' totals, and the rest to differences inside a block.
  (a, b) = (1.0 + F64(first - 1) * inside[0], 1.0 + F64(second - 1) * inside[1])
  spread = ((a - b) / 2.0).hypot(between * F64(first * second).sqrt())
  expected = List.filled(first - 1, 1.0 - inside[0])
    + List.filled(second - 1, 1.0 - inside[1])
    + [(a + b) / 2.0 - spread, (a + b) / 2.0 + spread]
  for k, value in expected.sorted().reversed() {
    expect found[k].is_near(value, 16.0 * F64.epsilon() * found[0])
  }
}

test "the eigenvectors are orthonormal, and each has its eigenvalue" (seed: Int) {
  var rng = random.new(seed)
  size = rng.between(1, 9)

  // Small integers also give zeros in the band.
  rows = random_with_ties(edit rng, size)
  (found, vectors) = decompose(rows)
  for k, vector in vectors {
    for i in 0..size {
      expect math.exact_dot(vector, vectors[i]).is_near(if i == k { 1.0 } else { 0.0 }, 1e-13)
      expect math.exact_dot(rows[i], vector).is_near(found[k] * vector[i], 1e-13)
    }
  }
}
