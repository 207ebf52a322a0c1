import corrgen
import random
import ./checks { SmallSize, expect_mean, expect_same_distribution, expect_valid }

test "an even draw is valid" (seed: Int, size: SmallSize) {
  var rng = random.new(seed)
  drawn = corrgen.draw_even(edit rng, size)
  expect drawn.size() == size
  expect_valid(drawn)
}

test "a draw is valid however extreme the concentration" {
  concentration = each(5e-324, 1e-300, 1e-3, 0.5, 1e6, 1e40, F64.max_value())
  var rng = random.new(1)
  for size in 1..=10 {
    expect_valid(corrgen.draw_lkj(edit rng, size, concentration))
  }
}

test "a seed repeats its matrices, and each draw is new" {
  var rng = random.new(7), twin = random.new(7)
  first = corrgen.draw_even(edit rng, 4)
  expect first.matrix == corrgen.draw_even(edit twin, 4).matrix
  expect first.matrix != corrgen.draw_even(edit rng, 4).matrix
}

test "a bad size or concentration is refused" {
  var rng = random.new(1)
  expect corrgen.draw_even(edit rng, each(0, -1, 1 << 40, Int.max_value())) fails :bad_size(_)
  concentration = each(0.0, -1.0, F64.nan(), F64.infinity())
  expect corrgen.draw_lkj(edit rng, 3, concentration) fails :bad_concentration(_)
}

fn determinant(a: F64, b: F64, c: F64) -> F64 { 1.0 + 2.0 * a * b * c - a * a - b * b - c * c }

test "even draws match filling a table at random and keeping the valid ones" {
  var rng = random.new(2), kept = List<[F64; 3]>(), drawn = List<[F64; 3]>()
  while kept.size < 8000 {
    (a, b, c) = (2.0 * rng.float() - 1.0, 2.0 * rng.float() - 1.0, 2.0 * rng.float() - 1.0)
    if determinant(a, b, c) <= 0.0 { continue }
    kept.push([a, b, c])
    rows = corrgen.draw_even(edit rng, 3).matrix
    drawn.push([rows[0][1], rows[0][2], rows[1][2]])
  }

  for k in 0..3 {
    expect_same_distribution(kept.map(r => r[k]), drawn.map(r => r[k]))
  }

  expect_same_distribution(
    kept.map(r => determinant(r[0], r[1], r[2])),
    drawn.map(r => determinant(r[0], r[1], r[2])),
  )
}

test "every correlation has the moments of the LKJ distribution" {
  (size, concentration) = each((2, 0.2), (5, 0.5), (6, 1.0), (4, 10.0), (3, 1e18))
  var rng = random.new(3)
  draws = List.filled_by(4000, _ => corrgen.draw_lkj(edit rng, size, concentration).matrix)
  degrees = 2.0 * concentration + F64(size) - 1.0
  for i in 0..size {
    for j in 0..i {
      expect_mean(draws.map(rows => rows[i][j]), 0.0)
      expect_mean(draws.map(rows => rows[i][j].powi(2)), 1.0 / degrees)
      expect_mean(draws.map(rows => rows[i][j].powi(4)), 3.0 / (degrees * (degrees + 2.0)))
    }
  }
}
