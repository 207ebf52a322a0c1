import random
import ./samples { cells_where, random_symmetric }

test "a factor undoes its matrix, across several passes" {
  size = each(1, 5, 32, 33, 70)
  rows = matrix.build(size, (i, j) => F64(min(i, j) + 1))
  var rng = random.new(size)
  x = List.filled_by(size, _ => rng.normal())
  b = List.filled_by(size, i => math.dot(rows[i], x) + 0.5 * x[i])
  factor = factorize(List.filled_by(size, i => copy rows[i][..i + 1]), 0.5)
  for k, found in undo(factor, b) { expect found.is_near(x[k], 1e-9) }
}

test "a matrix that float error has made indefinite still gets a factor" {
  factor = factorize([[1.0], [1.0 + 1e-12, 1.0], [0.5, 0.5, 1.0]], 0.0)
  for i, row in factor { expect 0.5 < row[i] < 2.0 }
}

test "a solve stops near its limit on work, and doesn't factor beyond it" {
  var rng = random.new(1)
  split = positive_part.Split(random_symmetric(edit rng, 20))
  cells = cells_where(20, (_, _) => rng.chance(0.8))
  var solver = StepSolver(20, cells)
  (max_work, is_factored) = each((1e6, false), (F64.infinity(), true))
  _ = solver.solve(split.derivative(cells, 1e-9), 0.0, cells.map(_ => rng.normal()), 1e-9, max_work)
  expect solver.factor.is_empty() != is_factored
  expect 5e5 < solver.work <= max_work
}
