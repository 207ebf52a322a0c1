const rows: List<List<F64>> = [[4.0, 1.0, 0.0], [1.0, 3.0, -1.0], [0.0, -1.0, 2.0]]

fn times_rows(x: [F64]) -> List<F64> { rows.map(row => math.dot(row, x)) }

test "three unknowns take three steps" {
  b = times_rows([1.0, -2.0, 3.0])
  solution = solve(b, 1e-12, 3, times_rows, residual => copy residual)
  expect solution.is_close
  for k, value in [1.0, -2.0, 3.0] { expect solution.x[k].is_near(value, 1e-12) }
  expect not solve(b, 1e-12, 2, times_rows, residual => copy residual).is_close
}

test "an exact rough solution leaves one step" {
  solution = solve([2.0, 3.0], 1e-12, 1, x => [1e8 * x[0], x[1]], r => [r[0] / 1e8, r[1]])
  expect solution.is_close and solution.x[0].is_near(2e-8, 1e-20)
}

test "a system with no solution stops at finite numbers" {
  solution = solve([0.0, 1.0], 1e-12, 10, x => [x[0], 0.0], residual => copy residual)
  expect solution == Solution { x: [0.0, 0.0], is_close: false }
}
