// No public call gives entries that disagree, so the check is tried by itself.
test "an entry may be off by 2e-10 of its two deviations and no more, in any units" {
  correlations: Rows = [[1.0, -0.6], [-0.6, 1.0]]
  deviations = each([2.0, 5.0], [2e-154, 3e-154], [1e-150, 1e150])
  var rows = matrix.build(2, (i, j) => deviations[i] * deviations[j] * correlations[i][j])
  (row, column) = each((0, 0), (1, 0), (1, 1))
  (error, is_allowed) = each((1.9e-10, true), (2.1e-10, false), (F64.nan(), false))
  rows[row][column] += each(-error, error) * deviations[row] * deviations[column]
  expect entries_agree(rows, correlations, deviations) == is_allowed
}

test "a variable that doesn't vary is allowed no error" {
  correlations: Rows = [[1.0, 0.5], [0.5, 1.0]]
  expect entries_agree([[0.0, 0.0], [0.0, 9.0]], correlations, [0.0, 3.0])
  expect not entries_agree([[0.0, 5e-324], [5e-324, 9.0]], correlations, [0.0, 3.0])
}
