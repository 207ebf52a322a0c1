fn table_with(cells: [(Int, Int)], level: F64) -> List<List<F64>> {
  matrix.build(4, (i, j) => if cells.has((max(i, j), min(i, j))) { level } else { 0.0 })
}

test "an exact tie goes to the lowest row, and then the lowest column" {
  (first, second) = each(((2, 1), (3, 0)), ((3, 0), (3, 2)))
  sign = each(-1.0, 1.0)
  found = largest_move(table_with([first], sign), table_with([second], 1.0))
  expect found == Move { row: first.0, column: first.1, old_value: sign, new_value: 0.0 }
}

test "a report says what moved, or that nothing did" {
  before = table_with([(2, 0), (3, 1)], 0.75)
  changed = compare(before, table_with([(2, 0), (3, 1)], 0.25))
  expect changed.smallest_eigenvalue_before.is_near(-0.75, 1e-15)
  expect "{Report { ..changed, smallest_eigenvalue_before: -0.25 }}"
    == "distance 1, smallest eigenvalue before -0.25, entry [2][0] moved most, from 0.75 to 0.25"
  expect "{Report { ..compare(before, before), smallest_eigenvalue_before: 0.5 }}"
    == "distance 0, smallest eigenvalue before 0.5, nothing moved"
}
