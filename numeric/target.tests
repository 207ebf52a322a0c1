import ../tests/tables { equicorrelated }

test "a group is impossible just when all of it is held, and it's short of the floor" {
  // The three together have an eigenvalue of 0.2, and each pair one of 0.6.
  table = equicorrelated(3, -0.4)
  whole = Target(table, [(1, 0), (2, 0), (1, 2)], 1.0)
  expect whole.has_impossible_group(0.201) and not whole.has_impossible_group(0.199)
  chain = Target(table, [(1, 0), (2, 1)], 1.0)
  expect chain.has_impossible_group(0.601) and not chain.has_impossible_group(0.599)
  expect Target(table, [], 1.0).has_impossible_group(1.001)
}
