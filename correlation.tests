expect factor_tolerance == 1e-9

// No public call gives a wrong factor, so the check is tried by itself.
test "a factor's product may be off by 1e-9 and no more, in any entry" {
  entries: Rows = [[1.0, 0.6], [0.6, 1.0]]
  (error, is_allowed) = each((0.9e-9, true), (1.1e-9, false), (F64.nan(), false))
  var product = copy entries
  product[each(0, 1)][each(0, 1)] += each(-error, error)
  expect is_reproduced(entries, product) == is_allowed
}
