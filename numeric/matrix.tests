test "a length is right even if its squares would overflow or underflow" {
  unit = each(1e-300, 1.0, 1e300)
  expect length([-3.0 * unit, 0.0, 4.0 * unit]).is_near(5.0 * unit, 1e-15 * unit)
}

// The claims about factors rest on `dot`, so it's tried at lengths that end anywhere in a vector.
test "a dot product has every term" {
  size = each(0..70)
  counting = List.filled_by(size, k => F64(k + 1))
  expect dot(counting, counting.reversed()) == F64(size * (size + 1) * (size + 2) / 6)
}
