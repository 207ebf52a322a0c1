import ./numeric/matrix

test "an eigenvalue at the noise level is reported as 0, and the next number up is kept" {
  (size, root) = each((4, 2.0), (16, 4.0))
  largest = each(1.0, 1024.0)
  noise = 8.0 * root * largest / F64(1 << 52)
  just_above = noise * (1.0 + F64.epsilon())
  zeros = List.filled(size - 3, 0.0)
  diagonal = [just_above, largest, noise] + zeros
  expect eigenvalues(matrix.build(size, (i, j) => if i == j { diagonal[i] } else { 0.0 }))
    == [largest, just_above, 0.0] + zeros
}
