test "a random orthogonal matrix favors no entry or sign" {
  var rng = random.new(1)
  draws = List.filled_by(10_000, _ => random_orthogonal(edit rng, 3))

  // In three dimensions, each entry is uniform from -1 to 1.
  for i in 0..3 {
    for j in 0..3 {
      for bound in [-0.8, -0.3, 0.0, 0.5] {
        share = F64(draws.count(rows => rows[i][j] < bound)) / 1e4
        expect share.is_near((bound + 1.0) / 2.0, 0.02)
      }
    }
  }
}
