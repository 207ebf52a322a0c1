import random

test "gamma draws have the right mean and variance" {
  shape = each(0.3, 1.0, 2.5, 400.0, 1e18)
  var rng = random.new(1)
  scores = List.filled_by(100_000, _ => (gamma(edit rng, shape) - shape) / shape.sqrt())
  expect (scores.sum() / 1e5).is_near(0.0, 0.015)
  expect (scores.sum(z => z * z) / 1e5).is_near(1.0, 4.5 * ((2.0 + 6.0 / shape) / 1e5).sqrt())
}
