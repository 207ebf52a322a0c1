import corrgen
import random
import ./checks { expect_eigenvalues, expect_mean, expect_same_distribution, expect_valid }

table Weight | value: F64 {
  zero       | 0.0
  subnormal  | 1e-320
  tiny       | 1e-17
  small      | 1e-6
  one        | 1.0
  almost     | 1.0000000000000002
  two        | 2.0
  large      | 1000.0
}

type Weights = List<Weight> where it.size <= 12

fn expect_chosen_eigenvalues(seed: Int, weights: [Weight]) {
  values = weights.map(weight => weight.value) + [1.0]
  chosen = values.map(value => value * F64(values.size) / values.sum())
  var rng = random.new(seed)
  drawn = corrgen.draw_with_eigenvalues(edit rng, chosen)
  expect_valid(drawn)
  expect_eigenvalues(drawn.matrix, chosen, 1e-12)
  found = drawn.eigenvalues().reversed()
  for k, value in chosen.sorted() { expect found[k].is_near(value, 2e-13) }
}

test "a draw is valid, and has the chosen eigenvalues" (seed: Int, weights: Weights) {
  expect_chosen_eigenvalues(seed, weights)
}

test "eigenvalues may cluster just under 1" {
  expect_chosen_eigenvalues(1, [:almost, :zero, :small, :zero, :two, :two, :one, :two, :almost])
}

// When equal values are added one at a time, each makes the total err in the same direction.
test "hundreds of equal eigenvalues are kept, to a few epsilons for each variable" {
  size = 500
  (count, high, low) = each((499, 500.0 / 499.0, 0.0), (250, 1.1, 0.9), (1, 150.7, 0.7))
  chosen = List.filled_by(size, k => if k < count { high } else { low })
  var rng = random.new(1)
  for k, value in corrgen.draw_with_eigenvalues(edit rng, chosen).eigenvalues() {
    expect value.is_near(chosen[k], 4.0 * F64(size) * F64.epsilon())
  }
}

test "the summary shows the conditioning that was chosen" {
  var rng = random.new(1)
  summary = corrgen.draw_with_eigenvalues(edit rng, [1e-6, 2.0, 1.0 - 1e-6]).conditioning()
  expect summary.rank == 3 and summary.condition_number.is_near(2e6, 0.01)
  expect corrgen.draw_with_eigenvalues(edit rng, [0.0, 3.0, 1.0, -0.0]).conditioning().rank == 2
}

test "one matrix's eigenvalues can be asked of another" {
  var rng = random.new(each(0..10))
  first = corrgen.draw_near(edit rng, corrgen.draw_even(edit rng, 8), 3)
  second = corrgen.draw_with_eigenvalues(edit rng, first.eigenvalues())
  expect second.conditioning().rank == 3
}

test "eigenvalues that are negative or have the wrong total are refused" {
  var rng = random.new(1)
  expect corrgen.draw_with_eigenvalues(edit rng, []) fails :bad_size(0)
  expect corrgen.draw_with_eigenvalues(edit rng, [2.5, -0.5]) fails :negative_eigenvalue(1)
  expect corrgen.draw_with_eigenvalues(edit rng, [-1e-300, 2.0]) fails :negative_eigenvalue(0)
  expect corrgen.draw_with_eigenvalues(edit rng, [2.0, F64.nan()]) fails :eigenvalue_not_finite(1)
  expect corrgen.draw_with_eigenvalues(edit rng, [0.5, 0.5]) fails :wrong_total(_, 2)
  expect corrgen.draw_with_eigenvalues(edit rng, [0.0, 0.0]) fails :wrong_total(_, 2)
  expect corrgen.draw_with_eigenvalues(edit rng, [1.0, 1.000000001]) fails :wrong_total(_, 2)
  expect corrgen.draw_with_eigenvalues(edit rng, [1e308, 1e308]) fails :wrong_total(_, 2)
}

test "a total that's off by float error is spread over all the eigenvalues" {
  var rng = random.new(1)
  drawn = corrgen.draw_with_eigenvalues(edit rng, [3.0 + 2e-10, 0.0, 0.0])
  expect_valid(drawn)
  expect drawn.conditioning().rank == 1

  scale = each(1.0 - 0.9e-10, 1.0 + 0.9e-10)
  exact = [1.7, 1.0, 0.3]
  scaled = corrgen.draw_with_eigenvalues(edit rng, exact.map(value => value * scale))
  expect_eigenvalues(scaled.matrix, exact, 1e-13)
}

test "no pair of variables and no sign is favored" {
  var rng = random.new(6)
  draws = List.filled_by(6000, _ => {
    corrgen.draw_with_eigenvalues(edit rng, [2.6, 1.0, 0.3, 0.1]).matrix
  })

  first_pair = draws[..3000].map(rows => rows[0][1])
  for (i, j) in [(0, 1), (0, 3), (1, 2), (2, 3)] {
    expect_mean(draws.map(rows => rows[i][j]), 0.0)
    expect_same_distribution(first_pair, draws[3000..].map(rows => rows[i][j]))
  }
}

// The rotations pair each variable with its neighbors, which would leave those more correlated.
test "each pair of variables gets an equal share of the correlation" {
  chosen = each<List<F64>>([2.0, 1.0, 0.0], [3.0, 3.0, 0.0, 0.0, 0.0, 0.0])
  var rng = random.new(12)
  draws = List.filled_by(6000, _ => corrgen.draw_with_eigenvalues(edit rng, chosen).matrix)

  // The squares of all the entries add up to the squares of the eigenvalues.
  size = F64(chosen.size)
  share = (chosen.sum(value => value * value) - size) / (size * (size - 1.0))
  for i in 0..chosen.size {
    for j in 0..i { expect_mean(draws.map(rows => rows[i][j].powi(2)), share) }
  }
}
