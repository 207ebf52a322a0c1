import random
import ./samples { cells_where, random_with_ties }

test "a negative eigenvalue is dropped, and a positive one is kept" {
  found = Split([[1.0, 2.0], [2.0, 1.0]]).entries([(0, 0), (1, 0), (1, 1)], 1e-30)
  expect found.all(entry => entry.is_near(1.5, 1e-15))
}

test "a smoothed eigenvalue keeps its digits, however far it is from 0" {
  expect positive(0.0, 0.25) == 0.5
  expect positive(1e9, 1e-16) == 1e9
  expect positive(-1e9, 1e-16).is_near(1e-25, 1e-40)
}

test "the derivative gives the change that a small step makes" (seed: Int) {
  var rng = random.new(seed)
  size = rng.between(1, 6)
  rows = random_with_ties(edit rng, size)
  cells = cells_where(size, (_, _) => rng.chance(0.5))
  amounts = cells.map(_ => rng.normal())
  [before, after] = [-1e-6, 1e-6].map(stride => {
    var moved = copy rows
    add_at(edit moved, cells, amounts.map(amount => stride * amount))
    Split(moved).entries(cells, 0.01)
  }) else panic("there are two strides")

  split = Split(rows)
  for k, change in split.derivative(cells, 0.01).times(amounts) {
    expect change.is_near((after[k] - before[k]) / 2e-6, 1e-7)
  }
}

test "the rough diagonal is never too small by more than half" (seed: Int) {
  var rng = random.new(seed)
  size = rng.between(1, 6)
  split = Split(random_with_ties(edit rng, size))
  cells = cells_where(size, (_, _) => rng.chance(0.5))
  derivative = split.derivative(cells, 0.01)
  for k, rough in derivative.rough_diagonal() {
    exact = derivative.times(List.filled_by(cells.size, at => if at == k { 1.0 } else { 0.0 }))[k]
    expect 0.0 < exact <= 2.0 * rough + 1e-14
    expect cells[k].0 != cells[k].1 or rough.is_near(exact, 1e-14)
  }
}

test "the derivative's matrix has the response of each cell to each amount" (seed: Int) {
  var rng = random.new(seed)
  size = rng.between(1, 6)
  split = Split(random_with_ties(edit rng, size))
  cells = cells_where(size, (_, _) => rng.chance(0.5))
  derivative = split.derivative(cells, 0.01)
  for k, row in derivative.lower_triangle() {
    responses = derivative.times(List.filled_by(cells.size, at => if at == k { 1.0 } else { 0.0 }))
    expect row.size == k + 1
    for at, entry in row { expect entry.is_near(responses[at], 1e-14) }
  }
}
