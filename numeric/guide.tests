import math
import random
import ./positive_part { Split }
import ./samples { cells_where, random_symmetric }

test "sectors are the variables that are held alike" {
  // Variables 0 and 2 are held to each other and to 1 and 4, and 3 isn't held.
  held: List<Cell> = [(2, 0), (1, 0), (2, 1), (4, 0), (4, 2)]
  layout = Layout(5, cells_where(5, (i, j) => held.has((i, j))))
  expect layout.sectors == [[0, 2], [1, 4]]
  expect layout.blocks.map(block => (block.rows, block.columns)) == [(0, 0), (1, 0)]
  expect Layout(5, cells_where(5, (_, _) => false)).sectors.is_empty()
}

// Conjugate gradients rely on this.
test "a guide is symmetric and positive definite, whatever is held" (seed: Int) {
  var rng = random.new(seed)
  size = rng.between(1, 7)
  cells = cells_where(size, (_, _) => rng.chance(0.5))
  split = Split(random_symmetric(edit rng, size))
  layout = Layout(size, cells)
  rough = layout.guide(split.derivative(cells, 0.1), 1e-3)
  (x, y) = (cells.map(_ => rng.normal()), cells.map(_ => rng.normal()))
  expect math.dot(x, rough.apply(y)).is_near(math.dot(y, rough.apply(x)), 1e-9)
  expect math.dot(x, rough.apply(x)) > 0.0
}

test "a guide is exact when everything is held" {
  var rng = random.new(each(0..5))
  cells = cells_where(4, (_, _) => true)
  split = Split(random_symmetric(edit rng, 4))
  derivative = split.derivative(cells, 0.1)
  layout = Layout(4, cells)
  amounts = cells.map(_ => rng.normal())
  for k, found in layout.guide(derivative, 0.0).apply(derivative.times(amounts)) {
    expect found.is_near(amounts[k], 1e-9)
  }
}
