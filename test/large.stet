// Draws each kind of matrix at a realistic size, rounds some, checks each, and prints how long it
// took. The size is 500, or the first argument.

import corrgen { Correlation }
import math
import random

fn timed(name: Str, draw: fn() -> Correlation fails corrgen.Problem, rank: Int) -> Correlation {
  start = Clock.monotonic()
  drawn = draw()
  drawn_at = Clock.monotonic()
  summary = drawn.conditioning()
  times = "{(drawn_at - start).ms()} ms, summary {(Clock.monotonic() - drawn_at).ms()} ms"
  error = worst_error(drawn)
  Console.print("{name}: {times}, rank {summary.rank}, factor error {error}")
  if summary.rank != rank or not (error < 1e-11) { panic("the matrix is wrong") }
  drawn
}

// Checks about 20 rows, since exact products are slow.
fn worst_error(drawn: Correlation) -> F64 {
  var worst = 0.0
  for i in 0..drawn.size() by drawn.size().ceil_div(20) {
    for j, entry in drawn.matrix[i] {
      worst = max(worst, (math.exact_dot(drawn.factor[i], drawn.factor[j]) - entry).abs())
    }
  }

  worst
}

fn can_round(given: Correlation, decimals: Int) -> Bool {
  start = Clock.monotonic()
  _ = corrgen.round(given, decimals) catch :cannot_round(_) {
    Console.print("rounding refused: {(Clock.monotonic() - start).ms()} ms")
    return false
  }

  true
}

fn main() {
  size = (Env.args().first()?.to_int()) else 500
  half = size / 2
  var rng = random.new(1)

  even = timed("even", () => corrgen.draw_even(edit rng, size), size)
  _ = timed("reference", () => Correlation.of(even.matrix), size)
  short = timed("near, from short data", () => corrgen.draw_near(edit rng, even, half), half)
  singular = timed("singular reference", () => Correlation.of(short.matrix), half)
  _ = timed("near a singular one", () => corrgen.draw_near(edit rng, singular, 10 * size), half)
  _ = timed("all ones", () => corrgen.block_pattern([size], [[1.0]]), 1)

  levels: List<List<F64>> = [[0.7, 0.2], [0.2, 0.5]]
  sizes = [half, size - half]
  blocks = timed("blocks", () => corrgen.draw_in_blocks(edit rng, sizes, levels, 4 * size), size)

  rounded = timed("rounded", () => corrgen.round(blocks, 4).0, size)
  for i, row in rounded.matrix {
    for j, entry in row {
      if blocks.matrix[i][j].to_fixed(4).to_float() != entry { panic("an entry is misrounded") }
    }
  }

  if can_round(short, 4) { panic("an invalid rounding was accepted") }

  // These fall evenly over ten orders of magnitude.
  weights = List.filled_by(size, k => (1e-10).pow(F64(k) / F64(size - 1)))
  total = weights.sum()
  chosen = weights.map(weight => weight * F64(size) / total)
  drawn = timed("eigenvalues", () => corrgen.draw_with_eigenvalues(edit rng, chosen), size)
  for k, value in drawn.eigenvalues() {
    if not value.is_near(chosen[k], 1e-13 * chosen[0]) { panic("an eigenvalue is wrong") }
  }

  start = Clock.monotonic()
  covariance = corrgen.draw_covariance_with_eigenvalues(edit rng, weights)
  condition = covariance.conditioning().condition_number
  Console.print("covariance and summary: {(Clock.monotonic() - start).ms()} ms")
  if not condition.is_near(1e10, 1e6) { panic("the condition number is wrong") }
}
