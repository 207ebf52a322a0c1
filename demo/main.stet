// Stress-tests a portfolio's volatility against each kind of random correlation matrix.

import corrgen { Correlation, Covariance, Problem }
import random

// Two stock funds, and then two bond funds.
const weights = [0.35, 0.25, 0.25, 0.15]
const volatilities = [0.18, 0.22, 0.05, 0.08]
const draw_count = 2000

fn portfolio_volatility(correlations: Correlation) -> F64 {
  covariances = Covariance.from_deviations(correlations, volatilities)
  var variance = 0.0
  for i, row in covariances.matrix {
    for j, entry in row { variance += weights[i] * weights[j] * entry }
  }

  variance.sqrt()
}

fn percent(share: F64) -> Text { "{(100.0 * share).to_fixed(1)}%".pad_start(6) }

fn report(name: Str, draw: fn() -> Correlation fails Problem) {
  var risks = List<F64>(), conditions = List<F64>()
  for _ in 0..draw_count {
    drawn = draw()
    risks.push(portfolio_volatility(drawn))
    conditions.push(drawn.conditioning().condition_number)
  }

  risks.sort_by(risk => risk)
  conditions.sort_by(condition => condition)
  range = "{percent(risks[draw_count / 20])} to{percent(risks[draw_count * 19 / 20])}"
  Console.print("{name.pad_end(20)}{range}{conditions[draw_count / 2].to_fixed(0).pad_start(20)}")
}

fn main() {
  var rng = random.new(2027)
  estimate = Correlation.of([
    [1.0, 0.8, -0.2, 0.1],
    [0.8, 1.0, -0.1, 0.2],
    [-0.2, -0.1, 1.0, 0.6],
    [0.1, 0.2, 0.6, 1.0],
  ])

  Console.print("Volatility at the estimate:{percent(portfolio_volatility(estimate))}\n")
  Console.print("Kind of draw         90% of results   Typical condition")
  report("even", () => corrgen.draw_even(edit rng, 4))
  report("near the estimate", () => corrgen.draw_near(edit rng, estimate, 60))
  report("nearly degenerate", () => corrgen.draw_with_eigenvalues(edit rng, [
    3.5, 0.4, 0.099, 0.001,
  ]))
  report(
    "blocks, in a crisis",
    () => corrgen.draw_in_blocks(edit rng, [2, 2], [[0.95, 0.6], [0.6, 0.8]], 60),
  )

  // Each of these correlations looks plausible, but they can't all be true.
  _ = Correlation.of([[1.0, 0.9, 0.9], [0.9, 1.0, 0.2], [0.9, 0.2, 1.0]]) catch problem {
    Console.print("\nA table filled in by hand is refused: {problem}")
    return
  }
}
