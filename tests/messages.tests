// Rule 14 of NOTES.md: a refusal never says something false about the request.

import corrgen { Correlation }
import ./checks { equicorrelated }

test "an entry that's out of range is told the range of its own call" {
  expect corrgen.repair(equicorrelated(2, each(85.0, 2.5, -2.5))) fails problem
    and problem == :correlation_out_of_range(1, 0)
    and "{problem}".contains("-2 to 2")
  expect corrgen.repair_covariance([[4.0, 15.0], [15.0, 9.0]]) fails problem
    and problem == :correlation_out_of_range(1, 0)
    and "{problem}".contains("-2 to 2")
  expect Correlation.of(equicorrelated(2, 1.5)) fails problem and "{problem}".contains("-1 to 1")
  expect corrgen.block_pattern([2], [[1.5]]) fails problem and "{problem}".contains("-1 to 1")

  (repaired, report) = corrgen.repair(equicorrelated(2, 2.0))
  expect repaired.matrix[1][0].is_near(1.0, 1e-6) and report.distance.is_near(1.4142136, 1e-6)
}
