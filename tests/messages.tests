// Rule 14 of NOTES.md: a refusal never says something false about the request.

import corrgen { Correlation, Covariance, Problem }
import random
import ./checks { SmallSize }
import ./tables { equicorrelated, three }

test "an entry that's out of range is told the range of its own call" {
  expect corrgen.repair(equicorrelated(2, each(85.0, 2.5, -2.5))) fails problem
    and problem == :correlation_out_of_range(1, 0)
    and "{problem}".contains("-2 to 2")
  expect corrgen.repair_covariance([[4.0, 15.0], [15.0, 9.0]]) fails problem
    and problem == :correlation_out_of_range(1, 0)
    and "{problem}".contains("-2 to 2")
  expect Correlation.of(equicorrelated(2, 1.5)) fails problem and "{problem}".contains("-1 to 1")
  expect corrgen.block_pattern([2], [[1.5]]) fails problem and "{problem}".contains("-1 to 1")

  (repaired, report) = corrgen.repair(equicorrelated(2, 2.0))
  expect repaired.matrix[1][0].is_near(1.0, 1e-6) and report.distance.is_near(1.4142136, 1e-6)
}

type Call = reference | covariance | pattern | block_draw | repair | covariance_repair

// What a call says of two variables that have this correlation, if it refuses them.
fn refusal(call: Call, entry: F64) -> Problem? {
  rows = equicorrelated(2, entry)
  var rng = random.new(1)
  {
    match call {
      :reference => _ = Correlation.of(rows)
      :covariance => _ = Covariance.of(rows)
      :pattern => _ = corrgen.block_pattern([1, 1], rows)
      :block_draw => _ = corrgen.draw_in_blocks(edit rng, [1, 1], rows, 5)
      :repair => _ = corrgen.repair(rows)
      :covariance_repair => _ = corrgen.repair_covariance(rows)
    }
  } catch problem {
    return problem
  }

  none
}

// The range is found by trying the call, so the message has to follow any change to it.
test "every call's message gives the range that it really accepts" {
  call = each(Call.all)
  entries = List.filled_by(25, k => F64(k - 12) / 4.0)
  accepted = entries.filter(entry => refusal(call, entry) is none)
  range = "{accepted[0]} to {accepted[accepted.size - 1]}"
  for entry in entries {
    if refusal(call, entry) is some(problem) { expect "{problem}".contains(range) }
  }
}

test "a draw with two faults is refused for the first" {
  var rng = random.new(1)
  expect corrgen.draw_lkj(edit rng, 0, -1.0) fails :bad_size(0)
  expect corrgen.draw_in_blocks(edit rng, [3, 3], [[0.2, 0.5], [0.5, 0.2]], 0) fails problem
    and problem is :not_positive_semidefinite(smallest)
    and smallest.is_near(-0.1, 1e-6)

  nan = F64.nan()
  expect corrgen.draw_with_eigenvalues(edit rng, [-1.0, nan]) fails :negative_eigenvalue(0)
  expect corrgen.draw_with_eigenvalues(edit rng, [nan, -1.0]) fails :eigenvalue_not_finite(0)
}

fn allows_for_an_answer(problem: Problem) -> Bool {
  problem is :cannot_hold and "{problem}".contains("or too little to find an answer")
}

test "a held correlation of 1 is repaired, or its refusal allows that there's an answer" {
  (repaired, _) = corrgen.repair(three([1.0, 0.5, 0.3]), [(1, 0)]) catch problem {
    expect allows_for_an_answer(problem)
    return
  }

  expect checks.distance(repaired.matrix, three([1.0, 0.4, 0.4])) < 1e-6
}

// The held entries come from a valid matrix that meets the floor, so there's always an answer.
test "a request that has an answer is never told that it has none" (seed: Int, size: SmallSize) {
  var rng = random.new(seed)
  floor = [0.0, 0.1, 0.9][rng.below(3)]
  (rows, held) = checks.random_request(edit rng, size, floor, [0.0, 1e-9, 1e-5][rng.below(3)])
  _ = corrgen.repair(rows, held, floor) catch problem { expect allows_for_an_answer(problem) }
  _ = corrgen.repair_covariance(rows, held, floor) catch problem {
    expect allows_for_an_answer(problem)
  }
}
