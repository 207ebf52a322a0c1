// Tries singular references with thousands of variables, where float error comes closest to the
// tolerance of 1e-10. It takes minutes, so the gate doesn't run it:
//
//     stet build slow/thousands.stet -o tmp/thousands && tmp/thousands

import corrgen
import random
import ./verdicts { Verdicts }

// The first two blocks have eigenvalues of 0, and the third has one of -excess.
fn is_accepted(excess: F64) -> Bool {
  levels: List<List<F64>> = [[1.0, 0.33, 0.0], [0.33, 1.0, 0.0], [0.0, 0.0, -0.5 * (1.0 + excess)]]
  _ = corrgen.block_pattern([3848, 2, 3], levels) catch :not_positive_semidefinite(_) {
    return false
  }

  true
}

// The variables of each block move as one, so no draw may have a third direction.
fn do_draws_keep_rank() -> Bool {
  center = corrgen.block_pattern([3840, 10], [[1.0, 0.35], [0.35, 1.0]])
  var rng = random.new(1)
  for _ in 0..6 {
    if corrgen.draw_near(edit rng, center, 4).conditioning().rank != 2 { return false }
  }

  true
}

fn main() -> u8 {
  var checks = Verdicts()
  checks.record("an eigenvalue of -1.5e-10 is refused", not is_accepted(1.5e-10))
  checks.record("an eigenvalue of -0.5e-10 is accepted", is_accepted(0.5e-10))
  checks.record("draws near a reference of rank 2 have rank 2", do_draws_keep_rank())
  checks.exit_code()
}
