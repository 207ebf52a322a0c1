// Repairs large tables of closely correlated variables with nothing held, and with floors that are
// smaller than the float error of their largest eigenvalue. It takes minutes, so the gate doesn't
// run it:
//
//     stet build slow/unheld.stet -o tmp/unheld && tmp/unheld

import corrgen { Correlation }
import random
import ../tests/tables { Rows, equicorrelated, in_units }
import ./verdicts { Verdicts }

fn is_overshoot_repaired(size: Size, floor: F64, distance: F64) -> Bool {
  (repaired, report) = corrgen.repair(equicorrelated(size, 1.01), floor: floor) catch _ {
    return false
  }

  _ = Correlation.of(repaired.matrix) catch _ { return false }
  repaired.matrix.all(row => row.all(entry => entry.is_near(1.0, 1e-6)))
    and report.distance.is_near(distance, 0.002)
    and report.smallest_eigenvalue_before.is_near(-0.01, 1e-6)
}

fn are_covariances_repaired() -> Bool {
  rows = in_units(equicorrelated(1100, 1.01), List.filled(1100, 2.0))
  (repaired, _) = corrgen.repair_covariance(rows, floor: 6e-11) catch _ { return false }
  every i in 0..1100 { repaired.matrix[i][i] == 4.0 }
}

fn is_estimate_repaired() -> Bool {
  var rng = random.new(1)
  estimate = corrgen.draw_in_blocks(edit rng, [2000], [[0.9]], 250).matrix
  rows = estimate.map(row => row.map(entry => entry.round_to(4)))
  (_, report) = corrgen.repair(rows, floor: 1e-10) catch _ { return false }
  report.distance.is_near(0.04583, 0.00001)
}

// The first three variables have this eigenvalue. Beside the other block's, a summary would give
// any within 1.5e-10 of 0 as 0.
fn is_moved_only_if_short(smallest: F64, floor: F64) -> Bool {
  levels: Rows = [[(smallest - 1.0) / 2.0, 0.0], [0.0, 0.99]]
  (repaired, report) = corrgen.repair(
    corrgen.block_pattern([3, 1997], levels).matrix,
    floor: floor,
  ) catch _ {
    return false
  }

  after = repaired.matrix[..3].sum(row => row[..3].sum()) / 3.0
  (report.largest_move is none) == (smallest >= floor - 1e-10) and after >= floor - 1e-10
}

fn main() -> u8 {
  var checks = Verdicts()
  checks.record("1,100 variables at 1.01 are repaired", is_overshoot_repaired(1100, 6e-11, 10.995))
  checks.record("1,500 variables at 1.01 are repaired", is_overshoot_repaired(1500, 1e-10, 14.995))
  checks.record("1,100 covariances are repaired", are_covariances_repaired())
  checks.record("a rounded estimate of 2,000 variables is repaired", is_estimate_repaired())
  checks.record(
    "a table that meets a tiny floor is unchanged",
    is_moved_only_if_short(1.2e-10, 1.2e-10),
  )
  checks.record(
    "a table that misses a tiny floor is moved",
    is_moved_only_if_short(-0.5e-10, 0.9e-10),
  )
  checks.exit_code()
}
