// Holds pairs of an estimate from short data, rounds the rest to 2 decimals, and expects each
// repair or refusal within a minute. Run it on an idle machine, and watch that it stays under
// 0.5 GB. It takes minutes, so the gate doesn't run it:
//
//     stet build slow/nearly_fitting.stet -o tmp/nearly_fitting && tmp/nearly_fitting

import corrgen { Report }
import random { Rng }
import ../tests/tables { Rows, pairs_where, rounded_except, sector_estimate, symmetric }
import ./verdicts { Verdicts }

// `has_room` says that the request is known to be possible with a floor 0.001 higher.
fn try_holding(
  edit checks: Verdicts,
  name: Str,
  has_room: Bool,
  is_held: fn(edit Rng, Int, Int) -> Bool,
) {
  var rng = random.new(1)
  estimate = sector_estimate(edit rng, 300)
  held = pairs_where(300, (i, j) => is_held(edit rng, i, j))
  rows = rounded_except(estimate, held)

  start = Clock.monotonic()
  is_repaired = try_repair(rows, held) is not none
  time = Clock.monotonic() - start
  outcome = if is_repaired { "repaired" } else { "refused" }
  checks.record(
    "holding {name} is {outcome} in {time.ms()} ms",
    time < 60s and (is_repaired or not has_room),
  )
}

// The held rows are singular, so scaling them by 0.999 leaves just the promised room.
fn is_promised_room_enough() -> Bool {
  var rng = random.new(1)
  estimate = sector_estimate(edit rng, 300)
  scaled = symmetric(300, (i, j) => if j < 100 { 0.999 * estimate[i][j] } else { estimate[i][j] })
  held = pairs_where(300, (_, j) => j < 100)
  report = try_repair(rounded_except(scaled, held), held) else return false
  report.distance.is_near(0.5302556, 1e-6)
}

// Returns none if it's refused.
fn try_repair(rows: Rows, held: [(Int, Int)]) -> Report? {
  (repaired, report) = corrgen.repair(rows, held) catch :cannot_hold { return none }
  if held.any(((i, j)) => repaired.matrix[i][j] != rows[i][j]) { panic("a held entry moved") }
  report
}

fn main() -> u8 {
  var checks = Verdicts()

  // The room runs out between 0.46 and 0.5, which is where a search is hardest.
  for thousandths in [
    100, 200, 300, 400, 440, 460, 470, 480, 485, 490, 495, 500, 600, 750, 900, 990,
  ] {
    share = F64(thousandths) / 1000.0
    try_holding(
      edit checks,
      "a share of {share}",
      share <= 0.46,
      (edit rng, _, _) => rng.chance(share),
    )
  }

  for width in [30, 50, 52, 53, 55, 60, 100] {
    try_holding(edit checks, "a band of {width}", width == 30, (edit _, i, j) => i - j <= width)
    try_holding(edit checks, "{width} whole rows", width == 30, (edit _, _, j) => j < width)
  }

  for size in [50, 100] {
    try_holding(edit checks, "blocks of {size}", size == 50, (edit _, i, j) => i / size == j / size)
    try_holding(
      edit checks,
      "all but blocks of {size}",
      false,
      (edit _, i, j) => i / size != j / size,
    )
  }

  checks.record(
    "100 whole rows with just the promised room are repaired",
    is_promised_room_enough(),
  )
  checks.exit_code()
}
