// Holds pairs of an estimate from short data, rounds the rest to 2 decimals, and expects each
// repair or refusal within a minute. Run it on an idle machine, and watch that it stays under
// 0.5 GB. It takes minutes, so the gate doesn't run it:
//
//     stet build slow/nearly_fitting.stet -o tmp/nearly_fitting && tmp/nearly_fitting

import corrgen
import random { Rng }
import ../tests/tables { pairs_where, sector_estimate }

// `has_room` says that the request is known to be possible with a floor 0.001 higher.
fn is_answered(name: Str, has_room: Bool, is_held: fn(edit Rng, Int, Int) -> Bool) -> Bool {
  var rng = random.new(1)
  estimate = sector_estimate(edit rng, 300)
  held = pairs_where(300, (i, j) => is_held(edit rng, i, j))
  var rows = estimate.map(row => row.map(entry => entry.round_to(2)))
  for (i, j) in held { (rows[i][j], rows[j][i]) = (estimate[i][j], estimate[i][j]) }

  start = Clock.monotonic()
  is_repaired = can_repair(rows, held)
  time = Clock.monotonic() - start
  has_passed = time < 60s and (is_repaired or not has_room)
  verdict = if has_passed { "passed" } else { "FAILED" }
  outcome = if is_repaired { "repaired" } else { "refused" }
  Console.print("{verdict}: holding {name} is {outcome} in {time.ms()} ms")
  has_passed
}

fn can_repair(rows: [List<F64>], held: [(Int, Int)]) -> Bool {
  (repaired, _) = corrgen.repair(rows, held) catch :cannot_hold { return false }
  if held.any(((i, j)) => repaired.matrix[i][j] != rows[i][j]) { panic("a held entry moved") }
  true
}

fn main() -> u8 {
  var results = List<Bool>()

  // The room runs out between 0.46 and 0.5, which is where a search is hardest.
  for thousandths in [
    100, 200, 300, 400, 440, 460, 470, 480, 485, 490, 495, 500, 600, 750, 900, 990,
  ] {
    share = F64(thousandths) / 1000.0
    results.push(
      is_answered("a share of {share}", share <= 0.46, (edit rng, _, _) => rng.chance(share))
    )
  }

  for width in [30, 50, 52, 53, 55, 60, 100] {
    results.push(is_answered("a band of {width}", width == 30, (edit _, i, j) => i - j <= width))
    results.push(is_answered("{width} whole rows", width == 30, (edit _, _, j) => j < width))
  }

  for size in [50, 100] {
    results.push(
      is_answered("blocks of {size}", size == 50, (edit _, i, j) => i / size == j / size)
    )
    results.push(
      is_answered("all but blocks of {size}", false, (edit _, i, j) => i / size != j / size)
    )
  }

  if results.all(has_passed => has_passed) { 0 } else { 1 }
}
