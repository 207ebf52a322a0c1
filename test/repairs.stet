// Repairs the kinds of table that analysts have, at a realistic size, checks each answer, and
// prints how long it took. The size is 140, or the first argument.

import corrgen { Correlation }
import random
import ../tests/tables { Rows, pairs_where, sector_estimate, symmetric }

fn timed(name: Str, rows: Rows, held: [(Int, Int)], floor: F64) {
  start = Clock.monotonic()
  (repaired, report) = corrgen.repair(rows, held, floor)
  Console.print("{name}: {(Clock.monotonic() - start).ms()} ms, distance {report.distance}")

  // Every one of these tables needs a repair, so an eigenvalue must end up at the floor.
  smallest = Correlation.of(repaired.matrix).conditioning().smallest_eigenvalue
  if not smallest.is_near(floor, 1e-10) { panic("the floor is missed") }
  if held.any(((i, j)) => repaired.matrix[i][j] != rows[i][j]) { panic("a held entry moved") }
}

fn main() {
  size = (Env.args().first()?.to_int()) else 140
  third = size / 3
  var rng = random.new(1)
  estimate = sector_estimate(edit rng, size)

  timed("rounded", symmetric(size, (i, j) => estimate[i][j].round_to(8)), [], 0.0)
  timed("short data, with a floor", estimate, [], 0.05)
  timed("random", symmetric(size, (_, _) => 4.0 * rng.float() - 2.0), [], 0.0)

  between = pairs_where(size, (i, j) => i / third == 1 and j < third)
  stressed =
    symmetric(size, (i, j) => if i / third == 1 and j < third { 0.85 } else { estimate[i][j] })
  timed("two sectors held at 0.85", stressed, between, 0.01)

  scattered = pairs_where(size, (_, _) => rng.chance(0.1))
  timed("a tenth of the pairs held", estimate, scattered, 0.05)

  // The chain leaves the least room for which a repair must succeed, and the rest pulls at it as
  // hard as it can. At the usual size, float error leaves the first answer short of the floor.
  twisted = symmetric(size, (i, j) => {
    if i == j + 1 { 0.999 } else if (i / 35 + j / 35) % 2 == 0 { 2.0 } else { -2.0 }
  })

  timed("a chain with little room", twisted, pairs_where(size, (i, j) => i == j + 1), 0.0)

  start = Clock.monotonic()
  _ = corrgen.repair(stressed, between, 0.9) catch :cannot_hold {
    Console.print("refused: {(Clock.monotonic() - start).ms()} ms")
    return
  }

  panic("an impossible request was repaired")
}
