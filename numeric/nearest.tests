import random { Rng }
import ../tests/tables { equicorrelated, symmetric, three }

// Higham (2002), "Computing the nearest correlation matrix", section 2.
test "a published example has its published answer" {
  found = find(three([1.0, 0.0, 1.0]), [], 0.0) else panic("nothing is held")
  expect found[1][0].is_near(0.7607, 1e-4) and found[2][1].is_near(0.7607, 1e-4)
  expect found[2][0].is_near(0.1573, 1e-4)
}

test "equal correlations stop where an eigenvalue reaches the floor" {
  size = each(2, 3, 12)
  floor = each(0.0, 0.3, 0.999, 1.0 - 1e-7, 1.0)
  (level, edge) = each((2.0, 1.0 - floor), (-2.0, -(1.0 - floor) / F64(size - 1)))
  found = find(equicorrelated(size, level), [], floor) else panic("nothing is held")
  for i in 0..size {
    for j in 0..i { expect found[i][j].is_near(edge, 1e-12) }
  }
}

// Correlations are the cosines of angles, and no angle exceeds the sum of the other two.
test "two held entries leave the third a known range" {
  (a, b) = (each(0.1, 0.5, 1.0), each(0.05, 0.7))
  (given, edge) = each((-2.0, (a + b).cos()), (2.0, (a - b).cos()))
  found =
    find(three([a.cos(), b.cos(), given]), [(0, 1), (2, 0), (1, 0)], 0.0) else panic("there's room")
  expect found[2][1].is_near(edge, 1e-9)
}

fn Search.is_ruled_out(self) -> Bool { @target.is_ruled_out_by(@amounts(0.0), 0.0) }

test "held entries that leave no room are ruled out in a few steps" {
  table = three([0.9, 0.9, each(-0.9, 0.6, 0.6199)])
  var search = Search(table, [(1, 0), (2, 0), (2, 1)], 1.0)
  for _ in 0..30 {
    if search.is_ruled_out() { break }
    _ = search.step(0.0, careful_share)
  }

  expect search.is_ruled_out()
}

// The amounts are then a multiple of the identity, for which the limit is met exactly.
test "float error doesn't rule out held zeros" {
  table = equicorrelated(each(2..9), 0.0)
  expect find(table, [(1, 0)], each(0.0, 0.1, 0.3, 0.7)) is not none
}

// Holds about half of a singular matrix's pairs, scaled to leave it this much room, and moves the
// others by chance.
fn half_held_request(edit rng: Rng, size: Size, room: F64) -> (Rows, List<(Int, Int)>) {
  rank = rng.between(1, size)
  axes = List.filled_by(size, _ => {
    row = List.filled_by(rank, _ => rng.normal())
    row.map(x => x / matrix.length(row))
  })

  spread = [1e-6, 0.003, 0.1, 2.0][rng.below(4)]
  var held = List<(Int, Int)>()
  table = symmetric(size, (i, j) => {
    entry = (1.0 - room) * math.dot(axes[i], axes[j])
    if not rng.chance(0.5) { return entry + spread * (rng.float() - 0.5) }
    held.push((i, j))
    entry
  })

  (table, held)
}

// Only a large search runs out of patience, so these small ones are given almost none.
test "a costly search finds the same answer, if it has the promised room" (seed: Int) {
  var rng = random.new(seed)
  (table, held) = half_held_request(edit rng, rng.between(2, 10), 0.001)
  var search = Search(table, held, 1.0)
  search.patience = F64(rng.below(20_000))
  expect search.seek_room() is :enough and search.converge()
  expected = find(table, held, 0.0) else panic("there's room")
  for i, row in search.split.whole(search.smoothing) {
    for j, entry in row { expect entry.is_near(expected[i][j], 1e-7) }
  }
}

test "only a costly search gives up on less room than was promised" {
  // A ring of four along an arc has room of 0.0001, though each of its pairs has plenty.
  table = matrix.build(4, (i, j) => 0.9999 * (0.5 * F64(i - j)).cos())
  var search = Search(table, [(1, 0), (2, 1), (3, 2), (3, 0)], 1.0)
  is_patient = each(true, false)
  if not is_patient { search.patience = 0.0 }
  expect (search.seek_room() is :enough) == is_patient
}
