// Keeps a singular block of an estimate from short data, in the way that README.md gives.

import corrgen
import random
import ../tests/tables { build, pairs_where, rounded_except, sector_estimate }

const book_size = 100

fn main() {
  var rng = random.new(1)
  estimate = sector_estimate(edit rng, 300)
  held = pairs_where(book_size, (_, _) => true)
  var rows = rounded_except(estimate, held)

  // The estimate itself keeps these entries, so a refusal mustn't deny that there's an answer.
  _ = corrgen.repair(rows, held) catch problem {
    if not "{problem}".contains("or too little to find an answer") { panic("a refusal is false") }
  }

  book = corrgen.repair(build(book_size, (i, j) => rows[i][j]), floor: 0.002).0
  for (i, j) in held {
    if not book.matrix[i][j].is_near(rows[i][j], 0.001) { panic("the book moved too far") }
    (rows[i][j], rows[j][i]) = (book.matrix[i][j], book.matrix[i][j])
  }

  (repaired, report) = corrgen.repair(rows, held)
  if not report.distance.is_near(0.6056, 0.001) { panic("the distance is wrong") }
  if held.any(((i, j)) => repaired.matrix[i][j] != rows[i][j]) { panic("a held entry moved") }
}
