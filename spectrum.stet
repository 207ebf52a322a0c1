// Builds matrices that have chosen eigenvalues.

import math
import random { Rng }
import ./numeric/matrix { Rows }
import ./numeric/reflection { Reflection }
import ./problem { Problem }

internal fn check_eigenvalues(eigenvalues: [F64]) fails Problem {
  claim succeeds == (eigenvalues.size > 0 and eigenvalues.all(x => x >= 0.0 and x.is_finite()))

  if eigenvalues.is_empty() { fail :bad_size(0) }
  for i, value in eigenvalues {
    if not value.is_finite() { fail :eigenvalue_not_finite(i) }
    if value < 0.0 { fail :negative_eigenvalue(i) }
  }
}

// Returns X such that X Xᵀ has these eigenvalues, and eigenvectors that favor no direction.
internal fn random_root(edit rng: Rng, eigenvalues: [F64]) -> Rows {
  roots = eigenvalues.map(value => value.sqrt())
  var rows = random_orthogonal(edit rng, eigenvalues.size)
  for edit row in rows {
    for k, root in roots { row[k] *= root }
  }

  rows
}

// Draws evenly from the orthogonal matrices, by the method of Stewart (1980).
fn random_orthogonal(edit rng: Rng, size: Size) -> Rows {
  var mirrors = List<Reflection>(), signs = List<F64>()
  for k in 0..size {
    (mirror, landing) = reflection.onto_first_axis(List.filled_by(size - k, _ => rng.normal()))
    mirrors.push(mirror)
    signs.push((1.0).copysign(landing))
  }

  var rows = reflection.product(size, mirrors)
  for i, edit row in rows {
    for edit x in row { x *= signs[i] }
  }

  rows
}

// Rotates pairs of rows until each has length 1, which leaves the eigenvalues of X Xᵀ as they were
// (Bendel and Mickey, 1978). The squared lengths must average 1.
internal fn equalize_lengths(edit rows: Rows) {
  var excess = rows.map(row => math.dot(row, row) - 1.0)

  // Each pass finishes a row. Once one kind has run out, the rest are off only by float error.
  for _ in 1..rows.size {
    short = excess.find_where(x => x < 0.0) else return
    long = excess.find_where(x => x > 0.0) else return

    // This is the root of a quadratic that suffers no cancellation (Davies and Higham, 2000).
    overlap = math.dot(rows[short], rows[long])
    root = (overlap * overlap - excess[short] * excess[long]).sqrt()
    tan = -excess[short] / (overlap + root.copysign(overlap))
    cos = 1.0 / tan.hypot(1.0)
    rows.edit_two(short, long, (edit a, edit b) => matrix.rotate(edit a, edit b, cos, tan * cos))
    excess[short] = 0.0
    excess[long] = math.dot(rows[long], rows[long]) - 1.0
  }
}
