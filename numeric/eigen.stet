// The eigenvalues of a symmetric matrix, by reduction to tridiagonal form and implicit QR steps
// (Golub and Van Loan, Matrix Computations, section 8.3).
//
// Callers scale a matrix so that its largest entry is far from overflow and underflow.

import math
import ./matrix { Rows }
import ./reflection { Reflection }

// Equal terms all give a running total an error in the same direction. Without subtotals, a matrix
// of 3,000 variables in blocks would have eigenvalues that are off by more than a reference's
// tolerance.
const rows_per_subtotal = 32

// `coupling[k]` is the entry between `diagonal[k]` and `diagonal[k + 1]`.
type Tridiagonal { diagonal: List<F64>, coupling: List<F64> }

// Returns the eigenvalues, largest first.
pub fn values(take symmetric: Rows) -> List<F64> {
  var band = tridiagonalize(symmetric).0
  band.diagonalize((_, _, _) => {})
  band.diagonal.sorted_by(value => -value)
}

// Returns the eigenvalues in no particular order, and a row for each that holds its eigenvector.
pub fn decompose(take symmetric: Rows) -> (List<F64>, Rows) {
  (reduced, mirrors) = tridiagonalize(symmetric)
  var band = reduced, vectors = reflection.product(band.diagonal.size, mirrors)
  band.diagonalize((k, cos, sin) => matrix.rotate(edit vectors[k], edit vectors[k + 1], cos, sin))
  (band.diagonal, vectors)
}

// How far float error may have moved a computed eigenvalue, so that one below this may really be 0.
pub fn noise_level(size: Int, largest: F64) -> F64 {
  8.0 * F64(size).sqrt() * F64.epsilon() * largest
}

fn tridiagonalize(take rows: Rows) -> (Tridiagonal, List<Reflection>) {
  var coupling = List<F64>(), mirrors = List<Reflection>()
  for k in 1..rows.size {
    (mirror, landing) = reflection.onto_first_axis(rows[k - 1][k..])
    coupling.push(landing)
    reflect_both_sides(edit rows[k..], mirror)
    mirrors.push(mirror)
  }

  (Tridiagonal { diagonal: List.filled_by(rows.size, k => rows[k][k]), coupling }, mirrors)
}

// Replaces the square block A at the right of these rows with H A H, where H is the reflection.
// Only its upper triangle is read or kept up to date.
simd fn reflect_both_sides(edit rows: [List<F64>], mirror: Reflection) {
  normal = mirror.normal
  var image = upper_times(rows, normal)
  for edit x in image { x *= mirror.weight }
  overlap = math.dot(image, normal)
  matrix.add_scaled(edit image, -0.5 * mirror.weight * overlap, normal)
  for i in 0..rows.size {
    start = rows[i].size - normal.size + i
    matrix.add_scaled(edit rows[i][start..], -normal[i], image[i..])
    matrix.add_scaled(edit rows[i][start..], -image[i], normal[i..])
  }
}

// Multiplies a vector by the symmetric block at the right of these rows, from its upper triangle.
simd fn upper_times(rows: [List<F64>], vector: [F64]) -> List<F64> {
  var total = List.filled(vector.size, 0.0), subtotal = List.filled(vector.size, 0.0)
  for first in 0..rows.size by rows_per_subtotal {
    for i in first..min(first + rows_per_subtotal, rows.size) {
      upper = rows[i].last_items(vector.size - i)
      subtotal[i] += math.dot(upper, vector[i..])
      matrix.add_scaled(edit subtotal[i + 1..], vector[i], upper[1..])
    }

    matrix.add_scaled(edit total[first..], 1.0, subtotal[first..])
    subtotal[first..].fill(0.0)
  }

  total
}

// Calls `on_rotation(k, cos, sin)` each time that it rotates axes k and k + 1.
fn Tridiagonal.diagonalize(edit self, on_rotation: fn(Int, F64, F64)) {
  negligible = F64.epsilon() * ((@diagonal + @coupling).map(x => x.abs()).max() else return)

  // An eigenvalue takes about two steps. As in LAPACK, an average of 30 means that there's a bug.
  var last = @diagonal.size - 1
  for _ in 0..30 * @diagonal.size {
    while last > 0 and @coupling[last - 1].abs() <= negligible { last -= 1 }
    if last == 0 { return }
    var first = last - 1
    while first > 0 and @coupling[first - 1].abs() > negligible { first -= 1 }
    @step(first, last, on_rotation)
  }

  panic("the eigenvalues didn't converge")
}

// One QR step with Wilkinson's shift, on the block from `first` to `last`.
fn Tridiagonal.step(edit self, first: Int, last: Int, on_rotation: fn(Int, F64, F64)) {
  half_gap = (@diagonal[last - 1] - @diagonal[last]) / 2.0
  corner = @coupling[last - 1]
  shift = @diagonal[last] - corner * corner / (half_gap + half_gap.hypot(corner).copysign(half_gap))

  // Each rotation clears the bulge that the one before it left outside the band.
  var pivot = @diagonal[first] - shift, bulge = @coupling[first]
  for k in first..last {
    radius = pivot.hypot(bulge)
    (cos, sin) = if radius == 0.0 { (1.0, 0.0) } else { (pivot / radius, bulge / radius) }
    if k > first { @coupling[k - 1] = radius }
    on_rotation(k, cos, sin)

    mixed = sin * (@diagonal[k + 1] - @diagonal[k]) + 2.0 * cos * @coupling[k]
    @diagonal[k] += sin * mixed
    @diagonal[k + 1] -= sin * mixed
    @coupling[k] = cos * mixed - @coupling[k]
    pivot = @coupling[k]
    if k + 1 < last {
      bulge = sin * @coupling[k + 1]
      @coupling[k + 1] *= cos
    }
  }
}
