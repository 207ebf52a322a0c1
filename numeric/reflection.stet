// Householder reflections, from which the package builds its orthogonal transformations.

import math
import ./matrix { Rows }

// Maps x to x - weight (x · normal) normal. It acts on the last `normal.size` entries of a row.
pub data Reflection { normal: List<F64>, weight: F64 }

// Returns the reflection that maps `vector` onto its first axis, and the coordinate where it lands.
pub fn onto_first_axis(vector: [F64]) -> (Reflection, F64) {
  require vector.size > 0

  length = matrix.length(vector)
  if length == 0.0 {
    return (Reflection { normal: copy vector, weight: 0.0 }, 0.0)
  }

  // Landing on the side opposite to the first entry avoids cancellation. The weight is measured
  // from the normal as it's stored, so that a subnormal vector still gives a true reflection.
  side = (1.0).copysign(vector[0])
  var normal = vector.map(x => x / length)
  normal[0] += side
  weight = 2.0 / math.dot(normal, normal)
  (Reflection { normal, weight }, -side * length)
}

pub simd fn Reflection.apply(self, edit row: [F64]) {
  start = row.size - @normal.size
  overlap = math.dot(row[start..], @normal)
  matrix.add_scaled(edit row[start..], -@weight * overlap, @normal)
}

// Returns the orthogonal matrix … H₂ H₁ H₀, for reflections that are listed longest first.
pub fn product(size: Size, mirrors: [Reflection]) -> Rows {
  var rows = matrix.build(size, (i, j) => if i == j { 1.0 } else { 0.0 })
  for mirror in reverse mirrors {
    // The rows above these are still zero wherever this reflection acts.
    for edit row in rows[size - mirror.normal.size..] { mirror.apply(edit row) }
  }

  rows
}
