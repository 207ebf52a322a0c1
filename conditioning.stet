// How close a matrix is to degenerate.

import ./numeric/eigen

// A matrix counts as singular if its rank is less than its size. Then its smallest eigenvalue is 0,
// its condition number is infinite and its log determinant is minus infinity.
pub data Conditioning {
  largest_eigenvalue: F64,
  smallest_eigenvalue: F64,
  // The largest eigenvalue divided by the smallest.
  condition_number: F64,
  // The natural logarithm, since the determinant of a large matrix underflows.
  log_determinant: F64,
  // The number of eigenvalues that can be told from 0.
  rank: Int,
}

pub Conditioning is Shown {
  fn text(self) -> Text {
    "rank {@rank}, eigenvalues from {@smallest_eigenvalue} to {@largest_eigenvalue}, "
      + "condition number {@condition_number}, log determinant {@log_determinant}"
  }
}

// The eigenvalues of a positive semidefinite matrix, largest first, with those that are lost in
// float error as 0.
internal fn eigenvalues(take rows: List<List<F64>>) -> List<F64> {
  without_noise(eigen.values(rows))
}

fn without_noise(values: [F64]) -> List<F64> {
  claim result.size == values.size
  claim every k, value in values {
    identical(result[k], if value > noise_level_for(values) { value } else { 0.0 })
  }

  noise = eigen.noise_level(values.size, values[0])
  values.map(value => if value > noise { value } else { 0.0 })
}

// As in a summary, one that's too small to tell from float error is given as 0. So this is for
// reports, and can't say whether a floor is met.
internal fn smallest_eigenvalue(rows: [List<F64>]) -> F64 {
  values = eigen.values(rows)
  smallest = values[values.size - 1]
  if smallest.abs() <= eigen.noise_level(values.size, values[0]) { 0.0 } else { smallest }
}

internal fn rank(values: [F64]) -> Int { values.count(value => value > 0.0) }

internal fn singular(largest: F64, nonzero_count: Int) -> Conditioning {
  Conditioning {
    largest_eigenvalue: largest,
    smallest_eigenvalue: 0.0,
    condition_number: F64.infinity(),
    log_determinant: -F64.infinity(),
    rank: nonzero_count,
  }
}

internal fn full_rank(
  largest: F64,
  smallest: F64,
  condition_number: F64,
  factor: [List<F64>],
) -> Conditioning {
  var log_determinant = 0.0
  for i, row in factor { log_determinant += 2.0 * row[i].ln() }
  Conditioning {
    largest_eigenvalue: largest,
    smallest_eigenvalue: smallest,
    condition_number,
    log_determinant,
    rank: factor.size,
  }
}

// The noise level that README.md gives, for eigenvalues that are listed largest first.
spec fn noise_level_for(values: [F64]) -> F64 {
  8.0 * F64(values.size).sqrt() * 2.220446049250313e-16 * (values.first() else 0.0)
}
