// The distributions that the draws need and `random` doesn't have.

import random { Rng }
import ./matrix { Rows }

// Draws from the gamma distribution with scale 1, by the method of Marsaglia and Tsang (2000).
// For a tiny shape, the result may underflow to 0.
pub fn gamma(edit rng: Rng, shape: F64) -> F64 {
  require shape > 0.0, shape.is_finite()

  if shape >= 1.0 { return gamma_from_one(edit rng, shape) }
  gamma_from_one(edit rng, shape + 1.0) * rng.float().pow(1.0 / shape)
}

fn gamma_from_one(edit rng: Rng, shape: F64) -> F64 {
  center = shape - 1.0 / 3.0
  spread = 1.0 / (3.0 * center.sqrt())
  loop {
    x = rng.normal()
    w = spread * x
    if w <= -1.0 { continue }
    u = rng.float()

    // The second test is the paper's, expanded in w so that it keeps its digits for a large shape.
    if u < 1.0 - 0.0331 * x.powi(4)
        or u.ln() < 0.5 * x * x + center * (3.0 * (w.log1p() - w) - w * w * (3.0 + w)) {
      return center * (1.0 + w).powi(3)
    }
  }
}

// Draws r with a density proportional to (1 - r²)^(shape - 1), which is a symmetric beta
// distribution on -1 to 1. Returns r and √(1 - r²), which can't be recovered from an r near ±1.
pub fn partial_correlation(edit rng: Rng, shape: F64) -> (F64, F64) {
  loop {
    along = rng.normal() * (0.5).sqrt()
    across_squared = gamma(edit rng, shape)
    length = (along * along + across_squared).sqrt()
    if length > 0.0 { return (along / length, across_squared.sqrt() / length) }
  }
}

// Draws the triangular factor of a Wishart matrix whose mean is the identity, by Bartlett's
// decomposition. With fewer degrees of freedom than variables, its last columns are zero.
pub fn wishart_factor(edit rng: Rng, size: Size, degrees: Int) -> Rows {
  require degrees >= 1

  scale = 1.0 / F64(degrees).sqrt()
  var lower = matrix.zeros(size)
  for i, edit row in lower {
    for j in 0..min(i, degrees) { row[j] = scale * rng.normal() }
    if i < degrees {
      row[i] = scale * (2.0 * gamma(edit rng, F64(degrees - i) / 2.0)).sqrt()
    }
  }

  lower
}
