// Rounds a correlation to a number of decimals. `F64.round_to` won't do, since it rounds its
// product first, and so takes 0.015, which is stored just below the tie, up to 0.02.

// With more, two neighboring decimals could be stored as the same F64.
pub const max_decimals = 15

// Returns the number with this many decimals that's nearest to x, as typing its digits would give
// it. An exact tie goes away from zero, and a zero is never negative.
pub fn nearest(x: F64, decimals: Int) -> F64 {
  require -1.0 <= x <= 1.0, 1 <= decimals <= max_decimals

  scale = F64(10.pow(decimals))
  below = (x.abs() * scale).floor()

  // `mul_add` rounds only once, so its sign is that of the exact difference from the tie.
  units = if x.abs().mul_add(scale, -(below + 0.5)) < 0.0 { below } else { below + 1.0 }

  // Both numbers are exact, so their quotient is the F64 that's nearest to the decimal.
  if units == 0.0 { 0.0 } else { (units / scale).copysign(x) }
}
