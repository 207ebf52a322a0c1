// Rounds a correlation to a number of decimals. `F64.round_to` won't do, since it rounds its
// product first, and so takes 0.015, which is stored just below the tie, up to 0.02.

// With more, two neighboring decimals could be stored as the same F64.
pub const max_decimals = 15
const max_scale = 1_000_000_000_000_000

// Returns the number with this many decimals that's nearest to x, as typing its digits would give
// it. An exact tie goes away from zero, and a zero is never negative.
pub fn nearest(x: F64, decimals: Int) -> F64 {
  require -1.0 <= x <= 1.0, 1 <= decimals <= max_decimals
  claim -1.0 <= result <= 1.0
  claim if x == 1.0 { result == 1.0 }
  claim is_rounding(result, x, decimals)

  scale = 10.pow(decimals)
  prove 10 <= scale <= max_scale by { cases decimals }

  // Both numbers are exact, so their quotient is the F64 that's nearest to the decimal.
  F64(nearest_units(x, scale)) / F64(scale)
}

// Returns the integer that's nearest to the exact product of x and `scale`.
fn nearest_units(x: F64, scale: Int) -> Int {
  require -1.0 <= x <= 1.0, 10 <= scale <= max_scale
  claim -scale <= result <= scale
  claim if x == 1.0 { result == scale }
  claim (F64(result) / F64(scale) - x).abs() <= 0.5 / F64(scale) + 1e-15
  claim every units in -scale..=scale {
    if x == F64(units) / F64(scale) { result == units }
  } by {
    keeps_units(x, F64(scale), units)
  }

  round_product(x, F64(scale))
}

fn round_product(x: F64, scale: F64) -> Int {
  below = (x * scale).floor().to_int() else panic("a correlation is from -1 to 1")

  // `mul_add` rounds only once, so its sign is that of the exact difference from the tie.
  past_tie = x.mul_add(scale, -(F64(below) + 0.5))
  if past_tie > 0.0 or (past_tie == 0.0 and x > 0.0) { below + 1 } else { below }
}

// Dividing by the scale errs by too little to reach a tie.
proof fn keeps_units(x: F64, scale: F64, units: Int) {
  require -1.0 <= x <= 1.0, 10.0 <= scale <= 1e15
  require -max_scale <= units <= max_scale, x == F64(units) / scale
  claim round_product(x, scale) == units
}

// Whether `rounded` has this many decimals, is at most half a unit of the last from x, give or take
// the error in measuring that, and is x itself if x has no more decimals.
pub spec fn is_rounding(rounded: F64, x: F64, decimals: Int) -> Bool {
  has_decimals(rounded, decimals)
    and (rounded - x).abs() <= 0.5 / F64(scale_of(decimals)) + 1e-15
    and if has_decimals(x, decimals) { rounded == x }
}

// Whether x is the F64 that's nearest to some number from -1 to 1 with this many decimals.
pub spec fn has_decimals(x: F64, decimals: Int) -> Bool {
  scale = scale_of(decimals)
  any units in -scale..=scale { x == F64(units) / F64(scale) }
}

spec fn scale_of(decimals: Int) -> Int {
  claim 10 <= result <= max_scale by { cases decimals }

  if 1 <= decimals <= 15 { Int(10).power(decimals) } else { 10 }
}

// Two equal floats needn't be identical, since they may be 0 and -0.
pub proof fn equal_roundings(first: F64, second: F64, x: F64, decimals: Int) {
  require first == second, is_rounding(first, x, decimals)
  claim is_rounding(second, x, decimals)
}
