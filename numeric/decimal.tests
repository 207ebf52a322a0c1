import random

expect nearest(0.61803, 4) == 0.618
expect nearest(-0.375, 2) == -0.38
expect nearest(0.015, 2) == 0.01
expect nearest(0.005, 2) == 0.01
expect nearest(-0.996, 2) == -1.0
expect nearest(1.0, 15) == 1.0
expect nearest(0.1 + 0.2, 15) == 0.3

test "a zero is never negative" {
  expect nearest(each(-0.0, -5e-324, -4e-16, 4e-16), each(1..=15)).bits() == 0
}

// `to_fixed` goes by the exact stored value, and takes a tie away from zero.
fn expect_as_typed(x: F64, decimals: Int) {
  typed = x.to_fixed(decimals).to_float() else panic("a number was printed")
  found = nearest(x, decimals)
  expect found == typed and found.bits() != (-0.0).bits()
  expect nearest(found, decimals).bits() == found.bits()
}

test "numbers at and beside a tie or a decimal round as their printed digits do" {
  decimals = each(1..=15)
  var rng = random.new(1)
  for _ in 0..2000 {
    // This has one more decimal, which is 0 or 5.
    halves = rng.between(0, 2 * 10.pow(rng.between(0, decimals)))
    center = F64.from_decimal(5 * halves, -decimals - 1)
    for x in [center.nextafter(0.0), center, center.nextafter(1.0)] {
      expect_as_typed(x, decimals)
      expect_as_typed(-x, decimals)
    }
  }
}

test "every tie that's stored exactly goes away from zero" {
  decimals = each(1..=15)
  for odd in 1..(2 << decimals) by 2 {
    tie = F64(odd) / F64(2 << decimals)
    expect nearest(tie, decimals) > tie and nearest(-tie, decimals) < -tie
    expect_as_typed(tie, decimals)
  }
}

test "any correlation rounds as its printed digits do" (seed: u32) {
  var rng = random.new(seed)
  x = (2.0 * rng.float() - 1.0).ldexp(-rng.below(60) * rng.below(2))
  for decimals in 1..=15 { expect_as_typed(x, decimals) }
}
