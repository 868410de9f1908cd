// Compares products that are too large for 128 bits, without allocating as a big integer would.

pub type Factor = i128 where -(1 << 125) < it < 1 << 125

const base: i128 = 1 << 63

type High = i128 where -(1 << 62) <= it < 1 << 62
type Low = i128 where 0 <= it < base

// Returns the sign of a * b - c * d, by long multiplication with two digits to each factor.
pub fn compare_products(a: Factor, b: Factor, c: Factor, d: Factor) -> Int {
  claim result == if a * b < c * d { -1 } else if a * b > c * d { 1 } else { 0 }

  (a1, a0) = digits(a)
  (b1, b0) = digits(b)
  (c1, c0) = digits(c)
  (d1, d0) = digits(d)
  proof multiplies_out(a, a1, a0, b, b1, b0)
  proof multiplies_out(c, c1, c0, d, d1, d0)
  low = a0 * b0 - c0 * d0
  middle = mixed(a1, b0) + mixed(b1, a0) - mixed(c1, d0) - mixed(d1, c0) + (low >> 63)
  high = a1 * b1 - c1 * d1 + (middle >> 63)

  // These are the three digits of the difference, and only the highest can be negative.
  prove a * b - c * d == (high * base + (middle & (base - 1))) * base + (low & (base - 1))
  if high != 0 { return Int(high.sign()) }
  if (middle & (base - 1)) > 0 or (low & (base - 1)) > 0 { 1 } else { 0 }
}

// Each digit fits in an Int, so that a product of two takes one instruction.
fn digits(n: Factor) -> (High, Low) {
  claim n == result.0 * base + result.1

  (i128(Int(n >> 63)), i128(Int(n & (base - 1))))
}

fn mixed(high: High, low: Low) -> i128 {
  claim result == high * low and -(1 << 125) + (1 << 62) <= result <= (1 << 125) - (1 << 62)

  high * low
}

proof fn multiplies_out(a: Int, a1: Int, a0: Int, b: Int, b1: Int, b0: Int) {
  require a == a1 * base + a0, b == b1 * base + b0
  claim a * b == (a1 * b1 * base + a1 * b0 + a0 * b1) * base + a0 * b0
}
