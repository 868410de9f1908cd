// Facts about the signs of products, which several proofs use.

pub spec fn have_same_sign(a: Int, b: Int) -> Bool { (a > 0) == (b > 0) and (a < 0) == (b < 0) }

pub proof fn scaling_keeps_sign(scaled: Int, value: Int, factor: Int) {
  require factor > 0, scaled == value * factor
  claim have_same_sign(scaled, value)
}

pub proof fn fractions_are_ordered(
  a: Int,
  below_a: Int,
  b: Int,
  below_b: Int,
  c: Int,
  below_c: Int,
) {
  require below_a > 0, below_b > 0, below_c > 0
  claim adds_up(b * below_a - a * below_b, c * below_b - b * below_c, c * below_a - a * below_c)

  // This is c - a == (b - a) + (c - b), over a common denominator.
  prove (c * below_a - a * below_c) * below_b
    == (b * below_a - a * below_b) * below_c + (c * below_b - b * below_c) * below_a
}

// Whether the whole has the sign of two parts together, where neither is negative.
pub spec fn adds_up(first: Int, second: Int, whole: Int) -> Bool {
  first < 0 or second < 0 or have_same_sign(whole, first + second)
}
