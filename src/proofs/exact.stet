part of exact

spec fn euclid(a: Int, b: Int) -> Int {
  decreases max(b, 0)

  if b <= 0 { a } else { euclid(b, a % b) }
}

proof fn euclid_divides(a: Int, b: Int) {
  require a > 0, b >= 0
  claim euclid(a, b) > 0 and a % euclid(a, b) == 0 and b % euclid(a, b) == 0
  decreases b

  if b > 0 { euclid_divides(b, a % b) }
}

proof fn divides_both(divisor: Int, numerator: Int, denominator: Int) {
  require denominator > 0, divisor == euclid(denominator, numerator.floor_mod(denominator))
  claim divisor > 0 and numerator % divisor == 0 and denominator % divisor == 0

  euclid_divides(denominator, numerator.floor_mod(denominator))
}

proof fn euclid_is_greatest(a: Int, b: Int, factor: Int) {
  require a > 0, b >= 0, factor > 0, a % factor == 0, b % factor == 0
  claim euclid(a, b) >= factor
  decreases b

  if b > 0 { euclid_is_greatest(b, a % b, factor) }
}

proof fn leaves_no_factor(divisor: Int, numerator: Int, denominator: Int) {
  require denominator > 0, divisor == euclid(denominator, numerator.floor_mod(denominator))
  require divisor > 0, numerator % divisor == 0, denominator % divisor == 0
  claim every factor: i128 {
    if factor > 1 {
      numerator / divisor % factor != 0 or denominator / divisor % factor != 0
    }
  } by {
    euclid_is_greatest(denominator, numerator.floor_mod(denominator), divisor * factor)
  }
}
