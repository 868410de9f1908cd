part of exact

spec fn euclid(a: Int, b: Int) -> Int {
  decreases max(b, 0)

  if b <= 0 { a } else { euclid(b, a % b) }
}

proof fn euclid_divides(a: Int, b: Int) {
  require a > 0, b >= 0
  claim euclid(a, b) > 0 and a % euclid(a, b) == 0 and b % euclid(a, b) == 0
  decreases b

  if b > 0 { euclid_divides(b, a % b) }
}

proof fn divides_both(divisor: Int, numerator: Int, denominator: Int) {
  require denominator > 0, divisor == euclid(denominator, numerator.floor_mod(denominator))
  claim divisor > 0 and numerator % divisor == 0 and denominator % divisor == 0

  euclid_divides(denominator, numerator.floor_mod(denominator))
}
