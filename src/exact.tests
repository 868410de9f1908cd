test "a fraction prints in lowest terms" {
  expect "{Fraction.new(14, 4)}" == "7/2"
  expect "{Fraction.new(-14, 4)}" == "-7/2"
  expect "{Fraction.new(-6, 3)}" == "-2"
  expect "{Fraction.new(0, 9)}" == "0"
  expect Fraction.new(-14, 4).to_float() == -3.5
}

test "fractions with the same value are equal" (numerator: Int, denominator: u32, factor: u32) {
  (below, scale) = (i128(denominator) + 1, i128(factor) + 1)
  expect Fraction.new(numerator * scale, below * scale) == Fraction.new(numerator, below)
}
