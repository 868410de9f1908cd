import big { Integer }
import random { Rng }

test "a fraction prints in lowest terms" {
  expect "{Fraction.new(14, 4)}" == "7/2"
  expect "{Fraction.new(-14, 4)}" == "-7/2"
  expect "{Fraction.new(-6, 3)}" == "-2"
  expect "{Fraction.new(0, 9)}" == "0"
  expect Fraction.new(-14, 4).to_float() == -3.5
}

test "fractions with the same value are equal" (numerator: Int, denominator: u32, factor: u32) {
  (below, scale) = (i128(denominator) + 1, i128(factor) + 1)
  expect Fraction.new(numerator * scale, below * scale) == Fraction.new(numerator, below)
}

// Draws a positive number with anything up to 126 bits.
fn of_any_length(edit rng: Rng) -> i128 {
  var number: i128 = 1
  for _ in 0..rng.below(126) { number = 2 * number + rng.below(2) }
  number
}

fn is_nearest_float(numerator: i128, denominator: i128) -> Bool {
  Fraction.new(numerator, denominator).to_float()
    == Integer.from_i128(numerator).divide_to_float(Integer.from_i128(denominator))
}

test "to_float returns the nearest float" (seed: u32) {
  var rng = random.new(seed)
  (numerator, denominator) = (of_any_length(edit rng), of_any_length(edit rng))
  expect is_nearest_float(numerator, denominator) and is_nearest_float(-numerator, denominator)
}

test "to_float returns the nearest float at a tie between two, and just to either side of one" {
  tie = i128(1 << 53) + each(1, 3)
  scale: i128 = 1_000_000_000_000_000_001
  numerator = (tie * scale + each(-1, 0, 1)) * each(-1, 1)
  expect is_nearest_float(numerator, scale * each(1, 1 << 14, 1 << 60))
}
