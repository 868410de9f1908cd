// Numbers and points that aren't rounded. A ray usually meets a wall between points of the grid.
part proofs/exact

import ./geometry { Point }

// A fraction in lowest terms, so two that have the same value are equal.
pub type Fraction { pub readonly numerator: i128, pub readonly denominator: i128 }
  where denominator > 0
  claim every factor: i128 {
    if factor > 1 { @numerator % factor != 0 or @denominator % factor != 0 }
  }

Fraction is Equal

// Prints as 7/2, or as 3 if it's whole.
pub Fraction is Shown {
  fn text(self) -> Text {
    if @denominator == 1 { "{@numerator}" } else { "{@numerator}/{@denominator}" }
  }
}

internal fn Fraction.new(numerator: i128, denominator: i128) -> Fraction {
  require denominator > 0
  claim result.numerator * denominator == numerator * result.denominator

  divisor = greatest_common_divisor(denominator, numerator.floor_mod(denominator))
  proof divides_both(divisor, numerator, denominator)
  proof leaves_no_factor(divisor, numerator, denominator)
  Fraction { numerator: numerator / divisor, denominator: denominator / divisor }
}

// Returns the nearest float. Dividing one float by another would round three times, so this divides
// by hand until it has more bits than a float holds.
pub fn Fraction.to_float(self) -> F64 {
  var bits = @numerator.floor_div(@denominator), place = 1.0
  var remainder = @numerator.floor_mod(@denominator)
  while remainder > 0 and -(1 << 55) < bits < 1 << 55 {
    invariant 0 <= remainder < @denominator

    (bits, remainder) = if remainder < @denominator - remainder {
      (2 * bits, 2 * remainder)
    } else {
      (2 * bits + 1, remainder - (@denominator - remainder))
    }

    place /= 2.0
  }

  // If anything is left over, setting the last bit keeps the value from being taken for a tie.
  F64(if remainder > 0 { bits | 1 } else { bits }) * place
}

fn greatest_common_divisor(a: i128, b: i128) -> i128 {
  require a > 0, b >= 0
  claim result == euclid(a, b)

  var divisor = a, remainder = b
  while remainder > 0 { (divisor, remainder) = (remainder, divisor % remainder) }

  divisor
}

pub data ExactPoint { x: Fraction, y: Fraction }

// Prints as (7/2, 3).
pub ExactPoint is Shown {
  fn text(self) -> Text { "({@x}, {@y})" }
}

pub fn ExactPoint.from_point(point: Point) -> ExactPoint {
  ExactPoint {
    x: Fraction { numerator: point.x, denominator: 1 },
    y: Fraction { numerator: point.y, denominator: 1 },
  }
}
