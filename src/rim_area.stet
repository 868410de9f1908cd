// Works out the area of any region from its rim, as a lighting needs.
//
// This takes big integers, and can't use the digits in floats that view_area.stet does. A rim's
// corners come from different lamps, so their products don't fit in 128 bits, and a speck of floor
// is what's left when terms that are far larger cancel. That file says why views don't use this.

import big { Integer }
import ./stroke { Stroke }

// No three lines enclose less than 2^-250, so this many binary places leave any area with far more
// digits than a float holds.
const places = 400

// Returns the float that's nearest to the area of a region. The strokes are all of its rim, in any
// order, and have the region on their left.
pub fn area_within(rim: [Stroke]) -> F64 {
  var rounded_down = Integer.from_int(0)
  for stroke in rim {
    Ratio { above, below } = triangle(stroke)
    division = above.shl(places).div_rem_floor(below) else panic("a scale is never 0")
    rounded_down = rounded_down.add(division.quotient)
  }

  // Each term lost less than one in the last place. That only matters at a tie, or very near one.
  unit = Integer.from_int(1).shl(places)
  least = Ratio { above: rounded_down, below: unit }.to_float()
  most = Ratio { above: rounded_down.add_int(rim.size), below: unit }.to_float()
  if least == most { least } else { exact_sum(rim.map(triangle)).to_float() }
}

data Ratio { above: Integer, below: Integer }

// Returns the area between the stroke and (0, 0), which is negative if it runs clockwise.
fn triangle(stroke: Stroke) -> Ratio {
  claim result.below.value() > 0

  Stroke { from, to, .. } = stroke
  Ratio {
    above: product(from.x, to.y).sub(product(to.x, from.y)),
    below: product(2 * from.scale, to.scale),
  }
}

fn product(a: i128, b: i128) -> Integer { Integer.from_i128(a).mul(Integer.from_i128(b)) }

// The denominator grows with every term, so sums of like size are added in pairs.
fn exact_sum(take terms: List<Ratio>) -> Ratio {
  var total = Ratio { above: Integer.from_int(0), below: Integer.from_int(1) }
  while terms.size > 0 {
    decreases terms.size

    if terms.size % 2 == 1 { total = total.add(terms[terms.size - 1]) }
    terms = List.filled_by(terms.size / 2, at => terms[2 * at].add(terms[2 * at + 1]))
  }

  total
}

fn Ratio.add(self, other: Ratio) -> Ratio {
  Ratio {
    above: @above.mul(other.below).add(other.above.mul(@below)),
    below: @below.mul(other.below),
  }
}

// The library gives none for a quotient that rounds to infinity, which no room's area does.
fn Ratio.to_float(self) -> F64 { @above.divide_to_float(@below) else F64.infinity() }
