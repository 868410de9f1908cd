// Works out the area of a view. If each sector's area were rounded, the errors would add up, and
// the total would depend on how the region happened to be divided. So it's rounded only once.
//
// rim_area.stet would give the same float for a view's outline, and is no slower. This is kept for
// a claim: `View.area` never panics. That can't be proved with the library's big integers, whose
// recursion is only assumed to have enough stack, so this uses just floats and 128 bits.

import math { ExactSum }
import ./blocker { Blocker }
import ./geometry { Vector, cross }
import ./sweep { Sector }

// A digit fits in a float, and a remainder times the base fits in 128 bits.
const base: i128 = 1 << 42

// A sector lights at least 2^-168 of its blocker, so this many leave its area off by less than
// 2^-168 of itself.
const digit_count = 8

// A total is taken for a tie if it's within this share of one, which is more than it can be off by.
const tie_margin = 1e-48

pub fn area_of(sectors: [Sector]) -> F64 {
  proved require every sector in sectors {
    sector.blocker.distance_along(sector.from).denominator > 0
      and sector.blocker.distance_along(sector.to).denominator > 0
  }

  var total = ExactSum.new()
  for sector in sectors {
    add_triangle(edit total, sector.blocker, sector.to, 1.0)
    add_triangle(edit total, sector.blocker, sector.from, -1.0)
  }

  rounded(total)
}

// Adds or subtracts the triangle between the viewpoint, the blocker's first end and the point where
// the ray meets it. That point's share of the way along is found by long division.
fn add_triangle(edit total: ExactSum, blocker: Blocker, ray: Vector, sign: F64) {
  require blocker.distance_along(ray).denominator > 0

  // This is twice the area of the whole blocker's triangle. It takes two floats to hold it.
  whole = cross(blocker.from, blocker.to)
  (high, low) = (F64(whole - whole % base), F64(whole % base))

  divisor = blocker.distance_along(ray).denominator
  var remainder = cross(blocker.from, ray), place = sign / 2.0
  for _ in 0..digit_count {
    place /= F64(base)
    share = F64(remainder * base / divisor) * place
    remainder = remainder * base % divisor
    total.add_product(high, share)
    total.add_product(low, share)
  }
}

// The two nudged totals only round apart at a tie, and then their mean rounds to the even one.
fn rounded(total: ExactSum) -> F64 {
  margin = total.value() * tie_margin
  var above = total, below = total
  above.add(margin)
  below.add(-margin)
  (above.value() + below.value()) / 2.0
}
