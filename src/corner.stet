// Lines through points of the grid, and the corners where they meet. Every corner of an overlay of
// views is where two such lines meet, so the numbers never grow, however many views there are.

import ./exact { ExactPoint, Fraction }
import ./geometry { Point, Segment, Vector, cross }
import ./wide { compare_products }

pub data Line { through: Point, way: Vector }

// The point (x / scale, y / scale). It isn't in lowest terms, which would be slow, so `==` is of no
// use on it.
pub data Corner { x: Scaled, y: Scaled, scale: Scale }

// The largest cross product of two vectors, and the largest coordinate at that scale.
const max_scale: i128 = 8_000_000_000_000_000_000_000_000
const max_scaled: i128 = 24_000_000_000_000_000_000_000_000_000_000_000_000

pub type Scale = i128 where 0 < it <= max_scale
pub type Scaled = i128 where -max_scaled <= it <= max_scaled

pub fn Line.along(segment: Segment) -> Line {
  Line { through: segment.from, way: segment.from.toward(segment.to) }
}

pub fn Line.reversed(self) -> Line { Line { ..self, way: Vector { x: -@way.x, y: -@way.y } } }

// Returns none if the lines are parallel.
pub fn Line.meet(self, other: Line) -> Corner? {
  slant = cross(@way, other.way)
  if slant == 0 { return none }
  gap = cross(@through.toward(other.through), other.way)
  (steps, scale) = if slant > 0 { (gap, slant) } else { (-gap, -slant) }
  Corner { x: @through.x * scale + @way.x * steps, y: @through.y * scale + @way.y * steps, scale }
}

// This is 1 for a corner to the left of the line, -1 for one to its right, and 0 for one on it.
pub fn Line.side_of(self, corner: Corner) -> Int {
  (x, y) = (corner.x - @through.x * corner.scale, corner.y - @through.y * corner.scale)
  compare_products(@way.x, y, @way.y, x)
}

pub fn Corner.at(point: Point) -> Corner { Corner { x: point.x, y: point.y, scale: 1 } }

// Corners are in order from the lowest up, and then from left to right. That's also an order along
// any line. This is -1 if this corner comes first, 1 if the other does, and 0 if they're one point.
pub fn Corner.compare(self, other: Corner) -> Int {
  height = compare_products(@y, other.scale, other.y, @scale)
  if height != 0 { height } else { compare_products(@x, other.scale, other.x, @scale) }
}

pub fn Corner.is_before(self, other: Corner) -> Bool { @compare(other) < 0 }

pub fn Corner.is_at(self, other: Corner) -> Bool { @compare(other) == 0 }

pub fn Corner.exact(self) -> ExactPoint {
  ExactPoint { x: Fraction.new(@x, @scale), y: Fraction.new(@y, @scale) }
}
