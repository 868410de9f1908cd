// Points, vectors and segments on the integer grid. Every answer here is exact.
must not panic

// Where a ray meets a wall is a fraction whose numerator is a product of three coordinates. This is
// the largest power of ten for which that fits in 128 bits.
pub const max_coordinate = 1_000_000_000_000

pub type Coordinate = Int where -max_coordinate <= it <= max_coordinate

// The difference between two coordinates.
pub type Offset = Int where -2 * max_coordinate <= it <= 2 * max_coordinate

// x grows to the right, and y grows upward.
pub data Point { x: Coordinate, y: Coordinate }

// Points are in order from left to right, and then from bottom to top.
Point is Ordered

pub data Vector { x: Offset, y: Offset }

// Returns the vector that leads from this point to the target.
pub fn Point.toward(self, target: Point) -> Vector {
  claim @x + result.x == target.x and @y + result.y == target.y

  Vector { x: target.x - @x, y: target.y - @y }
}

// This is positive if b is less than half a turn counterclockwise from a, negative if it's less
// than half a turn clockwise, and 0 if they're parallel.
pub fn cross(a: Vector, b: Vector) -> i128 {
  claim result == turn(a, b)

  i128(a.x) * b.y - i128(a.y) * b.x
}

// The cross product as claims use it, with no limit on its size.
pub spec fn turn(a: Vector, b: Vector) -> Int { a.x * b.y - a.y * b.x }

pub fn dot(a: Vector, b: Vector) -> i128 { i128(a.x) * b.x + i128(a.y) * b.y }

pub data Segment { from: Point, to: Point }

// This is positive for a point to the left of the segment's line, negative for one to its right,
// and 0 for one that's on it.
pub fn Segment.side_of(self, point: Point) -> i128 { cross(@from.toward(@to), @from.toward(point)) }

// Whether the point is on the segment, counting its ends.
pub fn Segment.has(self, point: Point) -> Bool {
  @side_of(point) == 0 and dot(point.toward(@from), point.toward(@to)) <= 0
}

// Whether the segments pass through each other. Those that only touch or overlap don't.
pub fn Segment.crosses(self, other: Segment) -> Bool { @splits(other) and other.splits(self) }

// Whether the other segment has one end on each side of this one's line.
fn Segment.splits(self, other: Segment) -> Bool {
  first = @side_of(other.from)
  second = @side_of(other.to)
  first < 0 < second or second < 0 < first
}

// Whether the ray is in a wedge of less than half a turn, counting its first side and not its last.
pub spec fn is_between(from: Vector, to: Vector, ray: Vector) -> Bool {
  turn(from, ray) >= 0 and turn(ray, to) > 0
}
