// Points, vectors and segments on the integer grid. Every answer here is exact.
part proofs/geometry

must not panic

// Where a ray meets a wall is a fraction whose numerator is a product of three coordinates. This is
// the largest power of ten for which that fits in 128 bits.
pub const max_coordinate = 1_000_000_000_000

pub type Coordinate = Int where -max_coordinate <= it <= max_coordinate

// The difference between two coordinates.
pub type Offset = Int where -2 * max_coordinate <= it <= 2 * max_coordinate

// x grows to the right, and y grows upward.
pub data Point { x: Coordinate, y: Coordinate }

// Points are in order from left to right, and then from bottom to top.
Point is Ordered

pub data Vector { x: Offset, y: Offset }

// Returns the vector that leads from this point to the target.
pub fn Point.toward(self, target: Point) -> Vector {
  claim @x + result.x == target.x and @y + result.y == target.y

  Vector { x: target.x - @x, y: target.y - @y }
}

// This is positive if b is less than half a turn counterclockwise from a, negative if it's less
// than half a turn clockwise, and 0 if they're parallel.
pub fn cross(a: Vector, b: Vector) -> i128 {
  claim result == turn(a, b)

  i128(a.x) * b.y - i128(a.y) * b.x
}

// The cross product as claims use it, with no limit on its size.
pub spec fn turn(a: Vector, b: Vector) -> Int { a.x * b.y - a.y * b.x }

pub fn dot(a: Vector, b: Vector) -> i128 { i128(a.x) * b.x + i128(a.y) * b.y }

pub data Segment { from: Point, to: Point }

// This is positive for a point to the left of the segment's line, negative for one to its right,
// and 0 for one that's on it.
pub fn Segment.side_of(self, point: Point) -> i128 {
  claim result == bend(@from, @to, point)

  cross(@from.toward(@to), @from.toward(point))
}

// Whether the point is on the segment, counting its ends.
pub fn Segment.has(self, point: Point) -> Bool {
  claim result == is_on_segment(point, self)

  @side_of(point) == 0 and dot(point.toward(@from), point.toward(@to)) <= 0
}

// Whether the segments pass through each other. Those that only touch or overlap don't.
pub fn Segment.crosses(self, other: Segment) -> Bool {
  claim result == segments_cross(self, other)

  @splits(other) and other.splits(self)
}

// Whether the other segment has one end on each side of this one's line.
fn Segment.splits(self, other: Segment) -> Bool {
  first = @side_of(other.from)
  second = @side_of(other.to)
  first < 0 < second or second < 0 < first
}

// The claims about geometry are written in these terms.

// Whether the ray is in a wedge of less than half a turn, counting its first side and not its last.
pub spec fn is_between(from: Vector, to: Vector, ray: Vector) -> Bool {
  turn(from, ray) >= 0 and turn(ray, to) > 0
}

// Twice the area of a triangle, which is negative if its corners run clockwise.
pub spec fn bend(a: Point, b: Point, c: Point) -> Int {
  (b.x - a.x) * (c.y - a.y) - (b.y - a.y) * (c.x - a.x)
}

pub spec fn is_on_segment(point: Point, segment: Segment) -> Bool {
  Segment { from, to } = segment
  bend(from, to, point) == 0
    and min(from.x, to.x) <= point.x <= max(from.x, to.x)
    and min(from.y, to.y) <= point.y <= max(from.y, to.y)
}

// Whether each segment has an end on either side of the other's line.
pub spec fn segments_cross(a: Segment, b: Segment) -> Bool {
  opaque

  are_opposite(bend(a.from, a.to, b.from), bend(a.from, a.to, b.to))
    and are_opposite(bend(b.from, b.to, a.from), bend(b.from, b.to, a.to))
}

pub spec fn are_opposite(a: Int, b: Int) -> Bool { a < 0 < b or b < 0 < a }

// A place on each of two segments, as a fraction of the way along it.
pub spec data Places { along_a: Int, along_b: Int, whole: Int }

// Whether the places are one point, which isn't an end of either segment.
pub spec fn meet_inside_at(a: Segment, b: Segment, places: Places) -> Bool {
  Places { along_a, along_b, whole } = places
  0 < along_a < whole
    and 0 < along_b < whole
    and a.from.x * whole + (a.to.x - a.from.x) * along_a
      == b.from.x * whole + (b.to.x - b.from.x) * along_b
    and a.from.y * whole + (a.to.y - a.from.y) * along_a
      == b.from.y * whole + (b.to.y - b.from.y) * along_b
}

pub spec fn are_parallel(a: Segment, b: Segment) -> Bool {
  (a.to.x - a.from.x) * (b.to.y - b.from.y) == (a.to.y - a.from.y) * (b.to.x - b.from.x)
}

// The test for a crossing means what it should.
pub proof fn crossing_is_meeting_inside(a: Segment, b: Segment) {
  claim segments_cross(a, b)
    == (not are_parallel(a, b) and any places: Places { meet_inside_at(a, b, places) })

  if segments_cross(a, b) { crossing_has_places(a, b) }
  prove every places: Places {
    if meet_inside_at(a, b, places) and not are_parallel(a, b) { segments_cross(a, b) }
  } by {
    meeting_separates(b, a, Places { ..places, along_a: places.along_b, along_b: places.along_a })
  }
}
