// A wall, or a side of the room, as it's seen from the viewpoint. Here both are called walls.
part proofs/blocker

must not panic

import ./exact { ExactPoint, Fraction }
import ./geometry { Point, Segment, Vector, cross, is_between, turn }
import ./proofs/signs { adds_up, fractions_are_ordered, have_same_sign }

// The vectors from the viewpoint to a wall's ends, in counterclockwise order. `surface` is the
// caller's number for it.
pub data Blocker { from: Vector, to: Vector, surface: Size } where cross(from, to) > 0

// Returns none for a wall that's seen edge-on, which hides nothing.
pub fn Blocker.of(segment: Segment, viewpoint: Point, surface: Size) -> Blocker? {
  spec ends = (viewpoint.toward(segment.from), viewpoint.toward(segment.to))

  claim (result is none) == (turn(ends.0, ends.1) == 0)
  claim if result is some(blocker) {
    blocker.surface == surface
      and ((blocker.from, blocker.to) == ends or (blocker.to, blocker.from) == ends)
  }

  from = viewpoint.toward(segment.from)
  to = viewpoint.toward(segment.to)
  winding = cross(from, to)
  if winding == 0 { return none }
  if winding > 0 { Blocker { from, to, surface } } else { Blocker { from: to, to: from, surface } }
}

// Whether this stops the ray, and the rays just counterclockwise of it. That counts the first end
// and not the last, so where one wall takes over from another, exactly one of them covers the ray.
pub fn Blocker.covers(self, ray: Vector) -> Bool {
  claim result == is_between(@from, @to, ray)

  cross(@from, ray) >= 0 and cross(ray, @to) > 0
}

// Whether this hides the other wherever both cover a ray. The two must not cross, so one of them
// lies wholly on one side of the other's line, and no distances are needed. Of two that overlap
// along a line, the one with the lower number hides the other.
pub fn Blocker.hides(self, other: Blocker) -> Bool {
  claim if result { is_in_front(self, other) } else { is_in_front(other, self) }

  proof sides_decide(self, other)
  proof sides_decide(other, self)
  first = @side_of(other.from)
  last = @side_of(other.to)
  if first == 0 and last == 0 { return @surface <= other.surface }
  if first <= 0 and last <= 0 { return true }
  if first >= 0 and last >= 0 { return false }
  other.side_of(@from) >= 0 and other.side_of(@to) >= 0
}

// This is positive for a point on the viewpoint's side of the wall's line, and negative beyond it.
pub fn Blocker.side_of(self, point: Vector) -> i128 {
  claim result == side(self, point)

  i128(@to.x - @from.x) * (point.y - @from.y) - i128(@to.y - @from.y) * (point.x - @from.x)
}

// The distance along a ray, as a multiple of the ray's vector.
pub data Distance { numerator: i128, denominator: i128 }

// Returns how far a ray goes to meet the wall's line. It has to head that way.
pub fn Blocker.distance_along(self, ray: Vector) -> Distance {
  Distance { numerator: cross(@from, @to), denominator: cross(@from, ray) + cross(ray, @to) }
}

// Returns the point where a ray from the viewpoint meets the wall's line.
pub fn Blocker.hit(self, viewpoint: Point, ray: Vector) -> ExactPoint {
  require @distance_along(ray).denominator > 0
  claim is_on_ray(result, viewpoint, ray)
  claim is_on_line(
    result,
    viewpoint.x + @from.x,
    viewpoint.y + @from.y,
    @to.x - @from.x,
    @to.y - @from.y,
  )

  Distance { numerator, denominator } = @distance_along(ray)
  x = viewpoint.x * denominator + ray.x * numerator
  y = viewpoint.y * denominator + ray.y * numerator
  point = ExactPoint { x: Fraction.new(x, denominator), y: Fraction.new(y, denominator) }
  proof stays_on_line(
    point,
    x,
    y,
    denominator,
    viewpoint.x + @from.x,
    viewpoint.y + @from.y,
    @to.x - @from.x,
    @to.y - @from.y,
  )
  point
}

// The claims about blockers are written in these terms.

// Whether the ray meets this one of the blockers, reaches none of the others sooner, and gives it
// any tie.
pub spec fn is_nearest(blockers: [Blocker], nearest: Blocker, ray: Vector) -> Bool {
  blockers.has(nearest) and is_between(nearest.from, nearest.to, ray) and every other in blockers {
    if is_between(other.from, other.to, ray) {
      is_no_farther(nearest, other, ray) and outranks(nearest, other, ray)
    }
  }
}

pub spec fn none_cross(blockers: [Blocker]) -> Bool {
  every a in blockers {
    every b in blockers { not do_cross(a, b) }
  }
}

// Whether the ray reaches a no later than b. It reaches a blocker's line after
// `turn(from, to) / approach` times its own length.
pub spec fn is_no_farther(a: Blocker, b: Blocker, ray: Vector) -> Bool {
  turn(a.from, a.to) * approach(b, ray) <= turn(b.from, b.to) * approach(a, ray)
}

pub spec fn approach(blocker: Blocker, ray: Vector) -> Int {
  ray.x * (blocker.to.y - blocker.from.y) - ray.y * (blocker.to.x - blocker.from.x)
}

// Whether a gets the ray's light in place of b. That goes to the nearer one, and where they meet,
// to the one that's nearer just counterclockwise of the ray. If they overlap, the lower number gets
// it.
pub spec fn outranks(a: Blocker, b: Blocker, ray: Vector) -> Bool {
  if lead(a, b, ray) != 0 { return lead(a, b, ray) > 0 }
  if lead(a, b, leftward(ray)) != 0 {
    lead(a, b, leftward(ray)) > 0
  } else {
    a.surface <= b.surface
  }
}

// This is positive if the ray reaches a before b, and 0 if it reaches both at once.
pub spec fn lead(a: Blocker, b: Blocker, ray: Vector) -> Int {
  turn(b.from, b.to) * approach(a, ray) - turn(a.from, a.to) * approach(b, ray)
}

pub spec fn leftward(ray: Vector) -> Vector { Vector { x: -ray.y, y: ray.x } }

// Whether a outranks b on every ray that meets both, provided that they don't cross.
pub spec fn is_in_front(a: Blocker, b: Blocker) -> Bool {
  do_cross(a, b) or every ray: Vector {
    if is_between(a.from, a.to, ray) and is_between(b.from, b.to, ray) { outranks(a, b, ray) }
  }
}

pub spec fn do_cross(a: Blocker, b: Blocker) -> Bool { splits(a, b) and splits(b, a) }

pub spec fn splits(a: Blocker, b: Blocker) -> Bool {
  side(a, b.from) < 0 < side(a, b.to) or side(a, b.to) < 0 < side(a, b.from)
}

pub spec fn side(blocker: Blocker, point: Vector) -> Int {
  turn(blocker.from, blocker.to) + turn(blocker.to, point) + turn(point, blocker.from)
}

// Whether the point is on the line through (x, y) with the given slope.
pub spec fn is_on_line(point: ExactPoint, x: Int, y: Int, run: Int, rise: Int) -> Bool {
  (point.x.numerator - x * point.x.denominator) * point.y.denominator * rise
    == (point.y.numerator - y * point.y.denominator) * point.x.denominator * run
}

// Whether the point is on the ray, and not at the viewpoint or behind it.
pub spec fn is_on_ray(point: ExactPoint, viewpoint: Point, ray: Vector) -> Bool {
  opaque

  is_on_line(point, viewpoint.x, viewpoint.y, ray.x, ray.y)
    and have_same_sign(point.x.numerator - viewpoint.x * point.x.denominator, ray.x)
    and have_same_sign(point.y.numerator - viewpoint.y * point.y.denominator, ray.y)
}
