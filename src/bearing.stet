// Puts rays in counterclockwise order, without working out any angles.
part proofs/bearing

must not panic

import ./geometry { Vector, cross, dot, is_between, turn }

// Whether a ray that turns counterclockwise from `start` reaches a before it reaches b.
pub fn comes_before(start: Vector, a: Vector, b: Vector) -> Bool {
  claim if is_direction(start) and is_direction(a) and is_direction(b) {
    result == (bearing(start, a) < bearing(start, b))
  }

  proof turn_by_bearing(start, a, b)
  is_a_early = is_in_first_half(start, a)
  if is_a_early == is_in_first_half(start, b) { cross(a, b) > 0 } else { is_a_early }
}

// Whether the ray is less than half a turn counterclockwise from `start`.
pub fn is_in_first_half(start: Vector, ray: Vector) -> Bool {
  side = cross(start, ray)
  side > 0 or (side == 0 and dot(start, ray) > 0)
}

pub spec fn is_direction(ray: Vector) -> Bool { ray.x != 0 or ray.y != 0 }

// A stand-in for the ray's angle from `start`, which lets proofs compare rays as integers. It's
// made from the cotangent, scaled up so far that no two directions get the same number.
pub spec fn bearing(start: Vector, ray: Vector) -> Int {
  opaque

  bearing_in_frame(along(start, ray), turn(start, ray))
}

spec fn bearing_in_frame(ahead: Int, aside: Int) -> Int {
  if aside == 0 {
    return if ahead > 0 { 0 } else { half_turn() }
  }

  if aside > 0 { slope_rank(-ahead, aside) } else { half_turn() + slope_rank(ahead, -aside) }
}

pub spec fn half_turn() -> Int { 1 << 255 }

pub spec fn along(a: Vector, b: Vector) -> Int { a.x * b.x + a.y * b.y }

spec fn slope_rank(above: Int, below: Int) -> Int {
  if below <= 0 { 0 } else { (1 << 254) + (above * (1 << 170)).floor_div(below) }
}
