// Facts about wedges of less than half a turn.
import ../bearing {
  bearing, bearing_by_half, half_turn, is_direction, is_left_turn, turn_by_bearing,
}
import ../geometry { Vector, is_between, turn }

// Like `is_between`, but this counts the wedge's last side and not its first.
pub spec fn is_up_to(from: Vector, to: Vector, ray: Vector) -> Bool {
  turn(from, ray) > 0 and turn(ray, to) >= 0
}

// Whether the first wedge has some width, and lies within the outer one.
pub spec fn is_inside(from: Vector, to: Vector, outer_from: Vector, outer_to: Vector) -> Bool {
  turn(from, to) > 0
    and is_between(outer_from, outer_to, from)
    and is_up_to(outer_from, outer_to, to)
}

pub proof fn compare_rays(start: Vector, a: Vector, b: Vector) {
  require is_direction(start), is_direction(a), is_direction(b)
  claim (turn(a, b) > 0) == is_left_turn(bearing(start, a), bearing(start, b))
  claim (turn(a, b) < 0) == is_left_turn(bearing(start, b), bearing(start, a))
  claim 0 <= bearing(start, a) < 2 * half_turn() and 0 <= bearing(start, b) < 2 * half_turn()
  claim bearing(start, start) == 0

  turn_by_bearing(start, a, b)
  turn_by_bearing(start, b, a)
}

pub proof fn compare_with_sides(start: Vector, from: Vector, to: Vector, ray: Vector) {
  spec (low, high, at) = (bearing(start, from), bearing(start, to), bearing(start, ray))

  require is_direction(start), is_direction(ray), turn(from, to) > 0

  claim is_between(from, to, ray)
    == if low < high { low <= at < high } else { low <= at or at < high }
  claim is_up_to(from, to, ray)
    == if low < high { low < at <= high } else { low < at or at <= high }
  claim turn(from, ray) != 0 or turn(ray, to) != 0
  claim is_left_turn(low, high) and bearing(start, start) == 0
  claim 0 <= min(low, min(high, at)) and max(low, max(high, at)) < 2 * half_turn()

  compare_rays(start, from, to)
  compare_rays(start, from, ray)
  compare_rays(start, ray, to)
}

pub proof fn wedge_is_inside(from: Vector, to: Vector, outer_from: Vector, outer_to: Vector) {
  require turn(from, to) > 0, turn(outer_from, outer_to) > 0
  require is_between(outer_from, outer_to, from), not is_between(from, to, outer_to)
  claim is_inside(from, to, outer_from, outer_to)

  compare_with_sides(outer_from, outer_from, outer_to, from)
  compare_with_sides(outer_from, from, to, outer_to)
}

pub proof fn wedges_join(
  from: Vector,
  middle: Vector,
  to: Vector,
  outer_from: Vector,
  outer_to: Vector,
) {
  require turn(outer_from, outer_to) > 0
  require is_inside(from, middle, outer_from, outer_to), is_inside(middle, to, outer_from, outer_to)
  claim is_inside(from, to, outer_from, outer_to)
  claim every ray: Vector {
    is_between(from, to, ray) == (is_between(from, middle, ray) or is_between(middle, to, ray))
  } by {
    if is_direction(ray) { wedge_splits(from, middle, to, ray) }
  }

  prove turn(from, to) > 0 by {
    prove turn(from, to) * turn(outer_from, middle)
      == turn(outer_from, from) * turn(middle, to) + turn(from, middle) * turn(outer_from, to)
  }
}

proof fn wedge_splits(from: Vector, middle: Vector, to: Vector, ray: Vector) {
  require turn(from, middle) > 0, turn(middle, to) > 0, turn(from, to) > 0, is_direction(ray)
  claim is_between(from, to, ray) == (is_between(from, middle, ray) or is_between(middle, to, ray))

  compare_with_sides(from, from, middle, ray)
  compare_with_sides(from, middle, to, ray)
  compare_with_sides(from, from, to, ray)
}

pub proof fn inner_ray_is_inside(
  from: Vector,
  to: Vector,
  outer_from: Vector,
  outer_to: Vector,
  ray: Vector,
) {
  require turn(outer_from, outer_to) > 0,
    is_inside(from, to, outer_from, outer_to),
    is_up_to(from, to, ray)
  claim is_up_to(outer_from, outer_to, ray)

  compare_with_sides(outer_from, outer_from, outer_to, to)
  compare_with_sides(outer_from, outer_from, outer_to, ray)
  compare_with_sides(outer_from, from, to, ray)
}

// If two wedges both lead up to a ray, one of them has the other's first side.
pub proof fn wedges_overlap(
  a_from: Vector,
  a_to: Vector,
  b_from: Vector,
  b_to: Vector,
  ray: Vector,
) {
  require turn(a_from, a_to) > 0, turn(b_from, b_to) > 0
  require is_up_to(a_from, a_to, ray), is_up_to(b_from, b_to, ray)
  claim is_between(a_from, a_to, b_from) or is_between(b_from, b_to, a_from)

  compare_with_sides(a_from, a_from, a_to, ray)
  compare_with_sides(a_from, b_from, b_to, ray)
  compare_with_sides(a_from, a_from, a_to, b_from)
  compare_with_sides(a_from, b_from, b_to, a_from)
}
