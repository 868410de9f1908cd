part of bearing

spec fn is_slope(above: Int, below: Int) -> Bool {
  -(1 << 83) <= above <= 1 << 83 and 0 < below <= 1 << 83
}

proof fn rank_is_within_half(above: Int, below: Int) {
  claim if is_slope(above, below) { 0 < slope_rank(above, below) < half_turn() }
}

proof fn rank_keeps_order(a: Int, below_a: Int, b: Int, below_b: Int) {
  require is_slope(a, below_a), is_slope(b, below_b)
  claim (a * below_b < b * below_a) == (slope_rank(a, below_a) < slope_rank(b, below_b))

  spec rank_a = (a * (1 << 170)).floor_div(below_a)
  spec rank_b = (b * (1 << 170)).floor_div(below_b)
  prove rank_a * below_a <= a * (1 << 170) < (rank_a + 1) * below_a
  prove rank_b * below_b <= b * (1 << 170) < (rank_b + 1) * below_b
  product_grows(below_a, below_b, 1 << 83, 1 << 83)
  if a * below_b < b * below_a {
    prove rank_a * (below_a * below_b) < rank_b * (below_a * below_b)
  } else {
    prove rank_b * (below_a * below_b) < (rank_a + 1) * (below_a * below_b)
  }
}

pub proof fn bearing_by_half(start: Vector, ray: Vector) {
  claim 0 <= bearing(start, ray) < 2 * half_turn()
  claim (bearing(start, ray) == 0) == (turn(start, ray) == 0 and along(start, ray) > 0)
  claim (0 < bearing(start, ray) < half_turn()) == (turn(start, ray) > 0)
  claim (bearing(start, ray) > half_turn()) == (turn(start, ray) < 0)
  claim if is_direction(start) { bearing(start, start) == 0 }
}

// Whether the second bearing is less than half a turn counterclockwise from the first.
pub spec fn is_left_turn(from: Int, to: Int) -> Bool {
  0 < to - from < half_turn() or to - from < -half_turn()
}

pub proof fn turn_by_bearing(start: Vector, a: Vector, b: Vector) {
  claim if is_direction(start) and is_direction(a) and is_direction(b) {
    (turn(a, b) > 0) == is_left_turn(bearing(start, a), bearing(start, b))
  }

  if is_direction(start) and is_direction(a) and is_direction(b) {
    prove along(start, a) * turn(start, b) - turn(start, a) * along(start, b)
      == along(start, start) * turn(a, b)
    turn_in_frame(along(start, a), turn(start, a), along(start, b), turn(start, b))
  }
}

proof fn turn_in_frame(ahead_a: Int, aside_a: Int, ahead_b: Int, aside_b: Int) {
  require is_in_frame(ahead_a, aside_a), is_in_frame(ahead_b, aside_b)
  claim (ahead_a * aside_b > aside_a * ahead_b)
    == is_left_turn(bearing_in_frame(ahead_a, aside_a), bearing_in_frame(ahead_b, aside_b))

  spec a = if aside_a > 0 { -ahead_a } else { ahead_a }
  spec b = if aside_b > 0 { -ahead_b } else { ahead_b }
  spec below_a = max(aside_a, -aside_a)
  spec below_b = max(aside_b, -aside_b)
  rank_is_within_half(a, below_a)
  if aside_a != 0 and aside_b != 0 {
    rank_keeps_order(a, below_a, b, below_b)
    rank_keeps_order(b, below_b, a, below_a)
  }
}

spec fn is_in_frame(ahead: Int, aside: Int) -> Bool {
  -(1 << 83) <= ahead <= 1 << 83 and -(1 << 83) <= aside <= 1 << 83 and (ahead != 0 or aside != 0)
}

// Whether the bearing is in the arc that runs counterclockwise from one bearing up to another.
pub spec fn is_in_arc(from: Int, to: Int, at: Int) -> Bool {
  if from < to { from <= at < to } else { from <= at or at < to }
}

pub proof fn between_by_bearing(start: Vector, from: Vector, to: Vector, ray: Vector) {
  claim if is_direction(start) and is_direction(ray) and turn(from, to) > 0 {
    is_between(from, to, ray)
      == is_in_arc(bearing(start, from), bearing(start, to), bearing(start, ray))
  }

  turn_by_bearing(start, from, to)
  turn_by_bearing(start, ray, from)
  turn_by_bearing(start, ray, to)
}
