part of blocker

// Putting a point's coordinates in lowest terms doesn't move it off a line.
proof fn stays_on_line(
  point: ExactPoint,
  above_x: Int,
  above_y: Int,
  below: Int,
  x: Int,
  y: Int,
  run: Int,
  rise: Int,
) {
  require below > 0
  require point.x.numerator * below == above_x * point.x.denominator
  require point.y.numerator * below == above_y * point.y.denominator
  require (above_x - x * below) * rise == (above_y - y * below) * run
  claim is_on_line(point, x, y, run, rise)
}

spec fn is_in_line(a: Blocker, b: Blocker) -> Bool { side(a, b.from) == 0 and side(a, b.to) == 0 }

// These two say which side of a's line b is on. It may touch the line, but not lie along it.
spec fn has_beyond(a: Blocker, b: Blocker) -> Bool {
  side(a, b.from) <= 0 and side(a, b.to) <= 0 and not is_in_line(a, b)
}

spec fn has_within(a: Blocker, b: Blocker) -> Bool {
  side(a, b.from) >= 0 and side(a, b.to) >= 0 and not is_in_line(a, b)
}

// Whether a outranks b whatever their numbers are.
spec fn is_nearer(a: Blocker, b: Blocker, ray: Vector) -> Bool {
  lead(a, b, ray) > 0 or (lead(a, b, ray) == 0 and lead(a, b, leftward(ray)) > 0)
}

// If b is wholly beyond a's line then a is in front, and if it's wholly on the near side then b is.
proof fn sides_decide(a: Blocker, b: Blocker) {
  spec a_wins = has_beyond(a, b) or (is_in_line(a, b) and a.surface <= b.surface)
  spec b_wins = has_within(a, b) or (is_in_line(a, b) and b.surface <= a.surface)

  claim if a_wins { is_in_front(a, b) }
  claim if b_wins { is_in_front(b, a) }
  claim if is_in_line(a, b) { is_in_line(b, a) } by { lines_are_shared(a, b) }

  prove every ray: Vector {
    if is_between(b.from, b.to, ray) {
      (if a_wins { outranks(a, b, ray) }) and (if b_wins { outranks(b, a, ray) })
    }
  } by {
    sides_decide_on_ray(a, b, ray)
  }
}

proof fn lines_are_shared(a: Blocker, b: Blocker) {
  require is_in_line(a, b)
  claim is_in_line(b, a)

  prove lead(a, b, a.from) == turn(a.from, a.to) * side(b, a.from)
}

// A ray meets b at a weighted mean of b's ends, so that point is on the side that they're on.
proof fn lead_by_sides(a: Blocker, b: Blocker, ray: Vector) {
  claim lead(b, a, ray) == turn(ray, b.to) * side(a, b.from) + turn(b.from, ray) * side(a, b.to)
  claim lead(a, b, ray) == -lead(b, a, ray)
}

proof fn sides_decide_on_ray(a: Blocker, b: Blocker, ray: Vector) {
  require is_between(b.from, b.to, ray)
  claim if has_beyond(a, b) { is_nearer(a, b, ray) }
  claim if has_within(a, b) { is_nearer(b, a, ray) }
  claim if is_in_line(a, b) { lead(a, b, ray) == 0 and lead(a, b, leftward(ray)) == 0 }

  lead_by_sides(a, b, ray)
  lead_by_sides(a, b, leftward(ray))
  turns_inward(b.from, b.to, ray)
}

// Turning left from a wedge's first side leads into it.
proof fn turns_inward(from: Vector, to: Vector, ray: Vector) {
  require turn(from, to) > 0, turn(ray, to) > 0
  claim if turn(from, ray) == 0 { turn(from, leftward(ray)) > 0 }

  prove turn(from, leftward(ray)) * turn(ray, to)
    == turn(from, to) * turn(ray, leftward(ray)) + turn(from, ray) * turn(leftward(ray), to)
  prove turn(ray, leftward(ray)) > 0
}

pub proof fn nearness_is_transitive(a: Blocker, b: Blocker, c: Blocker, ray: Vector) {
  require outranks(a, b, ray), outranks(b, c, ray)
  claim outranks(a, c, ray)

  leads_add_up(a, b, c, ray)
  leads_add_up(a, b, c, leftward(ray))
}

proof fn leads_add_up(a: Blocker, b: Blocker, c: Blocker, ray: Vector) {
  claim adds_up(lead(b, c, ray), lead(a, b, ray), lead(a, c, ray))

  fractions_are_ordered(
    approach(c, ray),
    turn(c.from, c.to),
    approach(b, ray),
    turn(b.from, b.to),
    approach(a, ray),
    turn(a.from, a.to),
  )
}

// A blocker that outranks another on one ray is no farther on any that touches both, even at an
// end.
pub proof fn rank_lasts(a: Blocker, b: Blocker, known: Vector, ray: Vector) {
  require not do_cross(a, b), is_between(a.from, a.to, known), is_between(b.from, b.to, known)
  require outranks(a, b, known), touches(a, ray), touches(b, ray)
  claim lead(a, b, ray) >= 0

  sides_decide_on_ray(a, b, known)
  sides_decide_on_ray(b, a, known)
  sides_decide_at_ends(a, b, ray)
  sides_decide_at_ends(b, a, ray)
}

pub spec fn touches(blocker: Blocker, ray: Vector) -> Bool {
  turn(blocker.from, ray) >= 0 and turn(ray, blocker.to) >= 0
}

proof fn sides_decide_at_ends(a: Blocker, b: Blocker, ray: Vector) {
  require touches(b, ray)
  claim if side(a, b.from) <= 0 and side(a, b.to) <= 0 { lead(a, b, ray) >= 0 }
  claim if side(a, b.from) >= 0 and side(a, b.to) >= 0 { lead(b, a, ray) >= 0 }

  lead_by_sides(a, b, ray)
}

pub proof fn nearer_is_passed_first(near: Blocker, far: Blocker, point: Vector) {
  require lead(near, far, point) >= 0
  claim if side(far, point) < 0 { side(near, point) < 0 }

  prove lead(near, far, point)
    == turn(near.from, near.to) * side(far, point) - turn(far.from, far.to) * side(near, point)
}
