part of blocker

// Putting a point's coordinates in lowest terms doesn't move it off a line.
proof fn stays_on_line(
  point: ExactPoint,
  above_x: Int,
  above_y: Int,
  below: Int,
  x: Int,
  y: Int,
  run: Int,
  rise: Int,
) {
  require below > 0
  require point.x.numerator * below == above_x * point.x.denominator
  require point.y.numerator * below == above_y * point.y.denominator
  require (above_x - x * below) * rise == (above_y - y * below) * run
  claim is_on_line(point, x, y, run, rise)
}

// If b is wholly beyond a's line then a is in front, and if it's wholly on the near side then b is.
proof fn sides_decide(a: Blocker, b: Blocker) {
  claim if side(a, b.from) <= 0 and side(a, b.to) <= 0 { is_in_front(a, b) }
  claim if side(a, b.from) >= 0 and side(a, b.to) >= 0 { is_in_front(b, a) }

  prove every ray: Vector {
    if is_between(b.from, b.to, ray) {
      (if side(a, b.from) <= 0 and side(a, b.to) <= 0 { is_no_farther(a, b, ray) })
        and (if side(a, b.from) >= 0 and side(a, b.to) >= 0 { is_no_farther(b, a, ray) })
    }
  } by {
    sides_decide_on_ray(a, b, ray)
  }
}

proof fn sides_decide_on_ray(a: Blocker, b: Blocker, ray: Vector) {
  claim if is_between(b.from, b.to, ray) and side(a, b.from) <= 0 and side(a, b.to) <= 0 {
    is_no_farther(a, b, ray)
  }

  claim if is_between(b.from, b.to, ray) and side(a, b.from) >= 0 and side(a, b.to) >= 0 {
    is_no_farther(b, a, ray)
  }

  // The ray meets b at a weighted mean of b's ends, so that point is on the side that they're on.
  prove turn(ray, b.to) * side(a, b.from) + turn(b.from, ray) * side(a, b.to)
    == turn(a.from, a.to) * approach(b, ray) - turn(b.from, b.to) * approach(a, ray)
}

pub proof fn nearness_is_transitive(a: Blocker, b: Blocker, c: Blocker, ray: Vector) {
  require is_between(a.from, a.to, ray),
    is_between(b.from, b.to, ray),
    is_between(c.from, c.to, ray)
  require is_no_farther(a, b, ray), is_no_farther(b, c, ray)
  claim is_no_farther(a, c, ray)
}
