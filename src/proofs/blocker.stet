part of blocker

// Putting a point's coordinates in lowest terms doesn't move it off a line.
proof fn stays_on_line(
  point: ExactPoint,
  above_x: Int,
  above_y: Int,
  below: Int,
  x: Int,
  y: Int,
  run: Int,
  rise: Int,
) {
  require below > 0
  require point.x.numerator * below == above_x * point.x.denominator
  require point.y.numerator * below == above_y * point.y.denominator
  require (above_x - x * below) * rise == (above_y - y * below) * run
  claim is_on_line(point, x, y, run, rise)

  spec both = point.x.denominator * point.y.denominator
  prove (point.x.numerator - x * point.x.denominator) * point.y.denominator * rise * below
    == (above_x - x * below) * rise * both
  prove (point.y.numerator - y * point.y.denominator) * point.x.denominator * run * below
    == (above_y - y * below) * run * both
}

// If b is wholly beyond a's line then a is in front, and if it's wholly on the near side then b is.
proof fn sides_decide(a: Blocker, b: Blocker) {
  claim if side(a, b.from) <= 0 and side(a, b.to) <= 0 { is_in_front(a, b) }
  claim if side(a, b.from) >= 0 and side(a, b.to) >= 0 { is_in_front(b, a) }

  prove every ray: Vector {
    if is_between(b.from, b.to, ray) {
      (if side(a, b.from) <= 0 and side(a, b.to) <= 0 { is_no_farther(a, b, ray) })
        and (if side(a, b.from) >= 0 and side(a, b.to) >= 0 { is_no_farther(b, a, ray) })
    }
  } by {
    sides_decide_on_ray(a, b, ray)
  }
}

proof fn sides_decide_on_ray(a: Blocker, b: Blocker, ray: Vector) {
  claim if is_between(b.from, b.to, ray) and side(a, b.from) <= 0 and side(a, b.to) <= 0 {
    is_no_farther(a, b, ray)
  }

  claim if is_between(b.from, b.to, ray) and side(a, b.from) >= 0 and side(a, b.to) >= 0 {
    is_no_farther(b, a, ray)
  }

  // The ray meets b at a weighted mean of b's ends, so that point is on the side that they're on.
  prove turn(ray, b.to) * side(a, b.from) + turn(b.from, ray) * side(a, b.to)
    == turn(a.from, a.to) * approach(b, ray) - turn(b.from, b.to) * approach(a, ray)
}

pub proof fn nearness_is_transitive(a: Blocker, b: Blocker, c: Blocker, ray: Vector) {
  require is_between(a.from, a.to, ray),
    is_between(b.from, b.to, ray),
    is_between(c.from, c.to, ray)
  require is_no_farther(a, b, ray), is_no_farther(b, c, ray)
  claim is_no_farther(a, c, ray)

  prove approach(a, ray) == turn(a.from, ray) + turn(ray, a.to)
  prove approach(b, ray) == turn(b.from, ray) + turn(ray, b.to)
  prove approach(c, ray) == turn(c.from, ray) + turn(ray, c.to)

  fractions_in_order(
    turn(a.from, a.to),
    approach(a, ray),
    turn(b.from, b.to),
    approach(b, ray),
    turn(c.from, c.to),
    approach(c, ray),
  )
}

proof fn fractions_in_order(a: Int, below_a: Int, b: Int, below_b: Int, c: Int, below_c: Int) {
  require below_a > 0,
    below_b > 0,
    below_c > 0,
    a * below_b <= b * below_a,
    b * below_c <= c * below_b
  claim a * below_c <= c * below_a

  mul_monotonic(a * below_b, b * below_a, below_c)
  mul_monotonic(b * below_c, c * below_b, below_a)
}
