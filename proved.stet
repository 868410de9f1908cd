// What the sweep's claims mean for the rules in NOTES.md. This file is only here for its proofs.
import ./src/blocker { Blocker, is_nearest, is_no_farther, none_cross }
import ./src/geometry { Vector, is_between, turn }
import ./src/sweep { enclose, is_cone, sweep }

// Where one wall ends at the start of another, no ray gets past the pair, even through their
// corner.
pub proof fn no_light_leaks(
  blockers: [Blocker],
  start: Vector,
  end: Vector?,
  a: Blocker,
  b: Blocker,
  ray: Vector,
) {
  require is_cone(start, end),
    enclose(blockers),
    none_cross(blockers),
    blockers.has(a),
    blockers.has(b),
    a.to == b.from

  // The ray meets either wall, at any point up to b's far end.
  require (turn(a.from, ray) >= 0 and turn(ray, a.to) >= 0 and (ray.x, ray.y) != (0, 0))
    or is_between(b.from, b.to, ray)

  claim every sector in sweep(blockers, start, end) {
    if is_between(sector.from, sector.to, ray) {
      (is_between(a.from, a.to, ray) and is_no_farther(sector.blocker, a, ray))
        or (is_between(b.from, b.to, ray) and is_no_farther(sector.blocker, b, ray))
    }
  }

  pair_covers(a, b, ray)
}

proof fn pair_covers(a: Blocker, b: Blocker, ray: Vector) {
  require a.to == b.from
  require (turn(a.from, ray) >= 0 and turn(ray, a.to) >= 0 and (ray.x, ray.y) != (0, 0))
    or is_between(b.from, b.to, ray)
  claim is_between(a.from, a.to, ray) or is_between(b.from, b.to, ray)

  prove turn(a.from, ray) * turn(a.to, b.to) + turn(ray, a.to) * turn(a.from, b.to)
    == turn(a.from, a.to) * turn(ray, b.to)
  prove turn(a.from, a.to) * ray.x == turn(ray, a.to) * a.from.x + turn(a.from, ray) * a.to.x
  prove turn(a.from, a.to) * ray.y == turn(ray, a.to) * a.from.y + turn(a.from, ray) * a.to.y
}

// With more walls, no ray goes farther than it did. The two sweeps may have different cones, so
// with the same walls this also says that a cone doesn't change what its rays reach.
pub proof fn more_walls_show_no_more(
  fewer: [Blocker],
  more: [Blocker],
  first_cone: (Vector, Vector?),
  second_cone: (Vector, Vector?),
  ray: Vector,
) {
  require is_cone(first_cone.0, first_cone.1), is_cone(second_cone.0, second_cone.1)
  require enclose(fewer), none_cross(more), every blocker in fewer { more.has(blocker) }

  claim every before in sweep(fewer, first_cone.0, first_cone.1) {
    every after in sweep(more, second_cone.0, second_cone.1) {
      if is_between(before.from, before.to, ray) and is_between(after.from, after.to, ray) {
        is_no_farther(after.blocker, before.blocker, ray)
      }
    }
  }

  // The first sweep's blocker is one of the second's, and the ray meets it.
  prove every before in sweep(fewer, first_cone.0, first_cone.1) {
    if is_between(before.from, before.to, ray) { is_nearest(fewer, before.blocker, ray) }
  }

  // The second sweep's blocker is the nearest of all those.
  prove every after in sweep(more, second_cone.0, second_cone.1) {
    if is_between(after.from, after.to, ray) { is_nearest(more, after.blocker, ray) }
  }
}
