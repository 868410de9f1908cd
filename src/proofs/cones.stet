// How the directions that a cone looks in relate to the flanks that it holds.
import ../../visibility {
  Cone, Direction, Flank, cone_holds, direction_of, has_width, is_on_flank, looks_in,
}
import ../bearing { along, bearing, bearing_by_half, is_direction }
import ../geometry { Vector, turn }
import ./wedges { compare_rays }

// A direction on that flank of the ray, which is closer to it than any other Vector's.
pub spec fn beside(ray: Vector, flank: Flank) -> Direction {
  (x, y) = (ray.x * (1 << 90), ray.y * (1 << 90))
  if flank is :left {
    Direction { x: x - ray.y, y: y + ray.x }
  } else {
    Direction { x: x + ray.y, y: y - ray.x }
  }
}

pub proof fn flank_is_looked_in(cone: Cone, ray: Vector, flank: Flank) {
  require has_width(cone), is_direction(ray)
  claim cone_holds(cone, ray, flank) == looks_in(cone, beside(ray, flank))

  // The flank and the direction beside the ray agree about the cone's first side.
  side_decides(cone.from, ray, flank)

  // The cone's last side goes the same way.
  side_decides(cone.to, ray, flank)
  sides_agree(cone, ray)
}

proof fn side_decides(side: Vector, ray: Vector, flank: Flank) {
  spec way = beside(ray, flank)
  spec leftness = side.x * way.y - side.y * way.x

  require is_direction(side), is_direction(ray)

  claim leftness != 0
  claim (leftness > 0)
    == (turn(side, ray) > 0 or (turn(side, ray) == 0 and is_on_flank(along(side, ray), flank)))

  prove turn(side, ray) != 0 or along(side, ray) != 0
}

// Where a ray is in line with one side of a cone, the other side tells which way it points.
proof fn sides_agree(cone: Cone, ray: Vector) {
  spec (from, to) = (cone.from, cone.to)

  require has_width(cone), is_direction(ray)

  claim if turn(from, ray) == 0 and turn(from, to) != 0 {
    turn(ray, to) != 0 and (along(from, ray) > 0) == ((turn(ray, to) > 0) == (turn(from, to) > 0))
  }

  claim if turn(ray, to) == 0 and turn(from, to) != 0 {
    turn(from, ray) != 0 and (along(to, ray) > 0) == ((turn(from, ray) > 0) == (turn(from, to) > 0))
  }

  claim if turn(from, to) == 0 {
    (turn(from, ray) > 0) == (turn(ray, to) > 0)
      and (turn(from, ray) < 0) == (turn(ray, to) < 0)
      and (along(from, ray) > 0) == (along(to, ray) < 0)
      and (along(from, ray) < 0) == (along(to, ray) > 0)
  }

  prove turn(from, ray) != 0 or along(from, ray) != 0
  prove turn(ray, to) != 0 or along(to, ray) != 0
  prove along(from, from) > 0 and along(to, to) > 0
  prove along(from, from) * turn(ray, to)
    == along(from, ray) * turn(from, to) - turn(from, ray) * along(from, to)
  prove along(to, to) * turn(from, ray)
    == along(to, ray) * turn(from, to) - turn(ray, to) * along(from, to)
  prove along(from, from) * along(to, ray)
    == along(from, to) * along(from, ray) + turn(from, to) * turn(from, ray)
}

spec fn touches(cone: Cone, ray: Vector) -> Bool {
  cone_holds(cone, ray, :left) or cone_holds(cone, ray, :right)
}

// A cone that has neither arm of a corner inside it can't reach both into and out of the corner.
pub proof fn view_stays_in_corner(cone: Cone, corner: Cone, inward: Vector, outward: Vector) {
  spec rest = Cone { from: corner.to, to: corner.from }

  require has_width(cone), has_width(corner)
  require not looks_in(cone, direction_of(corner.from)), not looks_in(cone, direction_of(corner.to))
  require looks_in(corner, direction_of(inward)), looks_in(rest, direction_of(outward))

  claim not (touches(cone, inward) and touches(cone, outward))

  looks_by_bearing(cone.from, cone, corner.from)
  looks_by_bearing(cone.from, cone, corner.to)
  looks_by_bearing(cone.from, cone, inward)
  looks_by_bearing(cone.from, cone, outward)
  looks_by_bearing(cone.from, corner, inward)
  looks_by_bearing(cone.from, rest, outward)
}

proof fn looks_by_bearing(start: Vector, cone: Cone, ray: Vector) {
  spec (low, high, at) = (bearing(start, cone.from), bearing(start, cone.to), bearing(start, ray))

  require is_direction(start), has_width(cone), is_direction(ray)

  claim bearing(start, start) == 0 and low != high and at >= 0 and low >= 0 and high >= 0
  claim looks_in(cone, direction_of(ray))
    == if low < high { low < at < high } else { low < at or at < high }
  claim if touches(cone, ray) {
    if low < high { low <= at <= high } else { low <= at or at <= high }
  }

  compare_rays(start, cone.from, cone.to)
  compare_rays(start, cone.from, ray)
  compare_rays(start, ray, cone.to)
  sides_agree(cone, ray)
  sides_agree(cone, start)
}
