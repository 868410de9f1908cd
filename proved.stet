// What the claims mean for the rules in NOTES.md. This file is only here for its proofs.
import ./src/blocker { Blocker, is_nearest, is_no_farther, none_cross }
import ./src/geometry {
  Point, Segment, Vector, are_opposite, bend, is_between, is_on_segment, segments_cross, turn,
}
import ./src/proofs/cones { flank_is_looked_in, view_stays_in_corner }
import ./src/sweep { enclose, is_cone, sweep }
import ./visibility {
  Cone, Direction, Flank, Plan, Room, Wall, blocks, clearance, cone_holds, direction_of, has_width,
  is_on_wall, leads_into, looks_in, is_sound, looks_into, splits_view,
}

// A sound plan and a fair viewpoint always get a view.
pub fn gets_a_view(room: Room, walls: List<Wall>, viewpoint: Point, cone: Cone?) {
  claim never panics
  claim terminates
  claim succeeds
    == (is_sound(room, walls)
      and has_width(cone)
      and looks_into(room, viewpoint, cone)
      and every wall in walls { not splits_view(wall, viewpoint, cone) })

  _ = Plan.new(room, walls).view_from(viewpoint, cone)
}

// Nothing is seen outside the room, or through a wall.
pub proof fn walls_are_opaque(plan: Plan, viewpoint: Point, cone: Cone?, wall: Wall, point: Point) {
  spec sight = Segment { from: viewpoint, to: point }
  spec is_behind_wall =
    plan.walls.has(wall) and segments_cross(Segment { from: wall.from, to: wall.to }, sight)

  require plan.allows(viewpoint, cone), is_behind_wall or clearance(plan.room, point) < 0

  claim not plan.view_from(viewpoint, cone).contains(point)

  if is_behind_wall { crossing_blocks(wall.from, wall.to, viewpoint, point) }
  prove not plan.shows(viewpoint, cone, point)
}

proof fn crossing_blocks(from: Point, to: Point, viewpoint: Point, point: Point) {
  require segments_cross(Segment { from, to }, Segment { from: viewpoint, to: point })
  claim point != viewpoint
    and blocks(from, to, viewpoint, point, :left)
    and blocks(from, to, viewpoint, point, :right)
}

// Nor is anything seen through a corner from which one wall leads off to each side.
pub proof fn corners_are_sealed(
  plan: Plan,
  viewpoint: Point,
  cone: Cone?,
  corner: Point,
  a: Wall,
  b: Wall,
  point: Point,
) {
  require plan.allows(viewpoint, cone), plan.walls.has(a), plan.walls.has(b)
  require is_on_the_way(viewpoint, corner, point)
  require leads_off(a, corner, viewpoint, point, :left),
    leads_off(b, corner, viewpoint, point, :right)
  claim not plan.view_from(viewpoint, cone).contains(point)

  corner_blocks(a, corner, viewpoint, point, :left)

  // The other wall closes the other flank.
  corner_blocks(b, corner, viewpoint, point, :right)
  prove not plan.shows(viewpoint, cone, point)
}

pub spec fn is_on_the_way(from: Point, point: Point, to: Point) -> Bool {
  point != from and point != to and is_on_segment(point, Segment { from, to })
}

// Whether the wall has one end at the corner, and the other on that flank of the line of sight.
pub spec fn leads_off(
  wall: Wall,
  corner: Point,
  viewpoint: Point,
  point: Point,
  flank: Flank,
) -> Bool {
  (wall.from == corner and visibility.is_on_flank(bend(viewpoint, point, wall.to), flank))
    or (wall.to == corner and visibility.is_on_flank(bend(viewpoint, point, wall.from), flank))
}

proof fn corner_blocks(wall: Wall, corner: Point, viewpoint: Point, point: Point, flank: Flank) {
  require is_on_the_way(viewpoint, corner, point), leads_off(wall, corner, viewpoint, point, flank)
  claim blocks(wall.from, wall.to, viewpoint, point, flank)

  corner_separates(corner, if wall.from == corner { wall.to } else { wall.from }, viewpoint, point)
}

proof fn corner_separates(corner: Point, tip: Point, viewpoint: Point, point: Point) {
  spec (near, far) = (bend(corner, tip, viewpoint), bend(corner, tip, point))

  require is_on_the_way(viewpoint, corner, point), bend(viewpoint, point, tip) != 0

  claim are_opposite(near, far)

  prove near * (point.x - corner.x) + far * (corner.x - viewpoint.x) == 0
  prove near * (point.y - corner.y) + far * (corner.y - viewpoint.y) == 0
}

// Whether a wall leads off from the viewpoint along the ray, or the ray doesn't lead into the room.
pub spec fn is_barrier(plan: Plan, viewpoint: Point, ray: Vector) -> Bool {
  not leads_into(plan.room, viewpoint, direction_of(ray)) or any wall in plan.walls {
    is_on_wall(viewpoint, wall)
      and (ray == viewpoint.toward(wall.from) or ray == viewpoint.toward(wall.to))
  }
}

// Two walls or sides that lead off from the viewpoint make a corner, and light never falls both
// inside and outside it. A wall that passes through the viewpoint is a corner of half a turn.
pub proof fn lamp_lights_one_side(
  plan: Plan,
  viewpoint: Point,
  cone: Cone?,
  corner: Cone,
  inner: Point,
  outer: Point,
) {
  spec (inward, outward) = (viewpoint.toward(inner), viewpoint.toward(outer))

  require plan.allows(viewpoint, cone), has_width(corner)
  require is_barrier(plan, viewpoint, corner.from), is_barrier(plan, viewpoint, corner.to)
  require looks_in(corner, direction_of(inward))
  require looks_in(Cone { from: corner.to, to: corner.from }, direction_of(outward))

  claim not (plan.view_from(viewpoint, cone).contains(inner)
    and plan.view_from(viewpoint, cone).contains(outer))

  // The view doesn't look along the corner's first arm.
  barrier_is_dark(plan, viewpoint, cone, corner.from)

  // The corner's other arm isn't looked along either.
  barrier_is_dark(plan, viewpoint, cone, corner.to)
  if cone is some(given) { view_stays_in_corner(given, corner, inward, outward) }
  prove not (plan.shows(viewpoint, cone, inner) and plan.shows(viewpoint, cone, outer))
}

proof fn barrier_is_dark(plan: Plan, viewpoint: Point, cone: Cone?, ray: Vector) {
  require plan.allows(viewpoint, cone), is_barrier(plan, viewpoint, ray)
  claim not looks_in(cone, direction_of(ray))
}

// Whether the second plan has the first one's room and all of its walls, in any order.
pub spec fn is_extended(fewer: Plan, more: Plan) -> Bool {
  fewer.room == more.room and every wall in fewer.walls { more.walls.has(wall) }
}

// Adding walls never brings a point into view.
pub proof fn added_walls_reveal_nothing(
  fewer: Plan,
  more: Plan,
  viewpoint: Point,
  cone: Cone?,
  point: Point,
) {
  require is_extended(fewer, more), more.allows(viewpoint, cone)
  claim if more.view_from(viewpoint, cone).contains(point) {
    fewer.view_from(viewpoint, cone).contains(point)
  }

  prove if more.shows(viewpoint, cone, point) { fewer.shows(viewpoint, cone, point) }
}

// Adding walls that are seen edge-on hides no point either.
pub proof fn edge_on_walls_hide_nothing(
  fewer: Plan,
  more: Plan,
  viewpoint: Point,
  cone: Cone?,
  point: Point,
) {
  require is_extended(fewer, more), more.allows(viewpoint, cone)
  require every wall in more.walls {
    fewer.walls.has(wall) or bend(wall.from, wall.to, viewpoint) == 0
  }

  claim more.view_from(viewpoint, cone).contains(point)
    == fewer.view_from(viewpoint, cone).contains(point)

  prove more.shows(viewpoint, cone, point) == fewer.shows(viewpoint, cone, point)
}

// A cone shows nothing that's outside it or that the full view hides, and all else that's inside
// it. A point on one of its sides is left open here, since light may reach it only from outside the
// cone.
pub proof fn cone_is_part_of_full_view(plan: Plan, viewpoint: Point, cone: Cone, point: Point) {
  spec has_left = cone_holds(cone, viewpoint.toward(point), :left)
  spec has_right = cone_holds(cone, viewpoint.toward(point), :right)

  require plan.allows(viewpoint, cone), plan.allows(viewpoint, none), point != viewpoint

  claim if plan.view_from(viewpoint, cone).contains(point) {
    plan.view_from(viewpoint).contains(point) and (has_left or has_right)
  } else {
    not (plan.view_from(viewpoint).contains(point) and has_left and has_right)
  }
}

// Whether the second cone looks in every direction that the first does.
pub spec fn is_within(narrow: Cone, wide: Cone?) -> Bool {
  every way: Direction {
    if looks_in(narrow, way) { looks_in(wide, way) }
  }
}

// The same goes for a cone within a wider one, where there may be no full view. It's never refused
// if the wider one isn't.
pub proof fn cone_is_part_of_wider_one(
  plan: Plan,
  viewpoint: Point,
  narrow: Cone,
  wide: Cone,
  point: Point,
) {
  spec ray = viewpoint.toward(point)
  spec (has_left, has_right) = (cone_holds(narrow, ray, :left), cone_holds(narrow, ray, :right))

  require plan.allows(viewpoint, wide), has_width(narrow), is_within(narrow, wide)
  require point != viewpoint

  claim plan.allows(viewpoint, narrow)
  claim if plan.view_from(viewpoint, narrow).contains(point) {
    plan.view_from(viewpoint, wide).contains(point) and (has_left or has_right)
  } else {
    not (plan.view_from(viewpoint, wide).contains(point) and has_left and has_right)
  }

  prove plan.allows(viewpoint, narrow)
  flank_is_looked_in(narrow, ray, :left)
  flank_is_looked_in(narrow, ray, :right)
  flank_is_looked_in(wide, ray, :left)
  flank_is_looked_in(wide, ray, :right)
}

// Those rules are about integer points. The rest are about how far each of the sweep's rays goes.

// Where one wall ends at the start of another, no ray gets past the pair, even through their
// corner.
pub proof fn no_light_leaks(
  blockers: [Blocker],
  start: Vector,
  end: Vector?,
  a: Blocker,
  b: Blocker,
  ray: Vector,
) {
  require is_cone(start, end),
    enclose(blockers, start, end),
    none_cross(blockers),
    blockers.has(a),
    blockers.has(b),
    a.to == b.from

  // The ray meets either wall, at any point up to b's far end.
  require (turn(a.from, ray) >= 0 and turn(ray, a.to) >= 0 and (ray.x, ray.y) != (0, 0))
    or is_between(b.from, b.to, ray)

  claim every sector in sweep(blockers, start, end) {
    if is_between(sector.from, sector.to, ray) {
      (is_between(a.from, a.to, ray) and is_no_farther(sector.blocker, a, ray))
        or (is_between(b.from, b.to, ray) and is_no_farther(sector.blocker, b, ray))
    }
  }

  pair_covers(a, b, ray)
}

proof fn pair_covers(a: Blocker, b: Blocker, ray: Vector) {
  require a.to == b.from
  require (turn(a.from, ray) >= 0 and turn(ray, a.to) >= 0 and (ray.x, ray.y) != (0, 0))
    or is_between(b.from, b.to, ray)
  claim is_between(a.from, a.to, ray) or is_between(b.from, b.to, ray)

  prove turn(a.from, ray) * turn(a.to, b.to) + turn(ray, a.to) * turn(a.from, b.to)
    == turn(a.from, a.to) * turn(ray, b.to)
  prove turn(a.from, a.to) * ray.x == turn(ray, a.to) * a.from.x + turn(a.from, ray) * a.to.x
  prove turn(a.from, a.to) * ray.y == turn(ray, a.to) * a.from.y + turn(a.from, ray) * a.to.y
}

// With more walls, no ray goes farther than it did. The two sweeps may have different cones, so
// with the same walls this also says that a cone doesn't change what its rays reach.
pub proof fn more_walls_show_no_more(
  fewer: [Blocker],
  more: [Blocker],
  first_cone: (Vector, Vector?),
  second_cone: (Vector, Vector?),
  ray: Vector,
) {
  require is_cone(first_cone.0, first_cone.1), is_cone(second_cone.0, second_cone.1)
  require enclose(fewer, first_cone.0, first_cone.1), enclose(more, second_cone.0, second_cone.1)
  require none_cross(more), every blocker in fewer { more.has(blocker) }

  claim every before in sweep(fewer, first_cone.0, first_cone.1) {
    every after in sweep(more, second_cone.0, second_cone.1) {
      if is_between(before.from, before.to, ray) and is_between(after.from, after.to, ray) {
        is_no_farther(after.blocker, before.blocker, ray)
      }
    }
  }

  // The first sweep's blocker is one of the second's, and the ray meets it.
  prove every before in sweep(fewer, first_cone.0, first_cone.1) {
    if is_between(before.from, before.to, ray) { is_nearest(fewer, before.blocker, ray) }
  }

  // The second sweep's blocker is the nearest of all those.
  prove every after in sweep(more, second_cone.0, second_cone.1) {
    if is_between(after.from, after.to, ray) { is_nearest(more, after.blocker, ray) }
  }
}
