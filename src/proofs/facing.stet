// Why a cone's two sides tell whether every direction inside it leads into the room.
part of visibility

spec fn is_axis(ahead: Vector) -> Bool {
  ahead == east or ahead == north or ahead == west or ahead == south
}

spec fn heads(way: Direction, ahead: Vector) -> Bool { way.x * ahead.x + way.y * ahead.y > 0 }

// Whether the viewpoint is in the room, and the cone faces away from each side that holds it.
spec fn faces_inward(room: Room, viewpoint: Point, cone: Cone?) -> Bool {
  given = cone else return clearance(room, viewpoint) > 0
  clearance(room, viewpoint) >= 0
    and (viewpoint.x > room.left or given.faces(east))
    and (viewpoint.y > room.bottom or given.faces(north))
    and (viewpoint.x < room.right or given.faces(west))
    and (viewpoint.y < room.top or given.faces(south))
}

proof fn facing_is_looking_in(room: Room, viewpoint: Point, cone: Cone?) {
  require has_width(cone)
  claim looks_into(room, viewpoint, cone) == faces_inward(room, viewpoint, cone)

  // A side that the cone doesn't face has a direction that's looked in and doesn't lead inward.
  if not faces_inward(room, viewpoint, cone) {
    side_is_faced(room, viewpoint, cone, east)
    side_is_faced(room, viewpoint, cone, north)
    side_is_faced(room, viewpoint, cone, west)
    side_is_faced(room, viewpoint, cone, south)
  }
}

// A direction that's looked in. If the cone doesn't face ahead, this doesn't head that way.
spec fn stray(cone: Cone?, ahead: Vector) -> Direction {
  (leftward, rightward) =
    (Direction { x: -ahead.y, y: ahead.x }, Direction { x: ahead.y, y: -ahead.x })
  Cone { from, to } = cone else return leftward
  if looks_in(cone, leftward) { return leftward }
  if looks_in(cone, rightward) { return rightward }
  if turn(from, to) > 0 {
    Direction { x: from.x + to.x, y: from.y + to.y }
  } else {
    Direction { x: -from.y, y: from.x }
  }
}

proof fn stray_is_looked_in(cone: Cone?, ahead: Vector) {
  require has_width(cone), is_axis(ahead)
  claim looks_in(cone, stray(cone, ahead))
  claim if heads(stray(cone, ahead), ahead) { cone is some(given) and given.faces(ahead) }
}

proof fn side_is_faced(room: Room, viewpoint: Point, cone: Cone?, ahead: Vector) {
  spec is_on_side = (ahead == east and viewpoint.x <= room.left)
    or (ahead == north and viewpoint.y <= room.bottom)
    or (ahead == west and viewpoint.x >= room.right)
    or (ahead == south and viewpoint.y >= room.top)

  require has_width(cone), is_axis(ahead)

  claim if looks_into(room, viewpoint, cone) {
    clearance(room, viewpoint) >= 0 and if is_on_side { cone is some(given) and given.faces(ahead) }
  }

  stray_is_looked_in(cone, ahead)
}

// Whether the rays on that flank of this one, and close enough to it, head the given way.
spec fn flank_heads(ray: Vector, flank: Flank, ahead: Vector) -> Bool {
  along(ray, ahead) > 0 or (along(ray, ahead) == 0 and is_on_flank(turn(ray, ahead), flank))
}

// Whether a flank of the ray leads into the box between these offsets from the viewpoint.
spec fn flank_enters(low: Vector, high: Vector, ray: Vector, flank: Flank) -> Bool {
  low.x <= 0 <= high.x
    and low.y <= 0 <= high.y
    and (low.x < 0 or flank_heads(ray, flank, east))
    and (low.y < 0 or flank_heads(ray, flank, north))
    and (high.x > 0 or flank_heads(ray, flank, west))
    and (high.y > 0 or flank_heads(ray, flank, south))
}

proof fn held_flank_heads_on(cone: Cone, ahead: Vector, ray: Vector, flank: Flank) {
  require has_width(cone), is_axis(ahead), is_direction(ray), cone_holds(cone, ray, flank)
  claim if cone.faces(ahead) { flank_heads(ray, flank, ahead) }

  unfold cone_holds(cone, ray, flank)
  spec (after, before) = (turn(cone.from, ray), turn(ray, cone.to))
  prove turn(cone.from, cone.to) * ray.x == before * cone.from.x + after * cone.to.x
  prove turn(cone.from, cone.to) * ray.y == before * cone.from.y + after * cone.to.y
}

proof fn held_flank_enters(plan: Plan, viewpoint: Point, cone: Cone?, ray: Vector, flank: Flank) {
  spec low = viewpoint.toward(plan.surface(plan.walls.size).from)
  spec high = viewpoint.toward(plan.surface(plan.walls.size + 2).from)

  require looks_into(plan.room, viewpoint, cone), has_width(cone)
  require is_direction(ray), cone_holds(cone, ray, flank)

  claim flank_enters(low, high, ray, flank) and clearance(plan.room, viewpoint) >= 0

  facing_is_looking_in(plan.room, viewpoint, cone)

  // Any of the four sides may hold the viewpoint.
  if cone is some(given) {
    held_flank_heads_on(given, east, ray, flank)
    held_flank_heads_on(given, north, ray, flank)
    held_flank_heads_on(given, west, ray, flank)
    held_flank_heads_on(given, south, ray, flank)
  }
}
