// The terms that the claims about plans and views are written in. None of this is built.
part of visibility

// Whether the room has some area and holds all the walls, and no two of those cross.
pub spec fn is_sound(room: Room, walls: [Wall]) -> Bool {
  has_area(room) and (every wall in walls { is_wall_in_room(room, wall) }) and every a in walls {
    every b in walls { not walls_cross(a, b) }
  }
}

pub spec fn has_area(room: Room) -> Bool { room.left < room.right and room.bottom < room.top }

pub spec fn is_wall_in_room(room: Room, wall: Wall) -> Bool {
  clearance(room, wall.from) >= 0 and clearance(room, wall.to) >= 0
}

// How far the point is from the room's nearest side. It's negative outside the room.
pub spec fn clearance(room: Room, point: Point) -> Int {
  min(
    min(point.x - room.left, room.right - point.x),
    min(point.y - room.bottom, room.top - point.y),
  )
}

pub spec fn walls_cross(a: Wall, b: Wall) -> Bool {
  segments_cross(Segment { from: a.from, to: a.to }, Segment { from: b.from, to: b.to })
}

// Whether the name has a wall's position, and that wall's label.
pub spec fn is_name(walls: [Wall], name: WallName) -> Bool {
  name.index < walls.size and name.label == walls[name.index].label
}

// A surface is a wall or a side of the room. The walls are numbered first.
spec fn Plan.surface_count(self) -> Int { @walls.size + 4 }

spec fn Plan.surface(self, number: Int) -> Segment {
  if @walls.get(number) is some(wall) { return Segment { from: wall.from, to: wall.to } }
  Room { left, bottom, right, top } = @room
  match number - @walls.size {
    0 => Segment { from: Point { x: left, y: bottom }, to: Point { x: right, y: bottom } }
    1 => Segment { from: Point { x: right, y: bottom }, to: Point { x: right, y: top } }
    2 => Segment { from: Point { x: right, y: top }, to: Point { x: left, y: top } }
    else => Segment { from: Point { x: left, y: top }, to: Point { x: left, y: bottom } }
  }
}

// Whether the blocker is the segment, as it's seen from the viewpoint.
spec fn is_seen_as(segment: Segment, viewpoint: Point, blocker: Blocker) -> Bool {
  (from, to) = (viewpoint.toward(segment.from), viewpoint.toward(segment.to))
  (blocker.from == from and blocker.to == to) or (blocker.from == to and blocker.to == from)
}

spec fn is_blocker_of(plan: Plan, viewpoint: Point, blocker: Blocker) -> Bool {
  blocker.wall < plan.surface_count() and is_seen_as(plan.surface(blocker.wall), viewpoint, blocker)
}

// Whether there's no cone, or its sides are two different directions.
pub spec fn has_width(cone: Cone?) -> Bool {
  if cone is some(given) { is_cone(given.from, given.to) } else { true }
}

pub spec fn is_in_view(cone: Cone?, ray: Vector) -> Bool {
  if cone is some(given) { is_in_cone(given.from, given.to, ray) } else { true }
}

pub spec fn is_on_wall(point: Point, wall: Wall) -> Bool {
  is_on_segment(point, Segment { from: wall.from, to: wall.to })
}

pub spec fn Plan.allows(self, viewpoint: Point, cone: Cone?) -> Bool {
  has_width(cone)
    and clearance(@room, viewpoint) > 0
    and every wall in @walls { not is_on_wall(viewpoint, wall) }
}

// Whether the sector's blocker is a surface of the plan, which each of its rays meets, and which
// outranks every other surface that the ray meets.
spec fn is_on_nearest(plan: Plan, viewpoint: Point, sector: Sector) -> Bool {
  opaque

  nearest = sector.blocker
  is_blocker_of(plan, viewpoint, nearest) and every ray: Vector {
    if is_between(sector.from, sector.to, ray) {
      is_between(nearest.from, nearest.to, ray) and every other: Blocker {
        if is_blocker_of(plan, viewpoint, other) and is_between(other.from, other.to, ray) {
          outranks(nearest, other, ray)
        }
      }
    }
  }
}

// Whether the sectors hold just the rays that are in view, and give each its nearest surface.
spec fn are_sectors_of(plan: Plan, viewpoint: Point, cone: Cone?, sectors: [Sector]) -> Bool {
  (every sector in sectors { is_on_nearest(plan, viewpoint, sector) }) and every ray: Vector {
    if is_direction(ray) { has_ray(sectors, ray) == is_in_view(cone, ray) }
  }
}

// Whether each sector lies within its blocker and starts where the one before it ends, and no ray
// is in two of them.
spec fn is_fan(sectors: [Sector]) -> Bool {
  sectors.size > 0
    and (every sector in sectors { fits(sector) })
    and (every at in 1..sectors.size { sectors[at - 1].to == sectors[at].from })
    and are_disjoint(sectors)
}

spec fn fits(sector: Sector) -> Bool {
  opaque

  is_inside(sector.from, sector.to, sector.blocker.from, sector.blocker.to)
}

spec fn is_full_turn(sectors: [Sector]) -> Bool { sectors.last()?.to == sectors.first()?.from }
