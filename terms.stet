// The terms that the claims about plans and views are written in. None of this is built.
part of visibility

// Whether the room has some area and holds all the walls, and no two of those cross.
pub spec fn is_sound(room: Room, walls: [Wall]) -> Bool {
  has_area(room) and (every wall in walls { is_wall_in_room(room, wall) }) and every a in walls {
    every b in walls { not walls_cross(a, b) }
  }
}

pub spec fn has_area(room: Room) -> Bool { room.left < room.right and room.bottom < room.top }

pub spec fn is_wall_in_room(room: Room, wall: Wall) -> Bool {
  clearance(room, wall.from) >= 0 and clearance(room, wall.to) >= 0
}

// How far the point is from the room's nearest side. It's negative outside the room.
pub spec fn clearance(room: Room, point: Point) -> Int {
  min(
    min(point.x - room.left, room.right - point.x),
    min(point.y - room.bottom, room.top - point.y),
  )
}

pub spec fn walls_cross(a: Wall, b: Wall) -> Bool {
  segments_cross(Segment { from: a.from, to: a.to }, Segment { from: b.from, to: b.to })
}

// Whether the name has a wall's position, and that wall's label.
pub spec fn is_name(walls: [Wall], name: WallName) -> Bool {
  name.index < walls.size and name.label == walls[name.index].label
}

// A surface is a wall or a side of the room. The walls are numbered first.
spec fn Plan.surface_count(self) -> Int { @walls.size + 4 }

spec fn Plan.surface(self, number: Int) -> Segment {
  if @walls.get(number) is some(wall) { return Segment { from: wall.from, to: wall.to } }
  Room { left, bottom, right, top } = @room
  match number - @walls.size {
    0 => Segment { from: Point { x: left, y: bottom }, to: Point { x: right, y: bottom } }
    1 => Segment { from: Point { x: right, y: bottom }, to: Point { x: right, y: top } }
    2 => Segment { from: Point { x: right, y: top }, to: Point { x: left, y: top } }
    else => Segment { from: Point { x: left, y: top }, to: Point { x: left, y: bottom } }
  }
}

// Whether the blocker is the segment, as it's seen from the viewpoint.
spec fn is_seen_as(segment: Segment, viewpoint: Point, blocker: Blocker) -> Bool {
  (from, to) = (viewpoint.toward(segment.from), viewpoint.toward(segment.to))
  (blocker.from == from and blocker.to == to) or (blocker.from == to and blocker.to == from)
}

spec fn is_blocker_of(plan: Plan, viewpoint: Point, blocker: Blocker) -> Bool {
  blocker.surface < plan.surface_count()
    and is_seen_as(plan.surface(blocker.surface), viewpoint, blocker)
}

// Whether there's no cone, or its sides are two different directions.
pub spec fn has_width(cone: Cone?) -> Bool {
  if cone is some(given) { is_cone(given.from, given.to) } else { true }
}

pub spec fn is_in_view(cone: Cone?, ray: Vector) -> Bool {
  if cone is some(given) { is_in_cone(given.from, given.to, ray) } else { true }
}

// Unlike a `Vector`, this can be of any length, so even the narrowest cone has one inside it.
pub spec data Direction { x: Int, y: Int }

pub spec fn direction_of(ray: Vector) -> Direction { Direction { x: ray.x, y: ray.y } }

// Whether the direction is strictly inside the cone. With no cone, every direction is looked in.
pub spec fn looks_in(cone: Cone?, way: Direction) -> Bool {
  Cone { from, to } = cone else return way.x != 0 or way.y != 0
  (after, before) = (from.x * way.y - from.y * way.x, way.x * to.y - way.y * to.x)
  if turn(from, to) > 0 { return after > 0 and before > 0 }

  // A wider cone has all but the wedge from its last side on to its first.
  not (before <= 0 and after <= 0)
}

// Whether a short step in this direction ends strictly inside the room.
pub spec fn leads_into(room: Room, point: Point, way: Direction) -> Bool {
  clearance(room, point) >= 0
    and (point.x > room.left or way.x > 0)
    and (point.x < room.right or way.x < 0)
    and (point.y > room.bottom or way.y > 0)
    and (point.y < room.top or way.y < 0)
}

pub spec fn looks_into(room: Room, viewpoint: Point, cone: Cone?) -> Bool {
  opaque

  every way: Direction {
    if looks_in(cone, way) { leads_into(room, viewpoint, way) }
  }
}

// Whether the wall leads off from the viewpoint in a direction that's looked in. It leads toward
// each of its ends, apart from one that's at the viewpoint.
pub spec fn splits_view(wall: Wall, viewpoint: Point, cone: Cone?) -> Bool {
  opaque

  is_on_wall(viewpoint, wall)
    and (looks_in(cone, direction_of(viewpoint.toward(wall.from)))
      or looks_in(cone, direction_of(viewpoint.toward(wall.to))))
}

pub spec fn is_on_wall(point: Point, wall: Wall) -> Bool {
  is_on_segment(point, Segment { from: wall.from, to: wall.to })
}

pub spec fn Plan.allows(self, viewpoint: Point, cone: Cone?) -> Bool {
  has_width(cone)
    and looks_into(@room, viewpoint, cone)
    and every wall in @walls { not splits_view(wall, viewpoint, cone) }
}

// Whether the sector's blocker is a surface of the plan, which each of its rays meets, and which
// outranks every other surface that the ray meets.
spec fn is_on_nearest(plan: Plan, viewpoint: Point, sector: Sector) -> Bool {
  opaque

  nearest = sector.blocker
  is_blocker_of(plan, viewpoint, nearest) and every ray: Vector {
    if is_between(sector.from, sector.to, ray) {
      is_between(nearest.from, nearest.to, ray) and every other: Blocker {
        if is_blocker_of(plan, viewpoint, other) and is_between(other.from, other.to, ray) {
          outranks(nearest, other, ray)
        }
      }
    }
  }
}

// Whether the sectors hold just the rays that are in view, and give each its nearest surface.
spec fn are_sectors_of(plan: Plan, viewpoint: Point, cone: Cone?, sectors: [Sector]) -> Bool {
  (every sector in sectors { is_on_nearest(plan, viewpoint, sector) }) and every ray: Vector {
    if is_direction(ray) { has_ray(sectors, ray) == is_in_view(cone, ray) }
  }
}

spec fn is_full_turn(sectors: [Sector]) -> Bool { sectors.last()?.to == sectors.first()?.from }

// Whether sectors that meet always name different surfaces. In a full turn, the last meets the
// first.
spec fn are_whole(sectors: [Sector], cone: Cone?) -> Bool {
  opaque

  (every at in 1..sectors.size {
    sectors[at - 1].blocker.surface != sectors[at].blocker.surface
  })
    and if cone is none {
      sectors.last()?.blocker.surface != sectors.first()?.blocker.surface
    }
}

spec fn starts_at_positive_x(sectors: [Sector]) -> Bool {
  sectors.first() is some(first) and is_between(first.from, first.to, Vector { x: 1, y: 0 })
}

// Whether each edge starts where the one before it ends, and the last leads back to the first.
pub spec fn is_closed(edges: [Edge]) -> Bool {
  edges.size > 0 and is_path(edges, edges[0].from, edges[0].from)
}

spec fn is_path(edges: [Edge], from: ExactPoint, to: ExactPoint) -> Bool {
  last = edges.last() else return from == to
  edges[0].from == from
    and last.to == to
    and every at in 1..edges.size { edges[at - 1].to == edges[at].from }
}

// Whether the point is where the ray meets the blocker's line.
spec fn is_corner(point: ExactPoint, viewpoint: Point, ray: Vector, blocker: Blocker) -> Bool {
  Blocker { from, to, .. } = blocker
  is_on_ray(point, viewpoint, ray)
    and is_on_line(point, viewpoint.x + from.x, viewpoint.y + from.y, to.x - from.x, to.y - from.y)
}

// Whether these are the ends of the piece that the sector lights, in counterclockwise order.
spec fn are_ends_of(sector: Sector, viewpoint: Point, from: ExactPoint, to: ExactPoint) -> Bool {
  opaque

  is_corner(from, viewpoint, sector.from, sector.blocker)
    and is_corner(to, viewpoint, sector.to, sector.blocker)
}

// Whether the kind names the surface that has this number.
spec fn is_kind_of(plan: Plan, number: Int, kind: EdgeKind) -> Bool {
  match kind {
    :wall(name) => name.index == number and is_name(plan.walls, name)
    :room(:bottom) => number == plan.walls.size
    :room(:right) => number == plan.walls.size + 1
    :room(:top) => number == plan.walls.size + 2
    :room(:left) => number == plan.walls.size + 3
    :shadow => false
  }
}

spec fn lit_edges(edges: [Edge]) -> [Edge] { edges.filter(edge => edge.kind is not :shadow) }

spec fn is_edge_of(plan: Plan, viewpoint: Point, sector: Sector, edge: Edge) -> Bool {
  opaque

  are_ends_of(sector, viewpoint, edge.from, edge.to)
    and is_kind_of(plan, sector.blocker.surface, edge.kind)
}

// Whether there's one edge for each sector, in the same order, with that sector's ends and name.
spec fn are_edges_of(plan: Plan, viewpoint: Point, sectors: [Sector], edges: [Edge]) -> Bool {
  edges.size == sectors.size
    and every at, edge in edges { is_edge_of(plan, viewpoint, sectors[at], edge) }
}

// Whether each shadow edge joins two different corners that are on one ray from the viewpoint.
spec fn shadows_follow_rays(viewpoint: Point, edges: [Edge]) -> Bool {
  every edge in edges {
    if edge.kind is :shadow {
      edge.from != edge.to and share_a_ray(viewpoint, edge.from, edge.to)
    }
  }
}

spec fn share_a_ray(viewpoint: Point, a: ExactPoint, b: ExactPoint) -> Bool {
  opaque

  any ray: Vector {
    (is_at(a, viewpoint) or is_on_ray(a, viewpoint, ray))
      and (is_at(b, viewpoint) or is_on_ray(b, viewpoint, ray))
  }
}

spec fn is_at(corner: ExactPoint, point: Point) -> Bool {
  corner.x.numerator == point.x
    and corner.x.denominator == 1
    and corner.y.numerator == point.y
    and corner.y.denominator == 1
}

// Whether one shadow edge never follows another, so that none can lead to a corner of its own.
spec fn shadows_are_single(edges: [Edge]) -> Bool {
  every at in 1..edges.size {
    edges[at - 1].kind is not :shadow or edges[at].kind is not :shadow
  }
}

// Whether the positions are those of all the sectors that light this wall, and of no others.
spec fn are_positions_of(sectors: [Sector], wall: Int, positions: [Size]) -> Bool {
  (every at in positions { at < sectors.size and sectors[at].blocker.surface == wall })
    and every at, sector in sectors {
      if sector.blocker.surface == wall {
        any position in positions { position == at }
      }
    }
}

spec fn runs_counterclockwise(sectors: [Sector], positions: [Size]) -> Bool {
  (every at in positions { at < sectors.size }) and every later in 0..positions.size {
    every earlier in 0..later {
      turn(sectors[positions[earlier]].from, sectors[positions[later]].from) > 0
    }
  }
}

// Whether the pieces are those of the sectors at these positions. If the wall runs clockwise about
// the viewpoint, their order is reversed, and so is each piece.
spec fn follow_wall(
  wall: Wall,
  viewpoint: Point,
  sectors: [Sector],
  positions: [Size],
  pieces: [Piece],
) -> Bool {
  pieces.size == positions.size and every nth, at in positions {
    (ahead, back) = (pieces[nth], pieces[pieces.size - 1 - nth])
    at < sectors.size
      and if bend(wall.from, wall.to, viewpoint) < 0 {
        are_ends_of(sectors[at], viewpoint, back.to, back.from)
      } else {
        are_ends_of(sectors[at], viewpoint, ahead.from, ahead.to)
      }
  }
}

// Whether the lit wall has this wall's label, and one piece for each sector that lights it, in
// order.
spec fn is_lit_wall(
  plan: Plan,
  viewpoint: Point,
  sectors: [Sector],
  index: Int,
  lit: LitWall,
) -> Bool {
  opaque

  wall = plan.walls.get(index) else return false
  lit.label == wall.label and any positions: List<Size> {
    are_positions_of(sectors, index, positions)
      and runs_counterclockwise(sectors, positions)
      and follow_wall(wall, viewpoint, sectors, positions, lit.pieces)
  }
}

spec fn are_lit_walls(plan: Plan, viewpoint: Point, sectors: [Sector], walls: [LitWall]) -> Bool {
  walls.size == plan.walls.size
    and every index, lit in walls { is_lit_wall(plan, viewpoint, sectors, index, lit) }
}

spec fn are_own_walls_unlit(plan: Plan, viewpoint: Point, walls: [LitWall]) -> Bool {
  opaque

  walls.size == plan.walls.size and every index, wall in plan.walls {
    if is_on_wall(viewpoint, wall) { walls[index].pieces.size == 0 }
  }
}

// Whether a sector's triangle has the point at this offset from the viewpoint, counting its edges.
spec fn is_in_triangle(sector: Sector, offset: Vector) -> Bool {
  turn(sector.from, offset) >= 0
    and turn(offset, sector.to) >= 0
    and blocker.side(sector.blocker, offset) >= 0
}

spec fn is_in_fan(sectors: [Sector], offset: Vector) -> Bool {
  any sector in sectors { is_in_triangle(sector, offset) }
}

spec fn spans(sectors: [Sector], cone: Cone?) -> Bool {
  given = cone else return is_full_turn(sectors)
  sectors.first()?.from == given.from and sectors.last()?.to == given.to
}

// What it means for a point to be visible, with no sweep. Light needs some width, so it has to get
// there along one flank of the line of sight or the other.
pub spec fn Plan.shows(self, viewpoint: Point, cone: Cone?, point: Point) -> Bool {
  opaque

  if point == viewpoint { return true }
  clearance(@room, point) >= 0
    and (is_clear(@walls, viewpoint, cone, point, :left)
      or is_clear(@walls, viewpoint, cone, point, :right))
}

pub spec type Flank = left | right

pub spec fn is_clear(
  walls: [Wall],
  viewpoint: Point,
  cone: Cone?,
  point: Point,
  flank: Flank,
) -> Bool {
  cone_holds(cone, viewpoint.toward(point), flank)
    and every wall in walls { not blocks(wall.from, wall.to, viewpoint, point, flank) }
}

// Whether a wall's line passes between the viewpoint and the point, and just one of its ends is on
// that flank of the line of sight.
pub spec fn blocks(from: Point, to: Point, viewpoint: Point, point: Point, flank: Flank) -> Bool {
  opaque

  are_opposite(bend(from, to, viewpoint), bend(from, to, point))
    and is_on_flank(bend(viewpoint, point, from), flank)
      != is_on_flank(bend(viewpoint, point, to), flank)
}

pub spec fn is_on_flank(leftness: Int, flank: Flank) -> Bool {
  if flank is :left { leftness > 0 } else { leftness < 0 }
}

pub spec fn cone_holds(cone: Cone?, ray: Vector, flank: Flank) -> Bool {
  opaque

  Cone { from, to } = cone else return true
  if turn(from, to) > 0 { return wedge_holds(from, to, ray, flank) }
  if turn(from, to) < 0 { return not wedge_holds(to, from, ray, flank) }
  turn(from, ray) > 0 or (turn(from, ray) == 0 and is_on_flank(along(from, ray), flank))
}

// A wedge has just the left flank of its first side, and the right flank of its last.
pub spec fn wedge_holds(from: Vector, to: Vector, ray: Vector, flank: Flank) -> Bool {
  if flank is :left { is_between(from, to, ray) } else { is_up_to(from, to, ray) }
}
