// Why the sectors' triangles have just the points with a clear line of sight.
part of visibility

proof fn fan_is_what_shows(plan: Plan, viewpoint: Point, cone: Cone?, sectors: [Sector]) {
  require looks_into(plan.room, viewpoint, cone), has_width(cone)
  require is_fan(sectors), spans(sectors, cone), are_sectors_of(plan, viewpoint, cone, sectors)
  claim every point: Point {
    plan.shows(viewpoint, cone, point)
      == (point == viewpoint or is_in_fan(sectors, viewpoint.toward(point)))
  } by {
    if point != viewpoint {
      flank_is_lit(plan, viewpoint, cone, sectors, point, :left)
      flank_is_lit(plan, viewpoint, cone, sectors, point, :right)
      fan_by_flanks(sectors, viewpoint.toward(point))
    }
  }
}

spec fn holds(sector: Sector, ray: Vector, flank: Flank) -> Bool {
  opaque

  wedge_holds(sector.from, sector.to, ray, flank)
}

spec fn is_beyond(seen: Blocker, offset: Vector) -> Bool {
  opaque

  blocker.side(seen, offset) < 0
}

spec fn lights(sectors: [Sector], offset: Vector, flank: Flank) -> Bool {
  any sector in sectors {
    holds(sector, offset, flank) and not is_beyond(sector.blocker, offset)
  }
}

spec fn surface_blocks(
  plan: Plan,
  number: Int,
  viewpoint: Point,
  point: Point,
  flank: Flank,
) -> Bool {
  blocks(plan.surface(number).from, plan.surface(number).to, viewpoint, point, flank)
}

spec fn is_blocked(plan: Plan, viewpoint: Point, point: Point, flank: Flank) -> Bool {
  opaque

  any number in 0..plan.surface_count() { surface_blocks(plan, number, viewpoint, point, flank) }
}

proof fn fan_by_flanks(sectors: [Sector], offset: Vector) {
  require is_direction(offset), every sector in sectors { fits(sector) }
  claim is_in_fan(sectors, offset)
    == (lights(sectors, offset, :left) or lights(sectors, offset, :right))

  prove every sector in sectors {
    is_in_triangle(sector, offset)
      == ((holds(sector, offset, :left) or holds(sector, offset, :right))
        and not is_beyond(sector.blocker, offset))
  } by {
    prove turn(sector.from, offset) != 0 or turn(offset, sector.to) != 0 by {
      compare_with_sides(offset, sector.from, sector.to, offset)
    }
  }
}

proof fn flank_is_lit(
  plan: Plan,
  viewpoint: Point,
  cone: Cone?,
  sectors: [Sector],
  point: Point,
  flank: Flank,
) {
  spec offset = viewpoint.toward(point)

  require looks_into(plan.room, viewpoint, cone), has_width(cone), point != viewpoint
  require is_fan(sectors), spans(sectors, cone), are_sectors_of(plan, viewpoint, cone, sectors)

  claim lights(sectors, offset, flank)
    == (clearance(plan.room, point) >= 0 and is_clear(plan.walls, viewpoint, cone, point, flank))

  fan_holds_cone(sectors, cone, offset, flank)
  if cone_holds(cone, offset, flank) { walls_or_sides_block(plan, viewpoint, cone, point, flank) }
  prove every sector in sectors {
    if holds(sector, offset, flank) {
      is_beyond(sector.blocker, offset) == is_blocked(plan, viewpoint, point, flank)
    }
  } by {
    nearest_decides(plan, viewpoint, sector, point, flank)
  }
}

// Whether a flank of the ray is in the arc from `start` to `end`. If they're alike, that's a full
// turn.
spec fn arc_holds(start: Vector, end: Vector, ray: Vector, flank: Flank) -> Bool {
  (at, limit) = (bearing(start, ray), bearing(start, end))
  limit == 0 or if flank is :left { at < limit } else { 0 < at <= limit }
}

proof fn fan_holds_cone(sectors: [Sector], cone: Cone?, ray: Vector, flank: Flank) {
  require is_fan(sectors), spans(sectors, cone), has_width(cone), is_direction(ray)
  claim cone_holds(cone, ray, flank) == any sector in sectors { holds(sector, ray, flank) }

  fan_holds_arc(sectors, sectors.size, ray, flank)
  if cone is some(given) { cone_is_arc(given, ray, flank) }
}

proof fn fan_holds_arc(sectors: [Sector], count: Int, ray: Vector, flank: Flank) {
  require is_fan(sectors), 0 < count <= sectors.size, is_direction(ray)
  claim arc_holds(sectors[0].from, sectors[count - 1].to, ray, flank)
    == any at in 0..count { holds(sectors[at], ray, flank) }
  decreases count

  spec (first, last) = (sectors[0], sectors[count - 1])
  if count > 1 {
    fan_holds_arc(sectors, count - 1, ray, flank)
    prove not is_between(last.from, last.to, first.from)
  }

  arc_grows(first.from, last, ray, flank)
}

proof fn arc_grows(start: Vector, sector: Sector, ray: Vector, flank: Flank) {
  require is_direction(start), is_direction(ray), turn(sector.from, sector.to) > 0
  require sector.from == start or not is_between(sector.from, sector.to, start)
  claim arc_holds(start, sector.to, ray, flank)
    == (holds(sector, ray, flank)
      or (sector.from != start and arc_holds(start, sector.from, ray, flank)))

  compare_with_sides(start, sector.from, sector.to, ray)
}

proof fn cone_is_arc(cone: Cone, ray: Vector, flank: Flank) {
  require has_width(cone), is_direction(ray)
  claim cone_holds(cone, ray, flank) == arc_holds(cone.from, cone.to, ray, flank)

  if turn(cone.from, cone.to) > 0 { compare_with_sides(cone.from, cone.from, cone.to, ray) }
  if turn(cone.from, cone.to) < 0 { compare_with_sides(cone.from, cone.to, cone.from, ray) }
}

proof fn blocking_is_seen(
  segment: Segment,
  viewpoint: Point,
  seen: Blocker,
  point: Point,
  flank: Flank,
) {
  spec offset = viewpoint.toward(point)

  require is_seen_as(segment, viewpoint, seen)

  claim blocks(segment.from, segment.to, viewpoint, point, flank)
    == (wedge_holds(seen.from, seen.to, offset, flank) and is_beyond(seen, offset))
}

// If any surface blocks the way, the sector's own does.
proof fn nearest_decides(plan: Plan, viewpoint: Point, sector: Sector, point: Point, flank: Flank) {
  spec offset = viewpoint.toward(point)
  spec nearest = sector.blocker

  require fits(sector), is_on_nearest(plan, viewpoint, sector), holds(sector, offset, flank)

  claim is_beyond(nearest, offset) == is_blocked(plan, viewpoint, point, flank)

  blocker_holds(plan, viewpoint, sector, offset, flank)
  blocking_is_seen(plan.surface(nearest.surface), viewpoint, nearest, point, flank)
  prove every number in 0..plan.surface_count() {
    if surface_blocks(plan, number, viewpoint, point, flank) { is_beyond(nearest, offset) }
  } by {
    nearest_blocks_too(plan, viewpoint, sector, point, flank, number)
  }
}

proof fn blocker_holds(plan: Plan, viewpoint: Point, sector: Sector, ray: Vector, flank: Flank) {
  require fits(sector), is_on_nearest(plan, viewpoint, sector), holds(sector, ray, flank)
  claim is_blocker_of(plan, viewpoint, sector.blocker)
  claim wedge_holds(sector.blocker.from, sector.blocker.to, ray, flank)

  if flank is :right {
    inner_ray_is_inside(sector.from, sector.to, sector.blocker.from, sector.blocker.to, ray)
  }
}

proof fn nearest_blocks_too(
  plan: Plan,
  viewpoint: Point,
  sector: Sector,
  point: Point,
  flank: Flank,
  number: Int,
) {
  spec offset = viewpoint.toward(point)

  require fits(sector), is_on_nearest(plan, viewpoint, sector), holds(sector, offset, flank)
  require 0 <= number < plan.surface_count(), surface_blocks(plan, number, viewpoint, point, flank)

  claim is_beyond(sector.blocker, offset)

  spec surface = plan.surface(number)
  spec (from, to) = (viewpoint.toward(surface.from), viewpoint.toward(surface.to))
  prove turn(from, to) != 0 by {
    unfold blocks(surface.from, surface.to, viewpoint, point, flank)
  }

  spec other = if turn(from, to) > 0 {
    Blocker { from, to, surface: number }
  } else {
    Blocker { from: to, to: from, surface: number }
  }

  blocking_is_seen(surface, viewpoint, other, point, flank)
  nearest_leads(plan, viewpoint, sector, other, offset, flank)
  nearer_is_passed_first(sector.blocker, other, offset)
}

proof fn nearest_leads(
  plan: Plan,
  viewpoint: Point,
  sector: Sector,
  other: Blocker,
  ray: Vector,
  flank: Flank,
) {
  spec nearest = sector.blocker

  require fits(sector), is_on_nearest(plan, viewpoint, sector), holds(sector, ray, flank)
  require is_blocker_of(plan, viewpoint, other), wedge_holds(other.from, other.to, ray, flank)

  claim lead(nearest, other, ray) >= 0

  if flank is :right {
    // The ray may be the one at which the sector ends, so the two are compared on an earlier one.
    unfold fits(sector)
    wedges_overlap(sector.from, sector.to, other.from, other.to, ray)
    spec earlier = if is_between(sector.from, sector.to, other.from) {
      other.from
    } else {
      sector.from
    }

    nearest_outranks(plan, viewpoint, sector, other, earlier)
    blocker_holds(plan, viewpoint, sector, ray, flank)
    surfaces_are_apart(plan, nearest.surface, other.surface)
    crossing_is_seen(
      plan.surface(nearest.surface),
      plan.surface(other.surface),
      viewpoint,
      nearest,
      other,
    )
    rank_lasts(nearest, other, earlier, ray)
  }
}

proof fn nearest_outranks(
  plan: Plan,
  viewpoint: Point,
  sector: Sector,
  other: Blocker,
  ray: Vector,
) {
  require is_on_nearest(plan, viewpoint, sector), is_between(sector.from, sector.to, ray)
  require is_blocker_of(plan, viewpoint, other), is_between(other.from, other.to, ray)
  claim is_between(sector.blocker.from, sector.blocker.to, ray)
    and outranks(sector.blocker, other, ray)
}

// Within the cone, the room's sides block just the points that are outside the room.
proof fn walls_or_sides_block(
  plan: Plan,
  viewpoint: Point,
  cone: Cone?,
  point: Point,
  flank: Flank,
) {
  require looks_into(plan.room, viewpoint, cone), has_width(cone)
  require point != viewpoint, cone_holds(cone, viewpoint.toward(point), flank)
  claim is_blocked(plan, viewpoint, point, flank)
    == (clearance(plan.room, point) < 0
      or any wall in plan.walls { blocks(wall.from, wall.to, viewpoint, point, flank) })

  sides_block_outside(plan, viewpoint, cone, point, flank)
}

proof fn sides_block_outside(
  plan: Plan,
  viewpoint: Point,
  cone: Cone?,
  point: Point,
  flank: Flank,
) {
  spec first = plan.walls.size

  require looks_into(plan.room, viewpoint, cone), has_width(cone)
  require point != viewpoint, cone_holds(cone, viewpoint.toward(point), flank)

  claim (clearance(plan.room, point) < 0)
    == (surface_blocks(plan, first, viewpoint, point, flank)
      or surface_blocks(plan, first + 1, viewpoint, point, flank)
      or surface_blocks(plan, first + 2, viewpoint, point, flank)
      or surface_blocks(plan, first + 3, viewpoint, point, flank))

  held_flank_enters(plan, viewpoint, cone, viewpoint.toward(point), flank)
  side_blocks(plan, first, viewpoint, point, flank)
  side_blocks(plan, first + 1, viewpoint, point, flank)
  side_blocks(plan, first + 2, viewpoint, point, flank)
  side_blocks(plan, first + 3, viewpoint, point, flank)
  box_shades_outside(
    viewpoint.toward(plan.surface(first).from),
    viewpoint.toward(plan.surface(first + 2).from),
    viewpoint.toward(point),
    flank,
  )
}

spec fn shades(from: Vector, to: Vector, offset: Vector, flank: Flank) -> Bool {
  opaque

  turn(from, to) > 0
    and wedge_holds(from, to, offset, flank)
    and turn(from, offset) + turn(offset, to) > turn(from, to)
}

proof fn side_blocks(plan: Plan, number: Int, viewpoint: Point, point: Point, flank: Flank) {
  spec from = viewpoint.toward(plan.surface(number).from)
  spec to = viewpoint.toward(plan.surface(number).to)

  require clearance(plan.room, viewpoint) >= 0, plan.walls.size <= number < plan.surface_count()

  claim surface_blocks(plan, number, viewpoint, point, flank)
    == shades(from, to, viewpoint.toward(point), flank)

  room_is_left_of_side(plan, number, viewpoint)
  if turn(from, to) > 0 {
    spec seen = Blocker { from, to, surface: 0 }
    blocking_is_seen(plan.surface(number), viewpoint, seen, point, flank)
  }
}

proof fn box_shades_outside(low: Vector, high: Vector, offset: Vector, flank: Flank) {
  spec low_right = Vector { x: high.x, y: low.y }
  spec high_left = Vector { x: low.x, y: high.y }

  require flank_enters(low, high, offset, flank)

  claim (low.x <= offset.x <= high.x and low.y <= offset.y <= high.y)
    != (shades(low, low_right, offset, flank)
      or shades(low_right, high, offset, flank)
      or shades(high, high_left, offset, flank)
      or shades(high_left, low, offset, flank))
}
