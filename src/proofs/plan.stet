// Why a plan's walls and sides are what the sweep needs.
part of visibility

spec fn is_edge_on(segment: Segment, viewpoint: Point) -> Bool {
  turn(viewpoint.toward(segment.from), viewpoint.toward(segment.to)) == 0
}

spec fn is_listed(plan: Plan, viewpoint: Point, blockers: [Blocker], number: Int) -> Bool {
  is_edge_on(plan.surface(number), viewpoint)
    or any blocker in blockers { blocker.surface == number }
}

// Whether the blockers are all the surfaces that aren't seen edge-on, and nothing else.
spec fn are_blockers_of(plan: Plan, viewpoint: Point, blockers: [Blocker]) -> Bool {
  (every blocker in blockers { is_blocker_of(plan, viewpoint, blocker) })
    and every number in 0..plan.surface_count() { is_listed(plan, viewpoint, blockers, number) }
}

proof fn blockers_suit_sweep(plan: Plan, viewpoint: Point, cone: Cone?, blockers: [Blocker]) {
  require looks_into(plan.room, viewpoint, cone), has_width(cone)
  require are_blockers_of(plan, viewpoint, blockers)
  claim none_cross(blockers) and enclose(blockers, cone?.from else east, cone?.to)

  prove every a in blockers {
    every b in blockers { not do_cross(a, b) }
  } by {
    surfaces_are_apart(plan, a.surface, b.surface)
    crossing_is_seen(plan.surface(a.surface), plan.surface(b.surface), viewpoint, a, b)
  }

  prove every ray: Vector {
    if is_direction(ray) and is_in_view(cone, ray) {
      any blocker in blockers { is_between(blocker.from, blocker.to, ray) }
    }
  } by {
    some_side_stops(plan, viewpoint, cone, blockers, ray)
  }
}

proof fn crossing_is_seen(
  a: Segment,
  b: Segment,
  viewpoint: Point,
  seen_a: Blocker,
  seen_b: Blocker,
) {
  require is_seen_as(a, viewpoint, seen_a), is_seen_as(b, viewpoint, seen_b)
  claim do_cross(seen_a, seen_b) == segments_cross(a, b)

  side_is_seen(a, viewpoint, seen_a, b.from)
}

proof fn side_is_seen(segment: Segment, viewpoint: Point, seen: Blocker, point: Point) {
  spec leftness = bend(segment.from, segment.to, point)

  require is_seen_as(segment, viewpoint, seen)

  claim blocker.side(seen, viewpoint.toward(point))
    == if seen.from == viewpoint.toward(segment.from) { leftness } else { -leftness }
}

proof fn surfaces_are_apart(plan: Plan, a: Int, b: Int) {
  require 0 <= a < plan.surface_count(), 0 <= b < plan.surface_count()
  claim not segments_cross(plan.surface(a), plan.surface(b))

  // The plan's own claim covers two walls. Nothing can cross a side without leaving the room.
  if max(a, b) >= plan.walls.size {
    spec inner = plan.surface(min(a, b))
    room_is_left_of_side(plan, max(a, b), inner.from)
    room_is_left_of_side(plan, max(a, b), inner.to)
  }
}

proof fn room_is_left_of_side(plan: Plan, number: Int, point: Point) {
  spec side = plan.surface(number)

  require number >= plan.walls.size

  claim if clearance(plan.room, point) >= 0 { bend(side.from, side.to, point) >= 0 }
}

proof fn some_side_stops(
  plan: Plan,
  viewpoint: Point,
  cone: Cone?,
  blockers: [Blocker],
  ray: Vector,
) {
  require looks_into(plan.room, viewpoint, cone), has_width(cone)
  require are_blockers_of(plan, viewpoint, blockers), is_direction(ray), is_in_view(cone, ray)
  claim any blocker in blockers { is_between(blocker.from, blocker.to, ray) }

  spec first = plan.walls.size
  held_flank_enters(plan, viewpoint, cone, ray, :left)
  box_is_closed(
    viewpoint.toward(plan.surface(first).from),
    viewpoint.toward(plan.surface(first + 2).from),
    ray,
  )

  // Whichever side the ray meets is among the blockers, be it the bottom or the right,
  side_stops(plan, viewpoint, blockers, first, ray)
  side_stops(plan, viewpoint, blockers, first + 1, ray)

  // or else the top or the left.
  side_stops(plan, viewpoint, blockers, first + 2, ray)
  side_stops(plan, viewpoint, blockers, first + 3, ray)
}

// A side that holds the viewpoint makes no wedge.
spec fn is_in_wedge(from: Vector, to: Vector, ray: Vector) -> Bool {
  turn(from, to) > 0 and is_between(from, to, ray)
}

proof fn side_stops(plan: Plan, viewpoint: Point, blockers: [Blocker], number: Int, ray: Vector) {
  spec from = viewpoint.toward(plan.surface(number).from)
  spec to = viewpoint.toward(plan.surface(number).to)

  require are_blockers_of(plan, viewpoint, blockers)
  require plan.walls.size <= number < plan.surface_count()

  claim if is_in_wedge(from, to, ray) {
    any blocker in blockers { is_between(blocker.from, blocker.to, ray) }
  }
}

proof fn box_is_closed(low: Vector, high: Vector, ray: Vector) {
  spec low_right = Vector { x: high.x, y: low.y }
  spec high_left = Vector { x: low.x, y: high.y }

  require flank_enters(low, high, ray, :left), is_direction(ray)

  claim is_in_wedge(low, low_right, ray)
    or is_in_wedge(low_right, high, ray)
    or is_in_wedge(high, high_left, ray)
    or is_in_wedge(high_left, low, ray)
}
