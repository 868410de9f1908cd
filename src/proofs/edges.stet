// Why the outline and the lit pieces are the sectors' own.
part of visibility

proof fn sides_reach_blockers(sectors: [Sector]) {
  require is_fan(sectors)
  claim every sector in sectors {
    sector.blocker.distance_along(sector.from).denominator > 0
      and sector.blocker.distance_along(sector.to).denominator > 0
  }
}

spec fn are_pieces_of(viewpoint: Point, sectors: [Sector], pieces: [Piece]) -> Bool {
  pieces.size == sectors.size
    and every at, piece in pieces { are_ends_of(sectors[at], viewpoint, piece.from, piece.to) }
}

// Whether each gap before, between or after the pieces lies along a ray.
spec fn gaps_follow_rays(viewpoint: Point, pieces: [Piece], start: ExactPoint) -> Bool {
  pieces.size > 0
    and share_a_ray(viewpoint, start, pieces[0].from)
    and share_a_ray(viewpoint, pieces[pieces.size - 1].to, start)
    and every at in 1..pieces.size { share_a_ray(viewpoint, pieces[at - 1].to, pieces[at].from) }
}

proof fn pieces_meet_on_rays(
  viewpoint: Point,
  sectors: [Sector],
  pieces: [Piece],
  apex: ExactPoint?,
) {
  require is_fan(sectors), are_pieces_of(viewpoint, sectors, pieces)
  require if apex is some(corner) { is_at(corner, viewpoint) } else { is_full_turn(sectors) }
  claim gaps_follow_rays(viewpoint, pieces, apex else pieces[0].from)
}

spec fn has_no_repeats(positions: [Size]) -> Bool {
  every later in 0..positions.size {
    every earlier in 0..later { positions[earlier] != positions[later] }
  }
}

// Whether the sectors at these positions all have the same blocker.
spec fn share_a_blocker(sectors: [Sector], positions: [Size]) -> Bool {
  (every at in positions { at < sectors.size }) and every a in positions {
    every b in positions { sectors[a].blocker == sectors[b].blocker }
  }
}

proof fn wall_has_one_blocker(
  plan: Plan,
  viewpoint: Point,
  sectors: [Sector],
  wall: Int,
  positions: [Size],
) {
  require every sector in sectors { is_blocker_of(plan, viewpoint, sector.blocker) }
  require are_positions_of(sectors, wall, positions)
  claim share_a_blocker(sectors, positions)
}

// A blocker spans less than half a turn, so the cross product can put its sectors in order.
proof fn one_blocker_orders(sectors: [Sector], blocker: Blocker, a: Int, b: Int) {
  spec (first, second) =
    (bearing(blocker.from, sectors[a].from), bearing(blocker.from, sectors[b].from))

  require is_fan(sectors), 0 <= a < sectors.size, 0 <= b < sectors.size
  require sectors[a].blocker == blocker, sectors[b].blocker == blocker

  claim (turn(sectors[a].from, sectors[b].from) > 0) == (first < second)
  claim a == b or first != second

  unfold fits(sectors[a])
  unfold fits(sectors[b])
  prove a == b or not is_between(sectors[a].from, sectors[a].to, sectors[b].from) by {
    prove a == b or share_no_ray(sectors[min(a, b)], sectors[max(a, b)])
  }

  compare_with_sides(blocker.from, blocker.from, blocker.to, sectors[a].from)
  compare_with_sides(blocker.from, blocker.from, blocker.to, sectors[b].from)
  compare_with_sides(blocker.from, sectors[a].from, sectors[a].to, sectors[b].from)
  compare_rays(blocker.from, sectors[a].from, sectors[b].from)
}

// A wall that holds the viewpoint is seen edge-on, so it's no sector's blocker.
proof fn own_walls_are_unlit(plan: Plan, viewpoint: Point, sectors: [Sector], walls: [LitWall]) {
  require every sector in sectors { is_blocker_of(plan, viewpoint, sector.blocker) }
  require are_lit_walls(plan, viewpoint, sectors, walls)
  claim are_own_walls_unlit(plan, viewpoint, walls)

  prove every index, wall in plan.walls {
    if is_on_wall(viewpoint, wall) { walls[index].pieces.size == 0 }
  }
}
