// Why the sweep's sectors are right for the plan, before and after their first piece is mended.
part of visibility

proof fn sweep_suits_plan(plan: Plan, viewpoint: Point, blockers: [Blocker], sectors: [Sector]) {
  require are_blockers_of(plan, viewpoint, blockers),
    every sector in sectors { is_right(blockers, sector) }
  claim every sector in sectors { fits(sector) and is_on_nearest(plan, viewpoint, sector) } by {
    right_sector_fits(blockers, sector)
    right_sector_is_nearest(plan, viewpoint, blockers, sector)
  }
}

proof fn right_sector_fits(blockers: [Blocker], sector: Sector) {
  require is_right(blockers, sector)
  claim fits(sector)

  wedge_is_inside(sector.from, sector.to, sector.blocker.from, sector.blocker.to)
}

proof fn right_sector_is_nearest(
  plan: Plan,
  viewpoint: Point,
  blockers: [Blocker],
  sector: Sector,
) {
  require are_blockers_of(plan, viewpoint, blockers), is_right(blockers, sector)
  claim is_on_nearest(plan, viewpoint, sector)

  prove every other: Blocker {
    if is_blocker_of(plan, viewpoint, other) { blockers.has(other) }
  }
}

// Whether the sector is the other two together.
spec fn is_join(joined: Sector, a: Sector, b: Sector) -> Bool {
  joined.blocker == a.blocker and joined.blocker == b.blocker and every ray: Vector {
    is_between(joined.from, joined.to, ray)
      == (is_between(a.from, a.to, ray) or is_between(b.from, b.to, ray))
  }
}

// Whether the last sector has been joined to the first, and the others left alone.
spec fn is_mended(swept: [Sector], sectors: [Sector]) -> Bool {
  sectors.size == swept.size - 1
    and sectors.size > 0
    and is_join(sectors[0], swept[swept.size - 1], swept[0])
    and every at in 1..sectors.size { sectors[at] == swept[at] }
}

proof fn sectors_join(last: Sector, first: Sector) {
  spec joined = Sector { ..first, from: last.from }

  require fits(last), fits(first), last.to == first.from, last.blocker == first.blocker

  claim fits(joined) and is_join(joined, last, first) and last != first

  wedges_join(last.from, first.from, first.to, first.blocker.from, first.blocker.to)
}

proof fn mending_keeps_apart(swept: [Sector], sectors: [Sector]) {
  require is_mended(swept, sectors), are_disjoint(swept)
  claim are_disjoint(sectors)
}

proof fn join_is_nearest(plan: Plan, viewpoint: Point, joined: Sector, a: Sector, b: Sector) {
  require is_join(joined, a, b),
    is_on_nearest(plan, viewpoint, a),
    is_on_nearest(plan, viewpoint, b)
  claim is_on_nearest(plan, viewpoint, joined)
}

proof fn mending_keeps_light(plan: Plan, viewpoint: Point, swept: [Sector], sectors: [Sector]) {
  require sectors == swept or is_mended(swept, sectors),
    are_sectors_of(plan, viewpoint, none, swept)
  claim are_sectors_of(plan, viewpoint, none, sectors)

  if sectors != swept {
    join_is_nearest(plan, viewpoint, sectors[0], swept[swept.size - 1], swept[0])
  }
}

// A surface has only one blocker, so sectors with different blockers name different surfaces.
proof fn changes_are_real(plan: Plan, viewpoint: Point, cone: Cone?, sectors: [Sector]) {
  require every sector in sectors { is_on_nearest(plan, viewpoint, sector) }
  require sectors.size > 0, change_blockers(sectors)
  require if cone is none { sectors[0].blocker != sectors[sectors.size - 1].blocker }
  claim are_whole(sectors, cone)
}
