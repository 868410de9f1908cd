// Turns a ray counterclockwise about the viewpoint, and notes where the nearest blocker changes.
part proofs/sweep

import ./bearing {
  along, bearing, bearing_by_half, between_by_bearing, comes_before, half_turn, is_direction,
  turn_by_bearing,
}
import ./blocker { Blocker, is_nearest, none_cross }
import ./geometry { Vector, cross, is_between, turn }
import ./proofs/wedges { is_inside }
import ./tournament { Tournament }

// The rays from one direction up to the next, which all reach the same blocker first.
pub data Sector { from: Vector, to: Vector, blocker: Blocker }

// Whether the sector's triangle has the point at this offset from the viewpoint, counting its
// edges.
pub fn Sector.contains(self, offset: Vector) -> Bool {
  cross(@from, offset) >= 0 and cross(offset, @to) >= 0 and @blocker.side_of(offset) >= 0
}

// A ray through one end of a blocker. Nothing can change between one stop and the next.
data Stop { ray: Vector, blocker: Size }

// Returns the sectors from `start` around to `end`, or of a full turn if there's no end. Some
// blocker has to cover each of those rays.
pub fn sweep(blockers: [Blocker], start: Vector, end: Vector? = none) -> List<Sector> {
  proved require is_cone(start, end), enclose(blockers, start, end)
  claim never panics
  claim terminates

  // Each sector names the nearest blocker on every one of its rays.
  claim if none_cross(blockers) {
    every sector in result { is_right(blockers, sector) }
  }

  // The sectors hold each ray of the cone once and no others, and follow on from one another.
  claim if none_cross(blockers) {
    every ray: Vector {
      if is_direction(ray) { has_ray(result, ray) == is_in_cone(start, end, ray) }
    }
  }

  claim if none_cross(blockers) { are_disjoint(result) }
  claim leads(result, start, end else start)

  // A sector only ends where another blocker takes over.
  claim if are_numbered_in_order(blockers) { change_blockers(result) }

  var tournament = Tournament.new(blockers, start)
  var sectors = List<Sector>(), from = start, nearest = nearest_in(tournament)
  stops = stops_in_order(blockers, start, end)
  proof cone_has_width(start, end)
  proof begin(tournament, start, end, stops)
  proof light_spreads(tournament, start, end, stops, 0, nearest, start)
  for at, stop in stops {
    // The tournament is right about each blocker until that blocker's next stop.
    invariant is_caught_up(tournament, start, end, stops, at)
    invariant is_direction(from) and bearing(start, from) < next_bearing(start, end, stops, at)
    invariant if none_cross(blockers) {
      is_lit(
        blockers,
        start,
        blockers[nearest],
        bearing(start, from),
        next_bearing(start, end, stops, at),
      ) and is_done(blockers, start, sectors, bearing(start, from))
    }

    // The sector that's still open has a different blocker from the last one that was closed.
    invariant if are_numbered_in_order(blockers) {
      change_blockers(sectors) and sectors.last()?.blocker != blockers[nearest]
    }

    spec before = tournament
    tournament.update(stop.blocker, stop.ray)
    proof catch_up(before, tournament, start, end, stops, at)

    // All the stops on one ray count as a single change. Otherwise light would slip between a wall
    // that ends there and one that begins.
    if stops.get(at + 1) is some(next) and not comes_before(start, stop.ray, next.ray) { continue }

    proof has_entrant(tournament, start, end, stops, at)
    winner = nearest_in(tournament)
    proof light_spreads(tournament, start, end, stops, at + 1, winner, stop.ray)
    if winner != nearest {
      sector = Sector { from, to: stop.ray, blocker: blockers[nearest] }
      sectors.push(sector)
      (from, nearest) = (stop.ray, winner)
    }
  }

  last = Sector { from, to: end else start, blocker: blockers[nearest] }
  proof finish_sector(blockers, start, sectors, last, limit(start, end))
  proof cone_by_bearing(start, end)
  sectors.push(last)
  sectors
}

fn nearest_in(tournament: Tournament) -> Size {
  proved require any index in 0..tournament.blockers.size { tournament.is_entered(index) }
  claim never panics
  claim result < tournament.blockers.size and is_winner(tournament, result)

  tournament.winner() else panic("a side of the room stops each ray in view")
}

// Leaves out the stops on the starting ray, which the tournament begins with.
fn stops_in_order(blockers: [Blocker], start: Vector, end: Vector?) -> List<Stop> {
  proved require is_cone(start, end)
  claim is_schedule(blockers, start, end, result)

  var stops = List<Stop>()
  for index, blocker in blockers {
    invariant every stop in stops {
      stop.blocker < blockers.size and is_passed(start, end, stop.ray)
    }

    invariant every done in 0..index { has_stops(blockers, start, end, stops, done) }

    if is_stop(start, end, blocker.from) { stops.push(Stop { ray: blocker.from, blocker: index }) }
    if is_stop(start, end, blocker.to) { stops.push(Stop { ray: blocker.to, blocker: index }) }
  }

  stops.sort_with((a, b) => comes_before(start, a.ray, b.ray))
  stops
}

fn is_stop(start: Vector, end: Vector?, ray: Vector) -> Bool {
  claim if is_cone(start, end) and is_direction(ray) { result == is_passed(start, end, ray) }

  if not comes_before(start, start, ray) { return false }
  last = end else return true
  comes_before(start, ray, last)
}

// The sweep's claims are written in these terms.

pub spec fn is_cone(start: Vector, end: Vector?) -> Bool {
  last = end else return is_direction(start)
  turn(start, last) != 0 or along(start, last) < 0
}

pub spec fn enclose(blockers: [Blocker], start: Vector, end: Vector?) -> Bool {
  every ray: Vector {
    if is_direction(ray) and is_in_cone(start, end, ray) {
      any blocker in blockers { is_between(blocker.from, blocker.to, ray) }
    }
  }
}

// A cone counts its first side and not its last.
pub spec fn is_in_cone(start: Vector, end: Vector?, ray: Vector) -> Bool {
  last = end else return true
  if turn(start, last) > 0 { return is_between(start, last, ray) }
  if turn(start, last) < 0 { return not is_between(last, start, ray) }
  turn(start, ray) > 0 or (turn(start, ray) == 0 and along(start, ray) > 0)
}

pub spec fn is_right(blockers: [Blocker], sector: Sector) -> Bool {
  turn(sector.from, sector.to) > 0 and every ray: Vector {
    if is_between(sector.from, sector.to, ray) { is_nearest(blockers, sector.blocker, ray) }
  }
}

pub spec fn has_ray(sectors: [Sector], ray: Vector) -> Bool {
  any sector in sectors { is_between(sector.from, sector.to, ray) }
}

pub spec fn are_disjoint(sectors: [Sector]) -> Bool {
  every later in 0..sectors.size {
    every earlier in 0..later { share_no_ray(sectors[earlier], sectors[later]) }
  }
}

pub spec fn share_no_ray(a: Sector, b: Sector) -> Bool {
  every ray: Vector {
    not (is_between(a.from, a.to, ray) and is_between(b.from, b.to, ray))
  }
}

pub spec fn are_numbered_in_order(blockers: [Blocker]) -> Bool {
  every later in 0..blockers.size {
    every earlier in 0..later { blockers[earlier].surface < blockers[later].surface }
  }
}

// Whether each sector has a different blocker from the one before it.
pub spec fn change_blockers(sectors: [Sector]) -> Bool {
  every at in 1..sectors.size { sectors[at - 1].blocker != sectors[at].blocker }
}

// Whether the sectors lead from one ray to another, each starting where the one before it ends.
pub spec fn leads(sectors: [Sector], from: Vector, to: Vector) -> Bool {
  last = sectors.last() else return from == to
  sectors[0].from == from
    and last.to == to
    and every at in 1..sectors.size { sectors[at - 1].to == sectors[at].from }
}

// Whether each sector lies within its blocker and starts where the one before it ends, and no ray
// is in two of them.
pub spec fn is_fan(sectors: [Sector]) -> Bool {
  sectors.size > 0
    and (every sector in sectors { fits(sector) })
    and (every at in 1..sectors.size { sectors[at - 1].to == sectors[at].from })
    and are_disjoint(sectors)
}

pub spec fn fits(sector: Sector) -> Bool {
  opaque

  is_inside(sector.from, sector.to, sector.blocker.from, sector.blocker.to)
}
