// Turns a ray counterclockwise about the viewpoint, and notes where the nearest blocker changes.
import ./bearing { comes_before }
import ./blocker { Blocker }
import ./geometry { Vector, cross }
import ./tournament { Tournament }

// The rays from one direction up to the next, which all reach the same blocker first.
pub data Sector { from: Vector, to: Vector, blocker: Blocker }

// Whether the sector's triangle has the point at this offset from the viewpoint, counting its
// edges.
pub fn Sector.contains(self, offset: Vector) -> Bool {
  cross(@from, offset) >= 0 and cross(offset, @to) >= 0 and @blocker.side_of(offset) >= 0
}

// No floats are subtracted here, so even a sliver that's far away keeps its precision.
pub fn Sector.area(self) -> F64 {
  @blocker.reach(@from).to_float() * @blocker.reach(@to).to_float() * F64(cross(@from, @to)) / 2.0
}

// A ray through one end of a blocker. Nothing can change between one stop and the next.
data Stop { ray: Vector, blocker: Size }

// Returns the sectors from `start` around to `end`, or of a full turn if there's no end. Some
// blocker has to cover every ray.
pub fn sweep(blockers: [Blocker], start: Vector, end: Vector? = none) -> List<Sector> {
  var tournament = Tournament.new(blockers, start)
  var sectors = List<Sector>(), from = start, nearest = nearest_in(tournament)
  stops = stops_in_order(blockers, start, end)
  for at, stop in stops {
    tournament.update(stop.blocker, stop.ray)

    // All the stops on one ray count as a single change. Otherwise light would slip between a wall
    // that ends there and one that begins.
    if stops.get(at + 1) is some(next) and not comes_before(start, stop.ray, next.ray) { continue }

    winner = nearest_in(tournament)
    if winner != nearest {
      sectors.push(Sector { from, to: stop.ray, blocker: blockers[nearest] })
      (from, nearest) = (stop.ray, winner)
    }
  }

  sectors.push(Sector { from, to: end else start, blocker: blockers[nearest] })
  sectors
}

fn nearest_in(tournament: Tournament) -> Size {
  tournament.winner() else panic("the room's sides surround the viewpoint")
}

// Leaves out the stops on the starting ray, which the tournament begins with.
fn stops_in_order(blockers: [Blocker], start: Vector, end: Vector?) -> List<Stop> {
  var stops = List<Stop>()
  for index, blocker in blockers {
    for ray in [blocker.from, blocker.to] {
      if comes_before(start, start, ray) and is_swept(start, end, ray) {
        stops.push(Stop { ray, blocker: index })
      }
    }
  }

  stops.sort_with((a, b) => comes_before(start, a.ray, b.ray))
  stops
}

fn is_swept(start: Vector, end: Vector?, ray: Vector) -> Bool {
  last = end else return true
  comes_before(start, ray, last)
}
