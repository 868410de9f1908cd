// Bearings turn each question about the order of rays into one about integers.
part of sweep

// The bearing at which the sweep ends.
spec fn limit(start: Vector, end: Vector?) -> Int {
  last = end else return 2 * half_turn()
  bearing(start, last)
}

// Whether the sweep passes the ray after it starts and before it ends.
spec fn is_passed(start: Vector, end: Vector?, ray: Vector) -> Bool {
  is_direction(ray) and 0 < bearing(start, ray) < limit(start, end)
}

spec fn has_stops(
  blockers: [Blocker],
  start: Vector,
  end: Vector?,
  stops: [Stop],
  index: Int,
) -> Bool {
  0 <= index < blockers.size
    and has_stop(start, end, stops, index, blockers[index].from)
    and has_stop(start, end, stops, index, blockers[index].to)
}

spec fn has_stop(start: Vector, end: Vector?, stops: [Stop], index: Int, ray: Vector) -> Bool {
  not is_passed(start, end, ray) or any stop in stops { stop.blocker == index and stop.ray == ray }
}

// Whether the stops are in order, and include every blocker's end that the sweep passes.
spec fn is_schedule(blockers: [Blocker], start: Vector, end: Vector?, stops: [Stop]) -> Bool {
  (every stop in stops {
    stop.blocker < blockers.size and is_passed(start, end, stop.ray)
  })
    and (every index in 0..blockers.size { has_stops(blockers, start, end, stops, index) })
    and every later in 0..stops.size {
      every earlier in 0..later {
        bearing(start, stops[earlier].ray) <= bearing(start, stops[later].ray)
      }
    }
}

// After `done` stops, the sweep is between these two bearings.
spec fn last_bearing(start: Vector, stops: [Stop], done: Int) -> Int {
  if 0 < done <= stops.size { bearing(start, stops[done - 1].ray) } else { 0 }
}

spec fn next_bearing(start: Vector, end: Vector?, stops: [Stop], done: Int) -> Int {
  if 0 <= done < stops.size { bearing(start, stops[done].ray) } else { limit(start, end) }
}

spec fn meets(blocker: Blocker, ray: Vector) -> Bool { is_between(blocker.from, blocker.to, ray) }

// Whether the ray is still to come, and a blocker has no stop left up to there.
spec fn is_quiet(
  start: Vector,
  end: Vector?,
  stops: [Stop],
  done: Int,
  index: Int,
  ray: Vector,
) -> Bool {
  is_direction(ray)
    and last_bearing(start, stops, done) <= bearing(start, ray) < limit(start, end)
    and every later, stop in stops {
      if later >= done and stop.blocker == index { bearing(start, ray) < bearing(start, stop.ray) }
    }
}

// The tournament is right about each blocker until that blocker's next stop.
spec fn is_caught_up(
  tournament: Tournament,
  start: Vector,
  end: Vector?,
  stops: [Stop],
  done: Int,
) -> Bool {
  every index, blocker in tournament.blockers {
    every ray: Vector {
      if is_quiet(start, end, stops, done, index, ray) {
        tournament.is_entered(index) == meets(blocker, ray)
      }
    }
  }
}

spec fn is_winner(tournament: Tournament, index: Int) -> Bool {
  0 <= index < tournament.blockers.size and every ray: Vector {
    if none_cross(tournament.blockers) and tournament.is_at(ray) {
      is_nearest(tournament.blockers, tournament.blockers[index], ray)
    }
  }
}

// Whether the blocker is the nearest on every ray from one bearing up to another.
spec fn is_lit(blockers: [Blocker], start: Vector, blocker: Blocker, from: Int, to: Int) -> Bool {
  every ray: Vector {
    if is_direction(ray) and from <= bearing(start, ray) < to { is_nearest(blockers, blocker, ray) }
  }
}

// Whether the sectors are right, and hold just the rays up to a bearing.
spec fn is_done(blockers: [Blocker], start: Vector, sectors: [Sector], to: Int) -> Bool {
  (every sector in sectors { is_right(blockers, sector) })
    and are_disjoint(sectors)
    and every ray: Vector {
      if is_direction(ray) { has_ray(sectors, ray) == (bearing(start, ray) < to) }
    }
}

proof fn cone_has_width(start: Vector, end: Vector?) {
  require is_cone(start, end)
  claim is_direction(start)
    and bearing(start, start) == 0
    and 0 < limit(start, end) <= 2 * half_turn()
  claim if end is some(last) { is_direction(last) }
}

proof fn begin(tournament: Tournament, start: Vector, end: Vector?, stops: [Stop]) {
  require is_cone(start, end),
    tournament.is_at(start),
    is_schedule(tournament.blockers, start, end, stops)
  claim is_caught_up(tournament, start, end, stops, 0)
  claim is_direction(start)
    and bearing(start, start) == 0
    and 0 < next_bearing(start, end, stops, 0)
  claim is_done(tournament.blockers, start, [], 0)

  prove every index, blocker in tournament.blockers {
    every ray: Vector {
      if is_quiet(start, end, stops, 0, index, ray) { meets(blocker, start) == meets(blocker, ray) }
    }
  } by {
    stays_as_it_is(tournament.blockers, start, end, stops, 0, index, start, ray)
  }
}

// Whether a blocker meets the sweeping ray doesn't change until the blocker's next stop.
proof fn stays_as_it_is(
  blockers: [Blocker],
  start: Vector,
  end: Vector?,
  stops: [Stop],
  done: Int,
  index: Int,
  now: Vector,
  ray: Vector,
) {
  require is_schedule(blockers, start, end, stops),
    0 <= index < blockers.size,
    0 <= done <= stops.size
  require is_direction(start),
    is_direction(now),
    bearing(start, now) == last_bearing(start, stops, done)
  claim if is_quiet(start, end, stops, done, index, ray) {
    meets(blockers[index], now) == meets(blockers[index], ray)
  }

  spec blocker = blockers[index]
  between_by_bearing(start, blocker.from, blocker.to, now)
  between_by_bearing(start, blocker.from, blocker.to, ray)
}

proof fn catch_up(
  before: Tournament,
  after: Tournament,
  start: Vector,
  end: Vector?,
  stops: [Stop],
  done: Int,
) {
  spec blockers = before.blockers

  require 0 <= done < stops.size, is_direction(start), is_schedule(blockers, start, end, stops)
  require after.blockers == blockers, is_caught_up(before, start, end, stops, done)
  require every index, blocker in blockers {
    after.is_entered(index)
      == if index == stops[done].blocker {
        is_between(blocker.from, blocker.to, stops[done].ray)
      } else {
        before.is_entered(index)
      }
  }

  claim is_caught_up(after, start, end, stops, done + 1)

  prove every index, blocker in blockers {
    every ray: Vector {
      if is_quiet(start, end, stops, done + 1, index, ray) {
        after.is_entered(index) == meets(blocker, ray)
      }
    }
  } by {
    stays_as_it_is(blockers, start, end, stops, done + 1, index, stops[done].ray, ray)
  }
}

// Once the stops on a ray are done, the blocker that covers it has been entered.
proof fn has_entrant(tournament: Tournament, start: Vector, end: Vector?, stops: [Stop], at: Int) {
  require is_cone(start, end),
    0 <= at < stops.size,
    is_schedule(tournament.blockers, start, end, stops)
  require is_caught_up(tournament, start, end, stops, at + 1),
    enclose(tournament.blockers, start, end)
  require bearing(start, stops[at].ray) < next_bearing(start, end, stops, at + 1)
  claim any index in 0..tournament.blockers.size { tournament.is_entered(index) }

  cone_by_bearing(start, end)
  prove every index in 0..tournament.blockers.size {
    is_quiet(start, end, stops, at + 1, index, stops[at].ray)
  }
}

// Once the stops on a ray are done, the winner stays the nearest until the next stop.
proof fn light_spreads(
  tournament: Tournament,
  start: Vector,
  end: Vector?,
  stops: [Stop],
  done: Int,
  winner: Int,
  from: Vector,
) {
  spec blockers = tournament.blockers

  require is_direction(start), 0 <= done <= stops.size, is_schedule(blockers, start, end, stops)
  require is_caught_up(tournament, start, end, stops, done), is_winner(tournament, winner)
  require bearing(start, from) == last_bearing(start, stops, done)

  claim if none_cross(blockers) {
    is_lit(
      blockers,
      start,
      blockers[winner],
      bearing(start, from),
      next_bearing(start, end, stops, done),
    )
  }

  prove every ray: Vector {
    if is_direction(ray)
        and bearing(start, from) <= bearing(start, ray) < next_bearing(start, end, stops, done) {
      tournament.is_at(ray)
    }
  }
}

proof fn finish_sector(
  blockers: [Blocker],
  start: Vector,
  sectors: [Sector],
  sector: Sector,
  to: Int,
) {
  spec from = bearing(start, sector.from)

  require is_direction(start), is_direction(sector.from), is_direction(sector.to), from < to
  require to == bearing(start, sector.to)
    or (to == 2 * half_turn() and bearing(start, sector.to) == 0)

  claim if is_lit(blockers, start, sector.blocker, from, to)
      and is_done(blockers, start, sectors, from) {
    is_done(blockers, start, sectors + [sector], to)
  }

  if is_lit(blockers, start, sector.blocker, from, to) and is_done(blockers, start, sectors, from) {
    // One blocker covers the whole sector, so it's less than half a turn wide.
    spec blocker = sector.blocker
    prove not is_nearest(blockers, blocker, blocker.to)
    turn_by_bearing(start, sector.from, blocker.to)
    turn_by_bearing(start, sector.from, sector.to)
    prove turn(sector.from, sector.to) > 0

    prove every ray: Vector {
      is_between(sector.from, sector.to, ray)
        == (is_direction(ray) and from <= bearing(start, ray) < to)
    } by {
      between_by_bearing(start, sector.from, sector.to, ray)
    }
  }
}

proof fn cone_by_bearing(start: Vector, end: Vector?) {
  require is_cone(start, end)
  claim every ray: Vector {
    if is_direction(ray) {
      is_in_cone(start, end, ray) == (bearing(start, ray) < limit(start, end))
    }
  } by {
    spec last = end else start
    cone_has_width(start, end)
    between_by_bearing(start, start, last, ray)
    between_by_bearing(start, last, start, ray)
  }
}
