// Finds two segments that cross, in about n log n steps, by the method of Shamos and Hoey.
//
// A line moves from left to right, and keeps the segments that it cuts in order from bottom to top.
// Just before it reaches the first crossing, two segments that cross there are neighbors in that
// order, so only neighbors have to be tested. Points with the same x are visited from the bottom
// up, as if the line leaned a little, so vertical segments need no special case.
part proofs/crossing, proofs/heights

import ./geometry { Point, Segment, are_opposite, bend, segments_cross }
import ./lineup { Lineup }
import ./proofs/signs { adds_up, fractions_are_ordered, have_same_sign, scaling_keeps_sign }

// The positions of two segments that cross. The first is the smaller.
pub data Crossing { first: Size, second: Size }

// At one point, the segments that end come before those that start. So a crossing at that point is
// found before anything is compared beyond it, where the order no longer holds.
data Stop { at: Point, is_start: Bool, segment: Size }

Stop is Ordered

pub fn find_crossing(segments: [Segment]) -> Crossing? {
  claim never panics
  claim terminates
  claim if result is some(pair) {
    pair.first < pair.second < segments.size
      and segments_cross(segments[pair.first], segments[pair.second])
  } else {
    has_no_crossing(segments)
  }

  rightward = segments.map(s => Segment { from: min(s.from, s.to), to: max(s.from, s.to) })
  stops = stops_in_order(rightward)
  var cut = Lineup.new()
  proof direction_is_ignored(segments, rightward)
  proof search_begins(rightward, stops)
  for at, stop in stops {
    invariant is_swept(rightward, cut.items(), next_rank(stops, at))

    spec was = cut.items()
    spec place = was.find_where(other => not is_under(rightward, other, stop.segment)) else was.size
    proof has_place(rightward, was, stop, place)
    prove every index, other in was { is_below(rightward, other, stop.segment) == (index < place) }
    found = if stop.is_start {
      around = cut.insert(stop.segment, (a, b) => is_below(rightward, a, b))
      crossing_of(segments, around.previous, stop.segment)
        else crossing_of(segments, stop.segment, around.next)
    } else {
      around = cut.remove(stop.segment, (a, b) => is_below(rightward, a, b))
      crossing_of(segments, around.previous, around.next)
    }

    if found is not none { return found }
    proof if stop.is_start {
      passes_start(rightward, was, cut.items(), stop, place)
    } else {
      passes_end(rightward, was, cut.items(), stop, place)
    }

    proof moves_on(rightward, stops, at, cut.items())
  }

  proof search_ends(rightward, stops, cut.items())
  none
}

fn stops_in_order(rightward: [Segment]) -> List<Stop> {
  proved require every segment in rightward { span(segment) >= 0 }
  claim is_schedule(rightward, result)

  var stops = List<Stop>()
  for index, segment in rightward {
    invariant every stop in stops { stop.segment < index and is_stop(rightward, stop) }
    invariant every done in 0..index { has_stops(rightward, stops, done) }
    invariant every later in 0..stops.size {
      every earlier in 0..later { stops[earlier] != stops[later] }
    }

    if segment.from == segment.to { continue }  // A single point can't cross anything.
    stops.push(Stop { at: segment.from, is_start: true, segment: index })
    stops.push(Stop { at: segment.to, is_start: false, segment: index })
  }

  stops.sort()
  stops
}

fn crossing_of(segments: [Segment], one: Size?, other: Size?) -> Crossing? {
  proved require (if one is some(index) { index < segments.size }),
    if other is some(index) { index < segments.size }
  claim never panics

  a = try one
  b = try other
  if not segments[a].crosses(segments[b]) { return none }
  Crossing { first: min(a, b), second: max(a, b) }
}

// Compares two segments that the line cuts, at the place where the later one starts. Those that
// overlap are ordered by their positions.
fn is_below(rightward: [Segment], a: Size, b: Size) -> Bool {
  require a < rightward.size, b < rightward.size
  claim if has_length(rightward, a) and has_length(rightward, b) {
    result == is_under(rightward, a, b)
  }

  proof if has_length(rightward, a) and has_length(rightward, b) {
    gap_by_bend(rightward[a], rightward[b])
    gap_by_bend(rightward[b], rightward[a])
    gap_is_mutual(rightward[a], rightward[b], both_begun(rightward[a], rightward[b]))
  }

  height = if rightward[a].from >= rightward[b].from {
    departure(rightward[a], rightward[b])
  } else {
    -departure(rightward[b], rightward[a])
  }

  if height == 0 { a < b } else { height < 0 }
}

// This is positive if the later segment sets out above the earlier one, and negative if below.
fn departure(later: Segment, earlier: Segment) -> i128 {
  side = earlier.side_of(later.from)
  if side == 0 { earlier.side_of(later.to) } else { side }
}

pub spec fn has_no_crossing(segments: [Segment]) -> Bool {
  every a in segments {
    every b in segments { not segments_cross(a, b) }
  }
}
