// Finds two segments that cross, in about n log n steps, by the method of Shamos and Hoey.
//
// A line moves from left to right, and keeps the segments that it cuts in order from bottom to top.
// Just before it reaches the first crossing, two segments that cross there are neighbors in that
// order, so only neighbors have to be tested. Points with the same x are visited from the bottom
// up, as if the line leaned a little, so vertical segments need no special case.
import ./geometry { Point, Segment }
import ./lineup { Lineup }

// The positions of two segments that cross. The first is the smaller.
pub data Crossing { first: Size, second: Size }

// At one point, the segments that end come before those that start. So a crossing at that point is
// found before anything is compared beyond it, where the order no longer holds.
data Stop { at: Point, is_start: Bool, segment: Size }

Stop is Ordered

pub fn find_crossing(segments: [Segment]) -> Crossing? {
  // That none is returned only when nothing crosses is tested, and not proved.
  claim if result is some(pair) {
    pair.first < pair.second < segments.size and segments[pair.first].crosses(segments[pair.second])
  }

  rightward = segments.map(s => Segment { from: min(s.from, s.to), to: max(s.from, s.to) })
  var cut = Lineup.new()
  for stop in stops_in_order(rightward) {
    found = if stop.is_start {
      around = cut.insert(stop.segment, (a, b) => is_below(rightward, a, b))
      crossing_of(segments, around.previous, stop.segment)
        else crossing_of(segments, stop.segment, around.next)
    } else {
      around = cut.remove(stop.segment, (a, b) => is_below(rightward, a, b))
      crossing_of(segments, around.previous, around.next)
    }

    if found is not none { return found }
  }

  none
}

fn stops_in_order(rightward: [Segment]) -> List<Stop> {
  var stops = List<Stop>()
  for index, segment in rightward {
    if segment.from == segment.to { continue }  // A single point can't cross anything.
    stops.push(Stop { at: segment.from, is_start: true, segment: index })
    stops.push(Stop { at: segment.to, is_start: false, segment: index })
  }

  stops.sort()
  stops
}

fn crossing_of(segments: [Segment], one: Size?, other: Size?) -> Crossing? {
  a = try one
  b = try other
  if not segments[a].crosses(segments[b]) { return none }
  Crossing { first: min(a, b), second: max(a, b) }
}

// Compares two segments that the line cuts, at the place where the later one starts. Those that
// overlap are ordered by their positions.
fn is_below(rightward: [Segment], a: Size, b: Size) -> Bool {
  height = if rightward[a].from >= rightward[b].from {
    departure(rightward[a], rightward[b])
  } else {
    -departure(rightward[b], rightward[a])
  }

  if height == 0 { a < b } else { height < 0 }
}

// This is positive if the later segment sets out above the earlier one, and negative if below.
fn departure(later: Segment, earlier: Segment) -> i128 {
  side = earlier.side_of(later.from)
  if side == 0 { earlier.side_of(later.to) } else { side }
}
