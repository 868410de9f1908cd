// Why testing only neighbors misses no crossing.
part of crossing

// A number for each stop, in the order that they're visited.
spec fn rank(stop: Stop) -> Int { rank_of(stop.at, stop.is_start, stop.segment) }

spec fn rank_of(at: Point, is_start: Bool, index: Int) -> Int {
  time(at) * (1 << 58) + (if is_start { 1 << 57 } else { 0 }) + index
}

spec fn next_rank(stops: [Stop], done: Int) -> Int {
  if 0 <= done < stops.size { rank(stops[done]) } else { 1 << 200 }
}

spec fn is_stop(segments: [Segment], stop: Stop) -> Bool {
  has_length(segments, stop.segment)
    and stop.at
      == if stop.is_start { segments[stop.segment].from } else { segments[stop.segment].to }
}

spec fn has_stops(segments: [Segment], stops: [Stop], index: Int) -> Bool {
  not has_length(segments, index)
    or ((any stop in stops { stop.segment == index and stop.is_start })
      and any stop in stops { stop.segment == index and not stop.is_start })
}

// Whether the stops are the ends of the segments, each once and in order.
spec fn is_schedule(segments: [Segment], stops: [Stop]) -> Bool {
  (every stop in stops { is_stop(segments, stop) })
    and (every index in 0..segments.size { has_stops(segments, stops, index) })
    and every later in 0..stops.size {
      every earlier in 0..later { rank(stops[earlier]) < rank(stops[later]) }
    }
}

// These two describe a segment when the stop whose rank is `next` is about to be visited.
spec fn is_behind(segments: [Segment], index: Int, next: Int) -> Bool {
  has_length(segments, index) and rank_of(segments[index].to, false, index) < next
}

spec fn is_cut(segments: [Segment], index: Int, next: Int) -> Bool {
  has_length(segments, index)
    and rank_of(segments[index].from, true, index)
      < next
      <= rank_of(segments[index].to, false, index)
}

spec fn are_apart(segments: [Segment], a: Int, b: Int) -> Bool {
  0 <= a < segments.size and 0 <= b < segments.size and not segments_cross(segments[a], segments[b])
}

// Whether the items are in order from bottom to top, and no two neighbors cross.
spec fn is_stacked(segments: [Segment], items: [Size]) -> Bool {
  (every high in 0..items.size {
    every low in 0..high { is_under(segments, items[low], items[high]) }
  }) and every high in 1..items.size { are_apart(segments, items[high - 1], items[high]) }
}

// Whether the items are the segments that the line cuts, and those behind it cross nothing.
spec fn is_swept(segments: [Segment], items: [Size], next: Int) -> Bool {
  opaque

  segments.size <= 1 << 56
    and (every segment in segments { span(segment) >= 0 })
    and is_stacked(segments, items)
    and (every item in items { is_cut(segments, item, next) })
    and (every index in 0..segments.size {
      if is_cut(segments, index, next) {
        any item in items { item == index }
      }
    })
    and every index in 0..segments.size {
      if is_behind(segments, index, next) { crosses_nothing(segments, index) }
    }
}

spec fn crosses_nothing(segments: [Segment], index: Int) -> Bool {
  every other in 0..segments.size { are_apart(segments, index, other) }
}

// Whether just the items before this place are under the segment.
spec fn is_place(segments: [Segment], items: [Size], index: Int, place: Int) -> Bool {
  0 <= place <= items.size
    and every at, item in items { is_under(segments, item, index) == (at < place) }
}

spec fn has_same_ends(a: Segment, b: Segment) -> Bool {
  a == b or (a.from == b.to and a.to == b.from)
}

proof fn direction_is_ignored(segments: [Segment], turned: [Segment]) {
  require turned.size == segments.size,
    every at, segment in segments { has_same_ends(segment, turned[at]) }
  claim every a in 0..segments.size {
    every b in 0..segments.size {
      segments_cross(segments[a], segments[b]) == segments_cross(turned[a], turned[b])
    }
  }
}

proof fn search_begins(segments: [Segment], stops: [Stop]) {
  require is_schedule(segments, stops), segments.size <= 1 << 56
  require every segment in segments { span(segment) >= 0 }
  claim is_swept(segments, [], next_rank(stops, 0))
}

// Neighbors haven't changed places, so no two of the items have.
proof fn stack_lasts(segments: [Segment], items: [Size], now: Int, low: Int, high: Int) {
  require is_stacked(segments, items), 0 <= low < high < items.size
  require every item in items {
    has_length(segments, item) and time(segments[item].from) <= now <= time(segments[item].to)
  }

  claim gap(segments[items[low]], segments[items[high]], now) >= 0
  claim if every item in items { now < time(segments[item].to) } {
    is_under_at(segments, items[low], items[high], now)
  }

  decreases high

  order_lasts(segments, items[high - 1], items[high], now)
  if low < high - 1 {
    stack_lasts(segments, items, now, low, high - 1)
    gaps_add_up(segments[items[low]], segments[items[high - 1]], segments[items[high]], now)
  }
}

// A new segment that's above an item is above those under it too.
proof fn start_fits(segments: [Segment], items: [Size], index: Int, low: Int, high: Int) {
  require is_stacked(segments, items), 0 <= low < high < items.size, has_length(segments, index)
  require every item in items {
    has_length(segments, item)
      and time(segments[item].from) <= time(segments[index].from) < time(segments[item].to)
  }

  claim if is_under(segments, items[high], index) { is_under(segments, items[low], index) }

  spec now = time(segments[index].from)
  stack_lasts(segments, items, now, low, high)
  gaps_add_up(segments[items[low]], segments[items[high]], segments[index], now)
}

// A binary search finds where a stop's segment belongs, and one that ends is there.
proof fn has_place(segments: [Segment], items: [Size], stop: Stop, place: Int) {
  require is_stop(segments, stop), is_swept(segments, items, rank(stop))
  require place
    == (items.find_where(item => not is_under(segments, item, stop.segment)) else items.size)
  claim every item in items { has_length(segments, item) }
  claim is_place(segments, items, stop.segment, place)
  claim stop.is_start or items.get(place) == stop.segment

  if stop.is_start {
    prove every high in place + 1..items.size {
      not is_under(segments, items[high], stop.segment)
    } by {
      start_fits(segments, items, stop.segment, place, high)
    }
  } else {
    spec found = items.find_where(item => item == stop.segment) else items.size
    prove every at, item in items { is_under(segments, item, stop.segment) == (at < found) } by {
      order_is_strict(segments, item, stop.segment)
    }
  }
}

proof fn passes_start(segments: [Segment], was: [Size], items: [Size], stop: Stop, place: Int) {
  require is_stop(segments, stop), stop.is_start, is_swept(segments, was, rank(stop))
  require is_place(segments, was, stop.segment, place)
  require items == was[..place] + [stop.segment] + was[place..]
  require place == 0 or are_apart(segments, was[place - 1], stop.segment)
  require place == was.size or are_apart(segments, stop.segment, was[place])
  claim is_swept(segments, items, rank(stop) + 1)

  only_one_changes(segments, stop)
  prove every at in place..was.size { is_under(segments, stop.segment, was[at]) } by {
    order_is_strict(segments, stop.segment, was[at])
  }
}

proof fn passes_end(segments: [Segment], was: [Size], items: [Size], stop: Stop, place: Int) {
  require is_stop(segments, stop), not stop.is_start, is_swept(segments, was, rank(stop))
  require 0 <= place < was.size, was[place] == stop.segment, items == was.without(place)
  require place == 0 or place == was.size - 1 or are_apart(segments, was[place - 1], was[place + 1])
  claim is_swept(segments, items, rank(stop) + 1)

  only_one_changes(segments, stop)
  prove every other in 0..segments.size { are_apart(segments, stop.segment, other) } by {
    ends_uncrossed(segments, was, stop, place, other)
  }

  prove every at, item in was { at == place or item != stop.segment } by {
    order_is_strict(segments, item, item)
  }
}

proof fn only_one_changes(segments: [Segment], stop: Stop) {
  spec next = rank(stop)

  require is_stop(segments, stop), segments.size <= 1 << 56

  claim every index in 0..segments.size {
    if index == stop.segment {
      is_cut(segments, index, next) != stop.is_start
        and is_cut(segments, index, next + 1) == stop.is_start
        and is_behind(segments, index, next + 1) != stop.is_start
    } else {
      is_cut(segments, index, next + 1) == is_cut(segments, index, next)
        and is_behind(segments, index, next + 1) == is_behind(segments, index, next)
    }
  }
}

// A segment that reaches its end hasn't changed places with any other.
proof fn ends_uncrossed(segments: [Segment], items: [Size], stop: Stop, place: Int, other: Int) {
  require is_stop(segments, stop), not stop.is_start, is_swept(segments, items, rank(stop))
  require 0 <= place < items.size, items[place] == stop.segment, 0 <= other < segments.size
  claim are_apart(segments, stop.segment, other)

  spec (a, b) = (segments[stop.segment], segments[other])
  crossing_is_mutual(a, b)
  if span(b) > 0 {
    crossing_by_gap(a, b)
    if is_cut(segments, other, rank(stop)) and other != stop.segment {
      spec found = items.find_where(item => item == other) else items.size
      spec (low, high) = (min(place, found), max(place, found))
      stack_lasts(segments, items, time(a.to), low, high)
      unfold is_under(segments, items[low], items[high])
      crossing_by_gap(b, a)
    }
  }
}

proof fn crossing_is_mutual(a: Segment, b: Segment) {
  claim segments_cross(a, b) == segments_cross(b, a)
  claim if segments_cross(a, b) { a != b and span(a) != 0 and span(b) != 0 }
}

// Nothing starts or ends between one stop and the next.
proof fn moves_on(segments: [Segment], stops: [Stop], at: Int, items: [Size]) {
  require is_schedule(segments, stops), 0 <= at < stops.size
  require is_swept(segments, items, rank(stops[at]) + 1)
  claim is_swept(segments, items, next_rank(stops, at + 1))

  spec (now, next) = (rank(stops[at]) + 1, next_rank(stops, at + 1))
  prove every index in 0..segments.size {
    is_cut(segments, index, now) == is_cut(segments, index, next)
      and is_behind(segments, index, now) == is_behind(segments, index, next)
  }
}

proof fn search_ends(segments: [Segment], stops: [Stop], items: [Size]) {
  require is_swept(segments, items, next_rank(stops, stops.size))
  claim every a in 0..segments.size {
    every b in 0..segments.size { are_apart(segments, a, b) }
  }
}
