// How high two segments are on the moving line, and what that says about whether they cross.
part of crossing

// When the line reaches a point. It leans so little that it finishes each x before the next.
spec fn time(point: Point) -> Int { point.x * (1 << 42) + point.y }

spec fn span(segment: Segment) -> Int { time(segment.to) - time(segment.from) }

spec fn rise(segment: Segment) -> Int { segment.to.y - segment.from.y }

spec fn both_begun(a: Segment, b: Segment) -> Int { max(time(a.from), time(b.from)) }

spec fn first_end(a: Segment, b: Segment) -> Int { min(time(a.to), time(b.to)) }

// The y at which the line cuts the segment, times the segment's span.
spec fn level(segment: Segment, now: Int) -> Int {
  segment.from.y * span(segment) + (now - time(segment.from)) * rise(segment)
}

// This is positive if the line cuts b higher than it cuts a.
spec fn gap(a: Segment, b: Segment, now: Int) -> Int {
  opaque

  level(b, now) * span(a) - level(a, now) * span(b)
}

// How fast that gap grows.
spec fn spread(a: Segment, b: Segment) -> Int {
  opaque

  rise(b) * span(a) - rise(a) * span(b)
}

spec fn has_length(segments: [Segment], index: Int) -> Bool {
  0 <= index < segments.size and span(segments[index]) > 0
}

// The order of two segments just after a time.
spec fn is_under_at(segments: [Segment], a: Int, b: Int, now: Int) -> Bool {
  if not has_length(segments, a) or not has_length(segments, b) { return false }
  if gap(segments[a], segments[b], now) != 0 { return gap(segments[a], segments[b], now) > 0 }
  if spread(segments[a], segments[b]) != 0 { spread(segments[a], segments[b]) > 0 } else { a < b }
}

// Their order when the line first cuts both.
spec fn is_under(segments: [Segment], a: Int, b: Int) -> Bool {
  opaque

  has_length(segments, a)
    and has_length(segments, b)
    and is_under_at(segments, a, b, both_begun(segments[a], segments[b]))
}

proof fn gap_by_bend(a: Segment, b: Segment) {
  require span(a) > 0, span(b) > 0
  claim have_same_sign(gap(a, b, time(b.from)), bend(a.from, a.to, b.from))
  claim have_same_sign(gap(a, b, time(b.to)), bend(a.from, a.to, b.to))
  claim have_same_sign(spread(a, b), bend(a.from, a.to, b.to) - bend(a.from, a.to, b.from))

  scaling_keeps_sign(gap(a, b, time(b.from)), bend(a.from, a.to, b.from), (1 << 42) * span(b))
  scaling_keeps_sign(gap(a, b, time(b.to)), bend(a.from, a.to, b.to), (1 << 42) * span(b))
}

proof fn gap_is_mutual(a: Segment, b: Segment, now: Int) {
  claim gap(b, a, now) == -gap(a, b, now) and spread(b, a) == -spread(a, b)
}

proof fn gap_is_steady(a: Segment, b: Segment, one: Int, other: Int) {
  claim if one < other {
    have_same_sign(gap(a, b, other) - gap(a, b, one), spread(a, b))
  }

  claim if other < one {
    have_same_sign(gap(a, b, one) - gap(a, b, other), spread(a, b))
  }

  if one < other {
    scaling_keeps_sign(gap(a, b, other) - gap(a, b, one), spread(a, b), other - one)
  }

  if other < one {
    scaling_keeps_sign(gap(a, b, one) - gap(a, b, other), spread(a, b), one - other)
  }
}

// Two segments cross just if they change places while the line cuts both.
proof fn crossing_by_gap(a: Segment, b: Segment) {
  spec first = both_begun(a, b)
  spec last = first_end(a, b)

  require span(a) > 0, span(b) > 0

  claim segments_cross(a, b) == (first < last and are_opposite(gap(a, b, first), gap(a, b, last)))

  prove segments_cross(a, b)
      == (are_opposite(gap(a, b, time(a.from)), gap(a, b, time(a.to)))
        and are_opposite(gap(a, b, time(b.from)), gap(a, b, time(b.to)))) by {
    gap_by_bend(a, b)
    gap_by_bend(b, a)
  }

  gap_is_steady(a, b, time(a.from), time(b.from))
  gap_is_steady(a, b, time(a.from), time(b.to))
  gap_is_steady(a, b, time(a.to), time(b.from))
  gap_is_steady(a, b, time(a.to), time(b.to))
}

// Two that don't cross keep their order, though they may meet where one ends.
proof fn order_lasts(segments: [Segment], a: Int, b: Int, now: Int) {
  require has_length(segments, a), has_length(segments, b), is_under(segments, a, b)
  require not segments_cross(segments[a], segments[b])
  require both_begun(segments[a], segments[b]) <= now <= first_end(segments[a], segments[b])
  claim gap(segments[a], segments[b], now) >= 0
  claim if now < first_end(segments[a], segments[b]) { is_under_at(segments, a, b, now) }

  spec (low, high) = (segments[a], segments[b])
  unfold is_under(segments, a, b)
  crossing_by_gap(low, high)
  gap_is_steady(low, high, both_begun(low, high), now)
  gap_is_steady(low, high, now, first_end(low, high))
}

proof fn gaps_add_up(a: Segment, b: Segment, c: Segment, now: Int) {
  require span(a) > 0, span(b) > 0, span(c) > 0
  claim adds_up(gap(a, b, now), gap(b, c, now), gap(a, c, now))
  claim adds_up(spread(a, b), spread(b, c), spread(a, c))

  fractions_are_ordered(level(a, now), span(a), level(b, now), span(b), level(c, now), span(c))
  fractions_are_ordered(rise(a), span(a), rise(b), span(b), rise(c), span(c))
}

proof fn order_is_strict(segments: [Segment], a: Int, b: Int) {
  require has_length(segments, a), has_length(segments, b)
  claim is_under(segments, a, b) == (a != b and not is_under(segments, b, a))
}
