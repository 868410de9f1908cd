part of geometry

proof fn crossing_has_places(a: Segment, b: Segment) {
  require segments_cross(a, b)
  claim not are_parallel(a, b) and any places: Places { meet_inside_at(a, b, places) }

  spec along_a = bend(b.from, b.to, a.from)
  spec along_b = -bend(a.from, a.to, b.from)
  spec whole = along_a - bend(b.from, b.to, a.to)
  if whole > 0 {
    prove meet_inside_at(a, b, Places { along_a, along_b, whole })
  } else {
    prove meet_inside_at(a, b, Places { along_a: -along_a, along_b: -along_b, whole: -whole })
  }
}

proof fn meeting_separates(a: Segment, b: Segment, places: Places) {
  require meet_inside_at(a, b, places), not are_parallel(a, b)
  claim are_opposite(bend(a.from, a.to, b.from), bend(a.from, a.to, b.to))

  // The point is a weighted mean of b's ends, and it's on a's line.
  prove (places.whole - places.along_b) * bend(a.from, a.to, b.from)
      + places.along_b * bend(a.from, a.to, b.to)
    == 0
}
