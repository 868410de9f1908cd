import random

fn segment(x1: Int, y1: Int, x2: Int, y2: Int) -> Segment {
  Segment { from: Point { x: x1, y: y1 }, to: Point { x: x2, y: y2 } }
}

// Solves for where the two lines meet, as a fraction of the way along each segment.
fn meet_inside_both(a: Segment, b: Segment) -> Bool {
  (ax, ay) = (a.to.x - a.from.x, a.to.y - a.from.y)
  (bx, by) = (b.to.x - b.from.x, b.to.y - b.from.y)
  (gap_x, gap_y) = (b.from.x - a.from.x, b.from.y - a.from.y)
  whole = ax * by - ay * bx
  along_a = (gap_x * by - gap_y * bx) * whole.sign()
  along_b = (gap_x * ay - gap_y * ax) * whole.sign()
  0 < along_a < whole.abs() and 0 < along_b < whole.abs()
}

test "a crossing is found where a third segment ends between the two" {
  segments = [segment(0, 0, 4, 4), segment(0, 2, 2, 2), segment(1, 3, 4, 0), segment(2, 2, 5, 2)]
  expect find_crossing(segments[..3]) == Crossing { first: 0, second: 2 }
  expect find_crossing(segments) == Crossing { first: 0, second: 2 }
}

test "a vertical segment can cross another" {
  expect find_crossing([segment(2, 3, 2, -1), segment(0, 0, 4, 0)]) is not none
}

// On so small a grid, segments often share ends, meet in a T, overlap or stand upright. Each one is
// tried against a set with no crossings, so that a single crossing has plenty to hide behind.
test "the search agrees with testing every pair" (seed: u32) {
  var rng = random.new(seed), kept = List<Segment>()
  size = 3 + rng.below(6)
  for _ in 0..40 {
    added = segment(rng.below(size), rng.below(size), rng.below(size), rng.below(size))
    var segments = kept + [added]
    rng.shuffle(edit segments)
    found = find_crossing(segments)
    expect (found is not none) == kept.any(other => meet_inside_both(added, other))
    if found is some(pair) {
      expect pair.first < pair.second
      expect meet_inside_both(segments[pair.first], segments[pair.second])
    } else {
      kept = segments
    }
  }
}
