import random
import ./blocker { Blocker }
import ./geometry { Segment }
import ./sweep { sweep }

fn segment(x1: Int, y1: Int, x2: Int, y2: Int) -> Segment {
  Segment { from: Point { x: x1, y: y1 }, to: Point { x: x2, y: y2 } }
}

// The view from (2, 2) of a room from (0, 0) to (10, 10), with a screen from (4, 6) to (6, 6).
fn fan(start: Vector = Vector { x: 1, y: 0 }, end: Vector? = none) -> Fan {
  apex = Point { x: 2, y: 2 }
  walls = [
    segment(4, 6, 6, 6),
    segment(0, 0, 10, 0),
    segment(10, 0, 10, 10),
    segment(10, 10, 0, 10),
    segment(0, 10, 0, 0),
  ]

  blockers = List.filled_by(5, at => Blocker.of(walls[at], apex, at) else panic("none is edge-on"))
  Fan.new(apex, sweep(blockers, start, end))
}

fn Fan.edges(self) -> List<Stroke> { @beams.map(beam => beam.far_side()) + @shadows() }

fn light_on(view: Fan, along: Segment) -> List<Text> {
  spans = view.light_on(Stroke.along(along).rising()).filter(span => span.from.is_before(span.to))
  Set.of(spans.map(span => "{span.from.exact()} {span.value.name} {span.to.exact()}"))
    .keys()
    .sorted()
}

test "a stroke that crosses a shadow is lit on both flanks, apart from there" {
  expect light_on(fan(), segment(3, 8, 9, 8)) == ["(3, 8) both (5, 8)", "(8, 8) both (9, 8)"]
}

test "a stroke along a wall or the edge of a shadow is lit on one flank" {
  expect light_on(fan(), segment(4, 6, 6, 6)) == ["(4, 6) right (6, 6)"]
  expect light_on(fan(), segment(4, 6, 6, 10)) == ["(4, 6) left (6, 10)"]
}

test "a cone's apex touches a stroke that passes through it" {
  cone = fan(Vector { x: 1, y: 1 }, Vector { x: 0, y: 1 })
  touches = cone.light_on(Stroke.along(segment(0, 2, 5, 2)))
  expect Set.of(touches.map(span => "{span.from.exact()} {span.to.exact()}")).keys()
    == ["(2, 2) (2, 2)"]
}

test "the search skips no beam that lights a stroke" (ends: [u8; 4], is_cone: Bool) {
  [x1, y1, x2, y2] = ends.map(end => Int(end) % 11) else panic("there are four")
  if (x1, y1) == (x2, y2) { return }
  view = if is_cone { fan(Vector { x: 1, y: 2 }, Vector { x: 2, y: 1 }) } else { fan() }
  stroke = Stroke.along(segment(x1, y1, x2, y2)).rising()
  check_search(view, stroke)
}

test "the search skips no beam among many walls, where it takes whole runs at once" (seed: u32) {
  var rng = random.new(seed)
  var walls: List<Segment> = [
    segment(0, 0, 20, 0),
    segment(20, 0, 20, 20),
    segment(20, 20, 0, 20),
    segment(0, 20, 0, 0),
  ]
  for _ in 0..rng.below(80) {
    (x, y) = (rng.between(1, 19), rng.between(1, 19))
    added = segment(x, y, x + rng.between(-1, 1), y + rng.between(-1, 1))
    if not walls.any(wall => wall.crosses(added)) { walls.push(added) }
  }

  apex = Point { x: rng.between(1, 19), y: rng.between(1, 19) }
  blockers = List.filled_by(walls.size, at => Blocker.of(walls[at], apex, at)).filter_map(b => b)
  start = Vector { x: rng.between(-3, 3), y: 1 }
  end: Vector? = if rng.chance(0.5) { Vector { x: rng.between(-3, 3), y: -1 } } else { none }
  view = Fan.new(apex, sweep(blockers, start, end))
  drawn =
    List.filled_by(20, _ => segment(rng.below(21), rng.below(21), rng.below(21), rng.below(21)))
  for stroke in view.edges() + drawn.filter(s => s.from != s.to).map(s => Stroke.along(s)) {
    check_search(view, stroke.rising())
  }
}

// The search has to find the same light as trying every beam, and each point that it touches.
fn check_search(view: Fan, stroke: Stroke) {
  var all = List<Span<Flanks>>()
  for at in 0..view.beams.size { view.clip_beam(edit all, at, stroke) }
  found = view.light_on(stroke)
  expect lit_parts(found) == lit_parts(all)
  for (some_spans, others) in [(all, found), (found, all)] {
    for touch in some_spans.filter(span => span.from.is_at(span.to)) {
      expect others.any(
        span => not touch.from.is_before(span.from) and not span.to.is_before(touch.to)
      )
    }
  }
}

// Lists the spans that have some length, with those that are alike and meet joined into one.
fn lit_parts(spans: [Span<Flanks>]) -> List<Text> {
  var parts = List<Span<Flanks>>()
  for flanks in Flanks.all {
    var alike = spans.filter(span => span.value == flanks and span.from.is_before(span.to))
    alike.sort_with((a, b) => a.from.is_before(b.from))
    for span in alike {
      if edit parts.last() is some(last)
          and last.value == flanks
          and not last.to.is_before(span.from) {
        if last.to.is_before(span.to) { last.to = span.to }
      } else {
        parts.push(span)
      }
    }
  }

  parts.map(span => "{span.from.exact()} {span.value.name} {span.to.exact()}")
}

test "a cone's edges are its walls, its shadows and its two sides, with the light on their left" {
  edges = fan(Vector { x: 1, y: 1 }, Vector { x: 0, y: 1 }).edges()
  expect edges.map(edge => "{edge.from.exact()} {edge.to.exact()}")
    == ["(6, 6) (4, 6)", "(6, 10) (2, 10)", "(4, 6) (6, 10)", "(2, 10) (2, 2)", "(2, 2) (6, 6)"]
}
