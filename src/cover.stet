// Finds whether a lamp adds anything to the light of the others, without overlaying all their
// views.

import ./corner { Corner }
import ./fan { Beam, Fan, Flanks }
import ./place { Place, nearest_first }
import ./span { Span, overlay }
import ./stroke { Stroke }

// Whether the other lamps light all that this one does, of the floor and of every face. A lamp is
// known by its fan's position.
pub fn is_covered(fans: [Fan], lamp: Size) -> Bool {
  proved require lamp < fans.size

  places = fans.map(fan => Place.of(Corner.at(fan.apex)))
  others = nearest_first(places, places[lamp]).filter(other => other != lamp)
  fan = fans[lamp]
  is_floor_covered(fan, fans, others)
    and fan.beams.all(beam => is_face_covered(beam, fan, fans, others))
}

// If some lamps leave part of the fan's floor uncovered, that part has a rim, which lies along the
// fan's edges or theirs. So this covers the floor beside the fan's own edges, and then beside the
// edges of each lamp that it needed, until it needs no more.
fn is_floor_covered(fan: Fan, fans: [Fan], others: [Size]) -> Bool {
  proved require every other in others { other < fans.size }

  var edges = fan.edges(), needed = Set<Size>()
  while edges.pop() is some(edge) {
    for other in cover_along(edge.rising(), fan, fans, others) else return false {
      if needed.add(other) { edges.append(fans[other].edges()) }
    }
  }

  true
}

// A lamp lights a face wherever it lights the floor beside it, unless it sees that face edge-on.
fn is_face_covered(beam: Beam, fan: Fan, fans: [Fan], others: [Size]) -> Bool {
  proved require every other in others { other < fans.size }

  in_front = others.filter(other => beam.wall.side_of(Corner.at(fans[other].apex)) > 0)
  cover_along(beam.far_side().rising(), fan, fans, in_front) is not none
}

// The flanks of a line that still want light.
data Wants { left: Bool, right: Bool }

// Returns some of the others, which between them light all that the fan does beside a rising
// stroke. It's none if even all of them don't.
fn cover_along(stroke: Stroke, fan: Fan, fans: [Fan], others: [Size]) -> List<Size>? {
  proved require every other in others { other < fans.size }
  claim if result is some(needed) {
    every other in needed { other < fans.size }
  }

  whole = Span { from: stroke.from, to: stroke.to, value: Wants { left: false, right: false } }
  var open =
    wanting(overlay([whole], fan.light_on(stroke), (edit wants, lit) => wants.set(lit, true)))
  var needed = List<Size>()
  for other in others {
    (first, last) = (open.first() else break, open.last() else break)
    light = fans[other].light_on(Stroke { ..stroke, from: first.from, to: last.to })
    if light.is_empty() { continue }
    var is_needed = false
    open = wanting(overlay(open, light, (edit wants, lit) => {
      before = copy wants
      wants.set(lit, false)
      if wants != before { is_needed = true }
    }))

    if is_needed { needed.push(other) }
  }

  if open.is_empty() { needed } else { none }
}

fn Wants.set(edit self, flanks: Flanks, is_wanted: Bool) {
  if flanks is not :right { @left = is_wanted }
  if flanks is not :left { @right = is_wanted }
}

fn wanting(spans: [Span<Wants>]) -> List<Span<Wants>> {
  spans.filter(span => span.value.left or span.value.right)
}
