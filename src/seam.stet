// Joins the views' edges that lie along one line, so that each place on it is looked at just once.

import ./fan { Fan, Flanks }
import ./geometry { cross }
import ./positions { are_below }
import ./span { Span }
import ./stroke { Stroke }

// An edge of a lamp's view, which has that lamp's light on one flank. If it `is_surface`, it's a
// lit piece of a wall or a side, and otherwise it's a shadow's edge.
pub data FanEdge { lamp: Size, lit: Flanks, is_surface: Bool }

// A rising stroke, and the edges along it.
pub data Seam { stroke: Stroke, edges: List<Span<FanEdge>> }

// Returns the seams of the sides, and of all the edges of the lamps that are on.
pub fn all_seams(sides: [Stroke], fans: [Fan], on: [Size]) -> List<Seam> {
  proved require are_below(on, fans.size)

  var strokes = shadow_edges(fans, on)
  for side in sides { strokes.push((side.rising(), none)) }
  for lamp in on {
    for beam in fans[lamp].beams {
      strokes.push(rising_edge(beam.far_side(), lamp, is_surface: true))
    }
  }

  joined(strokes, proof_only(fans.size))
}

pub fn shadow_seams(fans: [Fan], on: [Size]) -> List<Seam> {
  proved require are_below(on, fans.size)
  claim every seam in result { belong_to_lamps(seam.edges, fans.size) }

  joined(shadow_edges(fans, on), proof_only(fans.size))
}

pub spec fn belong_to_lamps(edges: [Span<FanEdge>], lamp_count: Int) -> Bool {
  every edge in edges { edge.value.lamp < lamp_count }
}

spec fn are_from_lamps(strokes: [(Stroke, FanEdge?)], lamp_count: Int) -> Bool {
  every entry in strokes {
    if entry.1 is some(edge) { edge.lamp < lamp_count }
  }
}

fn shadow_edges(fans: [Fan], on: [Size]) -> List<(Stroke, FanEdge?)> {
  proved require are_below(on, fans.size)
  claim are_from_lamps(result, fans.size)

  var strokes = List<(Stroke, FanEdge?)>()
  for lamp in on {
    for shadow in fans[lamp].shadows() {
      strokes.push(rising_edge(shadow, lamp, is_surface: false))
    }
  }

  strokes
}

// Joins the rising strokes that overlap or touch along a line.
fn joined(take strokes: List<(Stroke, FanEdge?)>, _lamp_count: ProofOnly<Int>) -> List<Seam> {
  proved require are_from_lamps(strokes, _lamp_count)
  claim every seam in result { belong_to_lamps(seam.edges, _lamp_count) }

  strokes.sort_with((a, b) => {
    order = compare_lines(a.0, b.0)
    if order == 0 { a.0.from.is_before(b.0.from) } else { order < 0 }
  })

  var seams = List<Seam>()
  for (stroke, edge) in strokes {
    edges = if edge is some(value) {
      [Span { from: stroke.from, to: stroke.to, value }]
    } else {
      List<Span<FanEdge>>()
    }

    if edit seams.last() is some(last)
        and compare_lines(last.stroke, stroke) == 0
        and not last.stroke.to.is_before(stroke.from) {
      if last.stroke.to.is_before(stroke.to) { last.stroke.to = stroke.to }
      last.edges.append(edges)
    } else {
      seams.push(Seam { stroke, edges })
    }
  }

  seams
}

// Takes a stroke that has the lamp's light on its left.
fn rising_edge(stroke: Stroke, lamp: Size, is_surface: Bool) -> (Stroke, FanEdge?) {
  lit: Flanks = if stroke.from.is_before(stroke.to) { :left } else { :right }
  (stroke.rising(), FanEdge { lamp, lit, is_surface })
}

// Orders the lines of rising strokes by their slopes, and then from left to right.
fn compare_lines(a: Stroke, b: Stroke) -> Int {
  slant = cross(b.line.way, a.line.way)
  if slant != 0 { Int(slant.sign()) } else { a.line.side_of(b.from) }
}
