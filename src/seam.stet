// Joins the views' edges that lie along one line, so that each place on it is looked at just once.

import ./fan { Fan, Flanks }
import ./geometry { cross }
import ./positions { are_below }
import ./span { Span }
import ./stroke { Stroke }

// An edge of a lamp's view, which has that lamp's light on one flank. If it `is_surface`, it's a
// lit piece of a wall or a side, and otherwise it's a shadow's edge.
pub data FanEdge { lamp: Size, lit: Flanks, is_surface: Bool }

// A rising stroke, and the edges along it.
pub data Seam { stroke: Stroke, edges: List<Span<FanEdge>> }

// A rising stroke that's still to be joined into a seam. A side of the room has no light of its
// own, but it needs a seam even where no lamp's edge is on it, since it may border dark floor.
data Strand { stroke: Stroke, origin: Origin }

type Origin = room_side | fan(FanEdge)

// Returns the seams of the sides, and of all the edges of the lamps that are on.
pub fn all_seams(sides: [Stroke], fans: [Fan], on: [Size]) -> List<Seam> {
  proved require are_below(on, fans.size)

  var strands = shadow_strands(fans, on)
  for side in sides {
    strands.push(Strand { stroke: side.rising(), origin: :room_side })
  }

  for lamp in on {
    for beam in fans[lamp].beams {
      strands.push(strand_of(beam.far_side(), lamp, is_surface: true))
    }
  }

  joined(strands, proof_only(fans.size))
}

pub fn shadow_seams(fans: [Fan], on: [Size]) -> List<Seam> {
  proved require are_below(on, fans.size)
  claim every seam in result { belong_to_lamps(seam.edges, fans.size) }

  joined(shadow_strands(fans, on), proof_only(fans.size))
}

pub spec fn belong_to_lamps(edges: [Span<FanEdge>], lamp_count: Int) -> Bool {
  every edge in edges { edge.value.lamp < lamp_count }
}

spec fn are_from_lamps(strands: [Strand], lamp_count: Int) -> Bool {
  every strand in strands {
    if strand.origin is :fan(edge) { edge.lamp < lamp_count }
  }
}

fn shadow_strands(fans: [Fan], on: [Size]) -> List<Strand> {
  proved require are_below(on, fans.size)
  claim are_from_lamps(result, fans.size)

  var strands = List<Strand>()
  for lamp in on {
    for shadow in fans[lamp].shadows() { strands.push(strand_of(shadow, lamp, is_surface: false)) }
  }

  strands
}

// Joins the strands that overlap or touch along a line.
fn joined(take strands: List<Strand>, _lamp_count: ProofOnly<Int>) -> List<Seam> {
  proved require are_from_lamps(strands, _lamp_count)
  claim every seam in result { belong_to_lamps(seam.edges, _lamp_count) }

  strands.sort_with((a, b) => {
    order = compare_lines(a.stroke, b.stroke)
    if order == 0 { a.stroke.from.is_before(b.stroke.from) } else { order < 0 }
  })

  var seams = List<Seam>()
  for Strand { stroke, origin } in strands {
    edges: List<Span<FanEdge>> = match origin {
      :room_side => []
      :fan(edge) => [Span { from: stroke.from, to: stroke.to, value: edge }]
    }

    if edit seams.last() is some(last)
        and compare_lines(last.stroke, stroke) == 0
        and not last.stroke.to.is_before(stroke.from) {
      if last.stroke.to.is_before(stroke.to) { last.stroke.to = stroke.to }
      last.edges.append(edges)
    } else {
      seams.push(Seam { stroke, edges })
    }
  }

  seams
}

// Takes a stroke that has the lamp's light on its left.
fn strand_of(stroke: Stroke, lamp: Size, is_surface: Bool) -> Strand {
  lit: Flanks = if stroke.is_rising() { :left } else { :right }
  Strand { stroke: stroke.rising(), origin: :fan(FanEdge { lamp, lit, is_surface }) }
}

// Orders the lines of rising strokes by their slopes, and then from left to right.
fn compare_lines(a: Stroke, b: Stroke) -> Int {
  slant = cross(b.line.way, a.line.way)
  if slant != 0 { Int(slant.sign()) } else { a.line.side_of(b.from) }
}
