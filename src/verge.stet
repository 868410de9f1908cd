// The floor just beside a stroke, and the parts of it that still want light.

import ./atlas { Nearby }
import ./corner { Corner, Line }
import ./fan { Fan, Flanks }
import ./search_order { next_lamp }
import ./span { Span, overlay }
import ./stroke { Stroke }

// Which lamps' light counts.
pub type Kind =
  | floor  // Any lamp's.
  | face   // That of a lamp in front of the wall, since one that sees it edge-on leaves it dark.

// The verge is to the left of the line. Its gaps are in order.
pub type Verge { line: Line, kind: Kind, gaps: List<Span<()>> }

pub fn Verge.new(stroke: Stroke, kind: Kind) -> Verge {
  Verge { line: stroke.line, kind, gaps: [Span.between(stroke.from, stroke.to, ())] }
}

pub fn Verge.is_lit(self) -> Bool { @gaps.is_empty() }

// Returns the stroke that spans all the gaps.
fn Verge.rest(self) -> Stroke? {
  Stroke.between(@line, (try @gaps.first()).from, (try @gaps.last()).to)
}

// Returns the next lamp that might light a gap.
pub fn Verge.next_lamp(self, edit lamps: Nearby) -> Size? {
  next_lamp(edit lamps, try @rest(), in_line: false)
}

// Takes out the parts of the gaps that the fan lights, and returns them as a verge of the floor.
pub fn Verge.light(edit self, fan: Fan) -> Verge? {
  rest = try @rest()
  if @kind is :face and @line.side_of(Corner.at(fan.apex())) <= 0 { return none }

  far_flank: Flanks = if rest.from.is_before(rest.to) { :right } else { :left }
  light = fan.light_on(rest.rising())
    .filter(span => span.value != far_flank and span.from.is_before(span.to))
  if light.is_empty() { return none }

  unlit = @gaps.map(gap => Span { from: gap.from, to: gap.to, value: false })
  var taken = List<Span<()>>()
  @gaps.clear()
  for part in overlay(unlit, light, (edit is_lit, _) => { is_lit = true }) {
    span = Span { from: part.from, to: part.to, value: () }
    if part.value { taken.push(span) } else { @gaps.push(span) }
  }

  if taken.is_empty() { none } else { Verge { line: @line, kind: :floor, gaps: taken } }
}
