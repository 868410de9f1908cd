// Overlays the lamps' views, to find the borders between floor that's dark, that one lamp lights
// alone, and that several light.
//
// A border can only lie along an edge of some view, or a side of the room. So this lays each lamp's
// light along each of those, and looks at the floor just to the left and just to the right. Light
// that only meets other light then leaves no dark between, and the thinnest gap still does.

import ./atlas { Atlas, neighbors_together }
import ./fan { Fan, Flanks }
import ./geometry { cross }
import ./lamps { atlas_of, next_lamp }
import ./span { Span, overlay }
import ./stroke { Stroke }

type Shade = dark | alone(Size) | several | outside

// The floor on each flank of a line.
data Shades { left: Shade, right: Shade }

// The borders of the dark floor, and of the floor that each lamp lights alone. Each stroke has that
// floor on its left, and those of the dark floor only meet at their ends.
pub data Rims { dark: List<Stroke>, alone: Map<Size, List<Stroke>> }

// A lamp is known by its fan's position.
pub fn find_rims(sides: [Stroke], fans: [Fan]) -> Rims {
  var rims = Rims { dark: [], alone: Map() }
  atlas = atlas_of(fans)
  strokes = joined(sides + fans.flat_map(fan => fan.edges()))

  // Strokes that are close together meet the same beams, which are then still in the cache.
  for at in neighbors_together(strokes.map(stroke => stroke.bounds())) {
    stroke = strokes[at]
    unlit = Shades {
      left: unlit_shade(sides, stroke),
      right: unlit_shade(sides, stroke.reversed()),
    }

    for span in shades_along(stroke, unlit, fans, atlas) {
      border = Stroke { ..stroke, from: span.from, to: span.to }
      rims.add(border, span.value.left)
      rims.add(border.reversed(), span.value.right)
    }
  }

  rims
}

fn Rims.add(edit self, border: Stroke, on_left: Shade) {
  match on_left {
    :dark => @dark.push(border)
    :alone(lamp) => @alone.get_or_insert(lamp, []).push(border)
    :several | :outside => {}
  }
}

// Makes each stroke rise, and joins those that overlap or touch along a line.
fn joined(strokes: [Stroke]) -> List<Stroke> {
  var sorted = strokes.map(stroke => stroke.rising())
  sorted.sort_with((a, b) => {
    order = compare_lines(a, b)
    if order == 0 { a.from.is_before(b.from) } else { order < 0 }
  })

  var whole = List<Stroke>()
  for stroke in sorted {
    if edit whole.last() is some(last)
        and compare_lines(last, stroke) == 0
        and not last.to.is_before(stroke.from) {
      if last.to.is_before(stroke.to) { last.to = stroke.to }
    } else {
      whole.push(stroke)
    }
  }

  whole
}

// Orders the lines of rising strokes by their slopes, and then from left to right.
fn compare_lines(a: Stroke, b: Stroke) -> Int {
  slant = cross(b.line.way, a.line.way)
  if slant != 0 { Int(slant.sign()) } else { a.line.side_of(b.from) }
}

// Returns the shade of the floor to the left of the stroke, before any lamp is lit.
fn unlit_shade(sides: [Stroke], stroke: Stroke) -> Shade {
  if sides.any(side => stroke.line.side_of(side.from) > 0) { :dark } else { :outside }
}

// Returns the parts of a rising stroke that have different shades on their two flanks.
fn shades_along(stroke: Stroke, unlit: Shades, fans: [Fan], atlas: Atlas) -> List<Span<Shades>> {
  var open: List<Span<Shades>> = [Span { from: stroke.from, to: stroke.to, value: unlit }]
  var touches = List<Span<Flanks>>(), lamps = atlas.nearby()
  while open.first() is some(first) and open.last() is some(last) {
    rest = Stroke { ..stroke, from: first.from, to: last.to }
    lamp = next_lamp(edit lamps, rest) else break
    light = fans[lamp].light_on(rest)
    if light.is_empty() { continue }
    touches.append(light.filter(span => span.from.is_at(span.to)))
    open = still_open(overlay(open, light, (edit shades, flanks) => shades.light(lamp, flanks)))
  }

  // Light that only touches a border can still divide the dark floor there, so it cuts the border.
  overlay(open.filter(span => span.value.left != span.value.right), touches, (edit _, _) => {})
}

fn Shades.light(edit self, lamp: Size, flanks: Flanks) {
  if flanks is not :right { @left = @left.lit_by(lamp) }
  if flanks is not :left { @right = @right.lit_by(lamp) }
}

fn Shade.lit_by(self, lamp: Size) -> Shade {
  match self {
    :dark => :alone(lamp)
    :alone(other) => if other == lamp { self } else { :several }
    :several | :outside => self
  }
}

// Drops the spans that no more light can change, and joins neighbors that are alike. Where lamps
// are many, that ends the search after a few of them.
fn still_open(spans: [Span<Shades>]) -> List<Span<Shades>> {
  var open = List<Span<Shades>>()
  for span in spans {
    if span.value.left is :several | :outside and span.value.right is :several | :outside {
      continue
    }

    if edit open.last() is some(last) and last.value == span.value and last.to.is_at(span.from) {
      last.to = span.to
    } else {
      open.push(span)
    }
  }

  open
}
