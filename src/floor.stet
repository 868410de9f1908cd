// Overlays the lamps' views, to find the borders between floor that's dark, that one lamp lights
// alone, and that several light.
//
// A border can only lie along an edge of some view, or a side of the room. So this lays the lamps'
// light along each of those, and looks at the floor just to the left and just to the right. Light
// that only meets other light then leaves no dark between, and the thinnest gap still does.

import ./atlas { Atlas, neighbors_together }
import ./bounds { Bounds }
import ./fan { Fan, Flanks }
import ./positions { are_below }
import ./search_order { atlas_of, next_lamp }
import ./seam { Seam, all_seams }
import ./span { Span, cut_at, overlay }
import ./stroke { Stroke }

type Shade = dark | alone(Size) | several | outside

// The floor on each flank of a line, and whether a wall or a side is known to stand between them.
data Shades { left: Shade, right: Shade, is_surface: Bool }

// The borders of the dark floor, and of the floor that each lamp lights alone. Each stroke has that
// floor on its left, and those of the dark floor only meet at their ends.
pub data Rims { dark: List<Stroke>, alone: Map<Size, List<Stroke>> }

// Only the lamps that are `on` give any light.
pub fn find_rims(sides: [Stroke], fans: [Fan], on: [Size]) -> Rims {
  proved require are_below(on, fans.size)

  var rims = Rims { dark: [], alone: Map() }
  atlas = atlas_of(fans, on)
  seams = all_seams(sides, fans, on)

  // Seams that are close together meet the same beams, which are then still in the cache.
  for at in neighbors_together(seams.map(seam => seam.stroke.bounds())) {
    stroke = seams[at].stroke
    (left, right) = (unlit_shade(sides, stroke), unlit_shade(sides, stroke.reversed()))
    unlit = Shades { left, right, is_surface: left != right }
    for span in shades_along(seams[at], unlit, fans, atlas) {
      border = Stroke { ..stroke, from: span.from, to: span.to }
      rims.add(border, span.value.left)
      rims.add(border.reversed(), span.value.right)
    }
  }

  Rims { ..rims, dark: cut_at_corners(rims.dark) }
}

fn Rims.add(edit self, border: Stroke, on_left: Shade) {
  match on_left {
    :dark => @dark.push(border)
    :alone(lamp) => @alone.get_or_insert(lamp, []).push(border)
    :several | :outside => {}
  }
}

// Returns the shade of the floor to the left of the stroke, before any lamp is lit.
fn unlit_shade(sides: [Stroke], stroke: Stroke) -> Shade {
  if sides.any(side => stroke.line.side_of(side.from) > 0) { :dark } else { :outside }
}

// Returns the parts of a seam that have different shades on their two flanks.
fn shades_along(seam: Seam, unlit: Shades, fans: [Fan], atlas: Atlas) -> List<Span<Shades>> {
  proved require atlas.limit() == fans.size

  whole = Span { from: seam.stroke.from, to: seam.stroke.to, value: unlit }
  pieces = seam.edges.filter(edge => edge.value.is_surface)
  var open = still_open(overlay([whole], pieces, (edit shades, edge) => {
    shades.light(edge.lamp, edge.lit)
    shades.is_surface = true
  }))

  var lamps = atlas.nearby()
  while open.first() is some(first) and open.last() is some(last) {
    // Beside a wall, the only light that's still to come is from lamps that see it edge-on.
    rest = Stroke { ..seam.stroke, from: first.from, to: last.to }
    lamp = next_lamp(edit lamps, rest, in_line: open.all(span => span.value.is_surface)) else break
    light = fans[lamp].light_on(rest)
    if light.is_empty() { continue }
    open = still_open(overlay(open, light, (edit shades, flanks) => shades.light(lamp, flanks)))
  }

  open.filter(span => span.value.left != span.value.right)
}

// Light that only touches a border can still divide the dark floor there. So this cuts each border
// wherever another starts on it.
fn cut_at_corners(borders: [Stroke]) -> List<Stroke> {
  starts = Atlas.of(borders.map(border => Bounds.around(border.from)))
  borders.flat_map(border => {
    bounds = border.bounds()
    cuts = starts
      .find(start => start.meets_along(bounds, border.line))
      .map(other => borders[other].from)
      .filter(corner => border.line.side_of(corner) == 0)
    parts = cut_at([Span.between(border.from, border.to, ())], cuts)
    parts.map(part => Stroke.between(border.line, part.from, part.to))
  })
}

fn Shades.light(edit self, lamp: Size, flanks: Flanks) {
  if flanks is not :right { @left = @left.lit_by(lamp) }
  if flanks is not :left { @right = @right.lit_by(lamp) }
}

fn Shade.lit_by(self, lamp: Size) -> Shade {
  match self {
    :dark => :alone(lamp)
    :alone(other) => if other == lamp { self } else { :several }
    :several | :outside => self
  }
}

// Drops the spans that no more light can change, and joins neighbors that are alike. Where lamps
// are many, that ends the search after a few of them.
fn still_open(spans: [Span<Shades>]) -> List<Span<Shades>> {
  var open = List<Span<Shades>>()
  for span in spans {
    if span.value.left is :several | :outside and span.value.right is :several | :outside {
      continue
    }

    if edit open.last() is some(last) and last.value == span.value and last.to.is_at(span.from) {
      last.to = span.to
    } else {
      open.push(span)
    }
  }

  open
}
