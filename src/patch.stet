// Divides a region into its connected pieces.

import ./exact { ExactPoint }
import ./rim_area { area_within }
import ./ring { Ring, rings_of }
import ./stroke { Stroke }

// The outline runs counterclockwise and each hole clockwise, from its lowest corner, or the
// leftmost of those. Each turns at every corner, and never touches itself. The area leaves out the
// holes, and is the float that's nearest to the exact one.
pub data Patch { outline: List<ExactPoint>, holes: List<List<ExactPoint>>, area: F64 }

// Returns the pieces of the region that's to the left of these strokes, in the order of their first
// corners and then their second.
pub fn patches_within(rim: [Stroke]) -> List<Patch> {
  var outlines = List<Ring>(), holes = List<Ring>()
  for ring in take rings_of(rim) {
    if ring.is_counterclockwise() { outlines.push(ring) } else { holes.push(ring) }
  }

  // A hole belongs to the innermost outline around it. That comes after the others, so it's the
  // first to be tried here. Every hole holds some lamp's whole view, so there aren't many.
  holes.sort_with(is_listed_before)
  var found = List<(Ring, List<Ring>)>()
  for outline in reverse outlines {
    own = holes.filter(hole => outline.surrounds(hole))
    if not own.is_empty() { holes.retain(hole => not outline.surrounds(hole)) }
    found.push((outline, own))
  }

  found.sort_with((a, b) => is_listed_before(a.0, b.0))
  found.map(((outline, own)) => Patch {
    outline: points(outline),
    holes: own.map(points),
    area: area_within(outline.strokes + own.flat_map(hole => hole.strokes)),
  })
}

fn is_listed_before(a: Ring, b: Ring) -> Bool {
  (one, other) = (a.strokes[0], b.strokes[0])
  if one.from.is_at(other.from) {
    one.to.is_before(other.to)
  } else {
    one.from.is_before(other.from)
  }
}

fn points(ring: Ring) -> List<ExactPoint> { ring.corners().map(corner => corner.exact()) }
