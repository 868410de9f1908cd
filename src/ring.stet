// Joins the strokes of a region's rim into rings that never touch themselves.

import ./bearing { comes_before }
import ./corner { Corner }
import ./geometry { Vector, cross }
import ./stroke { Stroke }

// Each stroke turns into the next, and the first is the one that leaves the lowest corner.
pub data Ring { strokes: List<Stroke> } where strokes.size > 0

// Returns the rings in the order of their first strokes. The rim's strokes have the region on their
// left, and only meet at their ends.
pub fn rings_of(rim: [Stroke]) -> List<Ring> {
  var strokes = copy rim
  strokes.sort_with(leaves_before)
  links = links_of(strokes)

  // A walk comes back to a corner where a hole touches the outline or another hole. The part of the
  // walk since it was last there is a ring of its own.
  var rings = List<Ring>(), path = List<Size>()
  var is_walked = List.filled(strokes.size, false), is_on_path = List.filled(strokes.size, false)
  for start in 0..strokes.size {
    var at = start
    while not is_walked[at] {
      decreases is_walked.count(is_done => not is_done)

      (is_walked[at], is_on_path[links[at].corner]) = (true, true)
      path.push(at)
      at = links[at].next
      corner = links[at].corner
      if is_on_path[corner]
          and path.find_last_where(step => links[step].corner == corner) is some(since) {
        steps = path.split_off(since)
        for step in steps { is_on_path[links[step].corner] = false }
        rings.push(ring_of(steps.map(step => strokes[step])))
      }
    }
  }

  rings.sort_with((a, b) => leaves_before(a.strokes[0], b.strokes[0]))
  rings
}

// Orders strokes by the corners that they leave, and then counterclockwise from +x.
fn leaves_before(a: Stroke, b: Stroke) -> Bool {
  order = a.from.compare(b.from)
  if order == 0 { comes_before(Vector { x: 1, y: 0 }, a.line.way, b.line.way) } else { order < 0 }
}

// The stroke that follows one, and a number for the corner that it leaves.
data Link { next: Size, corner: Size }

// Around a corner, the strokes that leave take turns with those that arrive. Each that arrives goes
// on by the next one clockwise, which bounds the same wedge of the region. So a walk never passes
// between two pieces that only touch there.
fn links_of(leaving: [Stroke]) -> List<Link> {
  claim result.size == leaving.size
  claim every link in result { link.next < leaving.size and link.corner < leaving.size }

  // As many arrive at a corner as leave it, so a corner has the same positions in both lists.
  var arriving = List.filled_by(leaving.size, at => at)
  arriving.sort_with((a, b) => leaves_before(leaving[a].reversed(), leaving[b].reversed()))
  var links = List.filled(leaving.size, Link { next: 0, corner: 0 }), first = 0
  for last in 0..leaving.size {
    if leaving.get(last + 1) is some(after) and after.from.is_at(leaving[last].from) { continue }
    is_in_step = leaves_before(leaving[first], leaving[arriving[first]].reversed())
    for at in first..last + 1 {
      links[arriving[at]].next = if is_in_step { at } else if at == first { last } else { at - 1 }
      links[at].corner = first
    }

    first = last + 1
  }

  links
}

// Starts the ring at its lowest corner, and joins the strokes that go straight on.
fn ring_of(strokes: [Stroke]) -> Ring {
  require strokes.size > 0

  var lowest = 0
  for at, stroke in strokes {
    if stroke.from.is_before(strokes[lowest].from) { lowest = at }
  }

  var sides: List<Stroke> = [strokes[lowest]]
  for stroke in strokes[lowest + 1..] + strokes[..lowest] {
    edit last = sides[sides.size - 1]
    if cross(last.line.way, stroke.line.way) == 0 {
      last.to = stroke.to
    } else {
      sides.push(stroke)
    }
  }

  Ring { strokes: sides }
}

pub fn Ring.corners(self) -> List<Corner> { @strokes.map(stroke => stroke.from) }

// Whether the ring turns left at its lowest corner.
pub fn Ring.is_counterclockwise(self) -> Bool {
  cross(@strokes[@strokes.size - 1].line.way, @strokes[0].line.way) > 0
}

// Whether the ring surrounds another, which it may touch but doesn't cross. That's tried at a point
// just along the other's first stroke and just to its left, by counting crossings ahead of there.
pub fn Ring.surrounds(self, other: Ring) -> Bool {
  Stroke { line, from: start, .. } = other.strokes[0]
  crossings = @strokes.count(stroke => {
    (starts_left, ends_left) = (line.side_of(stroke.from) > 0, line.side_of(stroke.to) > 0)
    starts_left != ends_left and stroke.line.side_of(start) == if ends_left { 1 } else { -1 }
  })

  crossings % 2 == 1
}
