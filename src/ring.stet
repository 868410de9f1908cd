// Joins the strokes of a region's rim into rings that never touch themselves.

import ./bearing { comes_before }
import ./corner { Corner }
import ./geometry { Vector, cross }
import ./positions { are_below }
import ./stroke { Stroke }

// Each stroke turns into the next, and the first is the one that leaves the lowest corner.
pub data Ring { strokes: List<Stroke> } where strokes.size > 0

// Returns the rings in the order of their first strokes. The rim's strokes have the region on their
// left, and only meet at their ends.
pub fn rings_of(rim: [Stroke]) -> List<Ring> {
  var strokes = copy rim
  strokes.sort_with(leaves_before)
  var rings = walk(strokes)
  rings.sort_with((a, b) => leaves_before(a.strokes[0], b.strokes[0]))
  rings
}

fn walk(strokes: [Stroke]) -> List<Ring> {
  links = strokes.map(stroke => link_of(strokes, stroke))
  loops_of(links).map(steps => ring_of(steps.map(step => strokes[step])))
}

// A walk comes back to a corner where a hole touches the outline or another hole. The part of the
// walk since it was last there is a loop of its own.
fn loops_of(links: [Link]) -> List<List<Size>> {
  require every link in links { link.next < links.size and link.corner < links.size }
  claim every steps in result { steps.size > 0 and are_below(steps, links.size) }

  var loops = List<List<Size>>()
  var is_walked = List.filled(links.size, false), is_on_path = List.filled(links.size, false)
  for start in 0..links.size {
    var at = start, path = List<Size>()
    while not is_walked[at] {
      decreases is_walked.count(is_done => not is_done)

      is_walked[at] = true
      is_on_path[links[at].corner] = true
      path.push(at)
      at = links[at].next
      corner = links[at].corner
      if not is_on_path[corner] { continue }
      if path.find_last_where(step => links[step].corner == corner) is some(since) {
        steps = path.split_off(since)
        for step in steps { is_on_path[links[step].corner] = false }
        loops.push(steps)
      }
    }
  }

  loops
}

// Orders strokes by the corners that they leave, and then counterclockwise from +x.
fn leaves_before(a: Stroke, b: Stroke) -> Bool {
  order = a.from.compare(b.from)
  if order == 0 { comes_before(Vector { x: 1, y: 0 }, a.line.way, b.line.way) } else { order < 0 }
}

// The stroke that follows one, and a number for the corner that it leaves.
data Link { next: Size, corner: Size }

// A stroke that arrives at a corner goes on by the next one clockwise, which bounds the same wedge
// of the region. So a walk never passes between two pieces that only touch there.
fn link_of(strokes: [Stroke], stroke: Stroke) -> Link {
  require strokes.size > 0
  claim result.next < strokes.size and result.corner < strokes.size

  back = stroke.reversed()
  next = strokes[1..].partition_point(other => leaves_before(other, back))
  is_found = strokes[next].from.is_at(stroke.to) and leaves_before(strokes[next], back)
  Link {
    next: if is_found { next } else { last_leaving(strokes, stroke.to) },
    corner: last_leaving(strokes, stroke.from),
  }
}

// Returns the position of the last stroke that leaves one of the rim's corners.
fn last_leaving(strokes: [Stroke], corner: Corner) -> Size {
  require strokes.size > 0
  claim result < strokes.size

  strokes[1..].partition_point(other => not corner.is_before(other.from))
}

// Starts the ring at its lowest corner, and joins the strokes that go straight on.
fn ring_of(strokes: [Stroke]) -> Ring {
  require strokes.size > 0

  var lowest = 0
  for at, stroke in strokes {
    if stroke.from.is_before(strokes[lowest].from) { lowest = at }
  }

  var sides: List<Stroke> = [strokes[lowest]]
  for stroke in strokes[lowest + 1..] + strokes[..lowest] {
    edit last = sides[sides.size - 1]
    if cross(last.line.way, stroke.line.way) == 0 {
      last.to = stroke.to
    } else {
      sides.push(stroke)
    }
  }

  Ring { strokes: sides }
}

pub fn Ring.corners(self) -> List<Corner> { @strokes.map(stroke => stroke.from) }

// Whether the ring turns left at its lowest corner.
pub fn Ring.is_counterclockwise(self) -> Bool {
  cross(@strokes[@strokes.size - 1].line.way, @strokes[0].line.way) > 0
}

// Whether the ring surrounds another, which it may touch but doesn't cross. That's tried at a point
// just along the other's first stroke and just to its left, by counting crossings ahead of there.
pub fn Ring.surrounds(self, other: Ring) -> Bool {
  Stroke { line, from: start, .. } = other.strokes[0]
  crossings = @strokes.count(stroke => {
    (starts_left, ends_left) = (line.side_of(stroke.from) > 0, line.side_of(stroke.to) > 0)
    starts_left != ends_left and stroke.line.side_of(start) == if ends_left { 1 } else { -1 }
  })

  crossings % 2 == 1
}
