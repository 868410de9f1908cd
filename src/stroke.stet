// Parts of lines that have a direction, such as the edges of a region.

import ./bounds { Bounds }
import ./corner { Corner, Line }
import ./geometry { Segment }

// A part of a line that has some length, and runs the way that the line does.
pub data Stroke { line: Line, from: Corner, to: Corner }

pub fn Stroke.along(segment: Segment) -> Stroke {
  Stroke { line: Line.along(segment), from: Corner.at(segment.from), to: Corner.at(segment.to) }
}

// Returns the part of the line that's between two of its corners, which may be in either order.
pub fn Stroke.between(line: Line, a: Corner, b: Corner) -> Stroke {
  if a.is_before(b) == rises(line) {
    Stroke { line, from: a, to: b }
  } else {
    Stroke { line, from: b, to: a }
  }
}

// Whether the stroke runs the way that corners are ordered: upward, or else to the right.
pub fn Stroke.is_rising(self) -> Bool { rises(@line) }

pub fn Stroke.rising(self) -> Stroke {
  if @is_rising() { self } else { @reversed() }
}

fn rises(line: Line) -> Bool { (line.way.y, line.way.x) > (0, 0) }

pub fn Stroke.reversed(self) -> Stroke { Stroke { line: @line.reversed(), from: @to, to: @from } }

pub fn Stroke.bounds(self) -> Bounds { Bounds.around(@from).join(Bounds.around(@to)) }
