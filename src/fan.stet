// A view as a fan of triangles, in the plan's own coordinates.

import ./bearing { comes_before }
import ./corner { Corner, Line }
import ./geometry { Point, Vector, cross, dot, max_coordinate }
import ./span { Span }
import ./stroke { Stroke }
import ./sweep { Sector }

pub data Fan { apex: Point, beams: List<Beam> } where beams.size > 0

// The triangle that one sector lights. Its far side leads from `first` to `last` along the wall,
// with the apex on its left. `surface` is the number of that wall, or side of the room.
pub data Beam { from: Vector, to: Vector, wall: Line, surface: Size, first: Corner, last: Corner }

pub fn Fan.new(apex: Point, sectors: [Sector]) -> Fan {
  proved require sectors.size > 0, every sector in sectors { is_placeable(apex, sector) }

  Fan { apex, beams: sectors.map(sector => beam_of(apex, sector)) }
}

// Whether the sector's wall has its ends on the grid, and meets both of the sector's sides.
pub fn is_placeable(apex: Point, sector: Sector) -> Bool {
  blocker = sector.blocker
  is_on_grid(apex, blocker.from)
    and is_on_grid(apex, blocker.to)
    and blocker.reach(sector.from).denominator > 0
    and blocker.reach(sector.to).denominator > 0
}

fn is_on_grid(apex: Point, offset: Vector) -> Bool {
  (apex.x + offset.x).abs() <= max_coordinate and (apex.y + offset.y).abs() <= max_coordinate
}

fn beam_of(apex: Point, sector: Sector) -> Beam {
  require is_placeable(apex, sector)

  Sector { from, to, blocker } = sector
  wall = Line {
    through: Point { x: apex.x + blocker.from.x, y: apex.y + blocker.from.y },
    way: Vector { x: blocker.to.x - blocker.from.x, y: blocker.to.y - blocker.from.y },
  }

  first = wall.meet(Line { through: apex, way: from }) else panic("the first side meets the wall")
  last = wall.meet(Line { through: apex, way: to }) else panic("the last side meets the wall")
  Beam { from, to, wall, surface: blocker.wall, first, last }
}

pub fn Beam.far_side(self) -> Stroke { Stroke { line: @wall, from: @first, to: @last } }

// Returns the edges of the view's outline, in no special order or direction.
pub fn Fan.edges(self) -> List<Stroke> {
  var edges = List<Stroke>()
  for at, beam in @beams {
    edges.push(beam.far_side())
    next = @beams[(at + 1) % @beams.size]
    if beam.to == next.from {
      @add_shadow(edit edges, beam.to, beam.last, next.first)
    } else {
      @add_shadow(edit edges, beam.to, Corner.at(@apex), beam.last)
      @add_shadow(edit edges, next.from, Corner.at(@apex), next.first)
    }
  }

  edges
}

fn Fan.add_shadow(self, edit edges: List<Stroke>, ray: Vector, a: Corner, b: Corner) {
  if not a.is_at(b) {
    edges.push(Stroke.between(Line { through: @apex, way: ray }, a, b))
  }
}

// The floor just to the left of a line, just to its right, or both.
pub type Flanks = left | right | both

// Returns the parts of a rising stroke that have this view's light beside them. Those of no length
// are where the light only touches it.
pub fn Fan.light_on(self, stroke: Stroke) -> List<Span<Flanks>> {
  var lit = List<Span<Flanks>>()
  winding = cross(stroke.line.way, stroke.line.through.toward(@apex))
  if winding == 0 {
    // The line passes through the apex, so it's in one beam or between two, in each direction.
    for ray in [stroke.line.way, stroke.line.reversed().way] {
      next = @first_after(ray)
      @clip_beams(edit lit, next - 2, next, stroke)
    }
  } else {
    around = if winding > 0 { stroke } else { stroke.reversed() }
    origin = @first_after(around.line.reversed().way)
    first = origin + @count_before(origin, around.line, around.from)
    end = origin + @count_before(origin, around.line, around.to)
    @clip_beams(edit lit, first - 1, end, stroke)
  }

  lit
}

// Returns the position of the first beam that starts counterclockwise of the ray, or else the
// number of beams.
fn Fan.first_after(self, ray: Vector) -> Size {
  claim result <= @beams.size

  start = @beams[0].from
  @beams.partition_point(beam => not comes_before(start, ray, beam.from))
}

// Counts the beams whose first sides meet the line before the corner. The line has to run
// counterclockwise about the apex, and `origin` is the first beam whose side could meet it.
fn Fan.count_before(self, origin: Size, line: Line, corner: Corner) -> Size {
  require origin <= @beams.size
  claim result <= @beams.size

  count = @beams[origin..].partition_point(beam => @meets_before(beam.from, line, corner))
  if origin + count < @beams.size { return count }
  count + @beams[..origin].partition_point(beam => @meets_before(beam.from, line, corner))
}

fn Fan.meets_before(self, ray: Vector, line: Line, corner: Corner) -> Bool {
  cross(ray, line.way) > 0 and Line { through: @apex, way: ray }.side_of(corner) > 0
}

// Adds the light of a range of the beams, which may wrap around.
fn Fan.clip_beams(self, edit lit: List<Span<Flanks>>, first: Int, end: Int, stroke: Stroke) {
  for at in first..end {
    beam = @beams[at.floor_mod(@beams.size)]
    sides = [
      beam.wall,
      Line { through: @apex, way: beam.from },
      Line { through: @apex, way: beam.to }.reversed(),
    ]

    if clip(stroke, sides) is some(span) { lit.push(span) }
  }
}

// Returns the part of a rising stroke that's to the left of all the sides, or on them.
fn clip(stroke: Stroke, sides: [Line]) -> Span<Flanks>? {
  line = stroke.line
  var span = Span { from: stroke.from, to: stroke.to, value: Flanks.both }
  for side in sides {
    if line.meet(side) is some(corner) {
      if cross(side.way, line.way) > 0 {
        if span.to.is_before(corner) { return none }
        if span.from.is_before(corner) { span.from = corner }
      } else {
        if corner.is_before(span.from) { return none }
        if corner.is_before(span.to) { span.to = corner }
      }
    } else {
      offset = cross(side.way, side.through.toward(line.through))
      if offset < 0 { return none }
      if offset == 0 {
        span.value = if dot(side.way, line.way) > 0 { :left } else { :right }
      }
    }
  }

  span
}
