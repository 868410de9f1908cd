// A view as a fan of triangles, in the plan's own coordinates.

import ./bearing { comes_before, is_in_first_half }
import ./bounds { Bounds }
import ./corner { Corner, Line }
import ./geometry { Point, Vector, cross, dot, max_coordinate }
import ./span { Span }
import ./stroke { Stroke }
import ./sweep { Sector, is_fan }
import ./tree { Run, Tree }

// What a lamp lights. It's enough to say whether a point is lit, so a lighting keeps just this.
pub type Light { pub readonly viewpoint: Point, pub readonly sectors: List<Sector> }
  claim is_fan(@sectors)
  claim every sector in @sectors { is_placeable(@viewpoint, sector) }

// A light, with a beam for each of its sectors and a tree of their far sides to search them by.
pub type Fan { light: Light, pub readonly beams: List<Beam>, far_sides: Tree<Bounds> }
  where beams.size > 0
  claim @far_sides.size == @beams.size

// The triangle that one sector lights. Its far side leads from `first` to `last` along the
// `line` of a wall or a side of the room, with the apex on its left. `surface` is that one's
// number.
pub data Beam { from: Vector, to: Vector, line: Line, surface: Size, first: Corner, last: Corner }

pub fn Fan.new(apex: Point, take sectors: List<Sector>) -> Fan {
  proved require is_fan(sectors), every sector in sectors { is_placeable(apex, sector) }

  beams = sectors.map(sector => beam_of(apex, sector))
  far_sides = Tree.new(beams.map(beam => beam.far_side().bounds()), (a, b) => a.join(b))
  Fan { light: Light { viewpoint: apex, sectors }, beams, far_sides }
}

pub fn Fan.apex(self) -> Point { @light.viewpoint }

pub fn Fan.into_light(take self) -> Light { take @light }

// Whether the sector's wall has its ends on the grid, and meets both of the sector's sides.
pub fn is_placeable(apex: Point, sector: Sector) -> Bool {
  blocker = sector.blocker
  is_on_grid(apex, blocker.from)
    and is_on_grid(apex, blocker.to)
    and blocker.distance_along(sector.from).denominator > 0
    and blocker.distance_along(sector.to).denominator > 0
}

fn is_on_grid(apex: Point, offset: Vector) -> Bool {
  (apex.x + offset.x).abs() <= max_coordinate and (apex.y + offset.y).abs() <= max_coordinate
}

fn beam_of(apex: Point, sector: Sector) -> Beam {
  require is_placeable(apex, sector)

  Sector { from, to, blocker } = sector
  line = Line {
    through: Point { x: apex.x + blocker.from.x, y: apex.y + blocker.from.y },
    way: Vector { x: blocker.to.x - blocker.from.x, y: blocker.to.y - blocker.from.y },
  }

  first = line.meet(Line { through: apex, way: from }) else panic("the first side meets the wall")
  last = line.meet(Line { through: apex, way: to }) else panic("the last side meets the wall")
  Beam { from, to, line, surface: blocker.surface, first, last }
}

pub fn Beam.far_side(self) -> Stroke { Stroke { line: @line, from: @first, to: @last } }

// Returns a rectangle that holds all of the light.
pub fn Fan.bounds(self) -> Bounds {
  around_apex = Bounds.at(@apex())
  if @far_sides.extent() is some(far) { around_apex.join(far) } else { around_apex }
}

// Returns the edges of the view's outline that aren't far sides. Each has the light on its left.
pub fn Fan.shadows(self) -> List<Stroke> {
  var shadows = List<Stroke>()
  for at, beam in @beams {
    next = @beams[(at + 1) % @beams.size]
    if beam.to == next.from {
      @add_shadow(edit shadows, beam.to, beam.last, next.first)
    } else {
      @add_shadow(edit shadows, beam.to, beam.last, Corner.at(@apex()))
      @add_shadow(edit shadows, next.from, Corner.at(@apex()), next.first)
    }
  }

  shadows
}

fn Fan.add_shadow(self, edit shadows: List<Stroke>, ray: Vector, from: Corner, to: Corner) {
  if from.is_at(to) { return }
  outward = Stroke.between(@ray(ray), from, to)
  shadows.push(if outward.from.is_at(from) { outward } else { outward.reversed() })
}

// The floor just to the left of a line, just to its right, or both.
pub type Flanks = left | right | both

// Returns the parts of a rising stroke that have this view's light beside them. Those of no length
// are where the light only touches it.
pub fn Fan.light_on(self, stroke: Stroke) -> List<Span<Flanks>> {
  var lit = List<Span<Flanks>>()
  winding = cross(stroke.line.way, stroke.line.through.toward(@apex()))
  if winding == 0 {
    // The line passes through the apex, so it's in one beam or between two, in each direction.
    for ray in [stroke.line.way, stroke.line.reversed().way] {
      at = @beam_at_ray(ray)
      @clip_beam(edit lit, if at > 0 { at - 1 } else { @beams.size - 1 }, stroke)
      @clip_beam(edit lit, at, stroke)
    }
  } else {
    around = if winding > 0 { stroke } else { stroke.reversed() }
    @clip_arc(edit lit, @arc_across(around), around)
  }

  lit
}

// The beams from one position to another, counting both. One that `is_wrapped` runs from `first` to
// the end of the list, and goes on from the start of the list to `last`.
data Arc { first: Size, last: Size, is_wrapped: Bool }

fn Arc.meets(self, run: Run<Bounds>) -> Bool {
  (is_after_first, is_before_last) = (@first < run.end, run.first <= @last)
  if @is_wrapped { is_after_first or is_before_last } else { is_after_first and is_before_last }
}

// Returns the beams that a stroke may touch, as it runs counterclockwise about the apex. That
// includes the one before the beam that it starts in, since it may start on the ray between them.
fn Fan.arc_across(self, around: Stroke) -> Arc {
  (start, last) = (@beam_at_corner(around.from), @beam_at_corner(around.to))
  first_ray = @ray(@beams[0].from)
  is_wrapped = first_ray.side_of(around.from) < 0 and first_ray.side_of(around.to) >= 0
  if start > 0 { return Arc { first: start - 1, last, is_wrapped } }

  // The beam before the first is the last. A stroke that also wraps has passed them all.
  Arc { first: if is_wrapped { 0 } else { @beams.size - 1 }, last, is_wrapped: true }
}

// Returns the position of the last beam that starts on the ray or before it, as one turns from the
// first. So a ray that's outside a cone gets the cone's last beam.
fn Fan.beam_at_ray(self, ray: Vector) -> Size {
  claim result < @beams.size

  start = @beams[0].from
  @beams[1..].partition_point(beam => not comes_before(start, ray, beam.from))
}

// Does the same for the ray through a corner other than the apex, which no Vector could hold.
fn Fan.beam_at_corner(self, corner: Corner) -> Size {
  claim result < @beams.size

  start = @beams[0].from
  side = @ray(start).side_of(corner)
  is_early =
    side > 0 or (side == 0 and @ray(Vector { x: start.y, y: -start.x }).side_of(corner) > 0)
  @beams[1..].partition_point(beam => {
    if is_in_first_half(start, beam.from) != is_early { return not is_early }
    @ray(beam.from).side_of(corner) >= 0
  })
}

fn Fan.ray(self, way: Vector) -> Line { Line { through: @apex(), way } }

// Adds the light of the arc's beams on a stroke that runs counterclockwise about the apex. It can
// cross thousands of beams, so a run of them that all end short of its line is passed over, and one
// that all end beyond it counts as a single wedge.
fn Fan.clip_arc(self, edit lit: List<Span<Flanks>>, arc: Arc, around: Stroke) {
  stroke = around.rising()
  var wedges = List<(Size, Size)>()
  @far_sides.walk(run => {
    invariant every wedge in wedges { wedge.0 < wedge.1 <= @beams.size }

    if not arc.meets(run) { return false }
    side = run.extent.side_of(around.line)
    if side < 0 {
      if edit wedges.last() is some(last) and last.1 == run.first {
        last.1 = run.end
      } else {
        wedges.push((run.first, run.end))
      }
    } else if side == 0 and run.is_single() {
      @clip_beam(edit lit, run.first, stroke)
    }

    side == 0
  })

  for (from, to) in wedges {
    sides = [@ray(@beams[from].from), @ray(@beams[to - 1].to).reversed()]
    if clip(stroke, sides) is some(span) { lit.push(span) }
  }
}

// Adds the light of one beam on a rising stroke.
fn Fan.clip_beam(self, edit lit: List<Span<Flanks>>, at: Size, stroke: Stroke) {
  proved require at < @beams.size

  beam = @beams[at]
  sides = [beam.line, @ray(beam.from), @ray(beam.to).reversed()]
  if clip(stroke, sides) is some(span) { lit.push(span) }
}

// Returns the part of a rising stroke that's to the left of all the sides, or on them.
fn clip(stroke: Stroke, sides: [Line]) -> Span<Flanks>? {
  line = stroke.line
  var span = Span { from: stroke.from, to: stroke.to, value: Flanks.both }
  for side in sides {
    if line.meet(side) is some(corner) {
      if cross(side.way, line.way) > 0 {
        if span.to.is_before(corner) { return none }
        if span.from.is_before(corner) { span.from = corner }
      } else {
        if corner.is_before(span.from) { return none }
        if corner.is_before(span.to) { span.to = corner }
      }
    } else {
      offset = cross(side.way, side.through.toward(line.through))
      if offset < 0 { return none }
      if offset == 0 {
        span.value = if dot(side.way, line.way) > 0 { :left } else { :right }
      }
    }
  }

  span
}
