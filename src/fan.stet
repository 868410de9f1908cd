// A view as a fan of triangles, in the plan's own coordinates.

import ./corner { Corner, Line }
import ./geometry { Point, Vector, max_coordinate }
import ./sweep { Sector }

pub data Fan { apex: Point, beams: List<Beam> }

// The triangle that one sector lights. Its far side leads from `first` to `last` along the wall,
// with the apex on its left. `surface` is the number of that wall, or side of the room.
pub data Beam { from: Vector, to: Vector, wall: Line, surface: Size, first: Corner, last: Corner }

pub fn Fan.new(apex: Point, sectors: [Sector]) -> Fan {
  require every sector in sectors { is_placeable(apex, sector) }

  Fan { apex, beams: sectors.map(sector => beam_of(apex, sector)) }
}

// Whether the sector's wall has its ends on the grid, and meets both of the sector's sides.
pub fn is_placeable(apex: Point, sector: Sector) -> Bool {
  blocker = sector.blocker
  is_on_grid(apex, blocker.from)
    and is_on_grid(apex, blocker.to)
    and blocker.reach(sector.from).denominator > 0
    and blocker.reach(sector.to).denominator > 0
}

fn is_on_grid(apex: Point, offset: Vector) -> Bool {
  (apex.x + offset.x).abs() <= max_coordinate and (apex.y + offset.y).abs() <= max_coordinate
}

fn beam_of(apex: Point, sector: Sector) -> Beam {
  require is_placeable(apex, sector)

  Sector { from, to, blocker } = sector
  wall = Line {
    through: Point { x: apex.x + blocker.from.x, y: apex.y + blocker.from.y },
    way: Vector { x: blocker.to.x - blocker.from.x, y: blocker.to.y - blocker.from.y },
  }

  first = wall.meet(Line { through: apex, way: from }) else panic("the first side meets the wall")
  last = wall.meet(Line { through: apex, way: to }) else panic("the last side meets the wall")
  Beam { from, to, wall, surface: blocker.wall, first, last }
}
