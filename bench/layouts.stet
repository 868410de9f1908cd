// Floors with their lamps, for the tests and the timed programs, and the kinds of floor that people
// light, in any size. Those have their lengths in millimetres.
import math { tau }
import random { Rng }
import visibility { Cone, Lamp, LampName, Lighting, Plan, Point, Room, Vector, View, Wall }

pub data Layout {
  room: Room = Room { left: 0, bottom: 0, right: 10, top: 10 },
  walls: List<Wall> = [],
  lamps: List<Lamp> = [],
}

pub fn Layout.lighting(self) -> Lighting { Plan.new(@room, @walls).light(@lamps) }

pub fn Layout.views(self) -> List<View> {
  plan = Plan.new(@room, @walls)
  @lamps.map(lamp => plan.view_from(lamp.viewpoint, lamp.cone))
}

pub fn Layout.name(self, index: Size) -> LampName { LampName { index, label: @lamps[index].label } }

pub fn Layout.all_optional(self) -> Layout {
  Layout { ..self, lamps: @lamps.map(lamp => Lamp { ..lamp, is_optional: true }) }
}

// Returns the layout with every point moved. The move has to keep the room's sides along the axes.
pub fn Layout.moved(self, move: fn(Point) -> Point) -> Layout {
  a = move(Point { x: @room.left, y: @room.bottom })
  b = move(Point { x: @room.right, y: @room.top })
  Layout {
    room: Room {
      left: min(a.x, b.x),
      bottom: min(a.y, b.y),
      right: max(a.x, b.x),
      top: max(a.y, b.y),
    },
    walls: @walls.map(wall => Wall { ..wall, from: move(wall.from), to: move(wall.to) }),
    lamps: @lamps.map(lamp => Lamp { ..lamp, viewpoint: move(lamp.viewpoint) }),
  }
}

fn empty(right: Int, top: Int) -> Layout {
  Layout { room: Room { left: 0, bottom: 0, right, top } }
}

fn Layout.add_lamp(edit self, x: Int, y: Int, cone: Cone? = none) {
  @lamps.push(Lamp { label: "lamp", viewpoint: Point { x, y }, cone })
}

fn Layout.add_wall(edit self, x1: Int, y1: Int, x2: Int, y2: Int) {
  @walls.push(Wall { label: "wall", from: Point { x: x1, y: y1 }, to: Point { x: x2, y: y2 } })
}

// The corners of a ring of walls.
pub type Shape = List<(Int, Int)>

// Rings the shape with walls, after moving it by x and y.
pub fn Layout.add_ring(edit self, shape: Shape, x: Int = 0, y: Int = 0) {
  for at, (x1, y1) in shape {
    (x2, y2) = shape[(at + 1) % shape.size]
    @add_wall(x + x1, y + y1, x + x2, y + y2)
  }
}

pub fn square_pillar(side: Int) -> Shape { [(0, 0), (side, 0), (side, side), (0, side)] }

pub fn round_pillar(wall_count: Size = 32, radius: Int = 300) -> Shape {
  List.filled_by(wall_count, at => {
    angle = tau * F64(at) / F64(wall_count)
    (rounded(F64(radius) * angle.cos()), rounded(F64(radius) * angle.sin()))
  })
}

fn rounded(n: F64) -> Int { n.round().to_int() else panic("a pillar is small") }

// A square floor with `count` by `count` pillars, and lamps in a grid from (`first`, `first`).
pub fn hall(pillar: Shape, count: Int, pitch: Int, first: Int, lamp_pitch: Int) -> Layout {
  size = (count + 1) * pitch
  var layout = empty(size, size)
  for i in 1..=count {
    for j in 1..=count { layout.add_ring(pillar, pitch * i, pitch * j) }
  }

  for x in first..size by lamp_pitch {
    for y in first..size by lamp_pitch { layout.add_lamp(x, y) }
  }

  layout
}

// A hall with four lamps to each bay.
pub fn square_hall(count: Int) -> Layout { hall(square_pillar(400), count, 6000, 1500, 3000) }

// A car park with a lamp in each bay.
pub fn round_car_park(count: Int) -> Layout { hall(round_pillar(), count, 6000, 3000, 6000) }

// What's put at a random place. Otherwise a lamp is at its room's center and a doorway is in the
// middle of its wall, so that they all line up and each lamp sees right across the floor.
pub type Scatter = nothing | lamps | lamps_and_doors

// A grid of square rooms from (`origin`, `origin`), with a doorway in each inner wall.
pub data Rooms {
  columns: Int,
  rows: Int,
  door: Int,
  side: Int = 5000,
  origin: Int = 0,
  lamps_in_room: Int = 1,
  cone: Cone? = none,
  scatter: Scatter = :nothing,
  seed: Int = 1,
}

// 400 rooms that fill the range of coordinates, with doorways that take this much of a wall.
pub fn largest_rooms(door_percent: Int) -> Rooms {
  side = 100_000_000_000
  Rooms { columns: 20, rows: 20, door: side / 100 * door_percent, side, origin: -10 * side }
}

pub fn Rooms.layout(self) -> Layout {
  (right, top) = (@origin + @side * @columns, @origin + @side * @rows)
  var layout = Layout { room: Room { left: @origin, bottom: @origin, right, top } }
  var rng = random.new(@seed)
  (moves_lamps, moves_doors) = (@scatter is not :nothing, @scatter is :lamps_and_doors)
  for x in @origin..right by @side {
    for y in @origin..top by @side {
      up = place_within(@side - @door, moves_doors, edit rng)
      across = place_within(@side - @door, moves_doors, edit rng)
      if x > @origin { layout.add_wall(x, y, x, y + up) }
      if y > @origin { layout.add_wall(x, y, x + across, y) }
      if x > @origin { layout.add_wall(x, y + up + @door, x, y + @side) }
      if y > @origin { layout.add_wall(x + across + @door, y, x + @side, y) }
      for _ in 0..@lamps_in_room {
        east = place_within(@side, moves_lamps, edit rng)
        north = place_within(@side, moves_lamps, edit rng)
        layout.add_lamp(x + east, y + north, @cone)
      }
    }
  }

  layout
}

// Returns a place between 0 and the length, which is the middle unless it's random.
fn place_within(length: Int, is_random: Bool, edit rng: Rng) -> Int {
  if is_random { 1 + rng.below(length - 1) } else { length / 2 }
}

// A corridor with `count` rooms on each side, a lamp in each room, and one between each two doors.
pub fn corridor(count: Int, door: Int = 800) -> Layout {
  var layout = empty(4000 * count, 12000)
  jamb = (4000 - door) / 2
  for x in 0..4000 * count by 4000 {
    for y in [5000, 7000] {
      layout.add_wall(x, y, x + jamb, y)
      layout.add_wall(x + 4000 - jamb, y, x + 4000, y)
    }

    if x > 0 {
      layout.add_wall(x, 0, x, 5000)
      layout.add_wall(x, 7000, x, 12000)
    }

    for y in [2500, 9500, 6000] { layout.add_lamp(x + 2000, y) }
  }

  layout
}

const octagon: Shape = [
  (2000, 1000),
  (3000, 1000),
  (4000, 2000),
  (4000, 3000),
  (3000, 4000),
  (2000, 4000),
  (1000, 3000),
  (1000, 2000),
]

// `count` by `count` closed huts, each with a lamp.
pub fn huts(count: Int, hut: Shape = octagon) -> Layout {
  var layout = empty(4000 * count + 1000, 4000 * count + 1000)
  for x in 0..4000 * count by 4000 {
    for y in 0..4000 * count by 4000 {
      layout.add_ring(hut, x, y)
      layout.add_lamp(x + 2500, y + 2500)
    }
  }

  layout
}

// Lamps along the diagonal of an empty room, which all light the same half of it.
pub fn lamps_in_line(count: Size) -> Layout {
  cone = Cone { from: Vector { x: 1, y: 1 }, to: Vector { x: -1, y: -1 } }
  lamps = List.filled_by(count, at => Lamp {
    label: "lamp",
    viewpoint: Point { x: 1 + at, y: 1 + at },
    cone,
  })

  Layout { ..empty(count + 1, count + 1), lamps }
}
