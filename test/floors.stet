// Floors of 400 rooms with a doorway between neighbors, for the scripts that light them. A script's
// argument sets the number of rooms along each side.
import random
import visibility { Cone, Lamp, Plan, Point, Room, Vector, Wall }

// The rooms are squares of this size, so that 400 of them fill the range of coordinates.
const pitch = 100_000_000_000

data WrongAnswer { floor: Text }

// `door` is a doorway's width, as a percentage of a room's. If the floor `is_ragged`, the doorways
// and lamps are at random places. Otherwise they all line up, and each lamp sees right across.
pub data Floor {
  name: Text,
  door: Int,
  is_ragged: Bool = false,
  cone: Cone? = none,
  is_optional: Bool = false,
  lamps_in_room: Int = 1,
}

fn point(x: Int, y: Int) -> Point { Point { x, y } }

fn Floor.offset(self, edit rng: random.Rng, most: Int) -> Int {
  if @is_ragged { 1 + rng.below(most - 1) } else { most / 2 }
}

// Lights the floor, checks the answer and prints how long it took.
pub fn run(floor: Floor) {
  count = match Env.args() {
    [given] => given.to_int() else panic("the argument is a number of rooms")
    else => 20
  }

  size = 20 * pitch / count
  (low, high, door) = (-10 * pitch, count * size - 10 * pitch, size / 100 * floor.door)
  var rng = random.new(1), walls = List<Wall>(), lamps = List<Lamp>()
  for y in low..high by size {
    for x in low..high by size {
      (across, up) = (floor.offset(edit rng, size - door), floor.offset(edit rng, size - door))
      for _ in 0..floor.lamps_in_room {
        (east, north) = (floor.offset(edit rng, size), floor.offset(edit rng, size))
        lamps.push(Lamp {
          label: "lamp {lamps.size}",
          viewpoint: point(x + east, y + north),
          cone: floor.cone,
          is_optional: floor.is_optional,
        })
      }

      if y > low {
        walls.push(Wall { label: "wall", from: point(x, y), to: point(x + across, y) })
        walls.push(Wall {
          label: "wall",
          from: point(x + across + door, y),
          to: point(x + size, y),
        })
      }

      if x > low {
        walls.push(Wall { label: "wall", from: point(x, y), to: point(x, y + up) })
        walls.push(Wall { label: "wall", from: point(x, y + up + door), to: point(x, y + size) })
      }
    }
  }

  start = Clock.monotonic()
  lighting = Plan.new(Room { left: low, bottom: low, right: high, top: high }, walls).light(lamps)
  patches = lighting.dark_patches
  (off, time) = (lighting.left_off.size, Clock.monotonic() - start)
  Console.print("{floor.name}: {lamps.size} lamps, {off} off, {patches.size} patches, in {time}")

  // A lamp with no cone lights all of its own room.
  whole = F64(high - low) * F64(high - low)
  if patches.is_empty() != (floor.cone is none)
      or (lighting.lit_area + lighting.dark_area - whole).abs() > whole * 1e-15
      or (patches.sum(patch => patch.area) - lighting.dark_area).abs() > whole * 1e-12 {
    fail WrongAnswer { floor: floor.name }
  }

  // No lamp sees a wall edge-on here, so an optional one is on just if it lights some floor alone.
  unneeded = lighting.lit_alone.filter(alone => floor.is_optional and alone.area == 0.0)
  if lighting.left_off != unneeded.map(alone => alone.lamp) {
    fail WrongAnswer { floor: floor.name }
  }
}
