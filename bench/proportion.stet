// Checks that a lighting's time is in proportion to the job, on floors that are drawn at random.
// Each limit is a multiple of another time on the same machine. An argument sets the seed.
import random { Rng }
import visibility { Plan, Point }
import ./layouts { Layout, Rooms, corridor, hall, huts, round_pillar }
import ./runner { check_time, time_used }

data Drawn { name: Text, layout: Layout }

// Turns or mirrors the floor, and lists its lamps forward, backward or in no order.
fn drawn(edit rng: Rng, name: Str, layout: Layout) -> Drawn {
  (is_swapped, is_mirrored) = (rng.chance(0.5), rng.chance(0.5))
  var moved = layout.moved(point => {
    x = if is_mirrored { -point.x } else { point.x }
    if is_swapped { Point { x: point.y, y: x } } else { Point { x, y: point.y } }
  })

  match rng.below(3) {
    0 => moved.lamps.reverse()
    1 => rng.shuffle(edit moved.lamps)
    else => {}
  }

  Drawn { name, layout: moved }
}

fn any_hall(edit rng: Rng) -> Drawn {
  (count, wall_count, radius) = (rng.between(10, 13), rng.between(3, 24), rng.between(200, 500))
  lamp_pitch = 2000 * rng.between(2, 3)
  layout = hall(round_pillar(wall_count, radius), count, 6000, 1000, lamp_pitch)
  drawn(
    edit rng,
    "{layout.lamps.size} lamps among {count * count} pillars of {wall_count} walls",
    layout,
  )
}

fn any_corridor(edit rng: Rng) -> Drawn {
  (count, door) = (rng.between(100, 140), 100 * rng.between(4, 20))
  drawn(edit rng, "a corridor of {2 * count} doors that are {door} wide", corridor(count, door))
}

fn scattered_rooms(count: Int, door: Int, seed: Int) -> Layout {
  Rooms { columns: count, rows: count, door, scatter: :lamps, seed }.layout()
}

fn any_rooms(edit rng: Rng) -> Drawn {
  (count, door) = (rng.between(10, 14), 100 * rng.between(25, 45))
  layout = scattered_rooms(count, door, rng.below(1000))
  drawn(edit rng, "{count * count} rooms with doors that are {door} wide", layout)
}

fn time_to_light(layout: Layout) -> Duration {
  start = time_used()
  _ = layout.lighting()
  time_used() - start
}

fn time_to_view(layout: Layout) -> Duration {
  start = time_used()
  plan = Plan.new(layout.room, layout.walls)
  for lamp in layout.lamps { _ = plan.view_from(lamp.viewpoint, lamp.cone) }
  time_used() - start
}

// However far the lamps see, putting their views together costs a fixed multiple of what the views
// do. And choosing among optional lamps costs at most a few times that again.
fn check_against_views(floor: Drawn, multiple: Int) {
  unmarked = time_to_light(floor.layout)
  check_time(floor.name, unmarked, time_to_view(floor.layout) * multiple)
  check_time("the same, all optional", time_to_light(floor.layout.all_optional()), unmarked * 8)
}

// Where lamps see little, one large floor costs about what sixteen small ones do.
fn check_against_parts(edit rng: Rng, name: Str, floor_of: fn(Int) -> Layout) {
  count = rng.between(8, 12)
  (small, large) =
    (drawn(edit rng, name, floor_of(count)), drawn(edit rng, name, floor_of(4 * count)))
  var parts = 0s
  for _ in 0..16 { parts += time_to_light(small.layout) }

  // The time is so short that one disturbed run could decide it.
  var whole = time_to_light(large.layout)
  for _ in 0..2 { whole = min(whole, time_to_light(large.layout)) }
  check_time("{large.layout.lamps.size} {name}", whole, parts * 4)
}

fn main() {
  var rng = random.new(match Env.args() {
    [given] => given.to_int() else panic("the argument is a seed")
    else => 1
  })

  for _ in 0..3 { check_against_views(any_hall(edit rng), 25) }
  for _ in 0..3 { check_against_views(any_corridor(edit rng), 25) }

  // These have few walls for the shadows that they cast, so their views are cheaper.
  for _ in 0..3 { check_against_views(any_rooms(edit rng), 40) }

  hut = round_pillar(rng.between(3, 12), rng.between(500, 1400))
    .map(((x, y)) => (x + 2500, y + 2500))
  check_against_parts(edit rng, "huts of {hut.size} walls", count => huts(count, hut))
  seed = rng.below(1000)
  check_against_parts(edit rng, "closed rooms", count => scattered_rooms(count, 0, seed))
}
