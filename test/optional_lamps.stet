// Lights floors of 400 rooms whose lamps are all optional, and prints how long each took.
import /bench/layouts { Rooms, largest_rooms }
import /bench/runner { Counts, check_floor }

fn check(name: Str, rooms: Rooms, off: Size) {
  check_floor(name, rooms.layout().all_optional(), Counts { off })
}

fn main() {
  in_line = largest_rooms(20)
  scattered = Rooms { ..in_line, scatter: :lamps_and_doors }
  check("optional lamps", scattered, off: 2)
  check("optional lamps in line", in_line, off: 0)
  check("three optional lamps to a room", Rooms { ..scattered, lamps_in_room: 3 }, off: 806)
}
