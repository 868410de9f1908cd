// Lights floors of 400 rooms with a lamp in each, and prints how long each took.
import visibility { Cone, Vector }
import /bench/layouts { Rooms, largest_rooms }
import /bench/runner { Counts, check_floor }

fn main() {
  (narrow, wide) = (largest_rooms(20), largest_rooms(50))
  scattered = Rooms { ..narrow, scatter: :lamps_and_doors }
  camera = Cone { from: Vector { x: 3, y: -1 }, to: Vector { x: -1, y: 3 } }
  check_floor("scattered doors", scattered.layout(), Counts {})
  check_floor("doors in line", narrow.layout(), Counts {})
  check_floor("cameras", Rooms { ..scattered, cone: camera }.layout(), Counts { patches: 553 })
  check_floor("wide doors", wide.layout(), Counts {})
  check_floor(
    "wide scattered doors",
    Rooms { ..wide, scatter: :lamps_and_doors }.layout(),
    Counts {},
  )
}
