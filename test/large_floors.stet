// Lights large floors, each within the time that someone who's trying layouts will wait for it.
import random
import ./layouts {
  Layout, corridor, hall, huts, lamps_in_line, rooms, round_car_park, square_hall, square_pillar,
}
import ./timing { check_time, time_used }

data Counts { off: Size = 0, patches: Size = 0 }

data WrongAnswer { floor: Text, found: Counts }

fn run(name: Str, layout: Layout, limit: Duration, expected: Counts) {
  start = time_used()
  lighting = layout.lighting()
  time = time_used() - start
  found = Counts { off: lighting.left_off.size, patches: lighting.dark_patches.size }
  if found != expected { fail WrongAnswer { floor: name, found } }
  check_time(name, time, limit)
}

fn main() {
  run("round pillars", round_car_park(20), 30s, Counts { patches: 400 })
  run("corridor", corridor(200), 15s, Counts {})
  run("huts", huts(70), 20s, Counts { patches: 1 })

  car_park = hall(square_pillar(600), 20, 8000, 12300, 16000)
  wide_doors = rooms(20, 20, 4000, random.new(1))
  run("optional in a hall", square_hall(10).all_optional(), 20s, Counts { off: 471, patches: 100 })
  run("optional in a car park", car_park.all_optional(), 20s, Counts { patches: 533 })
  run("optional with wide doors", wide_doors.all_optional(), 20s, Counts { off: 325 })
  run("optional along a corridor", corridor(200).all_optional(), 15s, Counts { off: 199 })
  run("optional in a line", lamps_in_line(3000).all_optional(), 5s, Counts {
    off: 2999,
    patches: 1,
  })
}
