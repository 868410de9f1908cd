// Lights large floors, each within the time that someone who's trying layouts will wait for it.
import ./layouts { Layout, corridor, huts, round_car_park }
import ./timing { check_time, time_used }

data Counts { off: Size = 0, patches: Size = 0 }

data WrongAnswer { floor: Text, found: Counts }

fn run(name: Str, layout: Layout, limit: Duration, expected: Counts) {
  start = time_used()
  lighting = layout.lighting()
  time = time_used() - start
  found = Counts { off: lighting.left_off.size, patches: lighting.dark_patches.size }
  if found != expected { fail WrongAnswer { floor: name, found } }
  check_time(name, time, limit)
}

fn main() {
  run("round pillars", round_car_park(20), 30s, Counts { patches: 400 })
  run("corridor", corridor(200), 15s, Counts {})
  run("huts", huts(70), 20s, Counts { patches: 1 })
}
