// Lights large floors, each within the time that someone who's trying layouts will wait for it.
import ./layouts { corridor, huts, round_car_park }
import ./runner { Counts, check_floor }

fn main() {
  check_floor("round pillars", round_car_park(20), Counts { patches: 400 }, 30s)
  check_floor("corridor", corridor(200), Counts {}, 15s)
  check_floor("huts", huts(70), Counts { patches: 1 }, 20s)
}
