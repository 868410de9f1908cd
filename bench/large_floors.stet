// Lights large floors, each within the time that someone who's trying layouts will wait for it.
import ./layouts { corridor, huts, round_car_park }
import ./timing { Counts, light_within }

fn main() {
  light_within("round pillars", round_car_park(20), 30s, Counts { patches: 400 })
  light_within("corridor", corridor(200), 15s, Counts {})
  light_within("huts", huts(70), 20s, Counts { patches: 1 })
}
