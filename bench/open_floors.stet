// Lights open floors whose lamps are all optional, each within a time limit.
import random
import ./layouts { corridor, hall, lamps_in_line, rooms, square_hall, square_pillar }
import ./timing { Counts, light_within }

fn main() {
  car_park = hall(square_pillar(600), 20, 8000, 12300, 16000)
  wide_doors = rooms(20, 20, 4000, random.new(1))
  light_within("optional in a hall", square_hall(10).all_optional(), 20s, Counts {
    off: 471,
    patches: 100,
  })

  light_within("optional in a car park", car_park.all_optional(), 20s, Counts { patches: 533 })
  light_within("optional with wide doors", wide_doors.all_optional(), 20s, Counts { off: 325 })
  light_within("optional along a corridor", corridor(200).all_optional(), 15s, Counts { off: 199 })
  light_within("optional in a line", lamps_in_line(3000).all_optional(), 5s, Counts {
    off: 2999,
    patches: 1,
  })
}
