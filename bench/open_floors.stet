// Lights open floors whose lamps are all optional, each within a time limit.
import ./layouts { Layout, Rooms, corridor, hall, lamps_in_line, square_hall, square_pillar }
import ./runner { Counts, check_floor }

fn main() {
  car_park = hall(square_pillar(600), 20, 8000, 12300, 16000)
  wide_doors = Rooms { columns: 20, rows: 20, door: 4000, scatter: :lamps }.layout()
  check("a hall", square_hall(10), Counts { off: 471, patches: 100 }, 20s)
  check("a car park", car_park, Counts { patches: 533 }, 20s)
  check("wide doors", wide_doors, Counts { off: 325 }, 20s)
  check("a corridor", corridor(200), Counts { off: 199 }, 15s)
  check("a line", lamps_in_line(3000), Counts { off: 2999, patches: 1 }, 5s)
}

fn check(name: Str, layout: Layout, expected: Counts, limit: Duration) {
  check_floor("{name}, all optional", layout.all_optional(), expected, limit)
}
