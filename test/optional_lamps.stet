// Lights floors of 400 rooms whose lamps are all optional, and prints how long each took.
import ./floors { Floor, run }

fn main() {
  optional = Floor { name: "optional lamps", door: 20, is_ragged: true, is_optional: true }
  run(optional)
  run(Floor { ..optional, name: "optional lamps in line", is_ragged: false })
  run(Floor { ..optional, name: "three optional lamps to a room", lamps_in_room: 3 })
}
