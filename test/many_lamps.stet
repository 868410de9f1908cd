// Lights floors of 400 rooms with a lamp in each, and prints how long each took.
import visibility { Cone, Vector }
import ./floors { Floor, run }

fn main() {
  camera = Cone { from: Vector { x: 3, y: -1 }, to: Vector { x: -1, y: 3 } }
  run(Floor { name: "scattered doors", door: 20, is_ragged: true })
  run(Floor { name: "doors in line", door: 20 })
  run(Floor { name: "cameras", door: 20, is_ragged: true, cone: camera })
  run(Floor { name: "wide doors", door: 50 })
  run(Floor { name: "wide scattered doors", door: 50, is_ragged: true })
}
