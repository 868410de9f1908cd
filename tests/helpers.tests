import big { Integer }
import visibility { Cone, EdgeKind, Point, Room, Vector, View, Wall }

pub fn at(x: Int, y: Int) -> Point { Point { x, y } }

pub fn wall(label: Str, x1: Int, y1: Int, x2: Int, y2: Int) -> Wall {
  Wall { label, from: at(x1, y1), to: at(x2, y2) }
}

pub fn cone(x1: Int, y1: Int, x2: Int, y2: Int) -> Cone {
  Cone { from: Vector { x: x1, y: y1 }, to: Vector { x: x2, y: y2 } }
}

pub fn square(size: Int) -> Room { Room { left: 0, bottom: 0, right: size, top: size } }

pub const wide_room = Room { left: -3, bottom: 2, right: 9, top: 6 }
pub const tall_room = Room { left: 2, bottom: -3, right: 6, top: 9 }

// Lists the points of the room, and those within a margin around it.
pub fn grid(room: Room, margin: Int = 0) -> List<Point> {
  var points = List<Point>()
  for y in room.bottom - margin..=room.top + margin {
    for x in room.left - margin..=room.right + margin { points.push(at(x, y)) }
  }

  points
}

// Returns the sign of a * b - c * d, which may be too large for 128 bits.
pub fn compare_products(a: i128, b: i128, c: i128, d: i128) -> Int {
  if a.checked_mul(b) is some(left) and c.checked_mul(d) is some(right) {
    return if left < right { -1 } else if left > right { 1 } else { 0 }
  }

  product(a, b).compare(product(c, d))
}

pub fn product(a: i128, b: i128) -> Integer { Integer.from_i128(a).mul(Integer.from_i128(b)) }

pub fn name(kind: EdgeKind) -> Text {
  match kind {
    :wall(named) => named.label
    :room(side) => side.name
    :shadow => "shadow"
  }
}

// Writes the outline as a walk, from corner to corner.
pub fn walk(view: View) -> Text {
  view.outline.map(edge => "{edge.from} {name(edge.kind)}").join(" ")
}

// Lists each wall's label and its lit pieces.
pub fn lit(view: View) -> List<Text> {
  view.walls.map(each_wall => {
    pieces = each_wall.pieces.map(piece => " {piece.from}-{piece.to}")
    "{each_wall.label}:{pieces.join("")}"
  })
}
