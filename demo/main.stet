// Draws a flat that's lit by a lamp and watched by a camera, and prints the picture as SVG. The
// patches that neither reaches are black, with a red rim.
import markup
import visibility { Cone, ExactPoint, Lamp, Patch, Plan, Point, Room, View, Wall }

const room = Room { left: 0, bottom: 0, right: 120, top: 80 }
const lamp = Point { x: 34, y: 34 }
const camera = Point { x: 115, y: 75 }

// Returns walls that lead from each corner to the next.
fn run_of_walls(label: Str, corners: [(Int, Int)]) -> List<Wall> {
  points = corners.map(((x, y)) => Point { x, y })
  List.filled_by(points.size - 1, at => Wall { label, from: points[at], to: points[at + 1] })
}

fn flat() -> Plan {
  walls = [
    run_of_walls("hall", [(70, 0), (70, 26)]),
    run_of_walls("hall", [(70, 40), (70, 80)]),
    run_of_walls("kitchen", [(0, 56), (22, 56)]),
    run_of_walls("kitchen", [(34, 56), (70, 56)]),
    run_of_walls("pillar", [(46, 16), (52, 16), (52, 22), (46, 22), (46, 16)]),
    run_of_walls("screen", [(10, 26), (16, 20), (15, 13), (22, 9)]),
    run_of_walls("wardrobe", [(92, 52), (100, 52), (100, 58), (92, 58), (92, 52)]),
  ]

  Plan.new(room, walls.flat_map(run => run))
}

// SVG's y grows downward, so the picture is flipped.
fn position(point: ExactPoint) -> Text {
  "{point.x.to_float().to_fixed(2)},{(F64(room.top) - point.y.to_float()).to_fixed(2)}"
}

fn line(from: ExactPoint, to: ExactPoint, color: Str) -> Html {
  """
    <polyline points="{position(from)} {position(to)}" stroke="{color}" stroke-width="0.8" stroke-linecap="round"/>
    """
}

fn draw_region(view: View, color: Str) -> Html {
  corners = view.outline.map(edge => position(edge.from)).join(" ")
  (x, y) = (view.viewpoint.x, room.top - view.viewpoint.y)
  """
    <polygon points="{corners}" fill="{color}" fill-opacity="0.35"/>
    <circle cx="{x}" cy="{y}" r="1.3" fill="{color}"/>
    """
}

fn draw_lit_pieces(view: View, color: Str) -> List<Html> {
  view.walls.flat_map(wall => wall.pieces.map(piece => line(piece.from, piece.to, color)))
}

// A hole runs the other way from its outline, so it's left unfilled.
fn draw_patch(patch: Patch) -> Html {
  rings = ([patch.outline] + patch.holes).map(ring => "M {ring.map(position).join(" L ")} Z")
  """
    <path d="{rings.join(" ")}" fill="black" stroke="crimson" stroke-width="0.4"/>
    """
}

fn main() {
  plan = flat()
  lit = plan.view_from(lamp)
  cone = Cone {
    from: camera.toward(Point { x: 70, y: 60 }),
    to: camera.toward(Point { x: 105, y: 0 }),
  }

  watched = plan.view_from(camera, cone)

  var shapes: List<Html> = [draw_region(lit, "gold"), draw_region(watched, "deepskyblue")]
  lamps = [
    Lamp { label: "lamp", viewpoint: lamp },
    Lamp { label: "camera", viewpoint: camera, cone },
  ]
  shapes.append(plan.light(lamps).dark_patches.map(draw_patch))
  for wall in plan.walls {
    shapes.push(line(ExactPoint.from_point(wall.from), ExactPoint.from_point(wall.to), "slategray"))
  }

  shapes.append(draw_lit_pieces(lit, "gold"))
  shapes.append(draw_lit_pieces(watched, "deepskyblue"))
  picture: Html = """
    <svg xmlns="http://www.w3.org/2000/svg" viewBox="0 0 {room.right} {room.top}">
    <rect width="{room.right}" height="{room.top}" fill="#161a24"/>
    {shapes}
    </svg>
    """

  Console.print(picture.text())
}
