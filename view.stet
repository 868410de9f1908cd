// What can be seen from one point of a plan.
part of visibility

// A fraction in lowest terms, with a `numerator`, a positive `denominator` and `to_float()`.
pub type Fraction = exact.Fraction

// A point whose `x` and `y` are fractions.
pub type ExactPoint = exact.ExactPoint

pub type Side = bottom | right | top | left

pub type EdgeKind =
  | wall(WallName)  // A lit piece of that wall.
  | room(Side)      // A lit piece of that side of the room.
  | shadow          // The boundary between light and shadow, along a ray from the viewpoint.

pub data Edge { from: ExactPoint, to: ExactPoint, kind: EdgeKind }

pub type View {
  pub readonly viewpoint: Point,

  // The edges of the visible region, in counterclockwise order. Each starts where the one before it
  // ends, and the last leads back to the first.
  pub readonly outline: List<Edge>,
}

pub type ViewError = viewpoint_not_inside_room | viewpoint_on_wall(WallName)

ViewError is Shown {
  fn text(self) -> Text {
    match self {
      :viewpoint_not_inside_room => "the viewpoint is outside the room, or on one of its sides"
      :viewpoint_on_wall(wall) => "the viewpoint is on {wall}"
    }
  }
}

const east = Vector { x: 1, y: 0 }

// Returns what can be seen from the viewpoint. A viewpoint on a wall is refused, since it would see
// the rooms on both sides.
pub fn Plan.view_from(self, viewpoint: Point) -> View fails ViewError {
  if not @room.surrounds(viewpoint) { fail :viewpoint_not_inside_room }
  if @walls.find_where(wall => wall.segment().has(viewpoint)) is some(index) {
    fail :viewpoint_on_wall(name_of(@walls, index))
  }

  sectors = sweep(@blockers(viewpoint), east)
  View { viewpoint, outline: @outline(viewpoint, without_seam(sectors)) }
}

// The room's sides are numbered after the walls, so a wall that follows a side hides it.
fn Plan.blockers(self, viewpoint: Point) -> List<Blocker> {
  segments = @walls.map(wall => wall.segment()) + Side.all.map(side => @room.segment(side))
  var blockers = List<Blocker>()
  for number, segment in segments {
    if Blocker.of(segment, viewpoint, number) is some(blocker) { blockers.push(blocker) }
  }

  blockers
}

fn Plan.kind_of(self, blocker: Blocker) -> EdgeKind {
  if blocker.wall < @walls.size { return :wall(name_of(@walls, blocker.wall)) }
  :room(Side.all[blocker.wall - @walls.size])
}

// A full turn can start partway along a lit piece. This joins that piece's two parts.
fn without_seam(sectors: [Sector]) -> List<Sector> {
  first = sectors[0]
  last = sectors[sectors.size - 1]
  if first.blocker != last.blocker { return sectors }
  [Sector { ..first, from: last.from }] + sectors[1..sectors.size - 1]
}

fn Plan.outline(self, viewpoint: Point, sectors: [Sector]) -> List<Edge> {
  var edges = List<Edge>()
  for sector in sectors {
    from = sector.blocker.hit(viewpoint, sector.from)
    to = sector.blocker.hit(viewpoint, sector.to)
    add_shadow_up_to(edit edges, from)
    edges.push(Edge { from, to, kind: @kind_of(sector.blocker) })
  }

  add_shadow_up_to(edit edges, edges[0].from)
  edges
}

// Bridges the gap where the view jumps past a corner, if there is one.
fn add_shadow_up_to(edit edges: List<Edge>, to: ExactPoint) {
  from = edges.last()?.to else return
  if from != to { edges.push(Edge { from, to, kind: :shadow }) }
}
