// What can be seen from one point of a plan.
part of visibility

// A fraction in lowest terms, with a `numerator`, a positive `denominator` and `to_float()`.
pub type Fraction = exact.Fraction

// A point whose `x` and `y` are fractions.
pub type ExactPoint = exact.ExactPoint

// The directions that a ray passes as it turns counterclockwise from `from` to `to`. A cone may be
// wider than half a turn, and the lengths of its vectors don't matter.
pub data Cone { from: Vector, to: Vector }

pub type Side = bottom | right | top | left

pub type EdgeKind =
  | wall(WallName)  // A lit piece of that wall.
  | room(Side)      // A lit piece of that side of the room.
  | shadow          // Where light ends along a ray: past a corner, or at a side of the cone.

pub data Edge { from: ExactPoint, to: ExactPoint, kind: EdgeKind }

// A lit part of a wall. It always has some length.
pub data Piece { from: ExactPoint, to: ExactPoint }

// The pieces are in order from the wall's `from` to its `to`, and each runs that way too. A wall
// that's hidden or seen edge-on has none.
pub data LitWall { label: Text, pieces: List<Piece> }

pub type View {
  pub readonly viewpoint: Point,

  // The edges of the visible region, in counterclockwise order. Each starts where the one before it
  // ends, and the last leads back to the first.
  pub readonly outline: List<Edge>,

  // The lit portions of every wall, in the same order as the plan's walls.
  pub readonly walls: List<LitWall>,

  sectors: List<Sector>,
}
  claim is_fan(@sectors)

pub type ViewError = viewpoint_not_inside_room | viewpoint_on_wall(WallName) | degenerate_cone

ViewError is Shown {
  fn text(self) -> Text {
    match self {
      :viewpoint_not_inside_room =>
        "the viewpoint is outside the room, or on a side, where it needs a cone that faces away "
          + "from that side"
      :viewpoint_on_wall(wall) =>
        "the viewpoint is on {wall}, where it needs a cone that faces away from that wall"
      :degenerate_cone => "a cone needs two different directions, and neither can be (0, 0)"
    }
  }
}

const east = Vector { x: 1, y: 0 }
const north = Vector { x: 0, y: 1 }
const west = Vector { x: -1, y: 0 }
const south = Vector { x: 0, y: -1 }

// Returns what can be seen from the viewpoint, all around or within a cone. A viewpoint on a wall
// or a side of the room needs a cone that faces away from it, or it would see both sides. A cone
// whose sides point the same way is refused, since it could mean either nothing or everything.
pub fn Plan.view_from(self, viewpoint: Point, cone: Cone? = none) -> View fails ViewError {
  claim never panics
  claim terminates
  claim succeeds == @allows(viewpoint, cone)

  // A refusal gives the first reason that's true: the cone, the room, and then each wall in turn.
  claim (fails :degenerate_cone) == not has_width(cone)
  claim (fails :viewpoint_not_inside_room)
    == (has_width(cone) and not looks_into(@room, viewpoint, cone))
  claim if fails :viewpoint_on_wall(wall) {
    is_name(@walls, wall)
      and splits_view(@walls[wall.index], viewpoint, cone)
      and every earlier in 0..wall.index { not splits_view(@walls[earlier], viewpoint, cone) }
  }

  // Each ray that's in view is in one sector, which names the nearest of all the plan's surfaces.
  claim if succeeds {
    result.viewpoint == viewpoint and are_sectors_of(self, viewpoint, cone, result.sectors)
  }

  // No piece is cut in two, even where a full turn starts.
  claim if succeeds { are_whole(result.sectors, cone) }

  // The outline has each sector's piece under its surface's name, and the shadows that join them.
  claim if succeeds { is_closed(result.outline) }
  claim if succeeds {
    are_edges_of(self, viewpoint, result.sectors, lit_edges(result.outline))
  }

  claim if succeeds {
    shadows_follow_rays(viewpoint, result.outline) and shadows_are_single(result.outline)
  }

  claim if succeeds and result.outline.first() is some(first) {
    if cone is none { first.kind is not :shadow } else { is_at(first.from, viewpoint) }
  }

  claim if succeeds and cone is none { starts_at_positive_x(result.sectors) }

  // Each wall has the pieces of just the sectors that name it, in order along the wall.
  claim if succeeds { are_lit_walls(self, viewpoint, result.sectors, result.walls) }

  // A wall that holds the viewpoint has none.
  claim if succeeds { are_own_walls_unlit(self, viewpoint, result.walls) } by {
    own_walls_are_unlit(self, viewpoint, result.sectors, result.walls)
  }

  // The view contains just the points that have a clear line of sight.
  claim if succeeds {
    every point: Point { result.contains(point) == @shows(viewpoint, cone, point) }
  }

  @check_viewpoint(viewpoint, cone)
  sectors = @sectors(viewpoint, cone)
  prove every sector in sectors { is_blocker_of(self, viewpoint, sector.blocker) }

  proof fan_is_what_shows(self, viewpoint, cone, sectors)
  proof sides_reach_blockers(sectors)
  pieces = sectors.map(sector => piece_of(sector, viewpoint))
  apex = cone.map(_ => ExactPoint.from_point(viewpoint))
  proof pieces_meet_on_rays(viewpoint, sectors, pieces, apex)
  View {
    viewpoint,
    outline: @outline(proof_only(viewpoint), sectors, pieces, apex),
    walls: @lit_walls(viewpoint, sectors, pieces),
    sectors,
  }
}

fn Plan.check_viewpoint(self, viewpoint: Point, cone: Cone?) fails ViewError {
  if cone is some(given) and given.is_degenerate() { fail :degenerate_cone }
  if not @room.admits(viewpoint, cone) { fail :viewpoint_not_inside_room }
  if @walls.find_where(wall => wall.splits(viewpoint, cone)) is some(index) {
    fail :viewpoint_on_wall(name_of(@walls, index))
  }
}

// Whether the point is in the visible region, counting its outline. The answer is exact.
pub fn View.contains(self, point: Point) -> Bool {
  claim never panics
  claim terminates
  claim result == (point == @viewpoint or is_in_fan(@sectors, @viewpoint.toward(point)))

  fan_contains(@viewpoint, @sectors, point)
}

fn fan_contains(viewpoint: Point, sectors: [Sector], point: Point) -> Bool {
  proved require is_fan(sectors)
  claim never panics
  claim terminates
  claim result == (point == viewpoint or is_in_fan(sectors, viewpoint.toward(point)))

  if point == viewpoint { return true }
  offset = viewpoint.toward(point)
  start = sectors[0].from
  proof fan_is_in_order(sectors)
  at = sectors.partition_point(sector => not comes_before(start, offset, sector.from)) - 1
  proof only_two_can_hold(sectors, offset, at)

  // A point on a sector's first ray may be lit by the sector that ends there.
  sectors[at].contains(offset) or sectors[(at - 1).floor_mod(sectors.size)].contains(offset)
}

// Returns the area of the visible region. It's rounded just once, to the nearest float.
pub fn View.area(self) -> F64 {
  claim never panics

  // Both sides of each sector meet its wall, so nothing is divided by zero.
  proof sides_reach_blockers(@sectors)
  area_of(@sectors)
}

fn Cone.is_degenerate(self) -> Bool { cross(@from, @to) == 0 and dot(@from, @to) >= 0 }

// Whether the ray is strictly inside the cone. (0, 0) never is.
fn Cone.surrounds(self, ray: Vector) -> Bool {
  (is_after_first, is_before_last) = (cross(@from, ray) > 0, cross(ray, @to) > 0)
  if cross(@from, @to) > 0 {
    is_after_first and is_before_last
  } else {
    is_after_first or is_before_last
  }
}

// Whether every direction inside the cone is less than a quarter turn from this one.
fn Cone.faces(self, ahead: Vector) -> Bool {
  width = cross(@from, @to)
  dot(@from, ahead) >= 0
    and dot(@to, ahead) >= 0
    and (width > 0 or (width == 0 and cross(@from, ahead) > 0))
}

// Whether the viewpoint is in the room, and faces away from each side that it's on.
fn Room.admits(self, viewpoint: Point, cone: Cone?) -> Bool {
  proved require has_width(cone)
  claim result == looks_into(self, viewpoint, cone)

  proof facing_is_looking_in(self, viewpoint, cone)
  given = cone else return @surrounds(viewpoint)
  @has(viewpoint)
    and (viewpoint.x > @left or given.faces(east))
    and (viewpoint.y > @bottom or given.faces(north))
    and (viewpoint.x < @right or given.faces(west))
    and (viewpoint.y < @top or given.faces(south))
}

// Whether the wall leads off from the viewpoint with light on both of its faces.
fn Wall.splits(self, viewpoint: Point, cone: Cone?) -> Bool {
  claim result == splits_view(self, viewpoint, cone)

  if not @segment().has(viewpoint) { return false }
  given = cone else return @from != @to
  given.surrounds(viewpoint.toward(@from)) or given.surrounds(viewpoint.toward(@to))
}

// Divides the rays that are in view by the surface that they reach.
fn Plan.sectors(self, viewpoint: Point, cone: Cone?) -> List<Sector> {
  proved require looks_into(@room, viewpoint, cone), has_width(cone)
  claim never panics
  claim terminates
  claim are_sectors_of(self, viewpoint, cone, result)
  claim is_fan(result) and spans(result, cone)
  claim are_whole(result, cone) by { changes_are_real(self, viewpoint, cone, result) }
  claim if cone is none { starts_at_positive_x(result) }

  blockers = @blockers(viewpoint)
  proof blockers_suit_sweep(self, viewpoint, cone, blockers)
  swept = sweep(blockers, cone?.from else east, cone?.to)
  proof sweep_suits_plan(self, viewpoint, blockers, swept)
  if cone is not none { return swept }
  sectors = mend_first_piece(swept)
  proof mending_keeps_light(self, viewpoint, swept, sectors)
  sectors
}

fn Plan.blockers(self, viewpoint: Point) -> List<Blocker> {
  claim are_blockers_of(self, viewpoint, result) and are_numbered_in_order(result)

  segments = @segments()
  var blockers = List<Blocker>()
  for number, segment in segments {
    invariant every blocker in blockers { is_blocker_of(self, viewpoint, blocker) }
    invariant are_numbered_in_order(blockers)
      and every blocker in blockers { blocker.surface < number }

    // No surface is left out, unless it's seen edge-on.
    invariant every done in 0..number { is_listed(self, viewpoint, blockers, done) }

    if Blocker.of(segment, viewpoint, number) is some(blocker) { blockers.push(blocker) }
  }

  blockers
}

fn Plan.kind_of(self, blocker: Blocker) -> EdgeKind {
  proved require blocker.surface < @surface_count()
  claim is_kind_of(self, blocker.surface, result)

  match @surface_at(blocker.surface) {
    :wall(index) => :wall(name_of(@walls, index))
    :side(side) => :room(side)
  }
}

// A full turn can start partway along a lit piece. This joins that piece's two parts.
fn mend_first_piece(sectors: [Sector]) -> List<Sector> {
  proved require is_fan(sectors), is_full_turn(sectors)
  claim never panics
  claim is_fan(result) and is_full_turn(result)
  claim result == sectors or is_mended(sectors, result)
  claim if change_blockers(sectors) {
    change_blockers(result) and result[0].blocker != result[result.size - 1].blocker
  }

  first = sectors[0]
  last = sectors[sectors.size - 1]
  if first.blocker != last.blocker { return sectors }
  proof sectors_join(last, first)
  mended = [Sector { ..first, from: last.from }] + sectors[1..sectors.size - 1]
  proof mending_keeps_apart(sectors, mended)
  mended
}

// Returns the piece of its blocker that a sector lights, in counterclockwise order.
fn piece_of(sector: Sector, viewpoint: Point) -> Piece {
  require sector.blocker.distance_along(sector.from).denominator > 0
  require sector.blocker.distance_along(sector.to).denominator > 0
  claim never panics
  claim are_ends_of(sector, viewpoint, result.from, result.to)

  Piece {
    from: sector.blocker.hit(viewpoint, sector.from),
    to: sector.blocker.hit(viewpoint, sector.to),
  }
}

// Joins the pieces with shadow edges. A cone's outline starts and ends at its apex.
fn Plan.outline(
  self,
  _viewpoint: ProofOnly<Point>,
  sectors: [Sector],
  pieces: [Piece],
  apex: ExactPoint?,
) -> List<Edge> {
  require not pieces.is_empty()
  proved require are_pieces_of(_viewpoint, sectors, pieces)
  proved require gaps_follow_rays(_viewpoint, pieces, apex else pieces[0].from)
  proved require every sector in sectors { sector.blocker.surface < @surface_count() }
  claim never panics
  claim is_closed(result) and are_edges_of(self, _viewpoint, sectors, lit_edges(result))
  claim shadows_follow_rays(_viewpoint, result) and shadows_are_single(result)
  claim result.size > 0
    and if apex is some(corner) { result[0].from == corner } else { result[0].kind is not :shadow }

  start = apex else pieces[0].from
  var edges = List<Edge>(), reached = start
  for at, piece in pieces {
    invariant is_path(edges, start, reached) and edges.size >= at
    invariant reached == if at == 0 { start } else { pieces[at - 1].to }
    invariant are_edges_of(self, _viewpoint, sectors[..at], lit_edges(edges))
    invariant if at == 0 { edges.size == 0 } else { edges[edges.size - 1].kind is not :shadow }
    invariant if at > 0 and apex is none { edges[0].kind is not :shadow }

    add_shadow(edit edges, reached, piece.from)
    edges.push(Edge { from: piece.from, to: piece.to, kind: @kind_of(sectors[at].blocker) })
    reached = piece.to
  }

  add_shadow(edit edges, reached, start)
  edges
}

// Where two pieces meet, there's no gap to bridge.
fn add_shadow(edit edges: List<Edge>, from: ExactPoint, to: ExactPoint) {
  if from != to { edges.push(Edge { from, to, kind: :shadow }) }
}

fn Plan.lit_walls(self, viewpoint: Point, sectors: [Sector], pieces: [Piece]) -> List<LitWall> {
  proved require is_fan(sectors), are_pieces_of(viewpoint, sectors, pieces)
  proved require every sector in sectors { is_blocker_of(self, viewpoint, sector.blocker) }
  claim never panics
  claim are_lit_walls(self, viewpoint, sectors, result)

  var lit_by = List.filled(@walls.size, List<Size>())
  for at, sector in sectors {
    invariant every wall, positions in lit_by {
      are_positions_of(sectors[..at], wall, positions) and has_no_repeats(positions)
    }

    if @surface_at(sector.blocker.surface) is :wall(index) { lit_by[index].push(at) }
  }

  // The sweep can start partway along a wall, and so reach its later pieces first.
  for index in 0..lit_by.size {
    invariant every wall, positions in lit_by {
      are_positions_of(sectors, wall, positions)
        and if wall < index {
          runs_counterclockwise(sectors, positions)
        } else {
          has_no_repeats(positions)
        }
    }

    proof wall_has_one_blocker(self, viewpoint, sectors, index, lit_by[index])
    sort_counterclockwise(edit lit_by[index], sectors)
  }

  List.filled_by(@walls.size, index => {
    lit = @walls[index].lit(viewpoint, lit_by[index].map(at => pieces[at]))
    prove follow_wall(@walls[index], viewpoint, sectors, lit_by[index], lit.pieces)
    prove is_lit_wall(self, viewpoint, sectors, index, lit)
    lit
  })
}

fn sort_counterclockwise(edit positions: List<Size>, sectors: [Sector]) {
  proved require is_fan(sectors), share_a_blocker(sectors, positions), has_no_repeats(positions)
  claim never panics
  claim is_permutation(positions, old positions) and runs_counterclockwise(sectors, positions)

  spec blocker = sectors[positions.first() else 0].blocker
  prove every a in positions {
    every b in positions {
      (first, second) =
        (bearing(blocker.from, sectors[a].from), bearing(blocker.from, sectors[b].from))
      (turn(sectors[a].from, sectors[b].from) > 0) == (first < second)
        and (a == b or first != second)
    }
  } by {
    one_blocker_orders(sectors, blocker, a, b)
  }

  positions.sort_with((a, b) => cross(sectors[a].from, sectors[b].from) > 0)
  prove has_no_repeats(positions)
}

// Takes pieces that run counterclockwise about the viewpoint, and has them run the wall's own way.
fn Wall.lit(self, viewpoint: Point, take pieces: List<Piece>) -> LitWall {
  claim result.label == @label and result.pieces.size == pieces.size
  claim every at, piece in pieces {
    if bend(@from, @to, viewpoint) < 0 {
      result.pieces[pieces.size - 1 - at] == Piece { from: piece.to, to: piece.from }
    } else {
      result.pieces[at] == piece
    }
  }

  if @segment().side_of(viewpoint) < 0 {
    pieces.reverse()
    for edit piece in pieces { piece = Piece { from: piece.to, to: piece.from } }
  }

  LitWall { label: @label, pieces }
}
