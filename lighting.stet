// What several lamps light between them, and what they leave dark.
//
// The work is done along lines, in two terms. A *stroke* is a part of a line that has a direction,
// and often has some region on its left. A *span* is a part of a line that carries a value, such as
// the lamps that light it. These steps lead from the views to the patches:
//
// 1. Each lamp's view becomes a *fan* of triangles, which are its *beams*. A fan can say which
//    spans of any stroke it lights (src/reach.stet and src/fan.stet).
// 2. A *verge* is the floor just beside a stroke. An optional lamp goes off if other lamps light
//    the verges that it lit along the fans' edges (src/cover.stet and src/verge.stet).
// 3. Of the lamps that are on, the edges that overlap or touch along one line are joined into a
//    *seam*. The room's sides are in seams too (src/seam.stet).
// 4. The lamps' light is laid along each seam, as spans. Those where the floor differs from one
//    flank to the other make the *rims*, which are the strokes around the dark floor, and around
//    what each lamp lights alone (src/floor.stet).
// 5. The rims give the areas (src/rim_area.stet). The dark floor's rim is joined into *rings*,
//    which are the outlines and holes of the patches (src/ring.stet and src/patch.stet).
//
// The walls' and sides' faces skip the last three steps. Their stretches come from laying the
// beams' far sides along them, in `stretches` below.
part of visibility

// A lamp lights just what its view shows. Several may have the same label or position. One that
// `is_optional` is left off where it adds nothing, and any other is always on.
pub data Lamp { label: Text, viewpoint: Point, cone: Cone? = none, is_optional: Bool = false }

// Names a lamp by its label, and by its position in the list that the plan was lit with.
pub data LampName { index: Size, label: Text }

LampName is Shown {
  fn text(self) -> Text { "lamp {@index} ({@label})" }
}

// Why this lamp's view was refused.
pub data LampError { lamp: LampName, reason: ViewError }

LampError is Shown {
  fn text(self) -> Text { "{@lamp}: {@reason}" }
}

// A part of a face that has some length, and the lamps that light it. A dark one has none.
pub data Stretch { from: ExactPoint, to: ExactPoint, lamps: List<LampName> }

// The faces are left and right as one goes from the wall's `from` to its `to`. The stretches run
// that way on both, cover the face, and differ in their lamps from their neighbors.
pub data WallFaces { label: Text, left: List<Stretch>, right: List<Stretch> }

// The inner face of a side of the room. Its stretches run counterclockwise around the room.
pub data SideFace { side: Side, stretches: List<Stretch> }

// The area of the floor that this lamp lights and no other does.
pub data LampArea { lamp: LampName, area: F64 }

// One connected piece of dark floor, with an `outline`, any `holes` and its `area` without them.
pub type Patch = patch.Patch

// Each area is the float that's nearest to the exact one.
pub type Lighting {
  pub readonly lit_area: F64,
  pub readonly dark_area: F64,

  // The optional lamps that were left off, in the order of your list. They light nothing.
  pub readonly left_off: List<LampName>,

  // One for every lamp, in the order of your list. It's 0 for a lamp that's off.
  pub readonly lit_alone: List<LampArea>,

  // The floor that no lamp lights. Patches are in order of their first corners, lowest and then
  // leftmost first, and at a tie in that of their second corners. So are a patch's holes.
  pub readonly dark_patches: List<Patch>,

  // The faces of every wall, in the same order as the plan's walls.
  pub readonly walls: List<WallFaces>,

  // The room's bottom, right, top and left sides, in that order.
  pub readonly sides: List<SideFace>,

  // Just the lamps that are on.
  lights: List<LampLight>,
}

type LampLight { lamp: LampName, light: Light }

// Lights the plan with any number of lamps. If some lamps' views are refused, it names the first.
pub fn Plan.light(self, lamps: [Lamp]) -> Lighting fails LampError {
  // The library's big integers multiply and divide by halves, which is a recursion of log n levels.
  claim never panics except ["deep recursion"]
  claim succeeds == every lamp in lamps { @allows(lamp.viewpoint, lamp.cone) }
  claim if fails LampError { lamp, .. } { is_first_refused(self, lamps, lamp) }

  // A lamp that isn't optional is never left off.
  claim if succeeds {
    are_optional(lamps, result.left_off) and are_in_order(result.left_off)
  }

  // Every other lamp is on.
  claim if succeeds { are_the_rest(lamps, result.left_off, result.lights) }

  // Every lamp keeps its entry among the areas lit alone, which is 0 if it's off.
  claim if succeeds { has_every_lamp(lamps, result.lit_alone) }
  claim if succeeds {
    every name in result.left_off { result.lit_alone[name.index].area == 0.0 }
  }

  // From here on, a lamp goes by its index in `lamps`, whether it's on or off.
  names = List.filled_by(lamps.size, index => LampName { index, label: lamps[index].label })
  fans = @fans(lamps)
  is_off = find_spare(fans, lamps.map(lamp => lamp.is_optional))
  on = names.map(name => name.index).filter(index => not is_off[index])

  sides = Side.all.map(side => Stroke.along(@room.segment(side)))
  rims = find_rims(sides, fans, on)
  pieces = lit_pieces(names, fans, on)

  // This frees the fans' beams before the stretches are made, which take the most memory.
  lights = lights_on(names, fans, is_off)
  Lighting {
    lit_area: area_within(sides + rims.dark.map(border => border.reversed())),
    dark_area: area_within(rims.dark),
    left_off: names.filter(name => is_off[name.index]),
    lit_alone: areas_alone(names, rims.alone, is_off),
    dark_patches: patches_within(rims.dark),
    walls: List.filled_by(@walls.size, index => @wall_faces(index, pieces)),
    sides: Side.all.map(side => @side_face(side, pieces)),
    lights,
  }
}

// Returns a fan for each lamp.
fn Plan.fans(self, lamps: [Lamp]) -> List<Fan> fails LampError {
  claim succeeds == every lamp in lamps { @allows(lamp.viewpoint, lamp.cone) }
  claim if fails LampError { lamp, .. } { is_first_refused(self, lamps, lamp) }
  claim if succeeds { result.size == lamps.size }

  atlas = @atlas()
  var fans = List<Fan>()
  for index, lamp in lamps {
    fan = @fan_of(atlas, lamp) catch reason {
      fail LampError { lamp: LampName { index, label: lamp.label }, reason }
    }

    fans.push(fan)
  }

  fans
}

fn Plan.fan_of(self, atlas: Atlas, lamp: Lamp) -> Fan fails ViewError {
  proved require atlas.limit() == @walls.size
  claim succeeds == @allows(lamp.viewpoint, lamp.cone)

  @check_viewpoint(lamp.viewpoint, lamp.cone)
  @fan_in_reach(atlas, lamp.viewpoint, lamp.cone)
}

fn lights_on(names: [LampName], take fans: List<Fan>, is_off: [Bool]) -> List<LampLight> {
  proved require names.size == fans.size, is_off.size == fans.size, are_in_place(names)
  claim every index in 0..names.size { is_on(result, index) != is_off[index] }

  var lights = List<LampLight>()
  for index, fan in take fans {
    if not is_off[index] {
      lights.push(LampLight { lamp: names[index], light: fan.into_light() })
    }
  }

  lights
}

fn areas_alone(names: [LampName], rims: Map<Size, List<Stroke>>, is_off: [Bool]) -> List<LampArea> {
  proved require is_off.size == names.size
  claim result.size == names.size
  claim every index, alone in result {
    alone.lamp == names[index] and (alone.area == 0.0 or not is_off[index])
  }

  List.filled_by(names.size, index => LampArea {
    lamp: names[index],
    area: if not is_off[index] and rims.get(index) is some(rim) { area_within(rim) } else { 0.0 },
  })
}

// Returns the lamps whose views contain the point, in the order of your list.
pub fn Lighting.lamps_at(self, point: Point) -> List<LampName> {
  var found = List<LampName>()
  for LampLight { lamp, light } in @lights {
    if fan_contains(light.viewpoint, light.sectors, point) { found.push(lamp) }
  }

  found
}

// One of a surface's two faces: the one on your left as you go along it, either rising or falling.
data Face { surface: Size, is_rising: Bool }

// The lit pieces of each face that has any, with their lamps in order.
type LitPieces = Map<Face, List<Span<LampName>>>

fn lit_pieces(names: [LampName], fans: [Fan], on: [Size]) -> LitPieces {
  proved require names.size == fans.size, are_below(on, fans.size)

  var pieces = LitPieces()
  for lamp in on {
    for beam in fans[lamp].beams {
      // A beam's far side has the lamp on its left.
      face = Face { surface: beam.surface, is_rising: beam.far_side().is_rising() }
      pieces.get_or_insert(face, []).push(Span.between(beam.first, beam.last, names[lamp]))
    }
  }

  pieces
}

fn Plan.wall_faces(self, index: Size, pieces: LitPieces) -> WallFaces {
  proved require index < @walls.size

  (surface, segment) = (@number_of(:wall(index)), @walls[index].segment())
  is_rising = Stroke.along(segment).is_rising()
  WallFaces {
    label: @walls[index].label,
    left: stretches(segment, pieces.get(Face { surface, is_rising }) else []),
    right: stretches(segment, pieces.get(Face { surface, is_rising: not is_rising }) else []),
  }
}

// A side runs counterclockwise around the room, so its inner face is on its left.
fn Plan.side_face(self, side: Side, pieces: LitPieces) -> SideFace {
  (surface, segment) = (@number_of(:side(side)), @room.segment(side))
  inner = Face { surface, is_rising: Stroke.along(segment).is_rising() }
  SideFace { side, stretches: stretches(segment, pieces.get(inner) else []) }
}

// One lamp's pieces never touch, so the lamps change wherever a piece ends.
fn stretches(segment: Segment, pieces: [Span<LampName>]) -> List<Stretch> {
  if segment.from == segment.to { return [] }
  whole = Stroke.along(segment)
  dark = Span.between(whole.from, whole.to, List<LampName>())
  var spans = overlay([dark], pieces, (edit lamps, lamp) => lamps.push(lamp))
  is_forward = whole.is_rising()
  if not is_forward { spans.reverse() }
  var found = List<Stretch>()
  for span in take spans {
    (from, to) = if is_forward { (span.from, span.to) } else { (span.to, span.from) }
    found.push(Stretch { from: from.exact(), to: to.exact(), lamps: take span.value })
  }

  found
}

// The claims about a lighting are written in these terms.

spec fn is_first_refused(plan: Plan, lamps: [Lamp], name: LampName) -> Bool {
  lamp = lamps.get(name.index) else return false
  lamp.label == name.label
    and not plan.allows(lamp.viewpoint, lamp.cone)
    and every earlier in lamps[..name.index] { plan.allows(earlier.viewpoint, earlier.cone) }
}

spec fn are_optional(lamps: [Lamp], names: [LampName]) -> Bool {
  every name in names {
    lamps.get(name.index) is some(lamp) and lamp.label == name.label and lamp.is_optional
  }
}

spec fn are_in_order(names: [LampName]) -> Bool {
  every at in 1..names.size { names[at - 1].index < names[at].index }
}

spec fn are_in_place(names: [LampName]) -> Bool {
  every index, name in names { name.index == index }
}

spec fn is_on(lights: [LampLight], index: Int) -> Bool {
  any light in lights { light.lamp.index == index }
}

spec fn are_the_rest(lamps: [Lamp], left_off: [LampName], lights: [LampLight]) -> Bool {
  every index in 0..lamps.size {
    is_on(lights, index) == every name in left_off { name.index != index }
  }
}

spec fn has_every_lamp(lamps: [Lamp], areas: [LampArea]) -> Bool {
  areas.size == lamps.size and every index, alone in areas {
    alone.lamp.index == index and alone.lamp.label == lamps[index].label
  }
}
