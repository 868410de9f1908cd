// What several lamps light between them, and what they leave dark.
part of visibility

// A lamp lights just what its view shows. Several may have the same label or position. One that
// `is_optional` is left off where it adds nothing, and any other is always on.
pub data Lamp { label: Text, viewpoint: Point, cone: Cone? = none, is_optional: Bool = false }

// Names a lamp by its label, and by its position in the list that the plan was lit with.
pub data LampName { index: Size, label: Text }

LampName is Shown {
  fn text(self) -> Text { "lamp {@index} ({@label})" }
}

// Why this lamp's view was refused.
pub data LampError { lamp: LampName, reason: ViewError }

LampError is Shown {
  fn text(self) -> Text { "{@lamp}: {@reason}" }
}

// A part of a face that has some length, and the lamps that light it. A dark one has none.
pub data Stretch { from: ExactPoint, to: ExactPoint, lamps: List<LampName> }

// The faces are left and right as one goes from the wall's `from` to its `to`. The stretches run
// that way on both, cover the face, and differ in their lamps from their neighbors.
pub data WallFaces { label: Text, left: List<Stretch>, right: List<Stretch> }

// The inner face of a side of the room. Its stretches run counterclockwise around the room.
pub data SideFace { side: Side, stretches: List<Stretch> }

// The area of the floor that this lamp lights and no other does.
pub data LampArea { lamp: LampName, area: F64 }

// One connected piece of dark floor, with an `outline`, any `holes` and its `area` without them.
pub type Patch = patch.Patch

// Each area is the float that's nearest to the exact one.
pub type Lighting {
  pub readonly lit_area: F64,
  pub readonly dark_area: F64,

  // The optional lamps that were left off, in the order of your list. They light nothing.
  pub readonly left_off: List<LampName>,

  // One for every lamp, in the order of your list. It's 0 for a lamp that's off.
  pub readonly lit_alone: List<LampArea>,

  // The floor that no lamp lights. Patches are in order of their first corners, lowest and then
  // leftmost first, and at a tie in that of their second corners. So are a patch's holes.
  pub readonly dark_patches: List<Patch>,

  // The faces of every wall, in the same order as the plan's walls.
  pub readonly walls: List<WallFaces>,

  // The room's bottom, right, top and left sides, in that order.
  pub readonly sides: List<SideFace>,

  // Just the lamps that are on.
  lights: List<Light>,
}

// What's kept of a lamp's view. The whole of one has an entry for every wall.
type Light { lamp: LampName, viewpoint: Point, sectors: List<Sector> }
  claim is_fan(@sectors)
  claim every sector in @sectors { is_placeable(@viewpoint, sector) }

// Lights the plan with any number of lamps. If some lamps' views are refused, it names the first.
pub fn Plan.light(self, lamps: [Lamp]) -> Lighting fails LampError {
  // The library's big integers multiply and divide by halves, which is a recursion of log n levels.
  claim never panics except ["deep recursion"]
  claim succeeds == every lamp in lamps { @allows(lamp.viewpoint, lamp.cone) }
  claim if fails LampError { lamp, .. } { is_first_refused(self, lamps, lamp) }

  // A lamp that isn't optional is never left off.
  claim if succeeds {
    are_optional(lamps, result.left_off) and are_in_order(result.left_off)
  }

  // Every other lamp is on.
  claim if succeeds { are_the_rest(lamps, result.left_off, result.lights) }

  // Every lamp keeps its entry among the areas lit alone, which is 0 if it's off.
  claim if succeeds { has_every_lamp(lamps, result.lit_alone) }
  claim if succeeds {
    every name in result.left_off { result.lit_alone[name.index].area == 0.0 }
  }

  var lights = @lights(lamps)
  var fans = lights.map(light => light.fan())
  left_off = leave_off(lamps, edit lights, edit fans)
  pieces = lit_pieces(lights, fans)
  sides = Side.all.map(side => Stroke.along(@room.segment(side)))
  rims = find_rims(sides, fans)
  Lighting {
    lit_area: area_within(sides + rims.dark.map(border => border.reversed())),
    dark_area: area_within(rims.dark),
    left_off,
    lit_alone: areas_alone(lamps, lights, rims.alone),
    dark_patches: patches_within(rims.dark),
    walls: List.filled_by(@walls.size, index => @walls[index].faces(pieces.get(index) else [])),
    sides: Side.all.map(side => @room.face(side, pieces.get(@walls.size + Int(side)) else [])),
    lights,
  }
}

fn Plan.lights(self, lamps: [Lamp]) -> List<Light> fails LampError {
  claim succeeds == every lamp in lamps { @allows(lamp.viewpoint, lamp.cone) }
  claim if fails LampError { lamp, .. } { is_first_refused(self, lamps, lamp) }
  claim if succeeds {
    result.size == lamps.size and are_in_place(result, lamps.size)
  }

  atlas = @atlas()
  var lights = List<Light>()
  for index, lamp in lamps {
    invariant lights.size == index and are_in_place(lights, index)

    name = LampName { index, label: lamp.label }
    light = @light_of(atlas, name, lamp) catch reason { fail LampError { lamp: name, reason } }
    lights.push(light)
  }

  lights
}

spec fn is_first_refused(plan: Plan, lamps: [Lamp], name: LampName) -> Bool {
  lamp = lamps.get(name.index) else return false
  lamp.label == name.label
    and not plan.allows(lamp.viewpoint, lamp.cone)
    and every earlier in lamps[..name.index] { plan.allows(earlier.viewpoint, earlier.cone) }
}

fn Plan.light_of(self, atlas: Atlas, name: LampName, lamp: Lamp) -> Light fails ViewError {
  proved require atlas.limit() == @walls.size
  claim succeeds == @allows(lamp.viewpoint, lamp.cone)

  @check_viewpoint(lamp.viewpoint, lamp.cone)
  sectors = @sectors_in_reach(atlas, lamp.viewpoint, lamp.cone)
  Light { lamp: name, viewpoint: lamp.viewpoint, sectors }
}

fn Light.fan(self) -> Fan { Fan.new(@viewpoint, @sectors) }

// Removes the light and the fan of each optional lamp that adds nothing, and names those lamps.
fn leave_off(lamps: [Lamp], edit lights: List<Light>, edit fans: List<Fan>) -> List<LampName> {
  require lights.size == lamps.size, fans.size == lamps.size
  proved require are_in_place(lights, lamps.size)
  claim are_optional(lamps, result) and are_in_order(result)
  claim are_the_rest(lamps, result, lights)

  is_spare = find_spare(fans, lamps.map(lamp => lamp.is_optional))
  var left_off = List<LampName>()
  for index, lamp in reverse lamps {
    invariant every name in left_off { name.index >= index }
    invariant are_in_place(lights, index) and are_the_rest(lamps, left_off, lights)
    invariant every light in lights[index..] { light.lamp.index >= index }

    if lamp.is_optional and is_spare[index] {
      left_off.insert(0, LampName { index, label: lamp.label })
      _ = lights.remove(index)
      _ = fans.remove(index)
    }
  }

  left_off
}

spec fn are_optional(lamps: [Lamp], names: [LampName]) -> Bool {
  every name in names {
    lamps.get(name.index) is some(lamp) and lamp.label == name.label and lamp.is_optional
  }
}

spec fn are_in_order(names: [LampName]) -> Bool {
  every at in 1..names.size { names[at - 1].index < names[at].index }
}

// Whether the first few lights are each at their lamp's index.
spec fn are_in_place(lights: [Light], count: Int) -> Bool {
  count <= lights.size and every at in 0..count { lights[at].lamp.index == at }
}

spec fn is_on(lights: [Light], index: Int) -> Bool {
  any light in lights { light.lamp.index == index }
}

spec fn are_the_rest(lamps: [Lamp], left_off: [LampName], lights: [Light]) -> Bool {
  every index in 0..lamps.size {
    is_on(lights, index) == every name in left_off { name.index != index }
  }
}

spec fn has_every_lamp(lamps: [Lamp], areas: [LampArea]) -> Bool {
  areas.size == lamps.size and every index, alone in areas {
    alone.lamp.index == index and alone.lamp.label == lamps[index].label
  }
}

// The rims are known by their lamps' positions among the lights, and not by those lamps' indexes.
fn areas_alone(lamps: [Lamp], lights: [Light], rims: Map<Size, List<Stroke>>) -> List<LampArea> {
  claim has_every_lamp(lamps, result)
  claim every index, alone in result { is_on(lights, index) or alone.area == 0.0 }

  var areas = Map<Size, F64>()
  for position, light in lights {
    invariant every index, _ in areas { is_on(lights, index) }

    if rims.get(position) is some(rim) { areas[light.lamp.index] = area_within(rim) }
  }

  List.filled_by(lamps.size, index => LampArea {
    lamp: LampName { index, label: lamps[index].label },
    area: areas.get(index) else 0.0,
  })
}

// Returns the lamps whose views contain the point, in the order of your list.
pub fn Lighting.lamps_at(self, point: Point) -> List<LampName> {
  var found = List<LampName>()
  for light in @lights {
    if fan_contains(light.viewpoint, light.sectors, point) { found.push(light.lamp) }
  }

  found
}

// The light of one lamp, and where that comes from.
data Source { lamp: LampName, viewpoint: Point }

// Gathers the lit pieces of each surface, which is a wall or a side, with their lamps in order.
fn lit_pieces(lights: [Light], fans: [Fan]) -> Map<Size, List<Span<Source>>> {
  require lights.size == fans.size

  var pieces = Map<Size, List<Span<Source>>>()
  for index, fan in fans {
    source = Source { lamp: lights[index].lamp, viewpoint: fan.apex }
    for beam in fan.beams {
      pieces.get_or_insert(beam.surface, []).push(Span.between(beam.first, beam.last, source))
    }
  }

  pieces
}

fn Wall.faces(self, pieces: [Span<Source>]) -> WallFaces {
  segment = @segment()
  WallFaces {
    label: @label,
    left: stretches(segment, pieces.filter(piece => segment.side_of(piece.value.viewpoint) > 0)),
    right: stretches(segment, pieces.filter(piece => segment.side_of(piece.value.viewpoint) < 0)),
  }
}

fn Room.face(self, side: Side, pieces: [Span<Source>]) -> SideFace {
  SideFace { side, stretches: stretches(@segment(side), pieces) }
}

// One lamp's pieces never touch, so the lamps change wherever a piece ends.
fn stretches(face: Segment, pieces: [Span<Source>]) -> List<Stretch> {
  if face.from == face.to { return [] }
  (start, end) = (Corner.at(face.from), Corner.at(face.to))
  dark = Span.between(start, end, List<LampName>())
  var spans = overlay([dark], pieces, (edit lamps, source) => lamps.push(source.lamp))
  is_forward = start.is_before(end)
  if not is_forward { spans.reverse() }
  var found = List<Stretch>()
  for span in take spans {
    (from, to) = if is_forward { (span.from, span.to) } else { (span.to, span.from) }
    found.push(Stretch { from: from.exact(), to: to.exact(), lamps: take span.value })
  }

  found
}
