// What several lamps light between them, and what they leave dark.
part of visibility

// A lamp lights just what its view shows. Several may have the same label or position.
pub data Lamp { label: Text, viewpoint: Point, cone: Cone? = none }

// Names a lamp by its label, and by its position in the list that the plan was lit with.
pub data LampName { index: Size, label: Text }

LampName is Shown {
  fn text(self) -> Text { "lamp {@index} ({@label})" }
}

// Why this lamp's view was refused.
pub data LampError { lamp: LampName, reason: ViewError }

LampError is Shown {
  fn text(self) -> Text { "{@lamp}: {@reason}" }
}

pub type Lighting { lights: List<Light> }

// What's kept of a lamp's view. The whole of one has an entry for every wall.
type Light { lamp: LampName, viewpoint: Point, sectors: List<Sector> }
  claim is_fan(@sectors)

// Lights the plan with any number of lamps. If some lamps' views are refused, it names the first.
pub fn Plan.light(self, lamps: [Lamp]) -> Lighting fails LampError {
  var lights = List<Light>()
  for index, lamp in lamps {
    name = LampName { index, label: lamp.label }
    view = @view_from(lamp.viewpoint, lamp.cone) catch reason {
      fail LampError { lamp: name, reason }
    }

    lights.push(Light { lamp: name, viewpoint: lamp.viewpoint, sectors: view.sectors })
  }

  Lighting { lights }
}

// Returns the lamps whose views contain the point, in the order of your list.
pub fn Lighting.lamps_at(self, point: Point) -> List<LampName> {
  var found = List<LampName>()
  for light in @lights {
    if fan_contains(light.viewpoint, light.sectors, point) { found.push(light.lamp) }
  }

  found
}
