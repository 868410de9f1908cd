// Works out a lamp's view from just the walls that are within its reach.
part of visibility

// Each guess at the reach uses this many times the walls of the last, and the plan has at least
// this many times more again. So guesses that don't help add little to the cost.
const growth = 8

// Returns the fan of the same sectors as `sectors` gives. The atlas has this plan's walls.
fn Plan.fan_in_reach(self, atlas: Atlas, viewpoint: Point, cone: Cone?) -> Fan {
  proved require looks_into(@room, viewpoint, cone), has_width(cone), atlas.limit() == @walls.size

  // A wall can only hide light, so the view among some of the walls holds the view among them all.
  // The reach never gets too small, then, whichever walls are tried.
  Room { left, bottom, right, top } = @room
  var reach = Bounds { left, bottom, right, top }, count = 2 * growth
  while count <= @walls.size / growth {
    nearest = nearest_within(atlas, reach, viewpoint, count)
    if nearest.size < count { break }
    reach = Fan.new(viewpoint, @sectors_among(nearest, viewpoint, cone)).bounds()
    count *= growth
  }

  Fan.new(viewpoint, @sectors_among(atlas.find(wall => wall.meets(reach)), viewpoint, cone))
}

fn Plan.atlas(self) -> Atlas {
  claim result.limit() == @walls.size

  Atlas.of(@walls.map(wall => Bounds.at(wall.from).join(Bounds.at(wall.to))))
}

fn nearest_within(atlas: Atlas, reach: Bounds, viewpoint: Point, most: Size) -> List<Size> {
  claim are_below(result, atlas.limit())

  var found = List<Size>(), nearby = atlas.nearby()
  while found.size < most {
    found.push(
      nearby.next(wall => if wall.reach.meets(reach) {
        wall.home.distance(Bounds.at(viewpoint))
      } else {
        none
      }) else break
    )
  }

  found
}

// Returns the sectors that there would be with just these walls, which keep their own numbers.
// Where some overlap, the first in this list is lit.
fn Plan.sectors_among(self, numbers: [Size], viewpoint: Point, cone: Cone?) -> List<Sector> {
  proved require looks_into(@room, viewpoint, cone),
    has_width(cone),
    are_below(numbers, @walls.size)
  claim is_light(viewpoint, result)

  walls =
    numbers.map(number => Wall { label: "", from: @walls[number].from, to: @walls[number].to })
  part = Plan { room: @room, walls }
  sectors = part.sectors(viewpoint, cone)
  proof sectors_are_placeable(part, viewpoint, sectors)
  found = @renumbered(sectors, part, numbers)
  proof alike_are_light(viewpoint, found, sectors)
  found
}

// Takes sectors from a plan of just the walls with these numbers, and numbers them as this one
// does.
fn Plan.renumbered(self, sectors: [Sector], part: Plan, numbers: [Size]) -> List<Sector> {
  proved require numbers.size == part.walls.size,
    every sector in sectors { sector.blocker.surface < part.surface_count() }
  claim are_alike(result, sectors)

  sectors.map(sector => {
    surface: Surface = match part.surface_at(sector.blocker.surface) {
      :wall(at) => :wall(numbers[at])
      :side(side) => :side(side)
    }

    Sector { ..sector, blocker: Blocker { ..sector.blocker, surface: @number_of(surface) } }
  })
}

// Whether the sectors are the same, apart from their surfaces' numbers.
spec fn are_alike(these: [Sector], those: [Sector]) -> Bool {
  these.size == those.size and every at, sector in these {
    sector == Sector {
      ..those[at],
      blocker: Blocker { ..those[at].blocker, surface: sector.blocker.surface },
    }
  }
}

spec fn is_light(viewpoint: Point, sectors: [Sector]) -> Bool {
  is_fan(sectors) and every sector in sectors { is_placeable(viewpoint, sector) }
}

proof fn sectors_are_placeable(plan: Plan, viewpoint: Point, sectors: [Sector]) {
  require is_fan(sectors), every sector in sectors { is_on_nearest(plan, viewpoint, sector) }
  claim every sector in sectors { is_placeable(viewpoint, sector) }
  claim every sector in sectors { sector.blocker.surface < plan.surface_count() }
}

proof fn alike_are_light(viewpoint: Point, these: [Sector], those: [Sector]) {
  require are_alike(these, those), is_light(viewpoint, those)
  claim is_light(viewpoint, these)

  prove every at, sector in these { fits(sector) } by { unfold fits(those[at]) }
}
