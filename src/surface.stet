// Numbers the surfaces that stop light: the walls first, and then the room's sides. Of two that
// overlap, the lower number is lit, so a wall that follows a side hides it.
part of visibility

// A wall is given by its index in the plan.
type Surface = wall(Size) | side(Side)

fn Plan.number_of(self, surface: Surface) -> Size {
  match surface {
    :wall(index) => index
    :side(side) => @walls.size + Int(side)
  }
}

fn Plan.surface_at(self, number: Size) -> Surface {
  proved require number < @surface_count()
  claim @number_of(result) == number and (result is :wall(_)) == (number < @walls.size)

  if number < @walls.size { :wall(number) } else { :side(Side.all[number - @walls.size]) }
}

// Returns every surface's segment, in the order of their numbers.
fn Plan.segments(self) -> List<Segment> {
  @walls.map(wall => wall.segment()) + Side.all.map(side => @room.segment(side))
}
