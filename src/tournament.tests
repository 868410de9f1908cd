type Distance = Int where 1 <= it <= 5

const east = Vector { x: 1, y: 0 }
const west = Vector { x: -1, y: 0 }

test "the winner is the nearest blocker that's entered" (
  distances: List<Distance>,
  toggles: List<u8>,
) {
  blockers = List.filled_by(distances.size, wall => Blocker {
    from: Vector { x: distances[wall], y: -1 },
    to: Vector { x: distances[wall], y: 1 },
    surface: wall,
  })

  var tournament = Tournament.new(blockers, east)
  var is_entered = List.filled(blockers.size, true)
  expect tournament.winner() == distances.find_min_by(distance => distance)
  if blockers.is_empty() { return }

  for toggle in toggles {
    index = Int(toggle) % blockers.size
    is_entered[index] = not is_entered[index]
    tournament.update(index, if is_entered[index] { east } else { west })
    entered = blockers.filter(blocker => is_entered[blocker.surface])
    expect tournament.winner() == entered.min_by(blocker => blocker.from.x)?.surface
  }
}
