type Item = Int where 0 <= it < 12
type SmallLimit = Int where 1 <= it <= 4

test "a lineup has the same neighbors as a plain set" (
  block_limit: SmallLimit,
  toggles: List<Item>,
) {
  var lineup = Lineup.new(block_limit), model = Set<Int>()
  for item in toggles {
    // The order is descending, so that it can't come from the numbers themselves.
    expected = Neighbors {
      previous: model.filter_map(other => if other > item { Size.of(other) } else { none }).min(),
      next: model.filter_map(other => if other < item { Size.of(other) } else { none }).max(),
    }

    if model.has(item) {
      _ = model.swap_remove(item)
      expect lineup.remove(item, (a, b) => a > b) == expected
    } else {
      model.add(item)
      expect lineup.insert(item, (a, b) => a > b) == expected
    }

    expect lineup.blocks.all(block => 1 <= block.size <= block_limit)
  }
}
