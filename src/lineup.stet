// An ordered list of numbers that stand for something else, with quick insertion and removal. The
// library's sorted collections can only order by `<`, and a sweep has to supply its own comparison.
//
// Every call takes that comparison as `before`. It has to put the items that are in the list, along
// with the one that's being added, in one strict order that never changes.
part proofs/lineup

// The items are kept in blocks, so that a change moves only a few of them.
pub type Lineup { block_limit: BlockLimit, blocks: List<List<Size>> }
  claim every block in @blocks { block.size > 0 }

pub spec fn Lineup.items(self) -> [Size] { joined(@blocks) }

pub type BlockLimit = Int where it >= 1

// The items on either side of one that was just added or removed.
pub data Neighbors { previous: Size?, next: Size? }

data Position { block: Size, index: Size }

pub fn Lineup.new(block_limit: BlockLimit = 512) -> Lineup {
  claim result.items().size == 0

  Lineup { block_limit, blocks: [] }
}

pub fn Lineup.insert(edit self, item: Size, before: fn(Size, Size) -> Bool) -> Neighbors {
  spec was = (old self).items()
  spec place = was.find_where(other => not before(other, item)) else was.size

  proved require can_compare(was, item, before)
  proved require every at, other in was { before(other, item) == (at < place) }
  claim never panics
  claim @items() == was[..place] + [item] + was[place..]
  claim result.previous == was.get(place - 1) and result.next == was.get(place)

  if @blocks.is_empty() {
    @blocks.push([item])
    return Neighbors { previous: none, next: none }
  }

  at = @position_for(item, before)
  edit block = @blocks[at.block]
  block.insert(at.index, item)
  proof block_grows(old @blocks, @blocks, at, item)
  neighbors = @neighbors(at)
  if @blocks[at.block].size > @block_limit { @split(at.block) }
  neighbors
}

// The item has to be in the list.
pub fn Lineup.remove(edit self, item: Size, before: fn(Size, Size) -> Bool) -> Neighbors {
  spec was = (old self).items()
  spec place = was.find_where(other => not before(other, item)) else was.size

  proved require can_compare(was, item, before)
  proved require every at, other in was { before(other, item) == (at < place) },
    was.get(place) == item
  claim never panics
  claim @items() == was.without(place)
  claim result.previous == was.get(place - 1) and result.next == was.get(place + 1)

  at = @position_for(item, before)
  proof around_block(@blocks, at.block)
  if @blocks[at.block].get(at.index) != item { panic("the item is missing, or the order changed") }
  neighbors = @neighbors(at)
  _ = @blocks[at.block].remove(at.index)
  proof block_shrinks(old @blocks, @blocks, at)
  proof block_goes(@blocks, at.block)
  if @blocks[at.block].is_empty() { _ = @blocks.remove(at.block) }
  neighbors
}

// Returns where the item is, or else where it belongs.
fn Lineup.position_for(self, item: Size, before: fn(Size, Size) -> Bool) -> Position {
  spec place = @items().find_where(other => not before(other, item)) else @items().size

  proved require can_compare(@items(), item, before)
  proved require @blocks.size > 0,
    every at, other in @items() { before(other, item) == (at < place) }
  claim never panics
  claim result.block < @blocks.size and result.index <= @blocks[result.block].size
  claim result.index < @blocks[result.block].size or result.block == @blocks.size - 1
  claim place == offset(@blocks, result.block) + result.index

  prove every items in @blocks {
    every other in items { @items().has(other) }
  }

  // An item that comes after all the others belongs in the last block, so that one isn't tested.
  block = @blocks[..@blocks.size - 1].partition_point(items => before(items[items.size - 1], item))
  index = @blocks[block].partition_point(other => before(other, item))
  proof around_block(@blocks, block)
  prove place >= offset(@blocks, block) + index
  prove place <= offset(@blocks, block) + index
  Position { block, index }
}

fn Lineup.neighbors(self, at: Position) -> Neighbors {
  spec place = offset(@blocks, at.block) + at.index

  proved require at.block < @blocks.size, at.index < @blocks[at.block].size
  claim result.previous == @items().get(place - 1) and result.next == @items().get(place + 1)

  proof around_block(@blocks, at.block)
  items = @blocks[at.block]
  Neighbors {
    previous: items.get(at.index - 1) else @blocks.get(at.block - 1)?.last(),
    next: items.get(at.index + 1) else @blocks.get(at.block + 1)?.first(),
  }
}

fn Lineup.split(edit self, block: Size) {
  proved require block < @blocks.size, @blocks[block].size >= 2
  claim @items() == (old self).items()

  second_half = @blocks[block].split_off(@blocks[block].size / 2)
  @blocks.insert(block + 1, second_half)
  proof block_splits(old @blocks, @blocks, block)
}

// Whether comparing the item with each of the others gives an answer, and not a panic.
spec fn can_compare(others: [Size], item: Size, before: fn(Size, Size) -> Bool) -> Bool {
  every other in others {
    not (if before(other, item) returns _ { false })
  }
}
