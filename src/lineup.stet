// An ordered list of numbers that stand for something else, with quick insertion and removal. The
// library's sorted collections can only order by `<`, and a sweep has to supply its own comparison.
//
// Every call takes that comparison as `before`. It has to put the items that are in the list, along
// with the one that's being added, in one strict order that never changes.

// The items are kept in blocks, so that a change moves only a few of them. No block is empty.
pub type Lineup { block_limit: BlockLimit, blocks: List<List<Size>> }

pub type BlockLimit = Int where it >= 1

// The items on either side of one that was just added or removed.
pub data Neighbors { previous: Size?, next: Size? }

data Position { block: Size, index: Size }

pub fn Lineup.new(block_limit: BlockLimit = 512) -> Lineup { Lineup { block_limit, blocks: [] } }

pub fn Lineup.insert(edit self, item: Size, before: fn(Size, Size) -> Bool) -> Neighbors {
  if @blocks.is_empty() {
    @blocks.push([item])
    return Neighbors { previous: none, next: none }
  }

  at = @position_for(item, before)
  edit block = @blocks[at.block]
  block.insert(at.index, item)
  neighbors = @neighbors(at)
  if @blocks[at.block].size > @block_limit { @split(at.block) }
  neighbors
}

// The item has to be in the list.
pub fn Lineup.remove(edit self, item: Size, before: fn(Size, Size) -> Bool) -> Neighbors {
  at = @position_for(item, before)
  if @blocks[at.block].get(at.index) != item { panic("the item is missing, or the order changed") }
  neighbors = @neighbors(at)
  _ = @blocks[at.block].remove(at.index)
  if @blocks[at.block].is_empty() { _ = @blocks.remove(at.block) }
  neighbors
}

// Returns where the item is, or else where it belongs.
fn Lineup.position_for(self, item: Size, before: fn(Size, Size) -> Bool) -> Position {
  // An item that comes after all the others belongs in the last block, so that one isn't tested.
  block = @blocks[..@blocks.size - 1].partition_point(items => before(items[items.size - 1], item))
  Position { block, index: @blocks[block].partition_point(other => before(other, item)) }
}

fn Lineup.neighbors(self, at: Position) -> Neighbors {
  items = @blocks[at.block]
  Neighbors {
    previous: items.get(at.index - 1) else @blocks.get(at.block - 1)?.last(),
    next: items.get(at.index + 1) else @blocks.get(at.block + 1)?.first(),
  }
}

fn Lineup.split(edit self, block: Size) {
  second_half = @blocks[block].split_off(@blocks[block].size / 2)
  @blocks.insert(block + 1, second_half)
}
