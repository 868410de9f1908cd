// How a change to one block shows in the list of all the items.
part of lineup

spec fn joined(blocks: [List<Size>]) -> [Size] {
  claim every item in result { 0 <= item <= 1 << 56 }
  claim every block in blocks {
    every item in block { result.has(item) }
  }

  last = blocks.last() else return []
  joined(blocks[..blocks.size - 1]) + last
}

// The number of items that come before a block.
spec fn offset(blocks: [List<Size>], block: Int) -> Int {
  if 0 <= block <= blocks.size { joined(blocks[..block]).size } else { 0 }
}

proof fn around_block(blocks: [List<Size>], block: Int) {
  spec items = joined(blocks)
  spec start = offset(blocks, block)

  require 0 <= block < blocks.size, every other in blocks { other.size > 0 }

  claim start + blocks[block].size <= items.size
  claim every at, item in blocks[block] { items[start + at] == item }
  claim items.get(start - 1) == blocks.get(block - 1)?.last()
  claim items.get(start + blocks[block].size) == blocks.get(block + 1)?.first()
}

proof fn block_grows(was: [List<Size>], now: [List<Size>], at: Position, item: Size) {
  spec place = offset(was, at.block) + at.index

  require at.block < was.size, at.index <= was[at.block].size, now.size == was.size
  require every other in 0..was.size { other == at.block or now[other] == was[other] }
  require now[at.block] == was[at.block][..at.index] + [item] + was[at.block][at.index..]

  claim place <= joined(was).size
    and joined(now) == joined(was)[..place] + [item] + joined(was)[place..]
}

proof fn block_shrinks(was: [List<Size>], now: [List<Size>], at: Position) {
  spec place = offset(was, at.block) + at.index

  require at.block < was.size, at.index < was[at.block].size, now.size == was.size
  require every other in 0..was.size { other == at.block or now[other] == was[other] }
  require now[at.block] == was[at.block].without(at.index)

  claim place < joined(was).size and joined(now) == joined(was).without(place)
}

proof fn block_goes(blocks: [List<Size>], block: Int) {
  require 0 <= block < blocks.size
  claim if blocks[block].size == 0 { joined(blocks.without(block)) == joined(blocks) }
}

proof fn block_splits(was: [List<Size>], now: [List<Size>], block: Int) {
  require 0 <= block < was.size, now.size == was.size + 1
  require now[..block] == was[..block], now[block + 2..] == was[block + 1..]
  require now[block] + now[block + 1] == was[block]
  claim joined(now) == joined(was)
}
