// The extents of ever longer runs of a list, so that a search can pass over a whole run at once.

// The items from `first` up to `end`, and an extent that holds them all.
pub data Run<Extent: Plain> { extent: Extent, first: Size, end: Size } where first < end

pub fn Run.is_single(self) -> Bool { @end - @first == 1 }

// How many parts a run is divided into.
pub const branching = 4

// A run's parts are the nodes from `parts` up to `parts_end`.
data Node<Extent: Plain> { run: Run<Extent>, parts: Size = 0, parts_end: Size = 0 }

// The single items come first, and the run of all of them comes last.
pub type Tree<Extent: Plain> { pub readonly size: Size, nodes: List<Node<Extent>> }
  claim every node in @nodes { node.run.end <= @size and node.parts_end <= @nodes.size }

// `join` returns an extent that holds two others.
pub fn Tree.new(items: [Extent], join: fn(Extent, Extent) -> Extent) -> Tree<Extent> {
  claim result.size == items.size

  var nodes = List.filled_by(items.size, at => Node {
    run: Run { extent: items[at], first: at, end: at + 1 },
  })

  var level = 0
  while nodes.size - level > 1 {
    level_end = nodes.size
    for parts in level..level_end by branching {
      parts_end = min(parts + branching, level_end)
      var run = nodes[parts].run
      for part in nodes[parts + 1..parts_end] {
        run = Run {
          ..run,
          extent: join(run.extent, part.run.extent),
          end: max(run.end, part.run.end),
        }
      }

      // A lone part moves up as it is, so that no run is offered twice.
      nodes.push(if parts_end - parts == 1 { nodes[parts] } else { Node { run, parts, parts_end } })
    }

    level = level_end
  }

  Tree { size: items.size, nodes }
}

// Returns an extent that holds all the items, or none if there aren't any.
pub fn Tree.extent(self) -> Extent? { @nodes.last()?.run.extent }

// Offers the run of all the items, and then, in order, the parts of each run that's entered.
pub fn Tree.walk(self, enter: fn(Run<Extent>) -> Bool) {
  if @nodes.is_empty() { return }
  var waiting: List<Size> = [@nodes.size - 1]
  while waiting.pop() is some(at) {
    invariant every other in waiting { other < @nodes.size }

    node = @nodes[at]
    if enter(node.run) {
      for part in reverse node.parts..node.parts_end { waiting.push(part) }
    }
  }
}

// Returns the positions of the items that pass the test. It has to pass any larger extent too.
pub fn Tree.find(self, test: fn(Extent) -> Bool) -> List<Size> {
  claim every at in result { at < @size }

  var found = List<Size>()
  @walk(run => {
    if not test(run.extent) { return false }
    if run.is_single() { found.push(run.first) }
    true
  })

  found
}

// Goes through the items from the nearest on, and does no work for those that it doesn't get to.
pub type Search<Extent: Plain> { tree: read Tree<Extent>, waiting: Heap<Waiting>, has_begun: Bool }
  claim every entry in @waiting.items() { entry.at < @tree.nodes.size }

pub spec fn Search.size(self) -> Int { @tree.size }

data Waiting { distance: Int, at: Size }

fn is_nearer(a: Waiting, b: Waiting) -> Bool { a.distance < b.distance }

pub fn Tree.search(self) -> Search<Extent> {
  claim result.size() == @size

  Search { tree: self, waiting: Heap(), has_begun: false }
}

// Returns the next item's position. An extent that has no distance is passed over, with all that it
// holds. Distances only decide the order, so they may change from one call to the next.
pub fn Search.next(edit self, distance_of: fn(Extent) -> Int?) -> Size? {
  claim @size() == (old self).size()
  claim if result is some(at) { at < @size() }

  if not @has_begun and not @tree.nodes.is_empty() { @offer(@tree.nodes.size - 1, distance_of) }
  @has_begun = true
  while @waiting.pop(is_nearer) is some(nearest) {
    Node { run, parts, parts_end } = @tree.nodes[nearest.at]
    if parts == parts_end { return run.first }
    for part in parts..parts_end { @offer(part, distance_of) }
  }

  none
}

fn Search.offer(edit self, at: Size, distance_of: fn(Extent) -> Int?) {
  require at < @tree.nodes.size

  distance = distance_of(@tree.nodes[at].run.extent) else return
  @waiting.push(Waiting { distance, at }, is_nearer)
}
