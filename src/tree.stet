// Rectangles around ever longer runs of a list, so that a search can pass over a whole run at once.

import ./bounds { Bounds }

// The items from `first` up to `end`, and a rectangle that holds them all.
pub data Run { bounds: Bounds, first: Size, end: Size } where first < end

pub fn Run.is_single(self) -> Bool { @end - @first == 1 }

// How many parts a run is divided into.
pub const branching = 4

// A run's parts are the nodes from `parts` up to `parts_end`.
data Node { run: Run, parts: Size = 0, parts_end: Size = 0 }

// The single items come first, and the run of all of them comes last.
pub type Tree { nodes: List<Node> }

pub fn Tree.new(items: [Bounds]) -> Tree {
  var nodes = List.filled_by(items.size, at => Node {
    run: Run { bounds: items[at], first: at, end: at + 1 },
  })

  var level = 0
  while nodes.size - level > 1 {
    level_end = nodes.size
    for parts in level..level_end by branching {
      parts_end = min(parts + branching, level_end)
      var run = nodes[parts].run
      for part in nodes[parts..parts_end] { run = run.join(part.run) }
      nodes.push(Node { run, parts, parts_end })
    }

    level = level_end
  }

  Tree { nodes }
}

fn Run.join(self, other: Run) -> Run {
  Run {
    bounds: @bounds.join(other.bounds),
    first: min(@first, other.first),
    end: max(@end, other.end),
  }
}

// Offers the run of all the items, and then, in order, the parts of each run that's entered.
pub fn Tree.walk(self, enter: fn(Run) -> Bool) {
  if @nodes.is_empty() { return }
  var waiting: List<Size> = [@nodes.size - 1]
  while waiting.pop() is some(at) {
    node = @nodes[at]
    if enter(node.run) {
      for part in reverse node.parts..node.parts_end { waiting.push(part) }
    }
  }
}
