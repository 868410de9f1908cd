// Keeps track of the nearest of the blockers that a ray meets, as they come and go.
part proofs/tournament

import ./blocker { Blocker, is_in_front, is_nearest, nearness_is_transitive, none_cross, outranks }
import ./geometry { Vector, is_between }

// A binary tree in a list, with its root at 1 and the children of node k at 2k and 2k + 1. The
// second half of the list has a leaf for each blocker, which is empty unless the ray meets it.
// Every other node holds the nearer of its children's blockers.
//
// While several blockers come and go at one ray, some may be compared that have no ray in common.
// That does no harm, since a match is played again whenever one of its players changes.
pub type Tournament { pub readonly blockers: [Blocker], nodes: List<Size?> }
  claim has_shape(@blockers, @nodes)
  claim every node in 1..@blockers.size { is_settled(@blockers, @nodes, node) }

pub spec fn Tournament.is_entered(self, index: Int) -> Bool {
  0 <= index < @blockers.size and @nodes[@blockers.size + index] is not none
}

// Whether the blockers that are entered are just those that cover the ray.
pub spec fn Tournament.is_at(self, ray: Vector) -> Bool {
  every index, blocker in @blockers {
    @is_entered(index) == is_between(blocker.from, blocker.to, ray)
  }
}

// Starts with the blockers that cover the ray.
pub fn Tournament.new(blockers: [Blocker], ray: Vector) -> Tournament {
  claim result.blockers == blockers and result.is_at(ray)

  var tournament = Tournament { blockers, nodes: List.filled(2 * blockers.size, none) }
  for index in 0..blockers.size { tournament.update(index, ray) }

  tournament
}

// Enters a blocker if it covers the ray, and otherwise withdraws it.
pub fn Tournament.update(edit self, index: Size, ray: Vector) {
  require index < @blockers.size
  claim @blockers == old @blockers
  claim @is_entered(index) == is_between(@blockers[index].from, @blockers[index].to, ray)
  claim every other in 0..@blockers.size {
    other == index or @is_entered(other) == (old self).is_entered(other)
  }

  spec leaf = @blockers.size + index
  var node = @blockers.size + index
  var holder: Size? = if @blockers[index].covers(ray) { index } else { none }
  spec entrant = holder
  while @nodes[node] != holder {
    invariant if node == leaf {
      holder == entrant
    } else {
      node < @blockers.size
        and @nodes[leaf] == entrant
        and is_result(@blockers, holder, @nodes[2 * node], @nodes[2 * node + 1])
    }

    invariant every other in 1..@blockers.size {
      other == node or is_settled(@blockers, @nodes, other)
    }

    @nodes[node] = holder
    if node == 1 { break }
    node /= 2
    holder = nearer(@blockers, @nodes[2 * node], @nodes[2 * node + 1])
  }
}

// Returns the position of the nearest blocker that's entered.
pub fn Tournament.winner(self) -> Size? {
  claim if result is some(index) { index < @blockers.size }
  claim every index in 0..@blockers.size {
    if @is_entered(index) { result is not none }
  } by {
    root_is_held(self, @blockers.size + index)
  }

  claim if result is some(index) and none_cross(@blockers) {
    every ray: Vector {
      if @is_at(ray) { is_nearest(@blockers, @blockers[index], ray) }
    }
  }

  prove every ray: Vector {
    if none_cross(@blockers) and @is_at(ray) and @nodes.size > 1 and @nodes[1] is some(index) {
      is_nearest(@blockers, @blockers[index], ray)
    }
  } by {
    root_is_nearest(self, ray)
  }

  try @nodes.get(1)
}

fn nearer(blockers: [Blocker], left: Size?, right: Size?) -> Size? {
  proved require (if left is some(a) { a < blockers.size }),
    if right is some(b) { b < blockers.size }
  claim is_result(blockers, result, left, right)

  a = left else return right
  b = right else return left
  if blockers[a].hides(blockers[b]) { left } else { right }
}
