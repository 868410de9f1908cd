part of tournament

spec fn is_entrant(blockers: [Blocker], holder: Size?) -> Bool {
  if holder is some(index) { index < blockers.size } else { true }
}

// Each leaf is empty or holds its own blocker, and no node holds anything but a blocker.
spec fn has_shape(blockers: [Blocker], nodes: [Size?]) -> Bool {
  nodes.size == 2 * blockers.size
    and (every holder in nodes { is_entrant(blockers, holder) })
    and every leaf in blockers.size..nodes.size {
      if nodes[leaf] is some(index) { leaf == blockers.size + index }
    }
}

spec fn is_settled(blockers: [Blocker], nodes: [Size?], node: Int) -> Bool {
  0 <= node
    and 2 * node + 1 < nodes.size
    and is_result(blockers, nodes[node], nodes[2 * node], nodes[2 * node + 1])
}

spec fn is_result(blockers: [Blocker], winner: Size?, left: Size?, right: Size?) -> Bool {
  (winner == left and beats(blockers, left, right))
    or (winner == right and beats(blockers, right, left))
}

spec fn beats(blockers: [Blocker], winner: Size?, loser: Size?) -> Bool {
  b = loser else return true
  a = winner else return false
  a < blockers.size and b < blockers.size and is_in_front(blockers[a], blockers[b])
}

// Going down from a node leads to the leaf that its blocker came from.
proof fn holder_is_entered(tournament: Tournament, node: Int) {
  require 1 <= node < tournament.nodes.size
  claim if tournament.nodes[node] is some(index) { tournament.is_entered(index) }
  decreases tournament.nodes.size - node

  if node < tournament.blockers.size {
    holder_is_entered(tournament, 2 * node)
    holder_is_entered(tournament, 2 * node + 1)
  }
}

// Going up from a node never leads to a blocker that's farther along the ray.
proof fn root_is_no_farther(tournament: Tournament, ray: Vector, node: Int) {
  require none_cross(tournament.blockers), tournament.is_at(ray), 1 <= node < tournament.nodes.size
  claim if tournament.nodes[node] is some(index) {
    tournament.nodes[1] is some(root)
      and outranks(tournament.blockers[root], tournament.blockers[index], ray)
  }

  decreases node

  spec blockers = tournament.blockers
  if node > 1 and tournament.nodes[node] is some(index) {
    root_is_no_farther(tournament, ray, node / 2)
    holder_is_entered(tournament, node)
    if tournament.nodes[node / 2] is some(parent) and tournament.nodes[1] is some(root) {
      // The root is no farther than the parent, which is no farther than this node.
      nearness_is_transitive(blockers[root], blockers[parent], blockers[index], ray)
    }
  }
}

proof fn root_is_nearest(tournament: Tournament, ray: Vector) {
  spec blockers = tournament.blockers

  claim if none_cross(blockers)
      and tournament.is_at(ray)
      and tournament.nodes.size > 1
      and tournament.nodes[1] is some(root) {
    is_nearest(blockers, blockers[root], ray)
  }

  if none_cross(blockers)
      and tournament.is_at(ray)
      and tournament.nodes.size > 1
      and tournament.nodes[1] is some(root) {
    holder_is_entered(tournament, 1)
    prove every index in 0..blockers.size {
      if tournament.is_entered(index) { outranks(blockers[root], blockers[index], ray) }
    } by {
      root_is_no_farther(tournament, ray, blockers.size + index)
    }
  }
}

proof fn root_is_held(tournament: Tournament, node: Int) {
  require 1 <= node < tournament.nodes.size
  claim if tournament.nodes[node] is not none { tournament.nodes[1] is not none }
  decreases node

  if node > 1 { root_is_held(tournament, node / 2) }
}
