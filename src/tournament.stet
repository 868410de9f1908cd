// Keeps track of the nearest of the blockers that a ray meets, as they come and go.
import ./blocker { Blocker }
import ./geometry { Vector }

// A binary tree in a list, with its root at 1 and the children of node k at 2k and 2k + 1. The
// second half of the list has a leaf for each blocker, which is empty unless the ray meets it.
// Every other node holds the nearer of its children's blockers.
//
// While several blockers come and go at one ray, some may be compared that have no ray in common.
// That does no harm, since a match is played again whenever one of its players changes.
pub type Tournament { blockers: [Blocker], nodes: List<Size?> }

// Starts with the blockers that cover the ray.
pub fn Tournament.new(blockers: [Blocker], ray: Vector) -> Tournament {
  var tournament = Tournament { blockers, nodes: List.filled(2 * blockers.size, none) }
  for index in 0..blockers.size { tournament.update(index, ray) }
  tournament
}

// Enters a blocker if it covers the ray, and otherwise withdraws it.
pub fn Tournament.update(edit self, index: Size, ray: Vector) {
  var node = @blockers.size + index
  var holder: Size? = if @blockers[index].covers(ray) { index } else { none }
  while @nodes[node] != holder {
    @nodes[node] = holder
    if node == 1 { break }
    node /= 2
    holder = nearer(@blockers, @nodes[2 * node], @nodes[2 * node + 1])
  }
}

// Returns the position of the nearest blocker that's entered.
pub fn Tournament.winner(self) -> Size? { try @nodes.get(1) }

fn nearer(blockers: [Blocker], left: Size?, right: Size?) -> Size? {
  a = left else return right
  b = right else return left
  if blockers[a].hides(blockers[b]) { left } else { right }
}
