// Finds most of the long paths in a function at once, since they share a block with its longest
// one. The top of sharing.stet says which shape of function needs this.

import graph { Graph }

// The spine is a longest path. These lists go by node, and each node counts as leading to itself.
pub type Spine {
  // The first node on the spine that each leads to, or else the number of nodes.
  ways_on: List<Size>,
  // The last node on the spine that leads to each.
  ways_off: List<Size>,
}

// Each edge has to go to a higher node, and node 0 has to lead to all the others.
pub fn Spine.of(edges: Graph) -> Spine {
  count = edges.node_count
  var heights = List.filled(count, 0)
  for node in reverse 0..count {
    for next in edges.successors(node) { heights[node] = max(heights[node], heights[next] + 1) }
  }

  var ways_on = List<Size>.filled(count, count)
  var ways_off = List<Size>.filled(count, 0)
  var at: Size = 0
  loop {
    ways_on[at] = at
    ways_off[at] = at
    at = edges.successors(at).max_by(next => heights[next]) else break
  }

  for node in reverse 0..count {
    for next in edges.successors(node) { ways_on[node] = min(ways_on[node], ways_on[next]) }
  }

  for node in 0..count {
    for next in edges.successors(node) { ways_off[next] = max(ways_off[next], ways_off[node]) }
  }

  Spine { ways_on, ways_off }
}

// Whether one or more edges lead from `source` to `target`, on a path that touches the spine.
pub fn Spine.links(self, source: Size, target: Size) -> Bool {
  source != target and @ways_on[source] <= @ways_off[target]
}
