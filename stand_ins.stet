// The rule that decides which merges are needed, both in building and in dropping jumps.
//
// It works on a graph of how values flow. A root leads to each value that's made outright, such as
// an instruction's, and each read or merge is led to by its inputs. If some other node dominates a
// read or a merge there, then only that node's value can ever arrive, so it can stand in. That one
// rule removes reads, merges of one value, and groups of merges that only pass one value among
// themselves.

import graph { Graph }

// The root is the graph's last node. For each of the others, this returns the node that stands in
// for it, which is itself if it's needed. That's none if the root doesn't lead to it.
pub fn stand_ins(flow: Graph) -> List<u32?> {
  root = flow.node_count - 1
  tree = flow.dominators(root).tree

  // Each child of the root stands in for its whole subtree.
  var found = List<u32?>.filled(root, none), stack = List<u32>()
  for top in tree.successors(root) {
    stack.push(top)
    while stack.pop() is some(node) {
      found[node] = top
      stack.extend(tree.successors(node))
    }
  }

  found
}
