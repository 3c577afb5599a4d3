// Says which blocks can run, and which blocks every path to another has to pass.
//
// The graph package proposes a dominator tree. It's checked here against each jump, so that the
// proofs don't have to trust it.

import graph { Graph }
import ./ssa { Block, entry }

pub type Dominance {
  // Where each block comes in a preorder walk of the dominator tree. It's none if the block can't
  // be reached.
  positions: List<Size?>,
  // The subtree at position p has the positions p..ends[p].
  ends: List<Size>,
}

// A dominator tree in preorder. `parents` is indexed by position, and the root is its own parent.
type Tree { positions: List<Size?>, blocks: List<Size>, parents: List<Size> }

// Takes the predecessors of each block.
pub fn Dominance.of(predecessors: [List<Block>]) -> Dominance {
  require predecessors.size > 0

  confirm(proposed_tree(predecessors), predecessors) else panic("the dominator tree is wrong")
}

pub fn Dominance.is_reachable(self, block: Block) -> Bool { @positions[block.index] is not none }

// Whether every path from the entry to `later` includes `earlier`. If `later` can't be reached,
// there are no such paths, so it's true.
pub fn Dominance.dominates(self, earlier: Block, later: Block) -> Bool {
  inner = @positions[later.index] else return true
  outer = @positions[earlier.index] else return false
  outer <= inner < @ends[outer]
}

fn proposed_tree(predecessors: [List<Block>]) -> Tree {
  backward = Graph.of(predecessors, (edit edges, sources) => {
    for source in sources { edges.add(source.index) }
  })

  children = backward.reversed().dominators(entry.index).tree
  var tree = Tree { positions: List.filled(predecessors.size, none), blocks: [], parents: [] }
  var stack: List<(Size, Size)> = [(entry.index, 0)]
  while stack.pop() is some((block, parent)) {
    position = tree.blocks.size
    tree.positions[block] = position
    tree.blocks.push(block)
    tree.parents.push(parent)
    for child in children.successors(block) { stack.push((child, position)) }
  }

  tree
}

// Returns none unless each jump from a reachable block comes from inside the subtree of its
// target's parent. That leaves no way into any subtree but through its root.
fn confirm(tree: Tree, predecessors: [List<Block>]) -> Dominance? {
  if tree.positions.size != predecessors.size or tree.positions[entry.index] != 0 { return none }

  ends = subtree_ends(tree.parents)
  for target, sources in predecessors {
    if tree.positions[target] is some(to) and tree.blocks[to] != target { return none }

    for source in sources {
      origin = tree.positions[source.index] else continue
      to = try tree.positions[target]
      parent = tree.parents[to]
      if parent > to or not parent <= origin < ends[parent] { return none }
    }
  }

  Dominance { positions: tree.positions, ends }
}

// Returns where each position's subtree ends, by stepping over its children's subtrees.
fn subtree_ends(parents: [Size]) -> List<Size> {
  var ends = List<Size>.filled(parents.size, 0)
  for root in reverse 0..parents.size {
    var end = root + 1
    while end < parents.size and parents[end] == root { end = ends[end] }
    ends[root] = end
  }

  ends
}
