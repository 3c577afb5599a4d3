// Says which blocks can run, and which blocks every path to another has to pass.
//
// The graph package proposes a dominator tree. It's checked here against each jump, so that the
// proofs don't have to trust it.

import graph { Graph }
import ./ssa { Block, entry }

pub type Dominance {
  // Where each block comes in a preorder walk of the dominator tree. It's none if the block can't
  // be reached.
  positions: List<Size?>,
  // The subtree at position p has the positions p..ends[p].
  ends: List<Size>,
}

// A dominator tree in preorder. `parents` is indexed by position, and the root is its own parent.
type Tree { positions: List<Size?>, blocks: List<Size>, parents: List<Size> }

// Takes the predecessors of each block.
pub fn Dominance.of(predecessors: [List<Block>]) -> Dominance {
  require predecessors.size > 0
  claim result.fits(predecessors) and result.has_ways_in(predecessors)

  confirm(proposed_tree(predecessors), predecessors) else panic("the dominator tree is wrong")
}

pub fn Dominance.is_reachable(self, block: Block) -> Bool { @positions[block.index] is not none }

// Whether every path from the entry to `later` includes `earlier`. If `later` can't be reached,
// there are no such paths, so it's true.
pub fn Dominance.dominates(self, earlier: Block, later: Block) -> Bool {
  claim result == (not @has_position(later.index) or @encloses(earlier.index, later.index))

  inner = @positions[later.index] else return true
  outer = @positions[earlier.index] else return false
  outer <= inner < @ends[outer]
}

// Whether both blocks can be reached, and `earlier` is first in an order that puts each block after
// all its other dominators.
pub fn Dominance.precedes(self, earlier: Block, later: Block) -> Bool {
  claim result == @is_before(earlier.index, later.index)

  @positions[earlier.index] is some(first)
    and @positions[later.index] is some(second)
    and first < second
}

// Has an edge for each jump, from its source to its target.
pub fn flow_graph(predecessors: [List<Block>]) -> Graph {
  backward = Graph.of(predecessors, (edit edges, sources) => {
    for source in sources { edges.add(source.index) }
  })

  backward.reversed()
}

fn proposed_tree(predecessors: [List<Block>]) -> Tree {
  children = flow_graph(predecessors).dominators(entry.index).tree
  var tree = Tree { positions: List.filled(predecessors.size, none), blocks: [], parents: [] }
  var stack: List<(Size, Size)> = [(entry.index, 0)]
  while stack.pop() is some((block, parent)) {
    position = tree.blocks.size
    tree.positions[block] = position
    tree.blocks.push(block)
    tree.parents.push(parent)

    // Keeping the children in depth-first order puts each block after one of its predecessors.
    for child in reverse children.successors(block) { stack.push((child, position)) }
  }

  tree
}

// Returns none unless each jump from a reachable block comes from inside the subtree of its
// target's parent. That leaves no way into any subtree but through its root. Each block in the tree
// also needs a jump from an earlier one, so that it really can be reached.
fn confirm(tree: Tree, predecessors: [List<Block>]) -> Dominance? {
  claim if result is some(dominance) { dominance.fits(predecessors) }
  claim if result is some(dominance) { dominance.has_ways_in(predecessors) }

  if tree.positions.size != predecessors.size or tree.positions[entry.index] != 0 { return none }

  ends = subtree_ends(tree.parents)
  dominance = Dominance { positions: tree.positions, ends }
  for block, position in tree.positions {
    if position is some(at) and tree.blocks.get(at) != block { return none }
  }

  for target, sources in predecessors {
    for source in sources {
      origin = tree.positions[source.index] else continue
      to = try tree.positions[target]
      parent = tree.parents[to]
      if parent > to or not parent <= origin < ends[parent] { return none }
    }
  }

  for target in 1..predecessors.size {
    block = Block { index: u32(target) }
    has_way_in = predecessors[target].any(source => dominance.precedes(source, block))
    if dominance.is_reachable(block) and not has_way_in { return none }
  }

  dominance
}

// Returns where each position's subtree ends, by stepping over its children's subtrees.
pub fn subtree_ends(parents: [Size]) -> List<Size> {
  claim result.size == parents.size
  claim every root in 0..parents.size { is_subtree(parents, result, root, result[root]) }

  var ends = List<Size>.filled(parents.size, 0)
  for root in reverse 0..parents.size {
    // Children come after their parent, so their ends are known by the time it needs them.
    invariant every done in root..parents.size { is_subtree(parents, ends, done, ends[done]) }

    var end = root + 1
    while end < parents.size and parents[end] == root { end = ends[end] }

    ends[root] = end
  }

  ends
}

// Whether the positions root..end hold the parent and the whole subtree of each but the root.
pub spec fn is_subtree(parents: [Size], ends: [Size], root: Int, end: Int) -> Bool {
  0 <= root < end <= parents.size
    and ends.size == parents.size
    and every inner in root + 1..end { root <= parents[inner] and ends[inner] <= end }
}

// Whether this is right about the entry, and stays right across each jump.
pub spec fn Dominance.fits(self, predecessors: [List<Block>]) -> Bool {
  @fits_entry(predecessors.size) and every target, sources in predecessors {
    every source in sources { @allows_jump(source.index, target) }
  }
}

pub spec fn Dominance.has_ways_in(self, predecessors: [List<Block>]) -> Bool {
  every target in 1..predecessors.size {
    if @has_position(target) {
      any source in predecessors[target] { @is_before(source.index, target) }
    }
  }
}

pub spec fn Dominance.fits_entry(self, block_count: Int) -> Bool {
  @positions.size == block_count
    and block_count > 0
    and @positions[0] == 0
    and every block, position in @positions {
      if position == 0 { block == 0 }
    }
}

// A jump from a reachable block has a reachable target, whose other dominators dominate its source.
pub spec fn Dominance.allows_jump(self, source: Int, target: Int) -> Bool {
  if @has_position(source) {
    @has_position(target) and every other in 0..@positions.size {
      if other != target and @encloses(other, target) { @encloses(other, source) }
    }
  }
}

pub spec fn Dominance.has_position(self, block: Int) -> Bool {
  0 <= block < @positions.size and @positions[block] is not none
}

pub spec fn Dominance.place(self, block: Int) -> Int {
  position = @positions.get(block) else return 0
  position else 0
}

// Whether `inner` is in the subtree of `outer`.
pub spec fn Dominance.encloses(self, outer: Int, inner: Int) -> Bool {
  0 <= outer < @positions.size
    and 0 <= inner < @positions.size
    and @positions[outer] is some(root)
    and @positions[inner] is some(position)
    and root < @ends.size
    and root <= position < @ends[root]
}

pub spec fn Dominance.is_before(self, earlier: Int, later: Int) -> Bool {
  0 <= earlier < @positions.size
    and 0 <= later < @positions.size
    and @positions[earlier] is some(first)
    and @positions[later] is some(second)
    and first < second
}

// Whether a run can start at the entry and go through these blocks in turn.
pub spec fn is_path(predecessors: [List<Block>], path: [Block]) -> Bool {
  path.size > 0 and path[0] == entry and every step in 1..path.size {
    path[step].index < predecessors.size and predecessors[path[step].index].has(path[step - 1])
  }
}

// The block at each step of a path is reachable, and its dominators have all been passed by then.
pub proof fn passes_dominators(
  dominance: Dominance,
  predecessors: [List<Block>],
  path: [Block],
  step: Int,
  earlier: Block,
) {
  require dominance.fits(predecessors), is_path(predecessors, path), 0 <= step < path.size
  decreases step
  claim dominance.has_position(path[step].index)
  claim if dominance.encloses(earlier.index, path[step].index) {
    any before in 0..=step { path[before] == earlier }
  }

  if step > 0 {
    passes_dominators(dominance, predecessors, path, step - 1, earlier)
  }
}
