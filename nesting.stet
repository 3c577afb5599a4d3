// Puts the reachable blocks in an order where each loop's blocks are together, with its header
// first, and where a jump only goes back to the header of a loop that it's in.
//
// So once a run is past a point, it can only come back before it by way of a loop around it. That
// lets the conversion pass over most of a long-lived value's blocks without visiting them.

import graph { Graph, UnionFind }
import ./dominance { flow_graph, subtree_ends }
import ./ssa { Block, entry }

pub type Nesting {
  // By block. An unreachable block's means nothing. The other lists go by position.
  positions: List<Size>,
  // The header of the innermost loop around a block, apart from its own, or else the entry.
  parents: List<Size>,
  // The loop whose header is at position p has the positions p..ends[p].
  ends: List<Size>,
  // An ancestor, chosen so that a search passes any number of them in logarithmic time.
  skips: List<Size>,
}

// Takes the predecessors of each block. Nothing may jump to the entry.
pub fn Nesting.of(predecessors: [List<Block>]) -> Nesting {
  (positions, parents) = proposed_order(flow_graph(predecessors))
  Nesting { positions, parents, ends: subtree_ends(parents), skips: skips_for(parents) }
}

pub fn Nesting.position(self, block: Block) -> Size { @positions[block.index] }

// The lowest position that a run can get back to from `block`, while it stays after `home`. That's
// the header of the outermost loop that has `block` and not `home`, or else the block's own.
pub fn Nesting.floor(self, block: Block, home: Block) -> Size {
  limit = @position(home)
  var at = @position(block)
  while @parents[at] > limit {
    at = if @skips[at] > limit { @skips[at] } else { @parents[at] }
  }

  at
}

// If this is true, one or more jumps lead from `source` to `target`, and none of the blocks on the
// way is `home`. It takes no search, so it misses some such paths.
pub fn Nesting.plainly_leads(self, source: Block, target: Block, home: Block) -> Bool {
  if @position(source) <= @position(home) { return false }

  header = @floor(source, home)
  source != target and header <= @position(target) < @ends[header]
}

// Returns each block's position, and each position's parent.
fn proposed_order(flow: Graph) -> (List<Size>, List<Size>) {
  // allow(slow-guard): The list that it checks has one item.
  blocks = flow.postorder([entry.index]).reversed()
  (headers, sizes) = find_loops(flow, blocks)
  var positions = List<Size>.filled(flow.node_count, 0), parents = List<Size>.filled(blocks.size, 0)

  // Each block takes room for its own loop, from what's left of the loop around it.
  var next_free = List<Size>.filled(blocks.size, 0)
  for rank, header in headers {
    position = next_free[header]
    next_free[header] += sizes[rank]
    next_free[rank] = position + 1
    positions[blocks[rank]] = position
    parents[position] = positions[blocks[header]]
  }

  (positions, parents)
}

// Takes the blocks in reverse postorder, and names each by its rank there. A block's loop has the
// later blocks that lead back to it without passing an earlier one, so irreducible loops count too.
// Returns the header of the loop around each block, and the number of blocks in its own.
fn find_loops(flow: Graph, blocks: [u32]) -> (List<Size>, List<Size>) {
  var ranks = List<Size>.filled(flow.node_count, 0)
  for rank, block in blocks { ranks[block] = rank }

  var headers = List<Size>.filled(blocks.size, 0), sizes = List<Size>.filled(blocks.size, 1)

  // A loop that's been found is treated as its header, which is its lowest rank and so its root.
  var loops = UnionFind.new(), sources = List.filled(blocks.size, List<u32>())
  for rank, block in reverse blocks {
    for target in flow.successors(block) { sources[loops.find(ranks[target])].push(u32(rank)) }

    while sources[rank].pop() is some(source) {
      inner = loops.find(source)
      if not loops.union(rank, inner) { continue }

      headers[inner] = rank
      sizes[rank] += sizes[inner]
      further = replace(edit sources[inner], [])
      sources[rank].append(further)
    }
  }

  (headers, sizes)
}

// See Myers, "An Applicative Random-Access Stack".
fn skips_for(parents: [Size]) -> List<Size> {
  var skips: List<Size> = [0], depths: List<Size> = [0]
  for parent in parents[1..] {
    (near, far) = (skips[parent], skips[skips[parent]])
    is_even = depths[parent] - depths[near] == depths[near] - depths[far]
    skips.push(if is_even { far } else { parent })
    depths.push(depths[parent] + 1)
  }

  skips
}
