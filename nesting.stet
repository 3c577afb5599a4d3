// Puts the reachable blocks in an order where each loop's blocks are together, with its header
// first, and where a jump only goes back to the header of a loop that it's in.
//
// So once a run is past a point, it can only come back before it by way of a loop around it. That
// lets the conversion pass over most of a long-lived value's blocks without visiting them. The
// order is checked against each jump, so that the proofs don't have to trust how it was found.

import graph { Graph, UnionFind }
import ./dominance { Dominance, flow_graph, is_subtree, subtree_ends }
import ./spine { Spine }
import ./ssa { Block, entry }

pub type Nesting {
  pub readonly dominance: Dominance,
  // By block. An unreachable block's means nothing. The other lists go by position.
  positions: List<Size>,
  // The header of the innermost loop around a block, apart from its own, or else the entry.
  parents: List<Size>,
  // The loop whose header is at position p has the positions p..ends[p].
  ends: List<Size>,
  // An ancestor, chosen so that a search passes any number of them in logarithmic time.
  skips: List<Size>,
  spine: Spine,
}

// The other blocks that `home` dominates, and that come before the position `end`.
pub data Stretch { home: Block, end: Size }

// Takes the predecessors of each block. Nothing may jump to the entry.
pub fn Nesting.of(predecessors: [List<Block>], dominance: Dominance) -> Nesting {
  proved require dominance.fits(predecessors)
  claim identical(result.dominance, dominance) and result.fits(predecessors)

  flow = flow_graph(predecessors)

  // allow(slow-guard): The list that it checks has one item.
  blocks = flow.postorder([entry.index]).reversed()
  (positions, parents) = proposed_order(flow, blocks)
  (ends, skips) = (subtree_ends(parents), skips_for(parents))
  spine = Spine.of(forward_jumps(flow, blocks, positions))
  nesting = Nesting { dominance, positions, parents, ends, skips, spine }
  for index, sources in predecessors {
    if not nesting.confirm(Block { index: u32(index) }, sources) {
      panic("the blocks are out of order")
    }
  }

  proof order_suffices(nesting, predecessors)
  nesting
}

pub fn Nesting.position(self, block: Block) -> Size { @positions[block.index] }

// The lowest position that a run can get back to from `block`, while it stays after `home`. That's
// the header of the outermost loop that has `block` and not `home`, or else the block's own.
pub fn Nesting.floor(self, block: Block, home: Block) -> Size {
  limit = @position(home)
  var at = @position(block)
  while @parents[at] > limit {
    at = if @skips[at] > limit { @skips[at] } else { @parents[at] }
  }

  at
}

// If this is true, one or more jumps lead from `source` to `target`, and none of the blocks on the
// way is `home`. It takes no search, so it misses some such paths.
pub fn Nesting.plainly_leads(self, source: Block, target: Block, home: Block) -> Bool {
  if @position(source) <= @position(home) { return false }

  header = @floor(source, home)
  is_in_loop = source != target and header <= @position(target) < @ends[header]
  is_in_loop or @spine.links(header, @position(target))
}

pub fn Nesting.covers(self, stretch: Stretch, block: Block) -> Bool {
  claim result == @is_in(stretch, block.index)

  block != stretch.home
    and @position(block) < stretch.end
    and @dominance.is_reachable(block)
    and @dominance.dominates(stretch.home, block)
}

// Whether a stretch ends at a floor for its home, so that the only way into it is through that
// home.
pub fn Nesting.is_closed(self, stretch: Stretch) -> Bool {
  claim result == @cuts_no_loop(stretch)

  stretch.end >= @parents.size or @parents[stretch.end] <= @position(stretch.home)
}

// One jump to a block has to come from before it, and none from beyond its own loop.
fn Nesting.confirm(self, target: Block, sources: [Block]) -> Bool {
  claim if result { @is_in_order(target.index, sources) }

  if not @dominance.is_reachable(target) { return true }

  position = @position(target)
  end = @ends[position]
  var has_way_in = target == entry
  for source in sources {
    if not @dominance.is_reachable(source) { continue }
    if @position(source) >= end { return false }
    if @position(source) < position { has_way_in = true }
  }

  has_way_in
}

// Takes the blocks in reverse postorder. Returns each block's position, and each position's parent.
fn proposed_order(flow: Graph, blocks: [u32]) -> (List<Size>, List<Size>) {
  (headers, sizes) = find_loops(flow, blocks)
  var positions = List<Size>.filled(flow.node_count, 0), parents = List<Size>.filled(blocks.size, 0)

  // Each block takes room for its own loop, from what's left of the loop around it.
  var next_free = List<Size>.filled(blocks.size, 0)
  for rank, header in headers {
    position = next_free[header]
    next_free[header] += sizes[rank]
    next_free[rank] = position + 1
    positions[blocks[rank]] = position
    parents[position] = positions[blocks[header]]
  }

  (positions, parents)
}

// Takes the blocks in reverse postorder, and names each by its rank there. A block's loop has the
// later blocks that lead back to it without passing an earlier one, so irreducible loops count too.
// Returns the header of the loop around each block, and the number of blocks in its own.
fn find_loops(flow: Graph, blocks: [u32]) -> (List<Size>, List<Size>) {
  var ranks = List<Size>.filled(flow.node_count, 0)
  for rank, block in blocks { ranks[block] = rank }

  var headers = List<Size>.filled(blocks.size, 0), sizes = List<Size>.filled(blocks.size, 1)

  // A loop that's been found is treated as its header, which is its lowest rank and so its root.
  var loops = UnionFind.new(), sources = List.filled(blocks.size, List<u32>())
  for rank, block in reverse blocks {
    for target in flow.successors(block) { sources[loops.find(ranks[target])].push(u32(rank)) }

    while sources[rank].pop() is some(source) {
      inner = loops.find(source)
      if not loops.union(rank, inner) { continue }

      headers[inner] = rank
      sizes[rank] += sizes[inner]
      further = replace(edit sources[inner], [])
      sources[rank].append(further)
    }
  }

  (headers, sizes)
}

// Its nodes are the positions of these blocks.
fn forward_jumps(flow: Graph, blocks: [u32], positions: [Size]) -> Graph {
  var in_order = copy blocks
  for block in blocks { in_order[positions[block]] = block }
  Graph.of(in_order, (edit edges, source) => {
    for target in flow.successors(source) {
      if positions[target] > positions[source] { edges.add(positions[target]) }
    }
  })
}

// See Myers, "An Applicative Random-Access Stack".
fn skips_for(parents: [Size]) -> List<Size> {
  var skips: List<Size> = [0], depths: List<Size> = [0]
  for parent in parents[1..] {
    (near, far) = (skips[parent], skips[skips[parent]])
    is_even = depths[parent] - depths[near] == depths[near] - depths[far]
    skips.push(if is_even { far } else { parent })
    depths.push(depths[parent] + 1)
  }

  skips
}

pub spec fn Nesting.place(self, block: Int) -> Int { @positions.get(block) else 0 }

pub spec fn Nesting.is_in(self, stretch: Stretch, block: Int) -> Bool {
  block != stretch.home.index
    and @dominance.encloses(stretch.home.index, block)
    and @place(block) < stretch.end
}

pub spec fn Nesting.cuts_no_loop(self, stretch: Stretch) -> Bool {
  if @parents.get(stretch.end) is some(header) { header <= @place(stretch.home.index) }
}

pub spec fn Nesting.fits(self, predecessors: [List<Block>]) -> Bool {
  every target, sources in predecessors {
    every source in sources {
      if @dominance.has_position(source.index) { @allows_jump(source.index, target) }
    }
  }
}

// A jump to a closed stretch comes from inside it, or from its home, which is before its end.
pub spec fn Nesting.allows_jump(self, source: Int, target: Int) -> Bool {
  every stretch: Stretch {
    if @cuts_no_loop(stretch) and @is_in(stretch, target) {
      @place(source) < stretch.end and (source == stretch.home.index or @is_in(stretch, source))
    }
  }
}

spec fn Nesting.is_in_order(self, target: Int, sources: [Block]) -> Bool {
  if @dominance.has_position(target) {
    @place(target) < @ends.size
      and (target == 0 or any source in sources { @is_way_in(source, target) })
      and every source in sources {
        if @dominance.has_position(source.index) { @place(source.index) < @ends[@place(target)] }
      }
  }
}

spec fn Nesting.is_way_in(self, source: Block, target: Int) -> Bool {
  @dominance.has_position(source.index) and @place(source.index) < @place(target)
}

proof fn dominator_is_first(nesting: Nesting, predecessors: [List<Block>], home: Int, block: Int) {
  require nesting.dominance.fits(predecessors), nesting.dominance.encloses(home, block)
  require every target, sources in predecessors { nesting.is_in_order(target, sources) }
  decreases nesting.place(block)
  claim home == block or nesting.place(home) < nesting.place(block)

  if home != block
      and predecessors[block].first_where(it => nesting.is_way_in(it, block)) is some(source) {
    dominator_is_first(nesting, predecessors, home, source.index)
  }
}

proof fn order_suffices(nesting: Nesting, predecessors: [List<Block>]) {
  require nesting.dominance.fits(predecessors)
  require every target, sources in predecessors { nesting.is_in_order(target, sources) }
  require every root, end in nesting.ends { is_subtree(nesting.parents, nesting.ends, root, end) }
  claim nesting.fits(predecessors)

  prove every home: Int {
    every block: Int {
      if home != block and nesting.dominance.encloses(home, block) {
        nesting.place(home) < nesting.place(block)
      }
    }
  } by {
    dominator_is_first(nesting, predecessors, home, block)
  }
}
