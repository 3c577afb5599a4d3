// Finds where a variable's value comes from while the blocks are still being described, by the
// method in Braun and others, "Simple and Efficient Construction of Static Single Assignment Form".
//
// Variables are numbers here. The paper's recursion is a loop, since a function can be any length.

import ./ssa { Block, Value }

pub type MergeId = index of Lookup.merges

// A value that the user wrote is never looked into here, even if it came from a read. The
// resolution sees through those copies.
pub type Source = written(Value) | merge(MergeId)

// What a variable holds at the start of a block. If the block has no predecessors, there are no
// inputs, and it stands for the variable's initial value.
pub data Candidate {
  block: Block,
  variable: Size,
  // One for each predecessor, in the same order. It's emptied if there's a replacement.
  inputs: List<Source> = [],
  // A trivial merge is removed by setting this. Its uses are redirected when they're next followed.
  replacement: Source? = none,
}

pub type Lookup {
  // Each block's list is sorted and rid of repeats when the block is sealed.
  pub readonly predecessors: List<List<Block>> = [],
  // The merges that are waiting for each block to be sealed, or none once it has been.
  waiting: List<List<MergeId>?> = [],
  // For each variable, what it holds at the end of a block, as far as that block has been
  // described.
  latest: List<Map<Block, Source>> = [],
  pub readonly merges: List<Candidate> = [],
  // The block and the variable of each read and write, in the order that they were made.
  pub readonly mentions: List<(Block, Size)> = [],
}

pub fn Lookup.new() -> Lookup { Lookup {} }

pub fn Lookup.add_block(edit self) -> Block {
  @predecessors.push([])
  @waiting.push(List<MergeId>())
  Block { index: u32(@waiting.size - 1) }
}

pub fn Lookup.add_variable(edit self) -> Size {
  @latest.push(Map())
  @latest.size - 1
}

pub fn Lookup.variable_count(self) -> Size { @latest.size }

pub fn Lookup.is_sealed(self, block: Block) -> Bool { @waiting[block.index] is none }

pub spec fn Lookup.has_seal(self, block: Block) -> Bool {
  block.index < @waiting.size and @waiting[block.index] is none
}

pub spec fn Lookup.has_blocks(self, count: Int) -> Bool {
  @predecessors.size == count and @waiting.size == count
}

// From now on a lookup may pass through `source`, so nothing more may be written there.
pub fn Lookup.add_jump(edit self, source: Block, target: Block) {
  require not @is_sealed(target)

  @predecessors[target.index].push(source)
}

pub fn Lookup.seal(edit self, block: Block) {
  claim every other: Block {
    @has_seal(other) == (other == block or (old self).has_seal(other))
  }

  claim @waiting.size == old @waiting.size and @predecessors.size == old @predecessors.size
  claim every target, sources in old @predecessors {
    every source in sources { @predecessors[target].has(source) }
  }

  waiting = @waiting[block.index].take() else return
  edit sources = @predecessors[block.index]
  sources.sort()
  sources.dedup()
  for merge in waiting { @complete(merge) }
}

pub fn Lookup.write(edit self, block: Block, variable: Size, value: Value) {
  @mentions.push((block, variable))
  @latest[variable][block] = :written(value)
}

pub fn Lookup.read(edit self, block: Block, variable: Size) -> Source {
  @mentions.push((block, variable))
  (source, unfilled) = @search(block, variable)
  if unfilled is some(merge) { @complete(merge) }
  source
}

// Returns what stands for a source now that trivial merges have been removed.
pub fn Lookup.follow(edit self, source: Source) -> Source {
  var end = source
  while end is :merge(id) and @merges[id].replacement is some(next) { end = next }

  // Shorten the chain, so that it isn't walked again.
  var link = source
  while link is :merge(id) and @merges[id].replacement is some(next) {
    @merges[id].replacement = end
    link = next
  }

  end
}

// Walks back until the variable is known or needs a merge, and records the answer in each block on
// the way. It also returns the merge if it's new and can be given its inputs now.
fn Lookup.search(edit self, start: Block, variable: Size) -> (Source, MergeId?) {
  var top = start
  while not @latest[variable].has(top) and @only_predecessor(top) is some(above) { top = above }

  (source, unfilled) = match @latest[variable].get(top) {
    some(known) => (known, none)
    none => @add_merge(top, variable)
  }

  var block = start
  while block != top {
    @latest[variable][block] = source
    block = @predecessors[block.index][0]
  }

  (source, unfilled)
}

// Only a predecessor with a lower number counts, so that a search can't go round an unreachable
// loop forever. A search that stops for that reason makes a merge, which turns out to be trivial.
fn Lookup.only_predecessor(self, block: Block) -> Block? {
  if not @is_sealed(block) { return none }
  [only] = @predecessors[block.index] else return none
  if only < block { only } else { none }
}

// The merge is recorded before it has inputs, so that a search that comes round a loop stops at it.
fn Lookup.add_merge(edit self, block: Block, variable: Size) -> (Source, MergeId?) {
  id = MergeId(@merges.size)
  @merges.push(Candidate { block, variable })
  @latest[variable][block] = :merge(id)

  edit waiting = @waiting[block.index] else return (:merge(id), id)
  waiting.push(id)
  (:merge(id), none)
}

// Gives a merge in a sealed block its inputs, along with each merge that those need, depth first.
fn Lookup.complete(edit self, first: MergeId) {
  claim every block: Block { @has_seal(block) == (old self).has_seal(block) }

  variable = @merges[first].variable
  var stack: List<MergeId> = [first]
  while stack.last() is some(id) {
    block = @merges[id].block
    if @predecessors[block.index].get(@merges[id].inputs.size) is some(predecessor) {
      (input, unfilled) = @search(predecessor, variable)
      @merges[id].inputs.push(input)
      if unfilled is some(merge) { stack.push(merge) }
    } else {
      @remove_if_trivial(id)
      _ = stack.pop()
    }
  }
}

// A merge is trivial if, apart from itself, it has just one input. Removing it may make its users
// trivial too. Those are left for the end, where one pass finds them all.
fn Lookup.remove_if_trivial(edit self, id: MergeId) {
  var only: Source? = none
  for at in 0..@merges[id].inputs.size {
    input = @follow(@merges[id].inputs[at])
    if input == :merge(id) { continue }
    if only is some(other) and other != input { return }
    only = input
  }

  if only is none { return }
  @merges[id].replacement = only
  @merges[id].inputs = []
}
