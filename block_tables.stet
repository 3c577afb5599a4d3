// A set and a map of one function's blocks, which need no hashing and are cleared in constant time.
// The audit clears them for each variable. See Briggs and Torczon, "An Efficient Representation for
// Sparse Sets".

import ./ssa { Block, Value }

pub type BlockSet {
  // In the order that they were added, so this can serve as a queue.
  pub readonly members: List<Block>,
  // Each member's position, by its index. The other blocks' entries mean nothing.
  positions: List<u32>,
}
  claim every at, member in @members {
    member.index < @positions.size and @positions[member.index] == at
  }

pub fn BlockSet.new(block_count: Size) -> BlockSet {
  BlockSet { members: [], positions: List.filled(block_count, u32(0)) }
}

pub fn BlockSet.has(self, block: Block) -> Bool {
  claim result == @members.has(block)

  @members.get(@positions[block.index]) == block
}

pub fn BlockSet.add(edit self, block: Block) {
  claim @members == if (old @members).has(block) { old @members } else { old @members + [block] }

  if @has(block) { return }
  @positions[block.index] = u32(@members.size)
  @members.push(block)
}

pub fn BlockSet.clear(edit self) {
  claim @members.is_empty()

  @members.clear()
}

// Gives some of the blocks a value each.
pub type BlockMap { pub readonly keys: BlockSet, values: List<Value> }
  claim every block in @keys.members { block.index < @values.size }

pub fn BlockMap.new(block_count: Size) -> BlockMap {
  BlockMap { keys: BlockSet.new(block_count), values: List.filled(block_count, Value { index: 0 }) }
}

pub spec fn BlockMap.entry_for(self, block: Block) -> Value? {
  if @keys.members.has(block) { try @values.get(block.index) } else { none }
}

pub fn BlockMap.get(self, block: Block) -> Value? {
  claim result == @entry_for(block)

  if @keys.has(block) { @values[block.index] } else { none }
}

pub fn BlockMap.put(edit self, block: Block, value: Value) {
  claim every other: Block {
    @entry_for(other) == if other == block { value } else { (old self).entry_for(other) }
  }

  claim (old @keys.members).is_prefix_of(@keys.members)

  @values[block.index] = value
  @keys.add(block)
}

pub fn BlockMap.clear(edit self) {
  claim @keys.members.is_empty()

  @keys.clear()
}
