// Takes a description of blocks, jumps, writes and reads, and turns it into a Function.

part of ssa

// Builds one function, with variables of type V and instructions of type I. Blocks can be described
// in any order, and you can go back and forth among them. Use only the Blocks and Values that this
// builder gave you, and `entry`.
pub type Builder<V: Key + Copy + Owned, I: Instruction> {
  blocks: List<BasicBlock<V, I>>,
  // Indexed by value.
  origins: List<Origin>,
  variables: Map<V, Variable>,
  lookup: Lookup,
  // The uses of values from other blocks. They can't be judged until all the jumps are known.
  distant_uses: List<(Value, Block)>,
}
  // The lookup knows of every block and every jump.
  claim @lookup.has_blocks(@blocks.size) and knows_jumps(@lookup.predecessors, @blocks)
  // No use of a value escapes the check of its scope.
  claim every value: Value {
    every block: Block {
      if @has_use(value, block) { @has_noted(value, block) }
    }
  }
  // A value never moves to another block.
  claim every pub method { (old self).origins.is_prefix_of(@origins) }
  // No call undoes a seal or a jump, so what's refused once is refused from then on.
  claim every pub method {
    every block: Block {
      (if (old self).has_seal(block) { @has_seal(block) })
        and (if (old self).has_jump_from(block) { @has_jump_from(block) })
    }
  }
  // No block is sealed behind the user's back, which would have a good jump refused.
  claim every pub method except [seal] {
    every block: Block { @has_seal(block) == (old self).has_seal(block) }
  }

type Variable {
  // Its name in the lookup, which is also its position among the builder's variables.
  number: Size,
  // All its reads and writes, in the order that they were made. The audit goes by these.
  accesses: List<Access> = [],
}

// A read and the value that it returned, or a write and the value that it was given.
type Access = read(Block, Value) | write(Block, Value)

// A call that was refused, since it could make the answer to an earlier read wrong.
pub type TooLate = jump_to_sealed(Block) | write_after_jump(Block)

pub TooLate is Shown {
  fn text(self) -> Text {
    match self {
      :jump_to_sealed(block) => "{block} is sealed, so nothing more can jump to it"
      :write_after_jump(block) => "{block} already has a jump, so nothing more can be written in it"
    }
  }
}

// A value was an operand, or was written to a variable, in a block that can be reached without
// passing the block that the value came from. Pass it through a variable instead.
pub data OutOfScope { value: Value, block: Block }

pub OutOfScope is Shown {
  fn text(self) -> Text {
    "{@value} is used in {@block}, but not every path there makes it"
  }
}

// A call of `read`, and the value that it returned.
pub data Read<V: Owned> { value: Value, block: Block, variable: V }

// The reads that some path reaches without writing their variable, in the order that they were
// made.
pub data Uninitialised<V: Owned> { reads: List<Read<V>> }

pub Uninitialised<V: Owned + Shown> is Shown {
  fn text(self) -> Text {
    @reads.map(each => "{each.variable} may be uninitialised in {each.block}").join("; ")
  }
}

// A finished function, and what became of the things that you described. Blocks and the values of
// instructions keep their numbers.
pub type Built<V: Owned, I: Instruction> {
  pub function: Function<V, I>,
  // It's empty unless you called `finish_allowing_uninitialised`.
  pub readonly uninitialised_reads: List<Read<V>>,
  // These are left empty in the function, with no jumps to or from them.
  pub readonly unreachable_blocks: List<Block>,
  // It covers the values that the builder returned. All the later ones are definitions themselves.
  definitions: List<Value?>,
}

// Returns the definition that a read stands for, and any other value of the function unchanged.
// It's none for a read or an instruction that was in an unreachable block. It answers for the
// function as it was finished, so it doesn't follow later edits or take new values from a copy.
pub fn Built.resolve(self, value: Value) -> Value? {
  // The user may have renumbered the function, and lowered its count.
  require value.index < @function.value_count or value.index < @definitions.size
  claim result == resolved(@definitions, value)

  if value.index < @definitions.size { @definitions[value.index] } else { value }
}

// Starts with just the block `entry`, which is sealed.
pub fn Builder.new() -> Builder<V, I> {
  claim result.has_seal(entry) and not result.has_jump_from(entry)
  claim result.blocks.size == 1 and is_blank(result.blocks[0]) and result.variables.is_empty()

  var builder = Builder<V, I> {
    blocks: [],
    origins: [],
    variables: Map(),
    lookup: Lookup.new(),
    distant_uses: [],
  }

  builder.seal(builder.add_block())
  builder
}

pub fn Builder.add_block(edit self) -> Block {
  claim not @has_seal(result)
  claim result.index == old @blocks.size and @blocks.size == result.index + 1
  claim identical(@blocks[..result.index], old @blocks) and is_blank(@blocks[result.index])
  claim identical(@variables, old @variables)

  @blocks.push(BasicBlock {})
  @lookup.add_block()
}

// Says that control can go from the end of `source` to `target`. A block's successors are kept in
// the order of these calls, with any repeats. Make a block's writes before its first jump.
pub fn Builder.jump(edit self, source: Block, target: Block) fails TooLate {
  claim fails == (old self).has_seal(target)
  claim if fails { identical(self, old self) } else { @has_jump_from(source) }
  claim if succeeds {
    before = (old @blocks)[source.index]
    after = BasicBlock { ..before, successors: before.successors + [target] }
    identical(@blocks, (old @blocks).with_item_at(source.index, after))
  }

  claim identical(@variables, old @variables)

  if @is_sealed(target) { fail :jump_to_sealed(target) }
  @blocks[source.index].successors.push(target)
  @lookup.add_jump(source, target)
}

// Declares that all the jumps to a block have been made. Sealing early saves some work, and doesn't
// change the result. Sealing again does nothing.
pub fn Builder.seal(edit self, block: Block) {
  claim every other: Block {
    @has_seal(other) == (other == block or (old self).has_seal(other))
  }

  claim identical(self, Builder { ..old self, lookup: @lookup })

  @lookup.seal(block)
}

pub fn Builder.is_sealed(self, block: Block) -> Bool {
  claim result == @has_seal(block)

  @lookup.is_sealed(block)
}

// Adds an instruction at the end of a block, ahead of its jumps, and returns its value.
pub fn Builder.append(edit self, block: Block, take instruction: I) -> Value {
  claim {
    before = (old @blocks)[block.index]
    added = Statement { value: result, instruction: old instruction }
    after = BasicBlock { ..before, statements: before.statements + [added] }
    identical(@blocks, (old @blocks).with_item_at(block.index, after))
  }

  claim identical(@variables, old @variables)
  claim (old self).home_of(result) is none and @home_of(result) == block

  operands = instruction.operands()
  for at, operand in operands {
    invariant every done in 0..at { @has_noted(operands[done], block) }

    @note_use(operand, block)
  }

  value = @add_value(Origin { block })
  @blocks[block.index].statements.push(Statement { value, instruction })
  value
}

// Assigns a value to a variable, at the end of a block.
pub fn Builder.write(edit self, block: Block, variable: V, value: Value) fails TooLate {
  claim fails == (old self).has_jump_from(block)
  claim if fails { identical(self, old self) }
  claim identical(@blocks, old @blocks)
  claim if succeeds {
    adds_access(old @variables, @variables, variable, :write(block, value))
  }

  if not @blocks[block.index].successors.is_empty() { fail :write_after_jump(block) }
  @note_use(value, block)
  @lookup.write(block, @note_access(variable, :write(block, value)), value)
}

// Returns a value for what a variable holds at the end of a block, as described so far. Use it as
// an operand or in a write. Each read gets its own value, which `finish` replaces by a definition.
pub fn Builder.read(edit self, block: Block, variable: V) -> Value {
  claim identical(@blocks, old @blocks)
  claim adds_access(old @variables, @variables, variable, :read(block, result))
  claim (old self).home_of(result) is none and @home_of(result) == block

  number = @note_access(variable, :read(block, @next_value()))
  source = @lookup.read(block, number)
  @add_value(Origin { block, source })
}

// Seals the blocks that aren't sealed yet, and returns the function, which has been verified. A
// Violation means that your `operands` and `rewrite_operands` disagree.
pub fn Builder.finish(take self) -> Built<V, I> fails Uninitialised<V> | OutOfScope | Violation {
  claim if succeeds {
    result.is_right_for(old self) and (old self).keeps_values_in_scope()
  }

  claim if succeeds {
    result.uninitialised_reads.is_empty() and result.function.initial_values.is_empty()
  }

  claim if fails Uninitialised(mistake) {
    not mistake.reads.is_empty() and are_exact_reports(mistake.reads, old @blocks, old @variables)
  }

  built = @finish_allowing_uninitialised()
  if not built.uninitialised_reads.is_empty() {
    fail Uninitialised { reads: built.uninitialised_reads }
  }

  built
}

// Like `finish`, for when a variable can have a value on entry, as a register does. Along a path
// that doesn't write it, a read gives the variable's InitialValue.
pub fn Builder.finish_allowing_uninitialised(take self) -> Built<V, I>
    fails OutOfScope | Violation {
  claim if succeeds {
    result.is_right_for(old self) and (old self).keeps_values_in_scope()
  }

  spec (described, variables) = (@blocks, @variables)
  for index in 0..@blocks.size { @seal(Block { index: u32(index) }) }

  dominance = Dominance.of(@lookup.predecessors)
  for (value, block) in @distant_uses {
    if not dominance.dominates(@origins[value.index].block, block) {
      fail OutOfScope { value, block }
    }
  }

  proof scope_check_suffices(self, dominance)
  prove (old self).keeps_values_in_scope()
  prove fits_blocks(dominance, described)
  var lookup = take @lookup
  resolution = resolve(edit lookup, @origins, dominance)
  var built = assemble(take @blocks, @variables.keys(), resolution, dominance)
  tables = built.function.verified_tables(dominance)
  built.uninitialised_reads = built.audit(@variables, tables) catch flaw {
    panic("the builder made a wrong function: {flaw}")
  }

  proof keeps_paths(built, described)
  proof keeps_reports(built, described, variables)
  built
}

pub spec fn Builder.has_seal(self, block: Block) -> Bool { @lookup.has_seal(block) }

pub spec fn Builder.has_jump_from(self, block: Block) -> Bool {
  block.index < @blocks.size and @blocks[block.index].successors.size > 0
}

spec fn knows_jumps<V: Owned, I: Instruction>(
  predecessors: [List<Block>],
  blocks: [BasicBlock<V, I>],
) -> Bool {
  every source: Block {
    if source.index < blocks.size {
      every target in blocks[source.index].successors {
        target.index < predecessors.size and predecessors[target.index].has(source)
      }
    }
  }
}

// Whether a use is in its value's own block, or else is kept to be judged at the end.
spec fn Builder.has_noted(self, value: Value, block: Block) -> Bool {
  @home_of(value) is some(home) and (home == block or @distant_uses.has((value, block)))
}

fn Builder.add_value(edit self, origin: Origin) -> Value {
  value = @next_value()
  @origins.push(origin)
  value
}

fn Builder.next_value(self) -> Value { Value { index: u32(@origins.size) } }

fn Builder.note_use(edit self, value: Value, block: Block) {
  require value.index < @origins.size

  if @origins[value.index].block != block { @distant_uses.push((value, block)) }
}

// Returns the variable's number.
fn Builder.note_access(edit self, variable: V, access: Access) -> Size {
  proved require if access is :write(block, value) { @has_noted(value, block) }

  edit known =
    @variables.get_or_insert_by(variable, () => Variable { number: @lookup.add_variable() })
  known.accesses.push(access)
  known.number
}
