// Makes a Function from the described blocks, once their reads have been resolved.

part of ssa

// Empties the unreachable blocks, points operands at their definitions, and puts the merges in. The
// uninitialised reads are left for the audit to find.
fn assemble<V: Copy + Owned, I: Instruction>(
  take blocks: List<BasicBlock<V, I>>,
  variables: [V],
  take resolution: Resolution,
  dominance: Dominance,
) -> Built<V, I> {
  claim if reaches_successors(dominance, old blocks) { result.keeps_blocks(old blocks) }

  Resolution { definitions, survivors } = take resolution
  value_count = u32(definitions.size + survivors.size)
  var function = Function { value_count, initial_values: [], blocks }
  function.add_survivors(survivors, variables)
  unreachable_blocks = rewrite_blocks(edit function.blocks, definitions, dominance)
  Built { function, uninitialised_reads: [], unreachable_blocks, definitions }
}

fn Function.add_survivors<V: Copy + Owned, I: Instruction>(
  edit self,
  take survivors: List<Survivor>,
  variables: [V],
) {
  claim differ_only_in_merges(@blocks, old @blocks)

  for survivor in take survivors {
    Survivor { value, block, variable, inputs } = take survivor
    if block == entry {
      @initial_values.push(InitialValue { value, variable: variables[variable] })
    } else {
      @blocks[block.index].merges.push(Merge { value, variable: variables[variable], inputs })
    }
  }
}

spec fn differ_only_in_merges<V: Owned, I: Instruction>(
  after: [BasicBlock<V, I>],
  before: [BasicBlock<V, I>],
) -> Bool {
  after.size == before.size and every index, block in after {
    identical(block.statements, before[index].statements)
      and block.successors == before[index].successors
  }
}

// Returns the unreachable blocks.
fn rewrite_blocks<V: Owned, I: Instruction>(
  edit blocks: List<BasicBlock<V, I>>,
  definitions: [Value?],
  dominance: Dominance,
) -> List<Block> {
  claim blocks.size == old blocks.size
  claim every index, block in blocks {
    if dominance.has_position(index) {
      is_rewritten(block, (old blocks)[index], definitions)
    } else {
      is_blank(block)
    }
  }

  claim every block: Block {
    result.has(block) == (block.index < blocks.size and not dominance.has_position(block.index))
  }

  var unreachable_blocks = List<Block>()
  for index in 0..blocks.size {
    here = Block { index: u32(index) }
    if dominance.is_reachable(here) {
      rewrite(edit blocks[index], definitions)
    } else {
      unreachable_blocks.push(here)
      blocks[index] = BasicBlock {}
    }
  }

  unreachable_blocks
}

fn rewrite<V: Owned, I: Instruction>(edit block: BasicBlock<V, I>, definitions: [Value?]) {
  claim is_rewritten(block, old block, definitions)

  for edit statement in block.statements {
    statement.instruction.rewrite_operands(operand => definition_of(definitions, operand.index))
  }
}

spec fn reaches_successors<V: Owned, I: Instruction>(
  dominance: Dominance,
  blocks: [BasicBlock<V, I>],
) -> Bool {
  dominance.has_position(0) and every source: Block {
    if source.index < blocks.size and dominance.has_position(source.index) {
      every target in blocks[source.index].successors { dominance.has_position(target.index) }
    }
  }
}
