// Lays out a converted function's blocks, by a plan.

part of ssa

fn lay_out<V: Owned, I: Instruction>(
  take function: Function<V, I>,
  take plan: Plan,
  dominance: Dominance,
) -> SlotFunction<V, I> fails WrongOperands {
  claim if succeeds { result.follows(old plan, old function, dominance) }

  spec original = function
  block_count = function.blocks.size
  initial_slots = plan.initial_slots(take function.initial_values)
  var blocks = List<SlotBlock<I>>(), detours = List<SlotBlock<I>>()
  for index, block in take function.blocks {
    invariant blocks.size == index and every here: Block {
      if here.index < index and dominance.has_position(here.index) {
        plan.is_layout(original.blocks[here.index], here, blocks[here.index], block_count, detours)
      }
    }

    source = Block { index: u32(index) }
    if dominance.is_reachable(source) {
      blocks.push(plan.lay_out_block(block, source, block_count, edit detours))
    } else {
      blocks.push(SlotBlock {})
    }
  }

  blocks.append(detours)
  SlotFunction { slot_count: plan.slot_count, slots: plan.slots, initial_slots, blocks }
}

fn Plan.initial_slots<V: Owned>(self, take values: List<InitialValue<V>>) -> List<InitialSlot<V>> {
  claim lists_initial_values(result, old values, @slots)

  var listed = List<InitialSlot<V>>()
  for initial in take values {
    listed.push(InitialSlot { slot: @slots[initial.value], variable: initial.variable })
  }

  listed
}

// `detours` has the new blocks, which are numbered from `block_count`.
fn Plan.lay_out_block<V: Owned, I: Instruction>(
  self,
  take block: BasicBlock<V, I>,
  source: Block,
  block_count: Size,
  edit detours: List<SlotBlock<I>>,
) -> SlotBlock<I> fails WrongOperands {
  claim if succeeds { @is_layout(old block, source, result, block_count, detours) }
  claim keeps_detours(detours, old detours)

  var steps = @steps_for(take block.statements)
  if block.successors is [target] {
    steps.append(@copy_steps<I>(source, target))
    return SlotBlock { steps, successors: [target] }
  }

  SlotBlock { steps, successors: @divert(source, block.successors, block_count, edit detours) }
}

fn Plan.steps_for<I: Instruction>(self, take statements: List<Statement<I>>) -> List<SlotStep<I>>
    fails WrongOperands {
  claim if succeeds { result.size == old statements.size }
  claim if succeeds { starts_with_statements(result, old statements, @slots) }

  var steps = List<SlotStep<I>>()
  for statement in take statements { steps.push(@step_for(statement)) }
  steps
}

fn Plan.copy_steps<I: Instruction>(self, source: Block, target: Block) -> List<SlotStep<I>> {
  claim ends_with_copies(result, 0, @copies_on(source, target))

  @copies_on(source, target).map(each => SlotStep<I>.copy(each))
}

// Sends each jump that has copies through a new block, which its repeats share.
fn Plan.divert<I: Instruction>(
  self,
  source: Block,
  targets: [Block],
  block_count: Size,
  edit detours: List<SlotBlock<I>>,
) -> List<Block> {
  claim keeps_detours(detours, old detours)
  claim result.size == targets.size
    and every at, target in targets { @leads_to(source, result[at], target, block_count, detours) }

  var successors = List<Block>(), added = Map<Block, Block>()
  for done, target in targets {
    invariant successors.size == done and every at in 0..done {
      @leads_to(source, successors[at], targets[at], block_count, detours)
    }

    invariant every to, next in added { @leads_to(source, next, to, block_count, detours) }

    if @copies.has((source, target)) and not added.has(target) {
      added[target] = Block { index: u32(block_count + detours.size) }
      detours.push(SlotBlock { steps: @copy_steps<I>(source, target), successors: [target] })
    }

    successors.push(added.get(target) else target)
  }

  successors
}
