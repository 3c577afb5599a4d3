// Turns a function's merges into copies between slots.

part of ssa

// Returns a function with no merges that does the same, or fails as `verify` would.
pub fn Function.into_slots(take self) -> SlotFunction<V, I> fails Violation {
  claim if succeeds { (old self).is_valid() and result.does_the_same_as(old self) }

  tables = @verified_tables()
  plan = @plan(tables)
  plan.audit(self, tables.scopes.dominance) catch flaw {
    panic("the conversion made a wrong plan: {flaw}")
  }

  spec (original, audited) = (self, plan)
  converted = lay_out(self, plan, tables.scopes.dominance)
  proof audit_suffices(converted, original, audited, tables)
  converted
}

// Says where each value is kept, and what has to be copied.
type Plan {
  slot_count: u32 = 0,
  slots: Map<Value, Slot> = Map(),
  // By the jump's source and target. A jump that needs none is left out.
  copies: Map<(Block, Block), List<SlotCopy>> = Map(),
  // The rest is for the audit. These slots are only written by one statement or initial value, so
  // it needn't follow those through every block that they're live in.
  owners: Map<Slot, Value> = Map(),
  // For each block, the other values that have to come through its jumps in their slots.
  carried: List<List<Value>> = [],
}

fn Plan.copies_on(self, source: Block, target: Block) -> [SlotCopy] {
  if @copies.get((source, target)) is some(copies) { copies } else { [] }
}

fn Function.plan(self, tables: Tables) -> Plan {
  dominance = tables.scopes.dominance
  liveness = Liveness.of(self, tables.predecessors, tables.scopes.definitions, dominance)
  var sharing = Sharing.new(liveness)
  for index, block in @blocks {
    for merge in block.merges { sharing.add(merge, Block { index: u32(index) }, liveness) }
  }

  var plan = Plan {}
  for value in @kept_values(liveness, dominance) {
    is_merge = tables.scopes.definitions[value.index] is some(:merge(_, _))
    plan.give_slot(value, sharing.representative(value, liveness), is_merge)
  }

  plan.carried = liveness.live_on_entry(value => not plan.owners.has(plan.slots[value]))
  plan.add_copies(@blocks, liveness.predecessors)
  plan
}

// Lists the values that get slots, in the order of a listing.
fn Function.kept_values(self, liveness: Liveness, dominance: Dominance) -> List<Value> {
  var values = @initial_values.map(initial => initial.value)
  for index, block in @blocks {
    if not dominance.is_reachable(Block { index: u32(index) }) { continue }
    for merge in block.merges {
      if liveness.is_kept(merge.value) { values.push(merge.value) }
    }

    for statement in block.statements { values.push(statement.value) }
  }

  values
}

fn Plan.give_slot(edit self, value: Value, representative: Value, is_merge: Bool) {
  slot = copy @slots.get_or_insert(representative, Slot { index: @slot_count })
  @slots[value] = slot
  is_new = slot.index == @slot_count
  if is_new { @slot_count += 1 }
  if is_new and not is_merge { @owners[slot] = value } else { @owners.swap_remove(slot) }
}

// Call this once the values have their slots, since the spare slot comes after those.
fn Plan.add_copies<V: Owned, I: Instruction>(
  edit self,
  blocks: [BasicBlock<V, I>],
  predecessors: [List<Block>],
) {
  spare = Slot { index: @slot_count }
  for index, block in blocks {
    for source in predecessors[index] {
      var sources = Map<Slot, Slot>()
      for merge in block.merges {
        if @slots.get(merge.value) is some(slot) { sources[slot] = @slots[merge.inputs[source]] }
      }

      copies = in_sequence(sources, spare)
      if copies.any(each => each.to == spare) { @slot_count = spare.index + 1 }
      if not copies.is_empty() { @copies[(source, Block { index: u32(index) })] = copies }
    }
  }
}

fn lay_out<V: Owned, I: Instruction>(
  take function: Function<V, I>,
  take plan: Plan,
  dominance: Dominance,
) -> SlotFunction<V, I> {
  claim result.follows(old plan, old function, dominance)

  spec original = function
  block_count = function.blocks.size
  initial_slots = plan.initial_slots(take function.initial_values)
  var blocks = List<SlotBlock<I>>(), detours = List<SlotBlock<I>>()
  for index, block in take function.blocks {
    invariant blocks.size == index and every here: Block {
      if here.index < index and dominance.has_position(here.index) {
        plan.is_layout(original.blocks[here.index], here, blocks[here.index], block_count, detours)
      }
    }

    source = Block { index: u32(index) }
    if dominance.is_reachable(source) {
      blocks.push(plan.lay_out_block(block, source, block_count, edit detours))
    } else {
      blocks.push(SlotBlock {})
    }
  }

  blocks.append(detours)
  SlotFunction { slot_count: plan.slot_count, slots: plan.slots, initial_slots, blocks }
}

fn Plan.initial_slots<V: Owned>(self, take values: List<InitialValue<V>>) -> List<InitialSlot<V>> {
  claim lists_initial_values(result, old values, @slots)

  var listed = List<InitialSlot<V>>()
  for initial in take values {
    listed.push(InitialSlot { slot: @slots[initial.value], variable: initial.variable })
  }

  listed
}

// `detours` has the new blocks, which are numbered from `block_count`.
fn Plan.lay_out_block<V: Owned, I: Instruction>(
  self,
  take block: BasicBlock<V, I>,
  source: Block,
  block_count: Size,
  edit detours: List<SlotBlock<I>>,
) -> SlotBlock<I> {
  claim @is_layout(old block, source, result, block_count, detours)
  claim keeps_detours(detours, old detours)

  var steps = @steps_for(take block.statements)
  if block.successors is [target] {
    steps.append(@copy_steps<I>(source, target))
    return SlotBlock { steps, successors: [target] }
  }

  SlotBlock { steps, successors: @divert(source, block.successors, block_count, edit detours) }
}

fn Plan.steps_for<I: Instruction>(self, take statements: List<Statement<I>>) -> List<SlotStep<I>> {
  claim result.size == old statements.size
  claim starts_with_statements(result, old statements, @slots)

  var steps = List<SlotStep<I>>()
  for statement in take statements { steps.push(@step_for(statement)) }
  steps
}

fn Plan.step_for<I: Instruction>(self, take statement: Statement<I>) -> SlotStep<I> {
  claim is_step_for(result, old statement, @slots)

  statement.instruction.rewrite_operands(operand => @slot_of(operand))
  :run(@slot_of(statement.value), statement.instruction)
}

fn Plan.slot_of(self, value: Value) -> Slot {
  claim @slots.get(value) == result

  @slots.get(value) else panic("`rewrite_operands` gave a value that `operands` leaves out")
}

fn Plan.copy_steps<I: Instruction>(self, source: Block, target: Block) -> List<SlotStep<I>> {
  claim ends_with_copies(result, 0, @copies_on(source, target))

  @copies_on(source, target).map(each => SlotStep<I>.copy(each))
}

// Sends each jump that has copies through a new block, which its repeats share.
fn Plan.divert<I: Instruction>(
  self,
  source: Block,
  targets: [Block],
  block_count: Size,
  edit detours: List<SlotBlock<I>>,
) -> List<Block> {
  claim keeps_detours(detours, old detours)
  claim result.size == targets.size
    and every at, target in targets { @leads_to(source, result[at], target, block_count, detours) }

  var successors = List<Block>(), added = Map<Block, Block>()
  for done, target in targets {
    invariant successors.size == done and every at in 0..done {
      @leads_to(source, successors[at], targets[at], block_count, detours)
    }

    invariant every to, next in added { @leads_to(source, next, to, block_count, detours) }

    if @copies.has((source, target)) and not added.has(target) {
      added[target] = Block { index: u32(block_count + detours.size) }
      detours.push(SlotBlock { steps: @copy_steps<I>(source, target), successors: [target] })
    }

    successors.push(added.get(target) else target)
  }

  successors
}
