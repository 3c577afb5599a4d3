// Turns a function's merges into copies between slots.

part of ssa

// Returns a function with no merges that does the same, or fails as `verify` would.
pub fn Function.into_slots(take self) -> SlotFunction<V, I> fails Violation {
  tables = @verified_tables()
  plan = @plan(tables)
  plan.audit(self, tables.scopes.dominance) catch flaw {
    panic("the conversion made a wrong plan: {flaw}")
  }

  lay_out(self, plan, tables.scopes.dominance)
}

// Says where each value is kept, and what has to be copied.
type Plan {
  slot_count: u32 = 0,
  slots: Map<Value, Slot> = Map(),
  // By the jump's source and target. A jump that needs none is left out.
  copies: Map<(Block, Block), List<SlotCopy>> = Map(),
  // The rest is for the audit. These slots are only written by one statement or initial value, so
  // it needn't follow those through every block that they're live in.
  owners: Map<Slot, Value> = Map(),
  // For each block, the other values that have to come through its jumps in their slots.
  carried: List<List<Value>> = [],
}

fn Plan.copies_on(self, source: Block, target: Block) -> [SlotCopy] {
  if @copies.get((source, target)) is some(copies) { copies } else { [] }
}

fn Function.plan(self, tables: Tables) -> Plan {
  dominance = tables.scopes.dominance
  liveness = Liveness.of(self, tables.predecessors, tables.scopes.definitions, dominance)
  var sharing = Sharing.new(liveness)
  for index, block in @blocks {
    for merge in block.merges { sharing.add(merge, Block { index: u32(index) }, liveness) }
  }

  var plan = Plan {}
  for value in @kept_values(liveness, dominance) {
    is_merge = tables.scopes.definitions[value.index] is some(:merge(_, _))
    plan.give_slot(value, sharing.representative(value, liveness), is_merge)
  }

  plan.carried = liveness.live_on_entry(value => not plan.owners.has(plan.slots[value]))
  plan.add_copies(@blocks, liveness.predecessors)
  plan
}

// Lists the values that get slots, in the order of a listing.
fn Function.kept_values(self, liveness: Liveness, dominance: Dominance) -> List<Value> {
  var values = @initial_values.map(initial => initial.value)
  for index, block in @blocks {
    if not dominance.is_reachable(Block { index: u32(index) }) { continue }
    for merge in block.merges {
      if liveness.is_kept(merge.value) { values.push(merge.value) }
    }

    for statement in block.statements { values.push(statement.value) }
  }

  values
}

fn Plan.give_slot(edit self, value: Value, representative: Value, is_merge: Bool) {
  slot = copy @slots.get_or_insert(representative, Slot { index: @slot_count })
  @slots[value] = slot
  is_new = slot.index == @slot_count
  if is_new { @slot_count += 1 }
  if is_new and not is_merge { @owners[slot] = value } else { @owners.swap_remove(slot) }
}

// Call this once the values have their slots, since the spare slot comes after those.
fn Plan.add_copies<V: Owned, I: Instruction>(
  edit self,
  blocks: [BasicBlock<V, I>],
  predecessors: [List<Block>],
) {
  spare = Slot { index: @slot_count }
  for index, block in blocks {
    for source in predecessors[index] {
      var sources = Map<Slot, Slot>()
      for merge in block.merges {
        if @slots.get(merge.value) is some(slot) { sources[slot] = @slots[merge.inputs[source]] }
      }

      copies = in_sequence(sources, spare)
      if copies.any(each => each.to == spare) { @slot_count = spare.index + 1 }
      if not copies.is_empty() { @copies[(source, Block { index: u32(index) })] = copies }
    }
  }
}

fn lay_out<V: Owned, I: Instruction>(
  take function: Function<V, I>,
  take plan: Plan,
  dominance: Dominance,
) -> SlotFunction<V, I> {
  var initial_slots = List<InitialSlot<V>>()
  for initial in take function.initial_values {
    initial_slots.push(InitialSlot { slot: plan.slots[initial.value], variable: initial.variable })
  }

  var blocks = List.filled_by(function.blocks.size, _ => SlotBlock<I> {})
  for index, block in take function.blocks {
    source = Block { index: u32(index) }
    if not dominance.is_reachable(source) { continue }

    var steps = plan.steps_for(take block.statements), successors = take block.successors
    if successors is [target] {
      steps.append(plan.copy_steps<I>(source, target))
    } else {
      plan.divert(source, edit successors, edit blocks)
    }

    blocks[index] = SlotBlock { steps, successors }
  }

  SlotFunction { slot_count: plan.slot_count, slots: plan.slots, initial_slots, blocks }
}

fn Plan.steps_for<I: Instruction>(self, take statements: List<Statement<I>>) -> List<SlotStep<I>> {
  var steps = List<SlotStep<I>>()
  for statement in take statements {
    var instruction = take statement.instruction
    instruction.rewrite_operands(operand => @slots[operand])
    steps.push(:run(@slots[statement.value], instruction))
  }

  steps
}

fn Plan.copy_steps<I: Instruction>(self, source: Block, target: Block) -> List<SlotStep<I>> {
  @copies_on(source, target).map(each => SlotStep<I>.copy(each))
}

// Sends each jump that has copies through a new block, which its repeats share.
fn Plan.divert<I: Instruction>(
  self,
  source: Block,
  edit successors: List<Block>,
  edit blocks: List<SlotBlock<I>>,
) {
  var detours = Map<Block, Block>()
  for edit target in successors {
    if not @copies.has((source, target)) { continue }
    if not detours.has(target) {
      detours[target] = Block { index: u32(blocks.size) }
      blocks.push(SlotBlock { steps: @copy_steps<I>(source, target), successors: [target] })
    }

    target = detours[target]
  }
}
