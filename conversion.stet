// Turns a function's merges into copies between slots.

part of ssa

// After `rewrite_operands`, an instruction didn't list just the slots of the operands that it
// listed before. `value` is the instruction's own, in the original function.
pub data WrongOperands { value: Value }

pub WrongOperands is Shown {
  fn text(self) -> Text {
    "the operands of {@value} weren't rewritten to just their slots"
  }
}

// Returns a function with no merges that does the same. It fails as `verify` would, or else names
// the first instruction that can run and whose operands come out wrong, by block and then position.
pub fn Function.into_slots(take self) -> SlotFunction<V, I> fails Violation | WrongOperands {
  claim if succeeds { (old self).is_valid() and result.does_the_same_as(old self) }

  tables = @verified_tables()
  plan = @plan(tables)
  plan.audit(self, tables) catch flaw { panic("the conversion made a wrong plan: {flaw}") }

  spec (original, audited) = (self, plan)
  converted = lay_out(self, plan, tables.scopes.dominance)
  proof audit_suffices(converted, original, audited, tables)
  converted
}

// Says where each value is kept, and what has to be copied.
type Plan {
  slot_count: u32 = 0,
  slots: Map<Value, Slot> = Map(),
  // By the jump's source and target. A jump that needs none is left out.
  copies: Map<(Block, Block), List<SlotCopy>> = Map(),
  // The rest is for the audit.
  nesting: Nesting,
  owners: Map<Slot, Owner> = Map(),
  // For each block, the values that have to come through its jumps in slots that they don't own
  // there.
  carried: List<List<Value>> = [],
}

// A slot's first value, and the stretch after its definition in which nothing else writes the slot.
// The audit needn't follow the value through those blocks.
type Owner { value: Value, stretch: Stretch }

fn Plan.copies_on(self, source: Block, target: Block) -> [SlotCopy] {
  if @copies.get((source, target)) is some(copies) { copies } else { [] }
}

fn Function.plan(self, tables: Tables) -> Plan {
  proved require @has_tables(tables)
  claim result.has_nesting_for(tables)

  Scopes { definitions, dominance } = tables.scopes
  var plan = Plan { nesting: Nesting.of(tables.predecessors, dominance) }
  liveness = Liveness.of(self, tables.predecessors, definitions, plan.nesting)
  var sharing = Sharing.new(liveness)
  for block in @blocks {
    for merge in block.merges { sharing.add(merge, liveness) }
  }

  for value in @kept_values(liveness, dominance) {
    plan.give_slot(value, sharing.first_with(value, liveness), tables)
  }

  plan.carried = liveness.live_on_entry(value => {
    owner = plan.owners[plan.slots[value]]
    if owner.value == value { owner.stretch.end } else { 0 }
  })

  plan.add_copies(@blocks, liveness.predecessors)
  plan
}

// Lists the values that get slots, in the order of a listing.
fn Function.kept_values(self, liveness: Liveness, dominance: Dominance) -> List<Value> {
  var values = @initial_values.map(initial => initial.value)
  for index, block in @blocks {
    if not dominance.is_reachable(Block { index: u32(index) }) { continue }
    for merge in block.merges {
      if liveness.is_kept(merge.value) { values.push(merge.value) }
    }

    for statement in block.statements { values.push(statement.value) }
  }

  values
}

// `first` is the first of the values that share the slot.
fn Plan.give_slot(edit self, value: Value, first: Value, tables: Tables) {
  slot = copy @slots.get_or_insert(first, Slot { index: @slot_count })
  if slot.index == @slot_count {
    home = Point.defining(first, tables.scopes.definitions).block
    stretch = Stretch { home, end: tables.predecessors.size }
    @owners[slot] = Owner { value: first, stretch }
    @slot_count += 1
  }

  if value == first { return }

  @slots[value] = slot
  edit stretch = @owners[slot].stretch
  home = Point.defining(value, tables.scopes.definitions).block
  stretch.end = min(stretch.end, @nesting.floor(home, stretch.home))
}

// Call this once the values have their slots, since the spare slot comes after those.
fn Plan.add_copies<V: Owned, I: Instruction>(
  edit self,
  blocks: [BasicBlock<V, I>],
  predecessors: [List<Block>],
) {
  spare = Slot { index: @slot_count }
  for index, block in blocks {
    for source in predecessors[index] {
      var sources = Map<Slot, Slot>()
      for merge in block.merges {
        if @slots.get(merge.value) is some(slot) { sources[slot] = @slots[merge.inputs[source]] }
      }

      copies = in_sequence(sources, spare)
      if copies.any(each => each.to == spare) { @slot_count = spare.index + 1 }
      if not copies.is_empty() { @copies[(source, Block { index: u32(index) })] = copies }
    }
  }
}

fn lay_out<V: Owned, I: Instruction>(
  take function: Function<V, I>,
  take plan: Plan,
  dominance: Dominance,
) -> SlotFunction<V, I> fails WrongOperands {
  claim if succeeds { result.follows(old plan, old function, dominance) }

  spec original = function
  block_count = function.blocks.size
  initial_slots = plan.initial_slots(take function.initial_values)
  var blocks = List<SlotBlock<I>>(), detours = List<SlotBlock<I>>()
  for index, block in take function.blocks {
    invariant blocks.size == index and every here: Block {
      if here.index < index and dominance.has_position(here.index) {
        plan.is_layout(original.blocks[here.index], here, blocks[here.index], block_count, detours)
      }
    }

    source = Block { index: u32(index) }
    if dominance.is_reachable(source) {
      blocks.push(plan.lay_out_block(block, source, block_count, edit detours))
    } else {
      blocks.push(SlotBlock {})
    }
  }

  blocks.append(detours)
  SlotFunction { slot_count: plan.slot_count, slots: plan.slots, initial_slots, blocks }
}

fn Plan.initial_slots<V: Owned>(self, take values: List<InitialValue<V>>) -> List<InitialSlot<V>> {
  claim lists_initial_values(result, old values, @slots)

  var listed = List<InitialSlot<V>>()
  for initial in take values {
    listed.push(InitialSlot { slot: @slots[initial.value], variable: initial.variable })
  }

  listed
}

// `detours` has the new blocks, which are numbered from `block_count`.
fn Plan.lay_out_block<V: Owned, I: Instruction>(
  self,
  take block: BasicBlock<V, I>,
  source: Block,
  block_count: Size,
  edit detours: List<SlotBlock<I>>,
) -> SlotBlock<I> fails WrongOperands {
  claim if succeeds { @is_layout(old block, source, result, block_count, detours) }
  claim keeps_detours(detours, old detours)

  var steps = @steps_for(take block.statements)
  if block.successors is [target] {
    steps.append(@copy_steps<I>(source, target))
    return SlotBlock { steps, successors: [target] }
  }

  SlotBlock { steps, successors: @divert(source, block.successors, block_count, edit detours) }
}

fn Plan.steps_for<I: Instruction>(self, take statements: List<Statement<I>>) -> List<SlotStep<I>>
    fails WrongOperands {
  claim if succeeds { result.size == old statements.size }
  claim if succeeds { starts_with_statements(result, old statements, @slots) }

  var steps = List<SlotStep<I>>()
  for statement in take statements { steps.push(@step_for(statement)) }
  steps
}

fn Plan.step_for<I: Instruction>(self, take statement: Statement<I>) -> SlotStep<I>
    fails WrongOperands {
  claim if succeeds { is_step_for(result, old statement, @slots) }

  var expected = List<Slot>()
  for operand in statement.instruction.operands() { expected.push(@slots[operand]) }
  statement.instruction.rewrite_operands(operand => @slot_of(operand, expected))

  actual = statement.instruction.operands()
  if actual != expected and Set.of(actual) != Set.of(expected) {
    fail WrongOperands { value: statement.value }
  }

  :run(@slots[statement.value], statement.instruction)
}

// An instruction that rewrites an operand twice asks about one of its own slots. That's left for
// the check of its operands to judge.
fn Plan.slot_of(self, value: Value, own_slots: [Slot]) -> Slot {
  claim if @slots.has(value) { @slots.get(value) == result }

  if @slots.get(value) is some(slot) { return slot }
  if own_slots.has(value) { return value }
  panic("`rewrite_operands` gave a value that `operands` leaves out")
}

fn Plan.copy_steps<I: Instruction>(self, source: Block, target: Block) -> List<SlotStep<I>> {
  claim ends_with_copies(result, 0, @copies_on(source, target))

  @copies_on(source, target).map(each => SlotStep<I>.copy(each))
}

// Sends each jump that has copies through a new block, which its repeats share.
fn Plan.divert<I: Instruction>(
  self,
  source: Block,
  targets: [Block],
  block_count: Size,
  edit detours: List<SlotBlock<I>>,
) -> List<Block> {
  claim keeps_detours(detours, old detours)
  claim result.size == targets.size
    and every at, target in targets { @leads_to(source, result[at], target, block_count, detours) }

  var successors = List<Block>(), added = Map<Block, Block>()
  for done, target in targets {
    invariant successors.size == done and every at in 0..done {
      @leads_to(source, successors[at], targets[at], block_count, detours)
    }

    invariant every to, next in added { @leads_to(source, next, to, block_count, detours) }

    if @copies.has((source, target)) and not added.has(target) {
      added[target] = Block { index: u32(block_count + detours.size) }
      detours.push(SlotBlock { steps: @copy_steps<I>(source, target), successors: [target] })
    }

    successors.push(added.get(target) else target)
  }

  successors
}
