// Checks that a plan leaves each operand in its slot, a block and a jump at a time. It trusts
// nothing that the plan says, so the way to share slots and order copies can change without
// touching a proof.

part of ssa

// A bug in this package. No function should cause one.
type PlanFlaw = not_in_its_slot(Value) | overwritten(Slot) | wrong_stretch(Value)

// Which value some of the slots are known to hold.
type Holdings = Map<Slot, Value>

fn AnnotatedPlan.audit<V: Owned, I: Instruction>(self, function: Function<V, I>, tables: Tables)
    fails PlanFlaw {
  proved require function.has_tables(tables) and @has_nesting_for(tables)
  claim if succeeds { @is_sound(function, tables.scopes.dominance) }

  for owner in @owners {
    @check_owner<V, I>(proof_only(function), owner, tables.scopes)
  }

  for index in 0..function.blocks.size {
    source = Block { index: u32(index) }
    if tables.scopes.dominance.is_reachable(source) { @check_block(function, source) }
  }
}

fn AnnotatedPlan.check_block<V: Owned, I: Instruction>(
  self,
  function: Function<V, I>,
  source: Block,
) fails PlanFlaw {
  proved require source.index < function.blocks.size
  proved require every target in function.blocks[source.index].successors {
    @nesting.allows_jump(source.index, target.index)
  }

  claim if succeeds { @is_sound_block(function, source) }
  claim if succeeds and source == entry { @parts_initial_values(function.initial_values) }

  block = function.blocks[source.index]
  var held = @held_at_start(function, source)
  @check_statements(function, source, edit held)
  for target in Set.of(block.successors) { @check_jump(function, source, target, held) }
}

fn AnnotatedPlan.check_owner<V: Owned, I: Instruction>(
  self,
  function: ProofOnly<Function<V, I>>,
  owner: Owner,
  scopes: Scopes,
) fails PlanFlaw {
  proved require function.blocks.size > 0 and function.has_definitions(scopes.definitions)
  claim if succeeds { @is_sound_owner(function, owner) }

  home = Point.defining(owner.value, scopes.definitions).block
  if home != owner.stretch.home or not @nesting.is_closed(owner.stretch) {
    fail :wrong_stretch(owner.value)
  }
}

// What the jumps to a block are checked to bring it, or for the entry, the initial values.
fn AnnotatedPlan.held_at_start<V: Owned, I: Instruction>(
  self,
  function: Function<V, I>,
  here: Block,
) -> Holdings fails PlanFlaw {
  proved require here.index < function.blocks.size
  claim if succeeds { @is_true_of(result, function, here, 0) }
  claim if succeeds and here == entry { @parts_initial_values(function.initial_values) }

  if here == entry { return @held_initially(function.initial_values) }

  var held = Holdings()
  for value in @carried[here.index] { held[@plan.slots[value]] = value }
  for merge in function.blocks[here.index].merges {
    if @plan.slots.get(merge.value) is some(slot) { held[slot] = merge.value }
  }

  held
}

fn AnnotatedPlan.held_initially<V: Owned>(self, initial_values: [InitialValue<V>]) -> Holdings
    fails PlanFlaw {
  claim if succeeds { @parts_initial_values(initial_values) }
  claim if succeeds {
    every _, value in result {
      any initial in initial_values { initial.value == value }
    }
  }

  var held = Holdings()
  for done, initial in initial_values {
    invariant @parts_initial_values(initial_values[..done]) and every at in 0..done {
      @plan.slots.get(initial_values[at].value) is some(taken) and held.has(taken)
    }

    slot = @plan.slots[initial.value]
    if held.has(slot) { fail :overwritten(slot) }
    @define(initial.value, entry, edit held)
  }

  held
}

fn AnnotatedPlan.check_statements<V: Owned, I: Instruction>(
  self,
  function: Function<V, I>,
  here: Block,
  edit held: Holdings,
) fails PlanFlaw {
  proved require here.index < function.blocks.size and @is_true_of(held, function, here, 0)
  claim if succeeds {
    @has_operands(function, here)
      and @respects_owners(function, here)
      and @is_true_of(held, function, here, function.blocks[here.index].statements.size)
  }

  for done, statement in function.blocks[here.index].statements {
    invariant @is_true_of(held, function, here, done)

    for operand in statement.instruction.operands() {
      if not @is_held(operand, here, held) { fail :not_in_its_slot(operand) }
    }

    @define(statement.value, here, edit held)
  }
}

fn AnnotatedPlan.define(self, value: Value, here: Block, edit held: Holdings) fails PlanFlaw {
  slot = @plan.slots[value]
  if @owners.get(slot.index) is some(owner)
      and owner.value != value
      and @nesting.position(here) < owner.stretch.end {
    fail :overwritten(slot)
  }

  held[slot] = value
}

fn AnnotatedPlan.is_held(self, value: Value, here: Block, held: Holdings) -> Bool {
  claim result == @takes_as_held(value, here, held)

  @plan.slots.get(value) is some(slot)
    and (held.get(slot) == value or @owner_in(slot, here) == value)
}

fn AnnotatedPlan.owner_in(self, slot: Slot, here: Block) -> Value? {
  claim result == @owner_at(slot, here)

  owner = try @owners.get(slot.index)
  if @nesting.covers(owner.stretch, here) { owner.value } else { none }
}

fn AnnotatedPlan.check_jump<V: Owned, I: Instruction>(
  self,
  function: Function<V, I>,
  source: Block,
  target: Block,
  held: Holdings,
) fails PlanFlaw {
  proved require source.index < function.blocks.size
  proved require @nesting.allows_jump(source.index, target.index)
  proved require @is_true_of(held, function, source, function.blocks[source.index].statements.size)
  claim if succeeds { @is_sound_jump(function, source, target) }

  origins = @origins(@plan.copies_on(source, target), target)
  for value in @carried[target.index] {
    @check_arrives(value, @plan.slots[value], origins, source, held)
  }

  for merge in function.blocks[target.index].merges {
    if @plan.slots.get(merge.value) is some(slot) {
      @check_arrives(merge.inputs[source], slot, origins, source, held)
    }
  }
}

// For each slot that the copies write, the slot whose old contents it ends up with.
fn AnnotatedPlan.origins(self, copies: [SlotCopy], target: Block) -> Map<Slot, Slot>
    fails PlanFlaw {
  claim if succeeds {
    every slot: Slot {
      (result.get(slot) else slot) == origin_of(copies, copies.size, slot)
        and if result.has(slot) { @owner_at(slot, target) is none }
    }
  }

  var origins = Map<Slot, Slot>()
  for done, each in copies {
    invariant every slot: Slot {
      (origins.get(slot) else slot) == origin_of(copies, done, slot)
    }

    if @owner_in(each.to, target) is not none { fail :overwritten(each.to) }
    origins[each.to] = origins.get(each.from) else each.from
  }

  origins
}

fn AnnotatedPlan.check_arrives(
  self,
  value: Value,
  slot: Slot,
  origins: Map<Slot, Slot>,
  source: Block,
  held: Holdings,
) fails PlanFlaw {
  if not @is_held(value, source, held) or @plan.slots[value] != (origins.get(slot) else slot) {
    fail :not_in_its_slot(value)
  }
}
