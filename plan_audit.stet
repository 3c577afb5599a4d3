// Checks that a plan leaves each operand in its slot, a block and a jump at a time. It trusts
// nothing that the plan says, so the way to share slots and order copies can change without
// touching a proof.

part of ssa

// A bug in this package. No function should cause one.
type PlanFlaw = not_in_its_slot(Value) | overwritten(Slot)

// Which value some of the slots are known to hold.
type Holdings = Map<Slot, Value>

fn Plan.audit<V: Owned, I: Instruction>(self, function: Function<V, I>, dominance: Dominance)
    fails PlanFlaw {
  proved require function.blocks.size > 0 and dominance.has_position(0)
  claim if succeeds { @is_sound(function, dominance) }

  for index, block in function.blocks {
    source = Block { index: u32(index) }
    if not dominance.is_reachable(source) { continue }

    var held = @held_at_start(function, source)
    @check_statements(function, source, edit held)
    for target in Set.of(block.successors) { @check_jump(function, source, target, held) }
  }
}

// What the jumps to a block are checked to bring it, or for the entry, the initial values.
fn Plan.held_at_start<V: Owned, I: Instruction>(
  self,
  function: Function<V, I>,
  here: Block,
) -> Holdings fails PlanFlaw {
  proved require here.index < function.blocks.size
  claim if succeeds { @is_true_of(result, function, here, 0) }
  claim if succeeds and here == entry { @parts_initial_values(function.initial_values) }

  if here == entry { return @held_initially(function.initial_values) }

  var held = Holdings()
  for value in @carried[here.index] { held[@slots[value]] = value }
  for merge in function.blocks[here.index].merges {
    if @slots.get(merge.value) is some(slot) { held[slot] = merge.value }
  }

  held
}

fn Plan.held_initially<V: Owned>(self, initial_values: [InitialValue<V>]) -> Holdings
    fails PlanFlaw {
  claim if succeeds { @parts_initial_values(initial_values) }
  claim if succeeds {
    every _, value in result {
      any initial in initial_values { initial.value == value }
    }
  }

  var held = Holdings()
  for done, initial in initial_values {
    invariant @parts_initial_values(initial_values[..done]) and every at in 0..done {
      @slots.get(initial_values[at].value) is some(taken) and held.has(taken)
    }

    slot = @slots[initial.value]
    if held.has(slot) { fail :overwritten(slot) }
    @define(initial.value, edit held)
  }

  held
}

fn Plan.check_statements<V: Owned, I: Instruction>(
  self,
  function: Function<V, I>,
  here: Block,
  edit held: Holdings,
) fails PlanFlaw {
  proved require here.index < function.blocks.size and @is_true_of(held, function, here, 0)
  claim if succeeds {
    @has_operands(function, here)
      and @is_true_of(held, function, here, function.blocks[here.index].statements.size)
  }

  for done, statement in function.blocks[here.index].statements {
    invariant @is_true_of(held, function, here, done)

    for operand in statement.instruction.operands() {
      if not @is_held(operand, held) { fail :not_in_its_slot(operand) }
    }

    @define(statement.value, edit held)
  }
}

fn Plan.define(self, value: Value, edit held: Holdings) fails PlanFlaw {
  slot = @slots[value]
  if @owners.get(slot) is some(owner) and owner != value { fail :overwritten(slot) }
  held[slot] = value
}

fn Plan.is_held(self, value: Value, held: Holdings) -> Bool {
  @slots.get(value) is some(slot) and (held.get(slot) == value or @owners.get(slot) == value)
}

fn Plan.check_jump<V: Owned, I: Instruction>(
  self,
  function: Function<V, I>,
  source: Block,
  target: Block,
  held: Holdings,
) fails PlanFlaw {
  proved require source.index < function.blocks.size
  proved require @is_true_of(held, function, source, function.blocks[source.index].statements.size)
  claim if succeeds { @is_sound_jump(function, source, target) }

  origins = @origins(@copies_on(source, target))
  for value in @carried[target.index] { @check_arrives(value, @slots[value], origins, held) }
  for merge in function.blocks[target.index].merges {
    if @slots.get(merge.value) is some(slot) {
      @check_arrives(merge.inputs[source], slot, origins, held)
    }
  }
}

// For each slot that the copies write, the slot whose old contents it ends up with.
fn Plan.origins(self, copies: [SlotCopy]) -> Map<Slot, Slot> fails PlanFlaw {
  claim if succeeds {
    every slot: Slot {
      (result.get(slot) else slot) == origin_of(copies, copies.size, slot)
        and not (result.has(slot) and @owners.has(slot))
    }
  }

  var origins = Map<Slot, Slot>()
  for done, each in copies {
    invariant every slot: Slot {
      (origins.get(slot) else slot) == origin_of(copies, done, slot)
    }

    if @owners.has(each.to) { fail :overwritten(each.to) }
    origins[each.to] = origins.get(each.from) else each.from
  }

  origins
}

fn Plan.check_arrives(self, value: Value, slot: Slot, origins: Map<Slot, Slot>, held: Holdings)
    fails PlanFlaw {
  if not @is_held(value, held) or @slots[value] != (origins.get(slot) else slot) {
    fail :not_in_its_slot(value)
  }
}
