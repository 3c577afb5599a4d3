// Checks that a plan leaves each operand in its slot, a block and a jump at a time. It trusts
// nothing that the plan says, so the way to share slots and order copies can change without
// touching a proof.

part of ssa

// A bug in this package. No function should cause one.
type PlanFlaw = not_in_its_slot(Value) | overwritten(Slot)

// Which value some of the slots are known to hold.
type Holdings = Map<Slot, Value>

fn Plan.audit<V: Owned, I: Instruction>(self, function: Function<V, I>, dominance: Dominance)
    fails PlanFlaw {
  if @carried[entry.index].first() is some(value) { fail :not_in_its_slot(value) }

  for index, block in function.blocks {
    source = Block { index: u32(index) }
    if not dominance.is_reachable(source) { continue }

    var held = @held_at_start(function, source)
    @check_statements(block.statements, edit held)
    for target in Set.of(block.successors) {
      @check_jump(source, target, function.blocks[target.index].merges, held)
    }
  }
}

// What the jumps to a block are checked to bring it, or for the entry, the initial values.
fn Plan.held_at_start<V: Owned, I: Instruction>(
  self,
  function: Function<V, I>,
  here: Block,
) -> Holdings fails PlanFlaw {
  if here == entry { return @held_initially(function.initial_values) }

  var held = Holdings()
  for value in @carried[here.index] { held[@slots[value]] = value }
  for merge in function.blocks[here.index].merges {
    if @slots.get(merge.value) is some(slot) { held[slot] = merge.value }
  }

  held
}

fn Plan.held_initially<V: Owned>(self, initial_values: [InitialValue<V>]) -> Holdings
    fails PlanFlaw {
  var held = Holdings()
  for initial in initial_values {
    slot = @slots[initial.value]
    if held.has(slot) { fail :overwritten(slot) }
    @define(initial.value, edit held)
  }

  held
}

fn Plan.check_statements<I: Instruction>(self, statements: [Statement<I>], edit held: Holdings)
    fails PlanFlaw {
  for statement in statements {
    for operand in statement.instruction.operands() {
      if not @is_held(operand, held) { fail :not_in_its_slot(operand) }
    }

    @define(statement.value, edit held)
  }
}

fn Plan.define(self, value: Value, edit held: Holdings) fails PlanFlaw {
  slot = @slots[value]
  if @owners.get(slot) is some(owner) and owner != value { fail :overwritten(slot) }
  held[slot] = value
}

fn Plan.is_held(self, value: Value, held: Holdings) -> Bool {
  @slots.get(value) is some(slot) and (held.get(slot) == value or @owners.get(slot) == value)
}

// `held` is for the end of the source's statements.
fn Plan.check_jump<V: Owned>(self, source: Block, target: Block, merges: [Merge<V>], held: Holdings)
    fails PlanFlaw {
  origins = @origins(source, target)
  for value in @carried[target.index] { @check_arrives(value, @slots[value], origins, held) }
  for merge in merges {
    if @slots.get(merge.value) is some(slot) {
      @check_arrives(merge.inputs[source], slot, origins, held)
    }
  }
}

// For each slot that a jump's copies write, the slot whose old contents it ends up with.
fn Plan.origins(self, source: Block, target: Block) -> Map<Slot, Slot> fails PlanFlaw {
  var origins = Map<Slot, Slot>()
  for each in @copies_on(source, target) {
    if @owners.has(each.to) { fail :overwritten(each.to) }
    origins[each.to] = origins.get(each.from) else each.from
  }

  origins
}

fn Plan.check_arrives(self, value: Value, slot: Slot, origins: Map<Slot, Slot>, held: Holdings)
    fails PlanFlaw {
  if not @is_held(value, held) or @slots[value] != (origins.get(slot) else slot) {
    fail :not_in_its_slot(value)
  }
}
