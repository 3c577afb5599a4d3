// Rewrites an instruction's operands to their slots, and checks that your `rewrite_operands` did
// so.

part of ssa

// After `rewrite_operands`, an instruction didn't list just the slots of the operands that it
// listed before. `value` is the instruction's own, in the original function.
pub data WrongOperands { value: Value }

pub WrongOperands is Shown {
  fn text(self) -> Text {
    "the operands of {@value} weren't rewritten to just their slots"
  }
}

fn Plan.step_for<I: Instruction>(self, take statement: Statement<I>) -> SlotStep<I>
    fails WrongOperands {
  claim if succeeds { is_step_for(result, old statement, @slots) }

  var expected = List<Slot>()
  for operand in statement.instruction.operands() { expected.push(@slots[operand]) }
  statement.instruction.rewrite_operands(operand => @slot_of(operand, expected))

  actual = statement.instruction.operands()
  if actual != expected and Set.of(actual) != Set.of(expected) {
    fail WrongOperands { value: statement.value }
  }

  :run(@slots[statement.value], statement.instruction)
}

// An instruction that rewrites an operand twice asks about one of its own slots. That's left for
// the check of its operands to judge.
fn Plan.slot_of(self, value: Value, own_slots: [Slot]) -> Slot {
  claim if @slots.has(value) { @slots.get(value) == result }

  if @slots.get(value) is some(slot) { return slot }
  if own_slots.has(value) { return value }
  panic("`rewrite_operands` gave a value that `operands` leaves out")
}
