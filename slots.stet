// A function with no merges, which works on ordinary variables.

part of ssa

// An ordinary variable. Your instructions can only hold Values, so a slot is one too: in a
// converted function, v3 means slot 3.
pub type Slot = Value

// What `Function.into_slots` returns.
pub data SlotFunction<V: Owned, I: Instruction> {
  // The slots are numbered from 0, with no gaps.
  slot_count: u32,
  // The slot of each of the original function's values that has one. A slot holds a value only
  // while an instruction needs it.
  slots: Map<Value, Slot>,
  initial_slots: List<InitialSlot<V>>,
  // The original blocks, and then the new ones, which only hold copies.
  blocks: List<SlotBlock<I>>,
}

// A slot that has to hold a variable's initial value before the entry runs.
pub data InitialSlot<V: Owned> { slot: Slot, variable: V }

// A block's steps run one at a time, and then it jumps to one of its successors, if it has any.
// Every instruction runs where it's listed, and only the transfer of control comes after the
// copies.
pub data SlotBlock<I: Instruction> { steps: List<SlotStep<I>> = [], successors: List<Block> = [] }

// An instruction's operands are slots. It reads them all, and then puts its result in the slot
// that's given here, which may be one of them.
pub type SlotStep<I: Instruction> = copy(SlotCopy) | run(Slot, I)

pub data SlotCopy { to: Slot, from: Slot }

// Returns the function as text, for people to read. Each line ends with a newline.
pub fn SlotFunction.listing<V: Owned + Shown, I: Instruction + Shown>(self) -> Text {
  var out = ""
  for initial in @initial_slots { out.add("{initial.slot} = initial {initial.variable}\n") }

  for index, block in @blocks {
    out.add("{Block { index: u32(index) }}:\n")
    for step in block.steps {
      match step {
        :copy(each) => out.add("  {each.to} = copy {each.from}\n")
        :run(slot, instruction) => out.add("  {slot} = {instruction}\n")
      }
    }

    out.add(jumps_line(block.successors))
  }

  out
}
