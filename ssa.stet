// Builds static single assignment form over your own variables and instructions.

pub module

part assembly, audit, builder, promises, reporting, tracing, validity, verifier
part annotations, conversion, conversion_promises, layout, plan_audit, planning, rewriting, slots
part dropping, dropping_audit, dropping_promises
part proofs/builder_lemmas, proofs/reporting_lemmas, proofs/tracing_lemmas, proofs/verifier_lemmas
part proofs/conversion_lemmas, proofs/dropping_lemmas

import ./block_tables { BlockMap, BlockSet }
import ./copies { in_sequence }
import ./dominance { Dominance, passes_dominators }
import ./liveness { Liveness }
import ./lookup { Lookup }
import ./nesting { Nesting, Stretch }
import ./points { Point }
import ./redundancy { needless_merges }
import ./resolution { Origin, Resolution, Survivor, definition_of, resolve }
import ./sharing { Sharing }

// Names a block of one function. Blocks are numbered from 0, in the order that they were added.
pub data Block { index: u32 }

// Names a value of one function.
pub data Value { index: u32 }

Block is Ordered

pub Block is Shown {
  fn text(self) -> Text { "b{@index}" }
}

pub Value is Shown {
  fn text(self) -> Text { "v{@index}" }
}

// Where every function starts. Nothing may jump to it.
pub const entry: Block = Block { index: 0 }

// What the package needs of your instruction type.
pub trait Instruction: Owned {
  // Lists the values that the instruction uses.
  operands(self) -> List<Value> uses nothing

  // Replaces each of those values with what `replacement` returns for it.
  rewrite_operands(edit self, replacement: pure fn(Value) -> Value) uses nothing
}

// A function in static single assignment form, with variables of type V and instructions of type I.
// It's plain data, so an optimiser can edit it.
pub data Function<V: Owned, I: Instruction> {
  // Every value's index is less than this. Some of those indexes may be unused.
  value_count: u32,
  initial_values: List<InitialValue<V>>,
  // A Block's index is its position here.
  blocks: List<BasicBlock<V, I>>,
}

// Stands for whatever a variable holds before it's first written. It's defined before the entry.
pub data InitialValue<V: Owned> { value: Value, variable: V }

// A block's merges all take their inputs at once. Then its statements run in order, and then it
// jumps to one of its successors, if it has any.
pub data BasicBlock<V: Owned, I: Instruction> {
  merges: List<Merge<V>> = [],
  statements: List<Statement<I>> = [],
  successors: List<Block> = [],
}

// A phi function. Its value is the input for the block that control came from.
pub data Merge<V: Owned> { value: Value, variable: V, inputs: Map<Block, Value> }

// An instruction, and the value that names its result.
pub data Statement<I: Instruction> { value: Value, instruction: I }

// Returns a value that nothing defines yet, for a statement or a merge that you're adding.
pub fn Function.new_value(edit self) -> Value {
  claim result.index == old @value_count and @value_count == result.index + 1
  claim identical(self, Function { ..old self, value_count: @value_count })
  claim if (old self).is_valid() { not @has_definition_of(result) and not @has_use_of(result) }

  @value_count += 1
  Value { index: @value_count - 1 }
}

// Returns the function as text, for people to read. Each line ends with a newline.
pub fn Function.listing<V: Owned + Shown, I: Instruction + Shown>(self) -> Text {
  var out = ""
  for initial in @initial_values { out.add("{initial.value} = initial {initial.variable}\n") }

  for index, block in @blocks {
    out.add("{Block { index: u32(index) }}:\n")
    for merge in block.merges {
      inputs = merge.inputs.map((source, input) => "{source}: {input}").join(", ")
      out.add("  {merge.value} = merge {merge.variable} [{inputs}]\n")
    }

    for statement in block.statements { out.add("  {statement.value} = {statement.instruction}\n") }

    out.add(jumps_line(block.successors))
  }

  out
}

fn jumps_line(successors: [Block]) -> Text {
  if successors.is_empty() { return "" }
  "  -> {successors.map(target => "{target}").join(", ")}\n"
}
