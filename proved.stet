// A generic function is proved for the types that the package gives it, so this file gives it some.
// It has no "pub module" line, so the package's users can't import it.

import ./ssa { Block, Builder, Built, Function, Instruction, Jump, SlotFunction, Value }

// An instruction with any operands at all, which is all that the package can see of one.
pub data AnyInstruction { arguments: List<Value> }

pub AnyInstruction is Instruction {
  fn operands(self) -> List<Value> { @arguments }

  fn rewrite_operands(edit self, replacement: pure fn(Value) -> Value) {
    for edit argument in @arguments { argument = replacement(argument) }
  }
}

pub fn verify(function: Function<Int, AnyInstruction>) {
  claim if succeeds { function.is_valid() }

  function.verify()
}

// A value that's taken from a verified function is neither defined nor used in it.
pub fn verify_and_take_value(edit function: Function<Int, AnyInstruction>) -> Value {
  claim if succeeds {
    not function.has_definition_of(result) and not function.has_use_of(result)
  }

  function.verify()
  function.new_value()
}

pub fn convert(take function: Function<Int, AnyInstruction>) -> SlotFunction<Int, AnyInstruction> {
  claim if succeeds { (old function).is_valid() }

  function.into_slots()
}

pub fn drop_jumps(edit function: Function<Int, AnyInstruction>, jumps: [Jump]) {
  claim if succeeds { function.is_valid() } else { identical(function, old function) }

  function.drop_jumps(jumps)
}

pub type Call =
  | add_block
  | jump(Block, Block)
  | seal(Block)
  | append(Block, AnyInstruction)
  | write(Block, Int, Value)
  | read(Block, Int)

// However a function is described, it's valid if it's finished.
pub fn build(calls: [Call]) -> Built<Int, AnyInstruction> {
  claim if succeeds { result.function.is_valid() }

  var builder = Builder<Int, AnyInstruction>.new()
  for call in calls {
    match call {
      :add_block => _ = builder.add_block()
      :jump(source, target) => builder.jump(source, target)
      :seal(block) => builder.seal(block)
      :append(block, instruction) => _ = builder.append(block, instruction)
      :write(block, variable, value) => builder.write(block, variable, value)
      :read(block, variable) => _ = builder.read(block, variable)
    }
  }

  builder.finish()
}
