// A generic function is proved for the types that the package gives it, so this file gives it some.
// It has no "pub module" line, so the package's users can't import it.

import ./ssa { Function, Instruction, Value }

// An instruction with any operands at all, which is all that the package can see of one.
pub data AnyInstruction { arguments: List<Value> }

pub AnyInstruction is Instruction {
  fn operands(self) -> List<Value> { @arguments }

  fn rewrite_operands(edit self, replacement: pure fn(Value) -> Value) {
    for edit argument in @arguments { argument = replacement(argument) }
  }
}

pub fn verify(function: Function<Int, AnyInstruction>) {
  claim if succeeds { function.is_valid() }

  function.verify()
}
