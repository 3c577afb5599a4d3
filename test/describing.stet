// The instruction type of the large functions, and short ways to describe one.
import ssa { Block, Builder, Instruction, Value }

pub type Op = constant | use(Value) | add(Value, Value)

pub Op is Instruction {
  fn operands(self) -> List<Value> {
    match self {
      :constant => []
      :use(value) => [value]
      :add(left, right) => [left, right]
    }
  }

  fn rewrite_operands(edit self, replacement: pure fn(Value) -> Value) {
    match self {
      :constant => {}
      :use(value) => self = :use(replacement(value))
      :add(left, right) => self = :add(replacement(left), replacement(right))
    }
  }
}

pub type Script = Builder<Int, Op>

pub fn block_after(edit script: Script, sources: [Block]) -> Block {
  block = script.add_block()
  for source in sources { script.jump(source, block) }
  block
}

pub fn set(edit script: Script, block: Block, variable: Int, op: Op = :constant) {
  script.write(block, variable, script.append(block, op))
}

pub fn use(edit script: Script, block: Block, variable: Int) {
  _ = script.append(block, :use(script.read(block, variable)))
}
