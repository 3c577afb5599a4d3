// Says what a finished function has to do with its description. The builder's claims use these
// definitions, which are never compiled.

part of ssa

// Whether the function has the described blocks, apart from some that no path comes to.
pub spec fn Built.keeps_blocks(self, described: [BasicBlock<V, I>]) -> Bool {
  @function.blocks.size == described.size
    and not @unreachable_blocks.has(entry)
    and every here: Block {
      if here.index < described.size {
        block = @function.blocks[here.index]
        if @unreachable_blocks.has(here) {
          is_blank(block)
        } else {
          is_rewritten(block, described[here.index], @definitions)
            and every target in block.successors { not @unreachable_blocks.has(target) }
        }
      }
    }
}

pub spec fn is_blank<V: Owned, I: Instruction>(block: BasicBlock<V, I>) -> Bool {
  block.merges.size == 0 and block.statements.size == 0 and block.successors.size == 0
}

// Whether a block has the described jumps and statements, in order, with each operand resolved.
pub spec fn is_rewritten<V: Owned, I: Instruction>(
  block: BasicBlock<V, I>,
  described: BasicBlock<V, I>,
  definitions: [Value?],
) -> Bool {
  block.successors == described.successors
    and block.statements.size == described.statements.size
    and every at, statement in block.statements {
      is_resolved(statement, described.statements[at], definitions)
    }
}

pub spec fn is_resolved<I: Instruction>(
  statement: Statement<I>,
  described: Statement<I>,
  definitions: [Value?],
) -> Bool {
  (before, after) = (described.instruction.operands(), statement.instruction.operands())
  statement.value == described.value
    and after.size == before.size
    and every at, operand in before { resolved(definitions, operand) == after[at] }
}

// What `Built.resolve` returns.
pub spec fn resolved(definitions: [Value?], value: Value) -> Value? {
  try definitions.get(value.index)
}

pub spec fn Built.resolves_statements_to_themselves(self) -> Bool {
  every block in @function.blocks {
    every statement in block.statements {
      resolved(@definitions, statement.value) == statement.value
    }
  }
}

pub spec fn Function.has_no_merge_of_one_value(self) -> Bool {
  every block in @blocks {
    every merge in block.merges { joins_two_values(merge) }
  }
}

// Whether a merge has two different inputs, apart from itself.
pub spec fn joins_two_values<V: Owned>(merge: Merge<V>) -> Bool {
  any one: Value {
    one != merge.value and has_input(merge, one) and any other: Value {
      other != merge.value and other != one and has_input(merge, other)
    }
  }
}

pub spec fn has_input<V: Owned>(merge: Merge<V>, value: Value) -> Bool {
  any _, input in merge.inputs { input == value }
}

spec fn accesses_of<V: Key + Owned>(variables: Map<V, Variable>, variable: V) -> [Access] {
  if variables.get(variable) is some(known) { known.accesses } else { [] }
}

// Whether one access has been added, and nothing else has happened to any variable.
spec fn adds_access<V: Key + Owned>(
  before: Map<V, Variable>,
  after: Map<V, Variable>,
  variable: V,
  access: Access,
) -> Bool {
  accesses_of(after, variable) == accesses_of(before, variable) + [access] and every other: V {
    other == variable or accesses_of(after, other) == accesses_of(before, other)
  }
}
