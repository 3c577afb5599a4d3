// Names the places in a function where a value is defined or used.

import ./ssa { Block, Definition, Value, entry }

// Initial values and merges are defined at step 0, and a block's statements follow from step 1.
pub data Point { block: Block, step: u32 }

// The step of a block's jumps. A merge uses its input there, and not in its own block.
pub const end_step = u32.max_value()

pub fn Point.of_statement(block: Block, at: Size) -> Point { Point { block, step: u32(at + 1) } }

pub fn Point.defining(value: Value, definitions: [Definition?]) -> Point {
  match definitions[value.index] else panic("a valid function defines what it uses") {
    :initial(_) => Point { block: entry, step: 0 }
    :merge(block, _) => Point { block, step: 0 }
    :statement(block, at) => Point.of_statement(block, at)
  }
}
