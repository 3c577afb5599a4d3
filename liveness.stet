// Finds the merges that the conversion to slots has to keep.

import ./dominance { Dominance }
import ./ssa { Block, Definition, Function, Instruction, Value }

pub type Liveness {
  // Each block's predecessors, without those that can't be reached.
  pub readonly predecessors: List<List<Block>>,
  // The kept merges and their inputs.
  values: Set<Value>,
}

// Takes a valid function, and what the verifier worked out about it.
pub fn Liveness.of<V: Owned, I: Instruction>(
  function: Function<V, I>,
  predecessors: [List<Block>],
  definitions: [Definition?],
  dominance: Dominance,
) -> Liveness {
  var liveness = Liveness {
    predecessors: predecessors.map(sources => sources.filter(each => dominance.is_reachable(each))),
    values: Set(),
  }

  for index, block in function.blocks {
    if not dominance.is_reachable(Block { index: u32(index) }) { continue }
    for statement in block.statements {
      for operand in statement.instruction.operands() {
        if definitions[operand.index] is some(:merge(_, _)) { liveness.values.add(operand) }
      }
    }
  }

  var done = 0
  while done < liveness.values.size {
    if definitions[liveness.values.key_at(done).index] is some(:merge(home, at)) {
      for source in liveness.predecessors[home.index] {
        liveness.values.add(function.blocks[home.index].merges[at].inputs[source])
      }
    }

    done += 1
  }

  liveness
}

// Whether an instruction that can run uses this merge, directly or through other merges.
pub fn Liveness.is_kept(self, merge: Value) -> Bool { @values.has(merge) }
