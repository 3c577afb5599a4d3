// Finds the merges that a finished function doesn't need. It makes the graph of how values flow,
// and stand_ins.stet has the rule.

import graph { Graph }
import ./ssa { BasicBlock, Instruction, Value }
import ./stand_ins { stand_ins }

// Returns the value that can stand in for each merge that isn't needed, in the order of a listing.
// The blocks have to be valid, and those that can't be reached have to be empty.
pub fn needless_merges<V: Owned, I: Instruction>(blocks: [BasicBlock<V, I>]) -> Map<Value, Value> {
  (values, flow) = flow_into_merges(blocks)
  var replacements = Map<Value, Value>()
  for node, found in stand_ins(flow) {
    stand_in = found else panic("in a valid function, every merge can be given a value")
    if stand_in != node { replacements[values.key_at(node)] = values.key_at(stand_in) }
  }

  replacements
}

// The graph has a node for each of the values, which are the merges and then their other inputs.
// One more node is the root, which leads to each of those other inputs.
fn flow_into_merges<V: Owned, I: Instruction>(blocks: [BasicBlock<V, I>]) -> (Set<Value>, Graph) {
  var values = Set<Value>(), inputs = Graph.new()
  for block in blocks {
    for merge in block.merges { values.add(merge.value) }
  }

  merge_count = values.size
  for block in blocks {
    for merge in block.merges {
      for _, input in merge.inputs {
        values.add(input)
        inputs.add(values.position(input) else panic("the input has just been added"))
      }

      inputs.end_node()
    }
  }

  for _ in merge_count..values.size {
    inputs.add(values.size)
    inputs.end_node()
  }

  inputs.end_node()
  (values, inputs.reversed())
}
