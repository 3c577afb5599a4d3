// Decides which definition each read stands for, and which merges are needed, once every block has
// been sealed. It makes the graph of how values flow, and stand_ins.stet has the rule.

import graph { Graph }
import ./dominance { Dominance }
import ./lookup { Lookup, MergeId, Source }
import ./ssa { Block, Value }
import ./stand_ins { stand_ins }

// Where the builder handed out a value, and what the lookup found if it's a read's.
pub data Origin { block: Block, source: Source? = none }

// A merge that's needed. In the entry block it's a variable's initial value, and has no inputs.
pub data Survivor { value: Value, block: Block, variable: Size, inputs: Map<Block, Value> }

pub data Resolution {
  // The definition for each value that the builder handed out, or none if it can't be reached.
  definitions: List<Value?>,
  // Their values are numbered after the builder's.
  survivors: List<Survivor>,
}

// The nodes are the builder's values, then `merges`, and then the root.
type Nodes {
  first_merge: Size,
  // The reachable merges that haven't been removed. They're sorted by block and then by their
  // variables' ranks, so that the result doesn't depend on when the blocks were sealed.
  merges: List<MergeId>,
  // The node that stands for each merge, whether or not it has been removed.
  by_merge: SideTable<MergeId, u32?>,
}

// No reachable block may use a value from a block that doesn't dominate it.
pub fn resolve(edit lookup: Lookup, origins: [Origin], dominance: Dominance) -> Resolution {
  nodes = Nodes.number(edit lookup, origins.size, dominance)
  chosen = stand_ins(nodes.flow(lookup, origins, dominance))

  // The builder's values keep their numbers, and the merges that are needed take the next ones.
  var definitions = List<Value?>.filled(nodes.root(), none), needed = List<Size>()
  for node, stand_in in chosen {
    if stand_in != u32(node) { continue }
    is_merge = node >= nodes.first_merge
    index = if is_merge { nodes.first_merge + needed.size } else { node }
    definitions[node] = Value { index: u32(index) }
    if is_merge { needed.push(node) }
  }

  for node, stand_in in chosen {
    if stand_in is some(top) { definitions[node] = definitions[top] }
  }

  survivors = needed.map(node => nodes.survivor(node, lookup, dominance, definitions))
  definitions.truncate(origins.size)
  Resolution { definitions, survivors }
}

fn Nodes.number(edit lookup: Lookup, first_merge: Size, dominance: Dominance) -> Nodes {
  var merges = List<MergeId>()
  for id: MergeId, merge in lookup.merges {
    if merge.replacement is none and dominance.is_reachable(merge.block) { merges.push(id) }
  }

  ranks = variable_ranks(lookup, dominance)
  merges.sort_by(id => (lookup.merges[id].block.index, ranks[lookup.merges[id].variable]))

  var by_merge = SideTable<MergeId, u32?>.filled(lookup.merges, none)
  for rank, id in merges { by_merge[id] = u32(first_merge + rank) }
  for index in 0..lookup.merges.size {
    by_merge[MergeId(index)] = match lookup.follow(:merge(MergeId(index))) {
      :written(value) => value.index
      :merge(kept) => by_merge[kept]
    }
  }

  Nodes { first_merge, merges, by_merge }
}

// Ranks the variables by their first read or write that can run. Their own numbers won't do, since
// dead code takes those too, and the order of merges decides which of them get to share slots.
fn variable_ranks(lookup: Lookup, dominance: Dominance) -> List<Size> {
  var ranks = List<Size>.filled(lookup.variable_count(), lookup.mentions.size)
  for at, (block, variable) in reverse lookup.mentions {
    if dominance.is_reachable(block) { ranks[variable] = at }
  }

  ranks
}

fn Nodes.root(self) -> Size { @first_merge + @merges.size }

fn Nodes.node_of(self, source: Source) -> u32 {
  match source {
    :written(value) => value.index
    :merge(id) => @by_merge[id] else panic("a reachable block only uses reachable merges")
  }
}

// Unreachable blocks add no edges, so they can't keep a merge alive.
fn Nodes.flow(self, lookup: Lookup, origins: [Origin], dominance: Dominance) -> Graph {
  var inputs = Graph.new()
  for origin in origins {
    if dominance.is_reachable(origin.block) {
      inputs.add(if origin.source is some(source) { @node_of(source) } else { @root() })
    }

    inputs.end_node()
  }

  for id in @merges {
    if lookup.merges[id].inputs.is_empty() { inputs.add(@root()) }
    @each_input(id, lookup, dominance, (_, input) => inputs.add(input))
    inputs.end_node()
  }

  inputs.end_node()
  inputs.reversed()
}

// Calls `visit` with each reachable predecessor of a merge's block, and the node that it passes in.
fn Nodes.each_input(
  self,
  id: MergeId,
  lookup: Lookup,
  dominance: Dominance,
  visit: fn(Block, u32),
) {
  merge = lookup.merges[id]
  for at, source in lookup.predecessors[merge.block.index] {
    if dominance.is_reachable(source) { visit(source, @node_of(merge.inputs[at])) }
  }
}

fn Nodes.survivor(
  self,
  node: Size,
  lookup: Lookup,
  dominance: Dominance,
  definitions: [Value?],
) -> Survivor {
  id = @merges[node - @first_merge]
  var inputs = Map<Block, Value>()
  @each_input(id, lookup, dominance, (source, input) => {
    inputs[source] = definition_of(definitions, input)
  })

  merge = lookup.merges[id]
  Survivor {
    value: definition_of(definitions, node),
    block: merge.block,
    variable: merge.variable,
    inputs,
  }
}

pub fn definition_of(definitions: [Value?], index: Size) -> Value {
  definitions[index] else panic("a reachable block only uses reachable values")
}
