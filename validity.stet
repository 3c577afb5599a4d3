// Says what it means for a function to be in static single assignment form. It speaks of paths, and
// not of dominator trees. The verifier's claims use these definitions, which are never compiled.

part of ssa

pub spec fn Function.is_valid(self) -> Bool {
  @has_plain_entry()
    and @defines_each_value_once()
    and @counts_its_values()
    and @uses_only_defined_values()
    and @merges_match_predecessors()
    and every path: List<Block> {
      if @is_path(path) { @has_operands_ready(path) }
    }
}

// There's an entry, with no merges, and each jump goes to some other block.
pub spec fn Function.has_plain_entry(self) -> Bool {
  @blocks.size > 0 and @blocks[0].merges.size == 0 and every block in @blocks {
    every target in block.successors { 0 < target.index < @blocks.size }
  }
}

pub spec fn Function.defines_each_value_once(self) -> Bool {
  every one: Definition {
    every other: Definition {
      if @value_at(one) is not none and @value_at(one) == @value_at(other) { one == other }
    }
  }
}

pub spec fn Function.counts_its_values(self) -> Bool {
  every definition: Definition {
    if @value_at(definition) is some(value) { value.index < @value_count }
  }
}

// This covers the blocks that can't be reached too.
pub spec fn Function.uses_only_defined_values(self) -> Bool {
  every value: Value {
    if @has_use_of(value) { @has_definition_of(value) }
  }
}

pub spec fn Function.has_definition_of(self, value: Value) -> Bool {
  any definition: Definition { @value_at(definition) == value }
}

pub spec fn Function.has_use_of(self, value: Value) -> Bool {
  any block in @blocks {
    (any statement in block.statements { statement.instruction.operands().has(value) })
      or any merge in block.merges {
        any _, input in merge.inputs { input == value }
      }
  }
}

pub spec fn Function.merges_match_predecessors(self) -> Bool {
  every target, block in @blocks {
    every merge in block.merges {
      every source: Block { merge.inputs.has(source) == @has_jump(source, target) }
    }
  }
}

// Whether a run that has come along this path has defined all that the path's last block uses,
// before it's used, along with each input that the block passes to a merge.
pub spec fn Function.has_operands_ready(self, path: [Block]) -> Bool {
  last = path.last() else return true
  if last.index >= @blocks.size { return true }

  statements = @blocks[last.index].statements
  (every done, statement in statements {
    every operand in statement.instruction.operands() { @has_defined(path, done, operand) }
  })
    and every block in @blocks {
      every merge in block.merges {
        if merge.inputs.get(last) is some(input) { @has_defined(path, statements.size, input) }
      }
    }
}

// Whether a run has defined a value, once it has come along a path and done that many statements of
// the last block.
pub spec fn Function.has_defined(self, path: [Block], done: Int, value: Value) -> Bool {
  any definition: Definition {
    @value_at(definition) == value and has_run(path, done, definition)
  }
}

pub spec fn has_run(path: [Block], done: Int, definition: Definition) -> Bool {
  match definition {
    :initial(_) => true
    :merge(home, _) => path.has(home)
    :statement(home, at) => any step, block in path {
      block == home and (step < path.size - 1 or at < done)
    }
  }
}

pub spec fn Function.is_path(self, path: [Block]) -> Bool { is_path_among(@blocks, path) }

pub spec fn is_path_among<V: Owned, I: Instruction>(
  blocks: [BasicBlock<V, I>],
  path: [Block],
) -> Bool {
  path.size > 0
    and path[0] == entry
    and every step in 1..path.size { has_jump_among(blocks, path[step - 1], path[step].index) }
}

pub spec fn Function.has_jump(self, source: Block, target: Int) -> Bool {
  has_jump_among(@blocks, source, target)
}

pub spec fn has_jump_among<V: Owned, I: Instruction>(
  blocks: [BasicBlock<V, I>],
  source: Block,
  target: Int,
) -> Bool {
  source.index < blocks.size
    and any successor in blocks[source.index].successors { successor.index == target }
}

pub spec fn Function.value_at(self, definition: Definition) -> Value? {
  match definition {
    :initial(at) => (try @initial_values.get(at)).value
    :merge(home, at) => (try (try @blocks.get(home.index)).merges.get(at)).value
    :statement(home, at) => (try (try @blocks.get(home.index)).statements.get(at)).value
  }
}

// Whether these are exactly the predecessors of each block.
pub spec fn Function.has_predecessors(self, predecessors: [List<Block>]) -> Bool {
  predecessors.size == @blocks.size and every target, sources in predecessors {
    every source: Block { sources.has(source) == @has_jump(source, target) }
  }
}

// Whether this has each of the function's definitions under its value, and nothing else.
pub spec fn Function.has_definitions(self, definitions: [Definition?]) -> Bool {
  definitions.size == @value_count
    and @lists_only_definitions(definitions)
    and every definition: Definition {
      if @value_at(definition) is some(value) { is_listed(definitions, value, definition) }
    }
}

pub spec fn Function.lists_only_definitions(self, definitions: [Definition?]) -> Bool {
  every index, listed in definitions {
    if listed is some(definition) {
      @value_at(definition) is some(value) and value.index == index
    }
  }
}

pub spec fn is_listed(definitions: [Definition?], value: Value, definition: Definition) -> Bool {
  value.index < definitions.size and definitions[value.index] == definition
}
