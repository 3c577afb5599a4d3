// Shows that the verifier's checks, which each look at one block, cover every path.

part of ssa

// Whether the initial values are listed, and the definitions of the first `count` blocks.
spec fn Function.lists_blocks(self, definitions: [Definition?], count: Int) -> Bool {
  every definition: Definition {
    if @value_at(definition) is some(value) and is_before_block(definition, count) {
      is_listed(definitions, value, definition)
    }
  }
}

spec fn is_before_block(definition: Definition, index: Int) -> Bool {
  match definition {
    :initial(_) => true
    :merge(home, _) | :statement(home, _) => home.index < index
  }
}

spec fn inputs_match<V: Owned>(merges: [Merge<V>], predecessors: [Block]) -> Bool {
  every merge in merges {
    every source: Block { merge.inputs.has(source) == predecessors.has(source) }
  }
}

spec fn Scopes.allows(self, operand: Value, block: Int, done: Int) -> Bool {
  operand.index < @definitions.size
    and @definitions[operand.index] is some(definition)
    and if @dominance.has_position(block) { @is_dominated(definition, block, done) }
}

spec fn Scopes.is_dominated(self, definition: Definition, block: Int, done: Int) -> Bool {
  match definition {
    :initial(_) => true
    :merge(home, _) => @dominance.encloses(home.index, block)
    :statement(home, at) => if home.index == block {
      at < done
    } else {
      @dominance.encloses(home.index, block)
    }
  }
}

spec fn Scopes.allows_merges<V: Owned>(self, merges: [Merge<V>]) -> Bool {
  every merge in merges {
    every source, input in merge.inputs { @allows(input, source.index, whole_block) }
  }
}

spec fn Scopes.allows_statements<I: Instruction>(
  self,
  block: Int,
  statements: [Statement<I>],
) -> Bool {
  every done, statement in statements {
    every operand in statement.instruction.operands() { @allows(operand, block, done) }
  }
}

// Whether the verifier allowed each use.
spec fn Function.is_within(self, scopes: Scopes) -> Bool {
  every index, block in @blocks {
    scopes.allows_merges(block.merges) and scopes.allows_statements(index, block.statements)
  }
}

spec fn is_checked<V: Owned, I: Instruction>(
  block: BasicBlock<V, I>,
  index: Int,
  predecessors: [Block],
  scopes: Scopes,
) -> Bool {
  inputs_match(block.merges, predecessors)
    and scopes.allows_merges(block.merges)
    and scopes.allows_statements(index, block.statements)
}

// Like `Dominance.fits`, but it goes by the blocks' successors.
spec fn fits_blocks<V: Owned, I: Instruction>(
  dominance: Dominance,
  blocks: [BasicBlock<V, I>],
) -> Bool {
  dominance.fits_entry(blocks.size) and every source: Block {
    if source.index < blocks.size {
      every target in blocks[source.index].successors {
        dominance.allows_jump(source.index, target.index)
      }
    }
  }
}

// Whether the verifier's tables describe this function.
spec fn Function.has_tables(self, tables: Tables) -> Bool {
  @has_plain_entry()
    and @has_predecessors(tables.predecessors)
    and @has_definitions(tables.scopes.definitions)
    and tables.scopes.dominance.fits(tables.predecessors)
}

proof fn checks_suffice<V: Owned, I: Instruction>(function: Function<V, I>, tables: Tables) {
  require function.has_tables(tables)
  require every index, block in function.blocks {
    is_checked(block, index, tables.predecessors[index], tables.scopes)
  }

  claim function.is_valid()

  prove every path: List<Block> {
    if function.is_path(path) { function.has_operands_ready(path) }
  } by {
    prove path[path.size - 1].index < function.blocks.size
    prove every operand: Value {
      every done: Int {
        if tables.scopes.allows(operand, path[path.size - 1].index, done) {
          function.has_defined(
            path,
            min(done, function.blocks[path[path.size - 1].index].statements.size),
            operand,
          )
        }
      }
    } by {
      allowed_is_defined(function, tables, path, done, operand)
    }
  }
}

proof fn allowed_is_defined<V: Owned, I: Instruction>(
  function: Function<V, I>,
  tables: Tables,
  path: [Block],
  done: Int,
  operand: Value,
) {
  require function.has_tables(tables), function.is_path(path)
  require path[path.size - 1].index < function.blocks.size
  require tables.scopes.allows(operand, path[path.size - 1].index, done)
  claim function.has_defined(
    path,
    min(done, function.blocks[path[path.size - 1].index].statements.size),
    operand,
  )

  if tables.scopes.definitions[operand.index] is some(definition) {
    match definition {
      :initial(_) => {}
      :merge(home, _) | :statement(home, _) =>
        passes_dominators(tables.scopes.dominance, tables.predecessors, path, path.size - 1, home)
    }
  }
}
