// Shows that the tracer's checks, which each look at one jump, cover every path.

part of ssa

spec fn has_last_writes(written: BlockMap, accesses: [Access]) -> Bool {
  every block: Block { written.entry_for(block) == last_write(accesses, block) }
}

spec fn extends(later: BlockMap, earlier: BlockMap) -> Bool {
  earlier.keys.members.is_prefix_of(later.keys.members) and every block: Block {
    if earlier.entry_for(block) is some(value) { later.entry_for(block) == value }
  }
}

// Whether a definition is what a block's write resolves to, or with no write, what's expected
// there.
spec fn Built.is_held(
  self,
  block: Block,
  definition: Value,
  write: Value?,
  expected: BlockMap,
) -> Bool {
  if write is some(value) {
    resolved(@definitions, value) == definition
  } else {
    expected.entry_for(block) == definition
  }
}

spec fn Built.is_accounted_for(
  self,
  scopes: Scopes,
  accesses: [Access],
  at: Int,
  expected: BlockMap,
) -> Bool {
  if 0 <= at < accesses.size
      and accesses[at] is :read(block, value)
      and scopes.dominance.has_position(block.index) {
    resolved(@definitions, value) is some(definition)
      and scopes.allows(definition, block.index, whole_block)
      and @is_held(block, definition, last_write(accesses[..at], block), expected)
  }
}

spec fn Built.is_carried_back<V: Key + Owned, I: Instruction>(
  self,
  tables: Tables,
  variable: V,
  accesses: [Access],
  expected: BlockMap,
  block: Block,
) -> Bool {
  expected.entry_for(block) is some(value)
    and value.index < tables.scopes.definitions.size
    and tables.scopes.definitions[value.index] is some(definition)
    and not (definition is :statement(home, _) and home == block)
    and (if block == entry {
      definition is :initial(at)
        and at < @function.initial_values.size
        and @function.initial_values[at].variable == variable
    })
    and block.index < tables.predecessors.size
    and every source in tables.predecessors[block.index] {
      @function.passed(source, block, definition, value) is some(input)
        and @is_held(source, input, last_write(accesses, source), expected)
    }
}

spec fn Built.is_traced<V: Key + Owned, I: Instruction>(
  self,
  tables: Tables,
  variable: V,
  accesses: [Access],
  expected: BlockMap,
) -> Bool {
  (every at in 0..accesses.size { @is_accounted_for(tables.scopes, accesses, at, expected) })
    and every block in expected.keys.members {
      @is_carried_back(tables, variable, accesses, expected, block)
    }
}

// However a run comes to a block, the variable holds what's expected there.
proof fn expectation_is_met<V: Key + Owned, I: Instruction>(
  built: Built<V, I>,
  tables: Tables,
  variable: V,
  accesses: [Access],
  expected: BlockMap,
  path: [Block],
) {
  require built.function.has_tables(tables), built.is_traced(tables, variable, accesses, expected)
  require built.function.is_path(path)
  decreases path.size
  claim if expected.entry_for(path[path.size - 1]) is some(value) {
    built.function.content(path, value)
      == built.held_after(path[..path.size - 1], variable, accesses)
  }

  block = path[path.size - 1]
  before = path[..path.size - 1]
  if expected.entry_for(block) is some(value) {
    prove built.is_carried_back(tables, variable, accesses, expected, block)
    if tables.scopes.definitions[value.index] is some(definition) {
      content_by_definition(built.function, tables.scopes.definitions, path, value, definition)
      if path.size > 1 {
        prove tables.predecessors[block.index].has(before[before.size - 1])
        expectation_is_met(built, tables, variable, accesses, expected, before)
      }
    }
  }
}

// `content` searches for a value's definition, which the tracer looks up.
proof fn content_by_definition<V: Key + Owned, I: Instruction>(
  function: Function<V, I>,
  definitions: [Definition?],
  path: [Block],
  value: Value,
  definition: Definition,
) {
  require function.has_definitions(definitions), is_listed(definitions, value, definition)
  require path.size > 0, path[path.size - 1].index < function.blocks.size
  require not (definition is :statement(home, _) and home == path[path.size - 1])
  claim if path.size > 1
      and function.passed(path[path.size - 2], path[path.size - 1], definition, value)
        is some(input) {
    function.content(path, value) == function.content(path[..path.size - 1], input)
  }

  claim if path.size == 1 and definition is :initial(at) {
    at < function.initial_values.size
      and function.content(path, value) is some(:initial(variable))
      and variable == function.initial_values[at].variable
  }

  here = path[path.size - 1]
  block = function.blocks[here.index]
  prove every at, statement in block.statements {
    function.value_at(:statement(here, at)) == statement.value
  }

  prove every at, merge in block.merges { function.value_at(:merge(here, at)) == merge.value }
  prove every at, initial in function.initial_values {
    function.value_at(:initial(at)) == initial.value
  }
}

proof fn tracing_suffices<V: Key + Owned, I: Instruction>(
  built: Built<V, I>,
  tables: Tables,
  variable: V,
  accesses: [Access],
  expected: BlockMap,
) {
  require built.function.has_tables(tables), built.is_traced(tables, variable, accesses, expected)
  claim built.reads_right(variable, accesses)

  prove every path: List<Block> {
    every at in 0..accesses.size {
      if built.function.is_path(path) { built.is_right_along(path, variable, accesses, at) }
    }
  } by {
    if built.function.is_path(path)
        and accesses[at] is :read(block, value)
        and block == path[path.size - 1] {
      passes_dominators(tables.scopes.dominance, tables.predecessors, path, path.size - 1, entry)
      expectation_is_met(built, tables, variable, accesses, expected, path)
      if resolved(built.definitions, value) is some(definition) {
        allowed_is_defined(built.function, tables, path, whole_block, definition)
      }
    }
  }
}
