// Says what a finished function has to do with its description. The builder's claims use these
// definitions, which are never compiled.

part of ssa

// All that's promised of either way of finishing.
spec fn Built.is_right_for<V: Key + Copy + Owned, I: Instruction>(
  self,
  builder: Builder<V, I>,
) -> Bool {
  @function.is_valid()
    and @keeps_blocks(builder.blocks)
    and @has_paths_of(builder.blocks)
    and @resolves_statements_to_themselves()
    and @gives_what_variables_hold(builder.variables)
    and are_exact_reports(@uninitialised_reads, builder.blocks, builder.variables)
    and @uninitialised_reads.is_empty() == @function.initial_values.is_empty()
    and @function.has_no_merge_of_one_value()
}

// Whether every path to an operand or a write passes the block that its value came from.
spec fn Builder.keeps_values_in_scope(self) -> Bool {
  every route: Route {
    every value: Value {
      if is_path_among(@blocks, route.path) and @has_use(value, route.path[route.path.size - 1]) {
        @home_of(value) is some(home) and route.path.has(home)
      }
    }
  }
}

spec fn Builder.has_use(self, value: Value, block: Block) -> Bool {
  (block.index < @blocks.size and any statement in @blocks[block.index].statements {
    statement.instruction.operands().has(value)
  }) or any variable: V { accesses_of(@variables, variable).has(:write(block, value)) }
}

// The block in which `append` or `read` returned a value.
spec fn Builder.home_of(self, value: Value) -> Block? { (try @origins.get(value.index)).block }

// Whether the function has the described blocks, apart from some that no path comes to.
pub spec fn Built.keeps_blocks(self, described: [BasicBlock<V, I>]) -> Bool {
  @function.blocks.size == described.size
    and not @unreachable_blocks.has(entry)
    and every here: Block {
      if here.index < described.size {
        block = @function.blocks[here.index]
        if @unreachable_blocks.has(here) {
          is_blank(block)
        } else {
          is_rewritten(block, described[here.index], @definitions)
            and every target in block.successors { not @unreachable_blocks.has(target) }
        }
      }
    }
}

// Whether the function has just the described paths, and none comes to a block listed as
// unreachable.
spec fn Built.has_paths_of(self, described: [BasicBlock<V, I>]) -> Bool {
  every route: Route {
    @function.is_path(route.path) == is_path_among(described, route.path)
      and if is_path_among(described, route.path) {
        not @unreachable_blocks.has(route.path[route.path.size - 1])
      }
  }
}

pub spec fn is_blank<V: Owned, I: Instruction>(block: BasicBlock<V, I>) -> Bool {
  block.merges.size == 0 and block.statements.size == 0 and block.successors.size == 0
}

// Whether a block has the described jumps and statements, in order, with each operand resolved.
pub spec fn is_rewritten<V: Owned, I: Instruction>(
  block: BasicBlock<V, I>,
  described: BasicBlock<V, I>,
  definitions: [Value?],
) -> Bool {
  block.successors == described.successors
    and block.statements.size == described.statements.size
    and every at, statement in block.statements {
      is_resolved(statement, described.statements[at], definitions)
    }
}

pub spec fn is_resolved<I: Instruction>(
  statement: Statement<I>,
  described: Statement<I>,
  definitions: [Value?],
) -> Bool {
  (before, after) = (described.instruction.operands(), statement.instruction.operands())
  statement.value == described.value
    and after.size == before.size
    and every at, operand in before { resolved(definitions, operand) == after[at] }
}

// What `Built.resolve` returns.
pub spec fn resolved(definitions: [Value?], value: Value) -> Value? {
  if value.index < definitions.size { definitions[value.index] } else { value }
}

pub spec fn Built.resolves_statements_to_themselves(self) -> Bool {
  every block in @function.blocks {
    every statement in block.statements {
      resolved(@definitions, statement.value) == statement.value
    }
  }
}

pub spec fn Function.has_no_merge_of_one_value(self) -> Bool {
  every block in @blocks {
    every merge in block.merges { joins_two_values(merge) }
  }
}

// Whether a merge has two different inputs, apart from itself.
pub spec fn joins_two_values<V: Owned>(merge: Merge<V>) -> Bool {
  any one: Value {
    one != merge.value and has_input(merge, one) and any other: Value {
      other != merge.value and other != one and has_input(merge, other)
    }
  }
}

pub spec fn has_input<V: Owned>(merge: Merge<V>, value: Value) -> Bool {
  any _, input in merge.inputs { input == value }
}

spec fn accesses_of<V: Key + Owned>(variables: Map<V, Variable>, variable: V) -> [Access] {
  if variables.get(variable) is some(known) { known.accesses } else { [] }
}

// Whether one access has been added, and nothing else has happened to any variable.
spec fn adds_access<V: Key + Owned>(
  before: Map<V, Variable>,
  after: Map<V, Variable>,
  variable: V,
  access: Access,
) -> Bool {
  accesses_of(after, variable) == accesses_of(before, variable) + [access] and every other: V {
    other == variable or accesses_of(after, other) == accesses_of(before, other)
  }
}

// Whether every read gives what an ordinary variable would hold, along every path that comes to it.
spec fn Built.gives_what_variables_hold<V: Key + Owned, I: Instruction>(
  self,
  variables: Map<V, Variable>,
) -> Bool {
  every variable, known in variables { @reads_right(variable, known.accesses) }
}

spec fn Built.reads_right<V: Key + Owned, I: Instruction>(
  self,
  variable: V,
  accesses: [Access],
) -> Bool {
  every path: List<Block> {
    every at in 0..accesses.size {
      if @function.is_path(path) { @is_right_along(path, variable, accesses, at) }
    }
  }
}

// If this access is a read in the path's last block, it resolves to a definition that the path has
// passed, and that holds what the variable does.
spec fn Built.is_right_along<V: Key + Owned, I: Instruction>(
  self,
  path: [Block],
  variable: V,
  accesses: [Access],
  at: Int,
) -> Bool {
  if 0 <= at < accesses.size and accesses[at] is :read(block, value) and path.last() == block {
    held = if last_write(accesses[..at], block) is some(written) {
      @content_of(path, written)
    } else {
      @held_after(path[..path.size - 1], variable, accesses)
    }

    resolved(@definitions, value) is some(definition)
      and block.index < @function.blocks.size
      and @function.has_defined(path, @function.blocks[block.index].statements.size, definition)
      and @function.content(path, definition) == held
  }
}

// What a value or a variable holds in a run. A statement's result comes with the length that the
// path had when it ran, so one from an earlier pass of a loop can't be taken for a later one.
spec type Content<V: Owned> = initial(V) | computed(Value, Int)

// What an ordinary variable holds once all the blocks on a path have run.
spec fn Built.held_after(self, path: [Block], variable: V, accesses: [Access]) -> Content<V>? {
  last = path.last() else return :initial(variable)
  if last_write(accesses, last) is some(written) { return @content_of(path, written) }
  @held_after(path[..path.size - 1], variable, accesses)
}

spec fn last_write(accesses: [Access], block: Block) -> Value? {
  last = try accesses.last()
  if last is :write(home, value) and home == block { return value }
  last_write(accesses[..accesses.size - 1], block)
}

// Like `content`, for a value that the builder returned.
spec fn Built.content_of(self, path: [Block], value: Value) -> Content<V>? {
  @function.content(path, try resolved(@definitions, value))
}

// What a value holds once all the blocks on a path have run, or none if it's undefined there.
spec fn Function.content(self, path: [Block], value: Value) -> Content<V>? {
  if path.is_empty() {
    return :initial((try @initial_values.first_where(each => each.value == value)).variable)
  }

  (before, block) = (path[..path.size - 1], try @blocks.get(path[path.size - 1].index))
  if block.statements.any(each => each.value == value) { return :computed(value, path.size) }
  if block.merges.first_where(each => each.value == value) is some(merge) {
    return @content(before, try merge.inputs.get(try before.last()))
  }

  @content(before, value)
}

// Whether these are just the reads that some path reaches without writing their variable.
spec fn are_exact_reports<V: Key + Owned, I: Instruction>(
  reports: [Read<V>],
  blocks: [BasicBlock<V, I>],
  variables: Map<V, Variable>,
) -> Bool {
  every each: Read<V> {
    reports.has(each)
      == is_uninitialised(blocks, accesses_of(variables, each.variable), each.block, each.value)
  }
}

spec fn is_uninitialised<V: Owned, I: Instruction>(
  blocks: [BasicBlock<V, I>],
  accesses: [Access],
  block: Block,
  value: Value,
) -> Bool {
  reads_before_writing(accesses, block, value) and can_arrive_unwritten(blocks, accesses, block)
}

spec fn reads_before_writing(accesses: [Access], block: Block, value: Value) -> Bool {
  any at in 0..accesses.size { is_early_read(accesses, at, block, value) }
}

spec fn is_early_read(accesses: [Access], at: Int, block: Block, value: Value) -> Bool {
  0 <= at < accesses.size
    and accesses[at] == :read(block, value)
    and last_write(accesses[..at], block) is none
}

// A path with no limit on its length.
spec data Route { path: List<Block> }

spec fn can_arrive_unwritten<V: Owned, I: Instruction>(
  blocks: [BasicBlock<V, I>],
  accesses: [Access],
  block: Block,
) -> Bool {
  any route: Route { arrives_unwritten(blocks, accesses, route.path, block) }
}

spec fn arrives_unwritten<V: Owned, I: Instruction>(
  blocks: [BasicBlock<V, I>],
  accesses: [Access],
  path: [Block],
  block: Block,
) -> Bool {
  is_path_among(blocks, path)
    and path.last() == block
    and every step in 0..path.size - 1 { last_write(accesses, path[step]) is none }
}
