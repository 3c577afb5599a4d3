// Shows that the dominator tree has just the blocks that a path comes to, and that cutting jumps,
// and then replacing merges, changes no value on any path that's left.

part of ssa

proof fn block_in_tree_has_path<V: Owned, I: Instruction>(
  function: Function<V, I>,
  tables: Tables,
  block: Block,
) {
  require function.has_tables(tables), tables.scopes.dominance.has_ways_in(tables.predecessors)
  require tables.scopes.dominance.has_position(block.index)
  decreases tables.scopes.dominance.place(block.index)
  claim function.can_reach(block)

  sources = tables.predecessors[block.index]
  if sources.first_where(it => tables.scopes.dominance.is_before(it.index, block.index))
      is some(source) {
    block_in_tree_has_path(function, tables, source)
    prove every route: Route {
      if function.is_path_to(route.path, source) { function.can_reach(block) }
    } by {
      reaches_by_route(function, Route { path: route.path + [block] }, block)
    }
  } else {
    reaches_by_route(function, Route { path: [entry] }, block)
  }
}

proof fn reaches_by_route<V: Owned, I: Instruction>(
  function: Function<V, I>,
  route: Route,
  block: Block,
) {
  require function.is_path_to(route.path, block)
  claim function.can_reach(block)
}

proof fn reachability_is_exact<V: Owned, I: Instruction>(
  function: Function<V, I>,
  tables: Tables,
  block: Block,
) {
  require function.has_tables(tables), tables.scopes.dominance.has_ways_in(tables.predecessors)

  spec is_in_tree = tables.scopes.dominance.has_position(block.index)
  claim function.can_reach(block) == is_in_tree

  if is_in_tree { block_in_tree_has_path(function, tables, block) }
  prove every route: Route {
    if function.is_path_to(route.path, block) { is_in_tree }
  } by {
    passes_dominators(
      tables.scopes.dominance,
      tables.predecessors,
      route.path,
      route.path.size - 1,
      entry,
    )
  }
}

spec fn merges_value<V: Owned>(merges: [Merge<V>], value: Value) -> Bool {
  any merge in merges { merge.value == value }
}

// The value whose content a path's last jump gives to this one.
spec fn Function.passed_in(self, path: [Block], value: Value) -> Value {
  if path.size < 2 { return value }
  block = @blocks.get(path[path.size - 1].index) else return value
  merge = block.merges.first_where(each => each.value == value) else return value
  merge.inputs.get(path[path.size - 2]) else value
}

// Whether each merge in a path's last block has an input for the block before.
spec fn Function.feeds_merges(self, path: [Block]) -> Bool {
  last = path.last() else return false
  block = @blocks.get(last.index) else return false
  every merge in block.merges { path.size > 1 and merge.inputs.has(path[path.size - 2]) }
}

// Two values hold the same in a block if they did as it began, and it computes both or neither.
proof fn block_keeps_content<V: Owned, I: Instruction>(
  after: Function<V, I>,
  before: Function<V, I>,
  path: [Block],
  done: Int,
  other: Value,
  value: Value,
) {
  require after.feeds_merges(path), before.feeds_merges(path)
  require compute_alike(
    after.blocks[path[path.size - 1].index].statements,
    before.blocks[path[path.size - 1].index].statements,
    other,
    value,
  )
  require identical(
    after.content(path[..path.size - 1], after.passed_in(path, other)),
    before.content(path[..path.size - 1], before.passed_in(path, value)),
  )
  claim identical(after.content(path, other), before.content(path, value))
  claim identical(after.content_so_far(path, done, other), before.content_so_far(path, done, value))
}

spec fn compute_alike<I: Instruction>(
  after: [Statement<I>],
  before: [Statement<I>],
  other: Value,
  value: Value,
) -> Bool {
  after.size == before.size and every at, statement in before {
    after[at].value == statement.value
      and if statement.value == other or statement.value == value { other == value }
  }
}

// Whether these are the same merges, apart from inputs that they've lost.
spec fn only_lose_inputs<V: Owned>(after: [Merge<V>], before: [Merge<V>]) -> Bool {
  after.size == before.size and every at, merge in after {
    merge.value == before[at].value and every source: Block {
      if merge.inputs.has(source) { merge.inputs.get(source) == before[at].inputs.get(source) }
    }
  }
}

spec fn Function.is_cut_from(
  self,
  original: Function<V, I>,
  jumps: Set<Jump>,
  dominance: Dominance,
) -> Bool {
  @has_outline_of(original) and every here: Block {
    if here.index < @blocks.size and dominance.has_position(here.index) {
      (after, before) = (@blocks[here.index], original.blocks[here.index])
      after.successors == unlisted(here, before.successors, jumps)
        and identical(after.statements, before.statements)
        and only_lose_inputs(after.merges, before.merges)
    }
  }
}

proof fn cut_adds_no_path<V: Owned, I: Instruction>(
  cut: Function<V, I>,
  original: Function<V, I>,
  jumps: Set<Jump>,
  tables: Tables,
  path: [Block],
) {
  require cut.has_tables(tables), cut.is_path(path)
  require cut.is_cut_from(original, jumps, tables.scopes.dominance)
  claim original.is_path(path)

  prove every step in 1..path.size { original.has_jump(path[step - 1], path[step].index) } by {
    passes_dominators(tables.scopes.dominance, tables.predecessors, path, step - 1, entry)
  }
}

proof fn cut_passes_the_same<V: Owned, I: Instruction>(
  cut: Function<V, I>,
  original: Function<V, I>,
  path: [Block],
  value: Value,
) {
  require cut.feeds_merges(path), cut.has_outline_of(original)
  require only_lose_inputs(
    cut.blocks[path[path.size - 1].index].merges,
    original.blocks[path[path.size - 1].index].merges,
  )
  claim original.feeds_merges(path)
  claim cut.passed_in(path, value) == original.passed_in(path, value)
}

proof fn cut_keeps_content<V: Owned, I: Instruction>(
  cut: Function<V, I>,
  original: Function<V, I>,
  jumps: Set<Jump>,
  tables: Tables,
  path: [Block],
  done: Int,
  value: Value,
) {
  require cut.has_tables(tables), cut.merges_match_predecessors()
  require cut.is_cut_from(original, jumps, tables.scopes.dominance), cut.is_path(path)
  decreases path.size
  claim identical(cut.content(path, value), original.content(path, value))
  claim identical(cut.content_so_far(path, done, value), original.content_so_far(path, done, value))

  passes_dominators(tables.scopes.dominance, tables.predecessors, path, path.size - 1, entry)
  if path.size > 1 {
    earlier = path[..path.size - 1]
    cut_keeps_content(cut, original, jumps, tables, earlier, done, cut.passed_in(path, value))
  }

  cut_passes_the_same(cut, original, path, value)
  block_keeps_content(cut, original, path, done, value, value)
}

spec fn Scopes.defines_before(self, value: Value, block: Block) -> Bool {
  value.index < @definitions.size
    and @definitions[value.index] is some(definition)
    and match definition {
      :initial(_) => true
      :merge(home, _) | :statement(home, _) => @dominance.is_before(home.index, block.index)
    }
}

// What `check_replacement` finds.
spec fn Function.may_replace(
  self,
  merge: Value,
  replacements: Map<Value, Value>,
  scopes: Scopes,
) -> Bool {
  if merge.index >= scopes.definitions.size { return false }
  some(:merge(home, at)) = scopes.definitions[merge.index] else return false
  block = @blocks.get(home.index) else return false
  value = stand_in(replacements, merge)
  at < block.merges.size
    and scopes.defines_before(value, home)
    and every _, input in block.merges[at].inputs { stand_in(replacements, input) == value }
}

spec fn has_inputs_of<V: Owned>(
  after: Merge<V>,
  before: Merge<V>,
  replacements: Map<Value, Value>,
) -> Bool {
  after.value == before.value and every source: Block {
    if before.inputs.get(source) is some(input) {
      after.inputs.get(source) == stand_in(replacements, input)
    }
  }
}

spec fn are_kept_merges<V: Owned>(
  after: [Merge<V>],
  before: [Merge<V>],
  replacements: Map<Value, Value>,
) -> Bool {
  (every merge in before {
    replacements.has(merge.value) or merges_value(after, merge.value)
  })
    and every merge in after {
      any original in before { has_inputs_of(merge, original, replacements) }
    }
}

spec fn is_replaced<V: Owned, I: Instruction>(
  after: BasicBlock<V, I>,
  before: BasicBlock<V, I>,
  replacements: Map<Value, Value>,
) -> Bool {
  after.successors == before.successors
    and are_redirected(after.statements, before.statements, replacements)
    and are_kept_merges(after.merges, before.merges, replacements)
}

spec fn Function.is_simplified_from(
  self,
  cut: Function<V, I>,
  replacements: Map<Value, Value>,
  scopes: Scopes,
) -> Bool {
  @has_outline_of(cut)
    and (every index, block in @blocks { is_replaced(block, cut.blocks[index], replacements) })
    and every merge: Value {
      if replacements.has(merge) { cut.may_replace(merge, replacements, scopes) }
    }
}

// Whether a block's merges and statements are listed as defined there.
spec fn Scopes.lists_block<V: Owned, I: Instruction>(
  self,
  block: BasicBlock<V, I>,
  here: Block,
) -> Bool {
  (every at, merge in block.merges { is_listed(@definitions, merge.value, :merge(here, at)) })
    and every at, statement in block.statements {
      is_listed(@definitions, statement.value, :statement(here, at))
    }
}

proof fn block_is_listed<V: Owned, I: Instruction>(
  function: Function<V, I>,
  scopes: Scopes,
  here: Block,
) {
  require function.has_definitions(scopes.definitions), here.index < function.blocks.size
  claim scopes.lists_block(function.blocks[here.index], here)
}

// A value that may be used as a block begins has a stand-in that's passed the same.
proof fn stand_in_is_passed<V: Owned, I: Instruction>(
  function: Function<V, I>,
  cut: Function<V, I>,
  replacements: Map<Value, Value>,
  scopes: Scopes,
  path: [Block],
  value: Value,
) {
  require cut.has_definitions(scopes.definitions), cut.feeds_merges(path)
  require function.is_simplified_from(cut, replacements, scopes)
  require scopes.dominance.has_position(path[path.size - 1].index)
  require scopes.allows(value, path[path.size - 1].index, 0)

  spec (here, other) = (path[path.size - 1], stand_in(replacements, value))
  spec (after, before) = (function.blocks[here.index], cut.blocks[here.index])
  claim function.feeds_merges(path)
  claim compute_alike(after.statements, before.statements, other, value)
  claim function.passed_in(path, other) == stand_in(replacements, cut.passed_in(path, value))

  block_is_listed(cut, scopes, here)

  // A replacement comes before its merge, which dominates this block, so it isn't defined again
  // here.
  prove if replacements.has(value) { scopes.defines_before(other, here) }
}

// Wherever a value may be used, its stand-in holds what it did.
proof fn stand_in_has_content<V: Owned, I: Instruction>(
  function: Function<V, I>,
  cut: Function<V, I>,
  replacements: Map<Value, Value>,
  tables: Tables,
  path: [Block],
  done: Int,
  value: Value,
) {
  require cut.has_tables(tables), cut.merges_match_predecessors(), cut.is_within(tables.scopes)
  require function.is_simplified_from(cut, replacements, tables.scopes), cut.is_path(path)
  require tables.scopes.allows(value, path[path.size - 1].index, done)
  decreases path.size

  spec other = stand_in(replacements, value)
  claim identical(function.content(path, other), cut.content(path, value))
  claim identical(function.content_so_far(path, done, other), cut.content_so_far(path, done, value))

  passes_dominators(tables.scopes.dominance, tables.predecessors, path, path.size - 1, entry)
  here = path[path.size - 1]
  if tables.scopes.definitions[value.index] is some(:statement(home, at)) and home == here {
    prove function.blocks[here.index].statements[at].value == value
  } else {
    if path.size > 1 {
      (earlier, input) = (path[..path.size - 1], cut.passed_in(path, value))
      stand_in_has_content(function, cut, replacements, tables, earlier, whole_block, input)
    }

    stand_in_is_passed(function, cut, replacements, tables.scopes, path, value)
    block_keeps_content(function, cut, path, done, other, value)
  }
}

proof fn stages_suffice<V: Owned, I: Instruction>(
  function: Function<V, I>,
  cut: Function<V, I>,
  original: Function<V, I>,
  jumps: Set<Jump>,
  replacements: Map<Value, Value>,
  tables: Tables,
) {
  require cut.has_tables(tables), cut.merges_match_predecessors(), cut.is_within(tables.scopes)
  require cut.is_cut_from(original, jumps, tables.scopes.dominance)
  require function.is_simplified_from(cut, replacements, tables.scopes)
  claim function.is_what_remains_of(original, jumps, replacements)

  prove every route: Route {
    if function.is_path(route.path) {
      function.ends_alike(original, jumps, replacements, route.path)
    }
  } by {
    path = route.path
    passes_dominators(tables.scopes.dominance, tables.predecessors, path, path.size - 1, entry)
    cut_adds_no_path(cut, original, jumps, tables, path)
    prove every done, statement in original.blocks[path[path.size - 1].index].statements {
      every operand in statement.instruction.operands() {
        identical(
          function.content_so_far(path, done, stand_in(replacements, operand)),
          original.content_so_far(path, done, operand),
        )
      }
    } by {
      cut_keeps_content(cut, original, jumps, tables, path, done, operand)
      stand_in_has_content(function, cut, replacements, tables, path, done, operand)
    }
  }
}
