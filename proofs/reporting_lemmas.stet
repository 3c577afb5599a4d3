// Shows that the reporter's search finds just the blocks that a path comes to without a write.

part of ssa

// Whether `onward` has, for each marked block, just its jumps to `targets`, unless the block
// writes.
spec fn lists_jumps_into(
  onward: [List<Block>],
  predecessors: [List<Block>],
  tracer: Tracer,
  targets: [Block],
) -> Bool {
  every source in tracer.expected.keys.members {
    source.index < onward.size and every target: Block {
      onward[source.index].has(target)
        == (targets.has(target) and is_open_jump(predecessors, tracer, source, target))
    }
  }
}

spec fn is_open_jump(
  predecessors: [List<Block>],
  tracer: Tracer,
  source: Block,
  target: Block,
) -> Bool {
  target.index < predecessors.size
    and predecessors[target.index].has(source)
    and tracer.written.entry_for(source) is none
}

// Whether the search has nowhere left to go among the marked blocks.
spec fn is_spread(found: [Block], predecessors: [List<Block>], tracer: Tracer) -> Bool {
  marked = tracer.expected.keys.members
  (if marked.has(entry) { found.has(entry) }) and every source in found {
    every target in marked {
      if is_open_jump(predecessors, tracer, source, target) { found.has(target) }
    }
  }
}

proof fn arrives_at_entry<V: Owned, I: Instruction>(
  blocks: [BasicBlock<V, I>],
  accesses: [Access],
) {
  claim can_arrive_unwritten(blocks, accesses, entry)

  arrives_by_route(blocks, accesses, Route { path: [entry] }, entry)
}

proof fn arrives_by_route<V: Owned, I: Instruction>(
  blocks: [BasicBlock<V, I>],
  accesses: [Access],
  route: Route,
  block: Block,
) {
  require arrives_unwritten(blocks, accesses, route.path, block)
  claim can_arrive_unwritten(blocks, accesses, block)
}

proof fn arrives_by_jump<V: Owned, I: Instruction>(
  blocks: [BasicBlock<V, I>],
  accesses: [Access],
  source: Block,
  target: Block,
) {
  require can_arrive_unwritten(blocks, accesses, source)
  require has_jump_among(blocks, source, target.index), last_write(accesses, source) is none
  claim can_arrive_unwritten(blocks, accesses, target)

  prove every route: Route {
    if arrives_unwritten(blocks, accesses, route.path, source) {
      can_arrive_unwritten(blocks, accesses, target)
    }
  } by {
    arrives_by_route(blocks, accesses, Route { path: route.path + [target] }, target)
  }
}

// A path that comes to a marked block without a write stays among the marked blocks, so it's found.
proof fn path_is_found<V: Key + Owned, I: Instruction>(
  built: Built<V, I>,
  tables: Tables,
  variable: V,
  accesses: [Access],
  tracer: Tracer,
  found: [Block],
  path: [Block],
  block: Block,
) {
  require built.function.has_tables(tables), has_last_writes(tracer.written, accesses)
  require built.is_traced(tables, variable, accesses, tracer.expected),
    is_spread(found, tables.predecessors, tracer)
  require arrives_unwritten(built.function.blocks, accesses, path, block),
    tracer.expected.keys.members.has(block)
  decreases path.size
  claim found.has(block)

  if path.size > 1 {
    source = path[path.size - 2]
    prove built.is_carried_back(tables, variable, accesses, tracer.expected, block)
    prove is_open_jump(tables.predecessors, tracer, source, block)
    path_is_found(built, tables, variable, accesses, tracer, found, path[..path.size - 1], source)
  }
}

proof fn search_suffices<V: Key + Owned, I: Instruction>(
  built: Built<V, I>,
  tables: Tables,
  variable: V,
  accesses: [Access],
  tracer: Tracer,
  found: [Block],
) {
  require built.function.has_tables(tables), has_last_writes(tracer.written, accesses)
  require built.is_traced(tables, variable, accesses, tracer.expected),
    is_spread(found, tables.predecessors, tracer)
  claim every block: Block {
    every value: Value {
      if is_uninitialised(built.function.blocks, accesses, block, value) { found.has(block) }
    }
  }

  prove every route: Route {
    every at in 0..accesses.size {
      if accesses[at] is :read(block, value)
          and is_early_read(accesses, at, block, value)
          and arrives_unwritten(built.function.blocks, accesses, route.path, block) {
        found.has(block)
      }
    }
  } by {
    if accesses[at] is :read(block, value)
        and is_early_read(accesses, at, block, value)
        and arrives_unwritten(built.function.blocks, accesses, route.path, block) {
      passes_dominators(
        tables.scopes.dominance,
        tables.predecessors,
        route.path,
        route.path.size - 1,
        entry,
      )
      path_is_found(built, tables, variable, accesses, tracer, found, route.path, block)
    }
  }
}
