// Says what a function has to do with the one that its jumps were dropped from. The claims of
// `drop_jumps` use these definitions, which are never compiled.

part of ssa

// A block that can't be reached may have been emptied, so it could have had any number of jumps.
spec fn Function.lacks(self, jump: Jump) -> Bool {
  block = @blocks.get(jump.source.index) else return true
  jump.position < 0 or (jump.position >= block.successors.size and @can_reach(jump.source))
}

spec fn Function.can_reach(self, block: Block) -> Bool {
  any route: Route { @is_path_to(route.path, block) }
}

spec fn Function.is_path_to(self, path: [Block], block: Block) -> Bool {
  @is_path(path) and path.last() == block
}

// Whether the function has just the original's paths that avoid the jumps, and runs alike on each.
spec fn Function.is_what_remains_of(
  self,
  original: Function<V, I>,
  jumps: Set<Jump>,
  replacements: Map<Value, Value>,
) -> Bool {
  @has_outline_of(original) and every route: Route {
    if @is_path(route.path) { @ends_alike(original, jumps, replacements, route.path) }
  }
}

spec fn Function.has_outline_of(self, original: Function<V, I>) -> Bool {
  @value_count == original.value_count
    and identical(@initial_values, original.initial_values)
    and @blocks.size == original.blocks.size
}

// Whether a path is one of the original's, and its last block has the jumps that weren't listed,
// and gives the same values to the same statements.
spec fn Function.ends_alike(
  self,
  original: Function<V, I>,
  jumps: Set<Jump>,
  replacements: Map<Value, Value>,
  path: [Block],
) -> Bool {
  last = path.last() else return false
  before = original.blocks.get(last.index) else return false
  after = @blocks.get(last.index) else return false
  original.is_path(path)
    and after.successors == unlisted(last, before.successors, jumps)
    and are_redirected(after.statements, before.statements, replacements)
    and every done, statement in before.statements {
      every operand in statement.instruction.operands() {
        identical(
          @content_so_far(path, done, stand_in(replacements, operand)),
          original.content_so_far(path, done, operand),
        )
      }
    }
}

// The successors whose jumps aren't listed, in order.
spec fn unlisted(source: Block, successors: [Block], jumps: Set<Jump>) -> [Block] {
  claim every target in result { successors.has(target) }

  last = successors.last() else return []
  position = successors.size - 1
  before = unlisted(source, successors[..position], jumps)
  is_dropped = any jump in jumps { jump.source == source and jump.position == position }
  if is_dropped { before } else { before + [last] }
}

// Whether these are the same statements in order, with each operand replaced by its stand-in.
spec fn are_redirected<I: Instruction>(
  after: [Statement<I>],
  before: [Statement<I>],
  replacements: Map<Value, Value>,
) -> Bool {
  after.size == before.size
    and every at, statement in after { is_redirected(statement, before[at], replacements) }
}

spec fn is_redirected<I: Instruction>(
  statement: Statement<I>,
  original: Statement<I>,
  replacements: Map<Value, Value>,
) -> Bool {
  (before, after) = (original.instruction.operands(), statement.instruction.operands())
  statement.value == original.value
    and after.size == before.size
    and every at, operand in before { stand_in(replacements, operand) == after[at] }
}

spec fn stand_in(replacements: Map<Value, Value>, value: Value) -> Value {
  replacements.get(value) else value
}
