// Drops jumps that are never taken, along with the code and the merges that only they called for.

part of ssa

// Names a jump by its position among its source's successors, counted from 0.
pub data Jump { source: Block, position: Int }

pub data NoSuchJump { jump: Jump }

pub NoSuchJump is Shown {
  fn text(self) -> Text {
    "there's no jump from {@jump.source} at position {@jump.position}"
  }
}

// Drops the jumps, which are named as they stand before the call, and empties the blocks that then
// can't be reached. An instruction that stood for a branch is left for you to change.
//
// A merge, or a group of them, that's left with only one value is removed, and its uses get that
// value. The result maps each such merge to its value, in case you keep tables of your own.
//
// It fails as `verify` would, or else with the first listed jump that doesn't exist. A call that
// fails changes nothing. If a block can't be reached before the call, any position from 0 up may be
// listed for it, with no effect.
pub fn Function.drop_jumps(edit self, jumps: [Jump]) -> ignorable Map<Value, Value>
    fails Violation | NoSuchJump {
  spec missing = jumps.first_where(each => (old self).lacks(each))

  claim if fails { identical(self, old self) }
  claim if fails NoSuchJump(mistake) { (old self).is_valid() and missing == mistake.jump }
  claim if succeeds { (old self).is_valid() and missing is none }
  claim if succeeds { @is_valid() and @has_no_merge_of_one_value() }
  claim if succeeds { @is_what_remains_of(old self, Set.of(jumps), result) }

  @check_jumps(jumps)

  {
    tables = @cut(Set.of(jumps))
    spec cut = self
    replacements = @remove_needless_merges(tables)
    proof stages_suffice(self, cut, old self, Set.of(jumps), replacements, tables)
    replacements
  } catch flaw {
    panic("dropping jumps made a wrong function: {flaw}")
  }
}

fn Function.check_jumps(self, jumps: [Jump]) fails Violation | NoSuchJump {
  spec missing = jumps.first_where(each => @lacks(each))

  claim if fails NoSuchJump(mistake) { @is_valid() and missing == mistake.jump }
  claim if succeeds { @is_valid() and missing is none }

  tables = @verified_tables()
  for jump in jumps {
    block = @blocks.get(jump.source.index) else fail NoSuchJump { jump }
    can_run = tables.scopes.dominance.is_reachable(jump.source)
    proof reachability_is_exact(self, tables, jump.source)
    if jump.position < 0 or (can_run and jump.position >= block.successors.size) {
      fail NoSuchJump { jump }
    }
  }
}

// Takes out the jumps, the code that then can't run, and the merges' inputs for both.
fn Function.cut(edit self, dropped: Set<Jump>) -> Tables fails Violation {
  claim if succeeds {
    @is_valid() and @has_tables(result) and @is_within(result.scopes)
  }

  claim if succeeds { @is_cut_from(old self, dropped, result.scopes.dominance) }

  for index, edit block in @blocks {
    block.successors = kept_successors(Block { index: u32(index) }, block.successors, dropped)
  }

  // These still have the jumps from the blocks that are about to be emptied.
  predecessors = @predecessors()
  dominance = Dominance.of(predecessors)
  for index, edit block in @blocks {
    invariant @is_cut_from(old self, dropped, dominance)

    if dominance.is_reachable(Block { index: u32(index) }) {
      keep_live_inputs(edit block.merges, predecessors[index], dominance)
    } else {
      block = BasicBlock {}
    }
  }

  // The verifier finds the predecessors afresh, so that it checks the inputs against the result.
  @verified_tables(dominance)
}

fn kept_successors(source: Block, successors: [Block], dropped: Set<Jump>) -> List<Block> {
  claim result == unlisted(source, successors, dropped)

  var kept = List<Block>()
  for position, target in successors {
    if not dropped.has(Jump { source, position }) { kept.push(target) }
  }

  kept
}

// Keeps just the inputs for the predecessors that can be reached.
fn keep_live_inputs<V: Owned>(
  edit merges: [Merge<V>],
  predecessors: [Block],
  dominance: Dominance,
) {
  claim only_lose_inputs(merges, old merges)

  if merges.is_empty() { return }

  sources = Set.of(predecessors.filter(source => dominance.is_reachable(source)))
  for edit merge in merges { merge.inputs.retain((source, _) => sources.has(source)) }
}

// Returns the value that took the place of each.
fn Function.remove_needless_merges(edit self, tables: Tables) -> Map<Value, Value>
    fails DroppingFlaw | Violation {
  proved require @has_tables(tables)
  claim if succeeds { @is_valid() and @has_no_merge_of_one_value() }
  claim if succeeds { @is_simplified_from(old self, result, tables.scopes) }

  replacements = needless_merges(@blocks)
  for merge, _ in replacements { @check_replacement(merge, replacements, tables.scopes) }
  for edit block in @blocks { replace_merges(edit block, replacements) }

  _ = @verified_tables(tables.scopes.dominance)
  @check_merges_left()
  replacements
}

fn replace_merges<V: Owned, I: Instruction>(
  edit block: BasicBlock<V, I>,
  replacements: Map<Value, Value>,
) {
  claim is_replaced(block, old block, replacements)

  block.merges.retain(merge => not replacements.has(merge.value))
  for edit merge in block.merges { replace_inputs(edit merge, replacements) }
  for edit statement in block.statements { replace_operands(edit statement, replacements) }
}

fn replace_inputs<V: Owned>(edit merge: Merge<V>, replacements: Map<Value, Value>) {
  claim has_inputs_of(merge, old merge, replacements)

  for _, edit input in merge.inputs { input = replaced(replacements, input) }
}

fn replace_operands<I: Instruction>(edit statement: Statement<I>, replacements: Map<Value, Value>) {
  claim is_redirected(statement, old statement, replacements)

  statement.instruction.rewrite_operands(operand => replaced(replacements, operand))
}

fn replaced(replacements: Map<Value, Value>, value: Value) -> Value {
  replacements.get(value) else value
}
