// Checks that a function is in static single assignment form.

part of ssa

// Where a value is defined. The number is a position in the function's initial values, or in the
// block's merges or statements.
pub type Definition = initial(Size) | merge(Block, Size) | statement(Block, Size)

// `user` is the value of the statement or merge that has the operand.
pub data Use { user: Value, operand: Value }

pub type Violation =
  | no_entry
  | merge_in_entry(Value)
  | jump_to_entry(Block)
  | jump_to_unknown_block(Block)
  | beyond_value_count(Value)
  | defined_twice(Value)
  | missing_input(Value, Block)
  | extra_input(Value, Block)
  | undefined(Use)
  | not_dominated(Use)

pub Violation is Shown {
  fn text(self) -> Text {
    match self {
      :no_entry => "the function has no blocks"
      :merge_in_entry(merge) => "the merge {merge} is in the entry block"
      :jump_to_entry(source) => "{source} jumps to the entry block"
      :jump_to_unknown_block(source) => "{source} jumps to a block that doesn't exist"
      :beyond_value_count(value) => "{value} isn't below the function's value_count"
      :defined_twice(value) => "{value} is defined twice"
      :missing_input(merge, source) => "the merge {merge} has no input for its predecessor {source}"
      :extra_input(merge, source) =>
        "the merge {merge} has an input for {source}, which isn't a predecessor"
      :undefined(use) => "{use.user} uses {use.operand}, which isn't defined"
      :not_dominated(use) =>
        "{use.user} uses {use.operand}, which isn't defined first on every path"
    }
  }
}

// Fails with the first violation that it finds. A merge uses each input at the end of the block
// that it's for. A block that can't be reached may use any value that's defined somewhere.
pub fn Function.verify(self) fails Violation {
  claim if succeeds { @is_valid() }

  _ = @verified_tables()
}

// What the verifier works out about a function.
type Tables { predecessors: List<List<Block>>, scopes: Scopes }

// Working out the dominance is the slow part, so a caller that already has it can pass it in.
fn Function.verified_tables(self, take known: Dominance? = none) -> Tables fails Violation {
  proved require if known is some(dominance) { fits_blocks(dominance, @blocks) }
  claim if succeeds { @is_valid() and @has_tables(result) }
  claim if succeeds { @is_within(result.scopes) }
  claim if succeeds and old known is none {
    result.scopes.dominance.has_ways_in(result.predecessors)
  }

  claim if succeeds and old known is some(given) { identical(result.scopes.dominance, given) }

  first = @blocks.first() else fail :no_entry
  if first.merges.first() is some(merge) { fail :merge_in_entry(merge.value) }

  predecessors = @predecessors()
  if predecessors[entry.index].first() is some(source) { fail :jump_to_entry(source) }

  scopes = Scopes { definitions: @definitions(), dominance: known else Dominance.of(predecessors) }
  prove scopes.dominance.fits(predecessors)
  for index, block in @blocks {
    check_inputs_match(block.merges, predecessors[index])
    scopes.check_merges(block.merges)
    scopes.check_statements(Block { index: u32(index) }, block.statements)
  }

  tables = Tables { predecessors, scopes }
  proof checks_suffice(self, tables)
  tables
}

// Lists the blocks that jump to each block, by that block's index. Each list is in ascending order,
// and has no repeats.
pub fn Function.predecessors(self) -> List<List<Block>> fails Violation {
  claim fails == any block in @blocks {
    any target in block.successors { target.index >= @blocks.size }
  }

  claim if succeeds { @has_predecessors(result) }

  var predecessors = List.filled(@blocks.size, List<Block>())
  for index, block in @blocks {
    invariant every target, sources in predecessors {
      every other: Block {
        sources.has(other) == (other.index < index and @has_jump(other, target))
      }
    }

    source = Block { index: u32(index) }
    spec before = predecessors
    for at, target in block.successors {
      invariant every to, listed in predecessors {
        every other: Block {
          listed.has(other)
            == (before[to].has(other)
              or (other == source and any done in 0..at { block.successors[done].index == to }))
        }
      }

      edit sources = predecessors.get(target.index) else fail :jump_to_unknown_block(source)
      if sources.last() != source { sources.push(source) }
    }
  }

  predecessors
}

// Says where each value is defined, by the value's index. An unused index has none.
pub fn Function.definitions(self) -> List<Definition?> fails Violation {
  claim if succeeds { @has_definitions(result) }

  var definitions = List<Definition?>.filled(@value_count, none)
  for at, initial in @initial_values { define(edit definitions, initial.value, :initial(at)) }

  for index, block in @blocks {
    // All that's listed is right, and nothing is missing from the blocks that are done.
    invariant @lists_only_definitions(definitions) and @lists_blocks(definitions, index)

    here = Block { index: u32(index) }
    for at, merge in block.merges {
      invariant every done in 0..at {
        is_listed(definitions, block.merges[done].value, :merge(here, done))
      }

      define(edit definitions, merge.value, :merge(here, at))
    }

    for at, statement in block.statements {
      invariant @lists_only_definitions(definitions) and @lists_blocks(definitions, index)
      invariant every done, merge in block.merges {
        is_listed(definitions, merge.value, :merge(here, done))
      }

      define(edit definitions, statement.value, :statement(here, at))
    }
  }

  definitions
}

fn define(edit definitions: [Definition?], value: Value, definition: Definition) fails Violation {
  if value.index >= definitions.size { fail :beyond_value_count(value) }
  if definitions[value.index] is not none { fail :defined_twice(value) }
  definitions[value.index] = definition
}

fn check_inputs_match<V: Owned>(merges: [Merge<V>], predecessors: [Block]) fails Violation {
  claim if succeeds { inputs_match(merges, predecessors) }

  if merges.is_empty() { return }

  expected = Set.of(predecessors)
  for merge in merges {
    for source in predecessors {
      if not merge.inputs.has(source) { fail :missing_input(merge.value, source) }
    }

    for source, _ in merge.inputs {
      if not expected.has(source) { fail :extra_input(merge.value, source) }
    }
  }
}

// Says where each value may be used.
type Scopes { definitions: List<Definition?>, dominance: Dominance }

// A count of statements that stands for all that a block has.
const whole_block = Int.max_value()

fn Scopes.check_merges<V: Owned>(self, merges: [Merge<V>]) fails Violation {
  claim if succeeds { @allows_merges(merges) }

  for merge in merges {
    for source, operand in merge.inputs {
      @check_use(Use { user: merge.value, operand }, source, whole_block)
    }
  }
}

fn Scopes.check_statements<I: Instruction>(self, block: Block, statements: [Statement<I>])
    fails Violation {
  claim if succeeds { @allows_statements(block.index, statements) }

  for at, statement in statements {
    for operand in statement.instruction.operands() {
      @check_use(Use { user: statement.value, operand }, block, at)
    }
  }
}

// Checks a use that comes after the first `done` statements of a block.
fn Scopes.check_use(self, use: Use, block: Block, done: Int) fails Violation {
  claim if succeeds { @allows(use.operand, block.index, done) }

  if use.operand.index >= @definitions.size { fail :undefined(use) }
  definition = @definitions[use.operand.index] else fail :undefined(use)
  if not @dominance.is_reachable(block) { return }

  is_dominated = match definition {
    :initial(_) => true
    :merge(home, _) => @dominance.dominates(home, block)
    :statement(home, at) => if home == block {
      at < done
    } else {
      @dominance.dominates(home, block)
    }
  }

  if not is_dominated { fail :not_dominated(use) }
}

// Whether a merge has two different inputs apart from itself. A valid function's needn't, but the
// audits of building and of dropping jumps both ask for that too.
fn has_two_values<V: Owned>(merge: Merge<V>) -> Bool {
  claim if result { joins_two_values(merge) }

  var first: Value? = none
  for _, input in merge.inputs {
    if input == merge.value { continue }
    if first is some(other) and other != input { return true }
    first = input
  }

  false
}
