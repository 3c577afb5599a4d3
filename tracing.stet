// The audit of reads. For one variable at a time, it notes which definition the variable has to
// hold as each block starts, and carries that back along every jump until it comes to a write.

part of ssa

// Its tables are only about the variable that was traced last.
type Tracer {
  // The value in each block's last write.
  written: BlockMap,
  // The definition that the variable has to hold as each block starts, after the block's merges.
  expected: BlockMap,
}

fn Tracer.new(block_count: Size) -> Tracer {
  Tracer { written: BlockMap.new(block_count), expected: BlockMap.new(block_count) }
}

fn Built.trace<V: Key + Owned, I: Instruction>(
  self,
  tables: Tables,
  variable: V,
  accesses: [Access],
  edit tracer: Tracer,
) fails Flaw {
  proved require @function.has_tables(tables)
  claim if succeeds { @is_traced(tables, variable, accesses, tracer.expected) }
  claim if succeeds { has_last_writes(tracer.written, accesses) }

  @check_reads(tables.scopes, accesses, edit tracer.written, edit tracer.expected)

  spec at_reads = tracer.expected
  var done = 0
  while tracer.expected.keys.members.get(done) is some(block) {
    // An expectation is never changed or dropped, so a check that has passed stays good.
    invariant extends(tracer.expected, at_reads)
    invariant every at in 0..done {
      @is_carried_back(
        tables,
        variable,
        accesses,
        tracer.expected,
        tracer.expected.keys.members[at],
      )
    }

    @carry_back(tables, variable, block, tracer.written, edit tracer.expected, proof_only(accesses))
    done += 1
  }
}

// A read that follows a write in its own block is checked here. The others become expectations.
fn Built.check_reads(
  self,
  scopes: Scopes,
  accesses: [Access],
  edit written: BlockMap,
  edit expected: BlockMap,
) fails Flaw {
  claim if succeeds { has_last_writes(written, accesses) }
  claim if succeeds {
    every at in 0..accesses.size { @is_accounted_for(scopes, accesses, at, expected) }
  }

  written.clear()
  expected.clear()
  for at, access in accesses {
    // A read sees only the writes that were made before it.
    invariant has_last_writes(written, accesses[..at])

    match access {
      :write(block, value) => written.put(block, value)
      :read(block, value) => if scopes.dominance.is_reachable(block) {
        definition = @resolve(value) else fail :unresolved_read(value)
        scopes.check_use(Use { user: value, operand: definition }, block, whole_block) catch _ {
          fail :unresolved_read(value)
        }

        @expect_held(block, definition, written, edit expected)
      }
    }
  }
}

// Works out what each predecessor has to pass to a block that has an expectation.
fn Built.carry_back<V: Key + Owned, I: Instruction>(
  self,
  tables: Tables,
  variable: V,
  block: Block,
  written: BlockMap,
  edit expected: BlockMap,
  accesses: ProofOnly<List<Access>>,
) fails Flaw {
  proved require @function.has_tables(tables) and has_last_writes(written, accesses)
  claim extends(expected, old expected)
  claim if succeeds {
    @is_carried_back(tables, variable, accesses, expected, block)
  }

  value = expected.get(block) else panic("the block has an expectation")
  definition = tables.scopes.definitions[value.index] else fail :wrong_value(block, value)
  if definition is :statement(home, _) and home == block { fail :wrong_value(block, value) }
  if block == entry {
    :initial(at) = definition else fail :wrong_value(block, value)
    if @function.initial_values[at].variable != variable { fail :wrong_value(block, value) }
  }

  for at, source in tables.predecessors[block.index] {
    invariant every done in 0..at {
      from = tables.predecessors[block.index][done]
      @function.passed(from, block, definition, value) is some(input)
        and @is_held(from, input, last_write(accesses, from), expected)
    }

    input = @function.passed(source, block, definition, value) else fail :wrong_value(block, value)
    @expect_held(source, input, written, edit expected)
  }
}

// Returns what `source` has to pass on for `target` to start with this value, which is defined
// there.
fn Function.passed(
  self,
  source: Block,
  target: Block,
  definition: Definition,
  value: Value,
) -> Value? {
  if definition is :merge(home, at) and home == target {
    try (try (try @blocks.get(home.index)).merges.get(at)).inputs.get(source)
  } else {
    value
  }
}

// Checks that the variable holds this definition after the block's writes, if it has any so far. If
// it has none, that's expected of its start.
fn Built.expect_held(
  self,
  block: Block,
  definition: Value,
  written: BlockMap,
  edit expected: BlockMap,
) fails Flaw {
  claim extends(expected, old expected)
  claim if succeeds {
    @is_held(block, definition, written.entry_for(block), expected)
  }

  if written.get(block) is some(value) {
    if @resolve(value) != definition { fail :wrong_value(block, definition) }
  } else if expected.get(block) is some(other) {
    if other != definition { fail :wrong_value(block, definition) }
  } else {
    expected.put(block, definition)
  }
}
