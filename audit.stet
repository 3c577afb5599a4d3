// Checks a finished function against the builder's promises. It relies on nothing that the lookup
// or the resolution worked out, so those can be changed without touching a proof.

part of ssa

// A bug in this package. No description should cause one.
type Flaw =
  | needless_merge(Value)
  | replaced_statement(Value)
  | unresolved_read(Value)
  | wrong_value(Block, Value)

fn Built.audit<V: Key + Owned, I: Instruction>(self, variables: Map<V, Variable>, tables: Tables)
    fails Flaw {
  proved require @function.has_tables(tables)
  claim if succeeds { @gives_what_variables_hold(variables) }
  claim if succeeds {
    @function.has_no_merge_of_one_value() and @resolves_statements_to_themselves()
  }

  for block in @function.blocks {
    for merge in block.merges { check_is_needed(merge) }
    for statement in block.statements {
      if @resolve(statement.value) != statement.value { fail :replaced_statement(statement.value) }
    }
  }

  var tracer = Tracer.new(@function.blocks.size)
  for variable, known in variables {
    @trace(tables, variable, known.accesses, edit tracer)
    proof tracing_suffices(self, tables, variable, known.accesses, tracer.expected)
  }
}

fn check_is_needed<V: Owned>(merge: Merge<V>) fails Flaw {
  claim if succeeds { joins_two_values(merge) }

  var first: Value? = none
  for _, input in merge.inputs {
    invariant if first is some(seen) { seen != merge.value and has_input(merge, seen) }

    if input == merge.value { continue }
    if first is some(other) and other != input { return }
    first = input
  }

  fail :needless_merge(merge.value)
}
