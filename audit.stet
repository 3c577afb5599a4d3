// Checks a finished function against the builder's promises. It trusts none of the merges or
// definitions that were worked out, so the way to find those can change without touching a proof.

part of ssa

// A bug in the builder. No description should cause one.
type Flaw =
  | needless_merge(Value)
  | replaced_statement(Value)
  | unresolved_read(Value)
  | wrong_value(Block, Value)
  | wrong_initial_values

// Returns the uninitialised reads, in the order that they were made.
fn Built.audit<V: Key + Copy + Owned, I: Instruction>(
  self,
  variables: Map<V, Variable>,
  tables: Tables,
) -> List<Read<V>> fails Flaw {
  proved require @function.has_tables(tables)
  claim if succeeds { @gives_what_variables_hold(variables) }
  claim if succeeds { are_exact_reports(result, @function.blocks, variables) }
  claim if succeeds { result.is_empty() == @function.initial_values.is_empty() }
  claim if succeeds {
    @function.has_no_merge_of_one_value() and @resolves_statements_to_themselves()
  }

  for block in @function.blocks {
    for merge in block.merges {
      if not has_two_values(merge) { fail :needless_merge(merge.value) }
    }

    for statement in block.statements {
      if @resolve(statement.value) != statement.value { fail :replaced_statement(statement.value) }
    }
  }

  var tracer = Tracer.new(@function.blocks.size), reporter = Reporter.new(@function.blocks.size)
  var reports = List<Read<V>>()
  for variable, known in variables {
    invariant every each: Read<V> {
      reports.has(each)
        == (not _rest.has(each.variable)
          and is_uninitialised(
            @function.blocks,
            accesses_of(variables, each.variable),
            each.block,
            each.value,
          ))
    }

    @trace(tables, variable, known.accesses, edit tracer)
    proof tracing_suffices(self, tables, variable, known.accesses, tracer.expected)
    @report(tables, variable, known.accesses, tracer, edit reporter, edit reports)
  }

  if reports.is_empty() != @function.initial_values.is_empty() { fail :wrong_initial_values }
  reports.sort_by_int(each => each.value.index)
  reports
}
