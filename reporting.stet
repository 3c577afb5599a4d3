// Finds the reads that some path reaches without writing their variable. It takes up each variable
// where the tracer leaves it, and searches forward from the entry through the blocks that it
// marked.

part of ssa

// Its tables are only about the variable that was searched last.
type Reporter {
  // The jumps out of each marked block that keep the variable unwritten and lead to another. Going
  // by all of a block's successors would cost each variable the whole of a wide switch.
  onward: List<List<Block>>,
  // The marked blocks that a path can come to before it writes the variable.
  unwritten: BlockSet,
  // The blocks that have written the variable, at some point among its accesses.
  writers: BlockSet,
}

fn Reporter.new(block_count: Size) -> Reporter {
  Reporter {
    onward: List.filled(block_count, List<Block>()),
    unwritten: BlockSet.new(block_count),
    writers: BlockSet.new(block_count),
  }
}

// Adds a traced variable's uninitialised reads to `reports`.
fn Built.report<V: Key + Copy + Owned, I: Instruction>(
  self,
  tables: Tables,
  variable: V,
  accesses: [Access],
  tracer: Tracer,
  edit reporter: Reporter,
  edit reports: List<Read<V>>,
) {
  proved require @function.has_tables(tables) and has_last_writes(tracer.written, accesses)
  proved require @is_traced(tables, variable, accesses, tracer.expected)
  claim every each: Read<V> {
    reports.has(each)
      == ((old reports).has(each)
        or (each.variable == variable
          and is_uninitialised(@function.blocks, accesses, each.block, each.value)))
  }

  reporter.unwritten.clear()

  // Usually every path is stopped by a write before it's traced back to the entry.
  if tracer.expected.keys.has(entry) {
    list_onward_jumps(tables.predecessors, tracer, edit reporter.onward)
    @function.spread(
      proof_only(tables.predecessors),
      proof_only(accesses),
      proof_only(tracer),
      reporter.onward,
      edit reporter.unwritten,
    )
  }

  proof search_suffices(self, tables, variable, accesses, tracer, reporter.unwritten.members)
  add_reports(variable, accesses, reporter.unwritten, edit reporter.writers, edit reports)
}

fn list_onward_jumps(predecessors: [List<Block>], tracer: Tracer, edit onward: [List<Block>]) {
  claim lists_jumps_into(onward, predecessors, tracer, tracer.expected.keys.members)

  marked = tracer.expected.keys.members
  for block in marked { onward[block.index].clear() }

  for target in marked {
    spec before = onward
    for done, source in predecessors[target.index] {
      invariant every from in marked {
        every to: Block {
          onward[from.index].has(to)
            == (before[from.index].has(to)
              or (to == target
                and predecessors[target.index][..done].has(from)
                and tracer.written.entry_for(from) is none))
        }
      }

      if tracer.written.get(source) is none { onward[source.index].push(target) }
    }
  }
}

// Finds the blocks that the onward jumps lead to from the entry.
fn Function.spread(
  self,
  predecessors: ProofOnly<List<List<Block>>>,
  accesses: ProofOnly<List<Access>>,
  tracer: ProofOnly<Tracer>,
  onward: [List<Block>],
  edit unwritten: BlockSet,
) {
  proved require @has_predecessors(predecessors) and has_last_writes(tracer.written, accesses)
  proved require lists_jumps_into(onward, predecessors, tracer, tracer.expected.keys.members)
  proved require unwritten.members.is_empty() and tracer.expected.keys.members.has(entry)
  claim every block in unwritten.members { can_arrive_unwritten(@blocks, accesses, block) }
  claim is_spread(unwritten.members, predecessors, tracer)

  proof arrives_at_entry(@blocks, accesses)
  unwritten.add(entry)
  var done = 0
  while unwritten.members.get(done) is some(source) {
    invariant every block in unwritten.members {
      tracer.expected.keys.members.has(block) and can_arrive_unwritten(@blocks, accesses, block)
    }

    invariant every at in 0..done {
      every target in onward[unwritten.members[at].index] { unwritten.members.has(target) }
    }

    for target in onward[source.index] {
      proof arrives_by_jump(@blocks, accesses, source, target)
      unwritten.add(target)
    }

    done += 1
  }
}

// Reports each read in one of these blocks that comes before the block's own first write.
fn add_reports<V: Key + Copy + Owned>(
  variable: V,
  accesses: [Access],
  unwritten: BlockSet,
  edit writers: BlockSet,
  edit reports: List<Read<V>>,
) {
  claim every each: Read<V> {
    reports.has(each)
      == ((old reports).has(each)
        or (each.variable == variable
          and unwritten.members.has(each.block)
          and reads_before_writing(accesses, each.block, each.value)))
  }

  if unwritten.members.is_empty() { return }

  writers.clear()
  for at, access in accesses {
    invariant every block: Block {
      writers.members.has(block) == (last_write(accesses[..at], block) is not none)
    }

    match access {
      :write(block, _) => writers.add(block)
      :read(block, value) => if unwritten.has(block) and not writers.has(block) {
        reports.push(Read { value, block, variable })
      }
    }
  }
}
