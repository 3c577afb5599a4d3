// Chooses the slots and the copies for a conversion.

part of ssa

fn Function.annotated_plan(self, tables: Tables) -> AnnotatedPlan {
  proved require @has_tables(tables)
  claim result.has_nesting_for(tables)

  Scopes { definitions, dominance } = tables.scopes
  nesting = Nesting.of(tables.predecessors, dominance)
  liveness = Liveness.of(self, tables.predecessors, definitions, nesting)
  AnnotatedPlan.of(@plan(liveness), nesting, liveness, definitions)
}

fn Function.plan(self, liveness: Liveness) -> Plan {
  var sharing = Sharing.new(liveness)
  for block in @blocks {
    for merge in block.merges { sharing.add(merge, liveness) }
  }

  var plan = Plan {}
  for value in @kept_values(liveness) { plan.give_slot(value, sharing.first_with(value, liveness)) }

  plan.add_copies(@blocks, liveness.predecessors)
  plan
}

// Lists the values that get slots, in the order of a listing.
fn Function.kept_values(self, liveness: Liveness) -> List<Value> {
  dominance = liveness.nesting.dominance
  var values = @initial_values.map(initial => initial.value)
  for index, block in @blocks {
    if not dominance.is_reachable(Block { index: u32(index) }) { continue }
    for merge in block.merges {
      if liveness.is_kept(merge.value) { values.push(merge.value) }
    }

    for statement in block.statements { values.push(statement.value) }
  }

  values
}

// `first` is the first of the values that share the slot.
fn Plan.give_slot(edit self, value: Value, first: Value) {
  slot = copy @slots.get_or_insert_by(first, () => {
    @slot_count += 1
    Slot { index: @slot_count - 1 }
  })

  if value != first { @slots[value] = slot }
}

// Call this once the values have their slots, since the spare slot comes after those.
fn Plan.add_copies<V: Owned, I: Instruction>(
  edit self,
  blocks: [BasicBlock<V, I>],
  predecessors: [List<Block>],
) {
  spare = Slot { index: @slot_count }
  for index, block in blocks {
    for source in predecessors[index] {
      var sources = Map<Slot, Slot>()
      for merge in block.merges {
        if @slots.get(merge.value) is some(slot) { sources[slot] = @slots[merge.inputs[source]] }
      }

      copies = in_sequence(sources, spare)
      if copies.any(each => each.to == spare) { @slot_count = spare.index + 1 }
      if not copies.is_empty() { @copies[(source, Block { index: u32(index) })] = copies }
    }
  }
}
