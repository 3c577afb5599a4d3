// Chooses the slots and the copies for a conversion.

part of ssa

fn Function.plan(self, tables: Tables) -> Plan {
  proved require @has_tables(tables)
  claim result.has_nesting_for(tables)

  Scopes { definitions, dominance } = tables.scopes
  var plan = Plan { nesting: Nesting.of(tables.predecessors, dominance) }
  liveness = Liveness.of(self, tables.predecessors, definitions, plan.nesting)
  var sharing = Sharing.new(liveness)
  for block in @blocks {
    for merge in block.merges { sharing.add(merge, liveness) }
  }

  for value in @kept_values(liveness, dominance) {
    plan.give_slot(value, sharing.first_with(value, liveness), tables)
  }

  plan.carried = liveness.live_on_entry(value => {
    owner = plan.owners[plan.slots[value]]
    if owner.value == value { owner.stretch.end } else { 0 }
  })

  plan.add_copies(@blocks, liveness.predecessors)
  plan
}

// Lists the values that get slots, in the order of a listing.
fn Function.kept_values(self, liveness: Liveness, dominance: Dominance) -> List<Value> {
  var values = @initial_values.map(initial => initial.value)
  for index, block in @blocks {
    if not dominance.is_reachable(Block { index: u32(index) }) { continue }
    for merge in block.merges {
      if liveness.is_kept(merge.value) { values.push(merge.value) }
    }

    for statement in block.statements { values.push(statement.value) }
  }

  values
}

// `first` is the first of the values that share the slot.
fn Plan.give_slot(edit self, value: Value, first: Value, tables: Tables) {
  slot = copy @slots.get_or_insert(first, Slot { index: @slot_count })
  if slot.index == @slot_count {
    home = Point.defining(first, tables.scopes.definitions).block
    stretch = Stretch { home, end: tables.predecessors.size }
    @owners[slot] = Owner { value: first, stretch }
    @slot_count += 1
  }

  if value == first { return }

  @slots[value] = slot
  edit stretch = @owners[slot].stretch
  home = Point.defining(value, tables.scopes.definitions).block
  stretch.end = min(stretch.end, @nesting.floor(home, stretch.home))
}

// Call this once the values have their slots, since the spare slot comes after those.
fn Plan.add_copies<V: Owned, I: Instruction>(
  edit self,
  blocks: [BasicBlock<V, I>],
  predecessors: [List<Block>],
) {
  spare = Slot { index: @slot_count }
  for index, block in blocks {
    for source in predecessors[index] {
      var sources = Map<Slot, Slot>()
      for merge in block.merges {
        if @slots.get(merge.value) is some(slot) { sources[slot] = @slots[merge.inputs[source]] }
      }

      copies = in_sequence(sources, spare)
      if copies.any(each => each.to == spare) { @slot_count = spare.index + 1 }
      if not copies.is_empty() { @copies[(source, Block { index: u32(index) })] = copies }
    }
  }
}
