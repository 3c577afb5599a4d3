// Turns a function's merges into copies between slots.

part of ssa

// Returns a function with no merges that does the same. It fails as `verify` would, or else names
// the first instruction that can run and whose operands come out wrong, by block and then position.
pub fn Function.into_slots(take self) -> SlotFunction<V, I> fails Violation | WrongOperands {
  claim if succeeds { (old self).is_valid() and result.does_the_same_as(old self) }

  tables = @verified_tables()
  plan = @plan(tables)
  plan.audit(self, tables) catch flaw { panic("the conversion made a wrong plan: {flaw}") }

  spec (original, audited) = (self, plan)
  converted = lay_out(self, plan, tables.scopes.dominance)
  proof audit_suffices(converted, original, audited, tables)
  converted
}

// Says where each value is kept, and what has to be copied.
type Plan {
  slot_count: u32 = 0,
  slots: Map<Value, Slot> = Map(),
  // By the jump's source and target. A jump that needs none is left out.
  copies: Map<(Block, Block), List<SlotCopy>> = Map(),
  // The rest is for the audit.
  nesting: Nesting,
  owners: Map<Slot, Owner> = Map(),
  // For each block, the values that have to come through its jumps in slots that they don't own
  // there.
  carried: List<List<Value>> = [],
}

// A slot's first value, and the stretch after its definition in which nothing else writes the slot.
// The audit needn't follow the value through those blocks.
type Owner { value: Value, stretch: Stretch }

fn Plan.copies_on(self, source: Block, target: Block) -> [SlotCopy] {
  if @copies.get((source, target)) is some(copies) { copies } else { [] }
}
