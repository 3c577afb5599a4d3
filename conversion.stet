// Turns a function's merges into copies between slots. It makes a plan (planning.stet), has that
// audited (plan_audit.stet), and then lays out the blocks by it (layout.stet).

part of ssa

// Returns a function with no merges that does the same. It fails as `verify` would, or else names
// the first instruction that can run and whose operands come out wrong, by block and then position.
pub fn Function.into_slots(take self) -> SlotFunction<V, I> fails Violation | WrongOperands {
  claim if succeeds { (old self).is_valid() and result.does_the_same_as(old self) }

  tables = @verified_tables()
  annotated = @annotated_plan(tables)
  annotated.audit(self, tables) catch flaw { panic("the conversion made a wrong plan: {flaw}") }

  spec (original, audited) = (self, annotated)
  converted = lay_out(self, take annotated.plan, tables.scopes.dominance)
  proof audit_suffices(converted, original, audited, tables)
  converted
}

// Says where each value is kept, and what has to be copied.
type Plan {
  slot_count: u32 = 0,
  // New slots come in order, each with the value that's first in the nesting's order.
  slots: Map<Value, Slot> = Map(),
  // By the jump's source and target. A jump that needs none is left out.
  copies: Map<(Block, Block), List<SlotCopy>> = Map(),
}

fn Plan.copies_on(self, source: Block, target: Block) -> [SlotCopy] {
  if @copies.get((source, target)) is some(copies) { copies } else { [] }
}
