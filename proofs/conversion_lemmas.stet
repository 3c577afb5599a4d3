// Shows that the audit of a plan, which looks at one block or jump at a time, covers every path.

part of ssa

spec fn AnnotatedPlan.has_nesting_for(self, tables: Tables) -> Bool {
  identical(@nesting.dominance, tables.scopes.dominance) and @nesting.fits(tables.predecessors)
}

spec fn AnnotatedPlan.owner_at(self, slot: Slot, here: Block) -> Value? {
  owner = try @owners.get(slot.index)
  if @nesting.is_in(owner.stretch, here.index) { owner.value } else { none }
}

spec fn AnnotatedPlan.is_owner(self, value: Value, here: Block) -> Bool {
  @plan.slots.get(value) is some(slot) and @owner_at(slot, here) == value
}

spec fn AnnotatedPlan.takes_as_held(self, value: Value, here: Block, held: Holdings) -> Bool {
  @is_owner(value, here) or (@plan.slots.get(value) is some(slot) and held.get(slot) == value)
}

// Whether a value is in its slot once that many of a block's statements have run.
spec fn AnnotatedPlan.holds<V: Owned, I: Instruction>(
  self,
  function: Function<V, I>,
  here: Block,
  done: Int,
  value: Value,
) -> Bool {
  decreases done

  block = function.blocks.get(here.index) else return false
  if not @plan.slots.has(value) { return false }
  if not 0 < done <= block.statements.size { return @starts_with(function, here, value) }

  defined = block.statements[done - 1].value
  defined == value
    or (@plan.slots.get(defined) != @plan.slots.get(value)
      and @holds(function, here, done - 1, value))
}

spec fn AnnotatedPlan.starts_with<V: Owned, I: Instruction>(
  self,
  function: Function<V, I>,
  here: Block,
  value: Value,
) -> Bool {
  @is_owner(value, here)
    or if here == entry {
      any initial in function.initial_values { initial.value == value }
    } else {
      (here.index < @carried.size and @carried[here.index].has(value))
        or (here.index < function.blocks.size
          and any merge in function.blocks[here.index].merges { merge.value == value })
    }
}

// Whether all that the audit takes to be in its slot really is.
spec fn AnnotatedPlan.is_true_of<V: Owned, I: Instruction>(
  self,
  held: Holdings,
  function: Function<V, I>,
  here: Block,
  done: Int,
) -> Bool {
  every value: Value {
    if @takes_as_held(value, here, held) { @holds(function, here, done, value) }
  }
}

spec fn AnnotatedPlan.may_define(self, value: Value, here: Block) -> Bool {
  @plan.slots.get(value) is some(slot)
    and if @owners.get(slot.index) is some(owner) {
      owner.value == value or @nesting.place(here.index) >= owner.stretch.end
    }
}

spec fn AnnotatedPlan.respects_owners<V: Owned, I: Instruction>(
  self,
  function: Function<V, I>,
  here: Block,
) -> Bool {
  block = function.blocks.get(here.index) else return false
  every statement in block.statements { @may_define(statement.value, here) }
}

// Whether the only way into an owner's stretch is through the block that defines it.
spec fn AnnotatedPlan.is_sound_owner<V: Owned, I: Instruction>(
  self,
  function: Function<V, I>,
  owner: Owner,
) -> Bool {
  home = function.blocks.get(owner.stretch.home.index) else return false
  @nesting.cuts_no_loop(owner.stretch)
    and ((any statement in home.statements { statement.value == owner.value })
      or (any merge in home.merges { merge.value == owner.value })
      or (owner.stretch.home == entry
        and any initial in function.initial_values { initial.value == owner.value }))
}

spec fn AnnotatedPlan.parts_initial_values<V: Owned>(
  self,
  initial_values: [InitialValue<V>],
) -> Bool {
  every at, initial in initial_values {
    @may_define(initial.value, entry) and every earlier in 0..at {
      @plan.slots.get(initial_values[earlier].value) != @plan.slots.get(initial.value)
    }
  }
}

// The slot whose old contents this one has, after that many of the copies.
spec fn origin_of(copies: [SlotCopy], done: Int, slot: Slot) -> Slot {
  decreases done

  if not 0 < done <= copies.size { return slot }
  origin_of(
    copies,
    done - 1,
    if copies[done - 1].to == slot { copies[done - 1].from } else { slot },
  )
}

// Whether a jump's copies leave a slot with a value that its source ends with.
spec fn AnnotatedPlan.brings<V: Owned, I: Instruction>(
  self,
  function: Function<V, I>,
  source: Block,
  target: Block,
  value: Value,
  slot: Slot,
) -> Bool {
  block = function.blocks.get(source.index) else return false
  copies = @plan.copies_on(source, target)
  @holds(function, source, block.statements.size, value)
    and @plan.slots.get(value) == origin_of(copies, copies.size, slot)
}

spec fn AnnotatedPlan.is_sound_jump<V: Owned, I: Instruction>(
  self,
  function: Function<V, I>,
  source: Block,
  target: Block,
) -> Bool {
  copies = @plan.copies_on(source, target)
  target.index < function.blocks.size
    and target.index < @carried.size
    and @nesting.allows_jump(source.index, target.index)
    and (every slot: Slot {
      if @owner_at(slot, target) is not none { origin_of(copies, copies.size, slot) == slot }
    })
    and (every value: Value {
      if @carried[target.index].has(value) {
        @plan.slots.get(value) is some(slot) and @brings(function, source, target, value, slot)
      }
    })
    and every merge in function.blocks[target.index].merges {
      if @plan.slots.get(merge.value) is some(slot) {
        merge.inputs.get(source) is some(input) and @brings(function, source, target, input, slot)
      }
    }
}

spec fn AnnotatedPlan.has_operands<V: Owned, I: Instruction>(
  self,
  function: Function<V, I>,
  here: Block,
) -> Bool {
  block = function.blocks.get(here.index) else return false
  every done, statement in block.statements {
    every operand in statement.instruction.operands() { @holds(function, here, done, operand) }
  }
}

spec fn AnnotatedPlan.is_sound_block<V: Owned, I: Instruction>(
  self,
  function: Function<V, I>,
  here: Block,
) -> Bool {
  @has_operands(function, here)
    and @respects_owners(function, here)
    and every target in function.blocks[here.index].successors {
      @is_sound_jump(function, here, target)
    }
}

spec fn AnnotatedPlan.is_sound<V: Owned, I: Instruction>(
  self,
  function: Function<V, I>,
  dominance: Dominance,
) -> Bool {
  @parts_initial_values(function.initial_values)
    and (every owner in @owners { @is_sound_owner(function, owner) })
    and every here: Block {
      if here.index < function.blocks.size and dominance.has_position(here.index) {
        @is_sound_block(function, here)
      }
    }
}

spec fn ends_with_copies<I: Instruction>(
  steps: [SlotStep<I>],
  first: Int,
  copies: [SlotCopy],
) -> Bool {
  first >= 0
    and steps.size == first + copies.size
    and every at in first..steps.size { steps[at] is :copy(each) and each == copies[at - first] }
}

spec fn keeps_detours<I: Instruction>(later: [SlotBlock<I>], earlier: [SlotBlock<I>]) -> Bool {
  later.size >= earlier.size and every at, block in earlier { identical(later[at], block) }
}

// Whether going to `next` makes a jump's copies, if it has any, and then comes to its target.
spec fn Plan.leads_to<I: Instruction>(
  self,
  source: Block,
  next: Block,
  target: Block,
  block_count: Int,
  detours: [SlotBlock<I>],
) -> Bool {
  if not @copies.has((source, target)) { return next == target }

  detour = detours.get(next.index - block_count) else return false
  detour.successors == [target] and ends_with_copies(detour.steps, 0, @copies_on(source, target))
}

spec fn Plan.is_layout<V: Owned, I: Instruction>(
  self,
  before: BasicBlock<V, I>,
  here: Block,
  after: SlotBlock<I>,
  block_count: Int,
  detours: [SlotBlock<I>],
) -> Bool {
  starts_with_statements(after.steps, before.statements, @slots)
    and after.successors.size == before.successors.size
    and if before.successors.size == 1 {
      after.successors == before.successors
        and ends_with_copies(
          after.steps,
          before.statements.size,
          @copies_on(here, before.successors[0]),
        )
    } else {
      after.steps.size == before.statements.size and every at, target in before.successors {
        @leads_to(here, after.successors[at], target, block_count, detours)
      }
    }
}

spec fn SlotFunction.follows(
  self,
  plan: Plan,
  original: Function<V, I>,
  dominance: Dominance,
) -> Bool {
  count = original.blocks.size
  identical(@slots, plan.slots)
    and lists_initial_values(@initial_slots, original.initial_values, @slots)
    and @blocks.size >= count
    and every here: Block {
      if here.index < count and dominance.has_position(here.index) {
        plan.is_layout(
          original.blocks[here.index],
          here,
          @blocks[here.index],
          count,
          @blocks[count..],
        )
      }
    }
}

// All that's known of a conversion once it's laid out.
spec fn SlotFunction.is_audited(
  self,
  original: Function<V, I>,
  annotated: AnnotatedPlan,
  dominance: Dominance,
) -> Bool {
  original.has_plain_entry()
    and fits_blocks(dominance, original.blocks)
    and annotated.is_sound(original, dominance)
    and @follows(annotated.plan, original, dominance)
}

// The last of the original blocks on a path.
spec fn Function.last_old_block(self, path: [Block]) -> Block {
  last = path.last() else return entry
  if last.index < @blocks.size or path.size == 1 { last } else { path[path.size - 2] }
}

// A path that ends in a new block came to it from the source of the jump that it's for.
proof fn follows_original_path<V: Owned, I: Instruction>(
  converted: SlotFunction<V, I>,
  original: Function<V, I>,
  annotated: AnnotatedPlan,
  dominance: Dominance,
  path: [Block],
) {
  require converted.is_audited(original, annotated, dominance), converted.is_path(path)
  decreases path.size

  spec (plain, source) = (original.without_new_blocks(path), original.last_old_block(path))
  claim source.index < original.blocks.size and dominance.has_position(source.index)
  claim original.is_path(plain) and plain[plain.size - 1] == source
  claim if path[path.size - 1].index >= original.blocks.size {
    path[path.size - 1].index < converted.blocks.size
      and converted.blocks[source.index].steps.size == original.blocks[source.index].statements.size
      and converted.blocks[path[path.size - 1].index].successors is [target]
      and original.blocks[source.index].successors.has(target)
      and ends_with_copies(
        converted.blocks[path[path.size - 1].index].steps,
        0,
        annotated.plan.copies_on(source, target),
      )
  }

  if path.size > 1 {
    follows_original_path(converted, original, annotated, dominance, path[..path.size - 1])
  }
}

proof fn copies_have_origins<I: Instruction>(
  steps: [SlotStep<I>],
  first: Int,
  copies: [SlotCopy],
  done: Int,
  slot: Slot,
) {
  require ends_with_copies(steps, first, copies), 0 <= done <= copies.size
  decreases done
  claim source_of(steps, first + done, slot)
    == source_of(steps, first, origin_of(copies, done, slot))

  if done > 0 {
    each = copies[done - 1]
    copies_have_origins(
      steps,
      first,
      copies,
      done - 1,
      if each.to == slot { each.from } else { slot },
    )
  }
}

// Returns the part of a path that ends with the source of its last jump in the original.
spec fn Function.up_to_source(self, path: [Block]) -> [Block] {
  if path.size < 2 { return path }
  if path[path.size - 2].index < @blocks.size {
    path[..path.size - 1]
  } else {
    path[..path.size - 2]
  }
}

// Wherever a jump's copies were put, they all run between its source's statements and its target.
proof fn jump_makes_its_copies<V: Owned, I: Instruction>(
  converted: SlotFunction<V, I>,
  original: Function<V, I>,
  annotated: AnnotatedPlan,
  dominance: Dominance,
  path: [Block],
  slot: Slot,
) {
  require converted.is_audited(original, annotated, dominance), converted.is_path(path)
  require path.size > 1, path[path.size - 1].index < original.blocks.size

  spec (before, target) = (original.up_to_source(path), path[path.size - 1])
  claim converted.is_path(before) and before.size < path.size
  claim original.without_new_blocks(path) == original.without_new_blocks(before) + [target]
  claim before.last() is some(source)
    and original.blocks.get(source.index) is some(block)
    and block.successors.has(target)
    and identical(
      converted.content(original, path, 0, slot),
      converted.content(
        original,
        before,
        block.statements.size,
        origin_of(
          annotated.plan.copies_on(source, target),
          annotated.plan.copies_on(source, target).size,
          slot,
        ),
      ),
    )

  previous = path[path.size - 2]
  follows_original_path(converted, original, annotated, dominance, path[..path.size - 1])
  source = original.last_old_block(path[..path.size - 1])
  copies = annotated.plan.copies_on(source, target)
  first = if previous == source { original.blocks[source.index].statements.size } else { 0 }
  prove ends_with_copies(converted.blocks[previous.index].steps, first, copies)
  copies_have_origins(converted.blocks[previous.index].steps, first, copies, copies.size, slot)
}

// Before its stretch ends, an owner stays in its slot once it's there.
proof fn owner_stays<V: Owned, I: Instruction>(
  annotated: AnnotatedPlan,
  function: Function<V, I>,
  here: Block,
  done: Int,
  slot: Slot,
  owner: Owner,
) {
  require annotated.respects_owners(function, here),
    0 <= done <= function.blocks[here.index].statements.size
  require annotated.plan.slots.get(owner.value) == slot, annotated.owners.get(slot.index) == owner
  require annotated.nesting.place(here.index) < owner.stretch.end
  decreases done

  spec statements = function.blocks[here.index].statements
  claim if annotated.starts_with(function, here, owner.value)
      or any at in 0..done { statements[at].value == owner.value } {
    annotated.holds(function, here, done, owner.value)
  }

  if done > 0 {
    owner_stays(annotated, function, here, done - 1, slot, owner)
  }
}

proof fn jump_brings_owner<V: Owned, I: Instruction>(
  annotated: AnnotatedPlan,
  function: Function<V, I>,
  source: Block,
  target: Block,
  value: Value,
  slot: Slot,
) {
  require function.has_plain_entry(),
    every owner in annotated.owners { annotated.is_sound_owner(function, owner) }
  require annotated.respects_owners(function, source),
    annotated.is_sound_jump(function, source, target)
  require annotated.plan.slots.get(value) == slot
  claim if annotated.is_owner(value, target) {
    annotated.brings(function, source, target, value, slot)
  }

  if annotated.is_owner(value, target) and annotated.owners.get(slot.index) is some(owner) {
    owner_stays(
      annotated,
      function,
      source,
      function.blocks[source.index].statements.size,
      slot,
      owner,
    )
  }
}

// However a run comes to a point, a value that the audit takes to be in its slot is there.
proof fn held_value_is_in_its_slot<V: Owned, I: Instruction>(
  converted: SlotFunction<V, I>,
  original: Function<V, I>,
  annotated: AnnotatedPlan,
  dominance: Dominance,
  path: [Block],
  done: Int,
  value: Value,
  slot: Slot,
) {
  require converted.is_audited(original, annotated, dominance), converted.is_path(path)
  require path[path.size - 1].index < original.blocks.size
  require 0 <= done <= original.blocks[path[path.size - 1].index].statements.size
  require annotated.holds(original, path[path.size - 1], done, value),
    annotated.plan.slots.get(value) == slot
  decreases (path.size, done)
  claim identical(
    converted.content(original, path, done, slot),
    original.content_so_far(original.without_new_blocks(path), done, value),
  )

  here = path[path.size - 1]
  block = original.blocks[here.index]
  follows_original_path(converted, original, annotated, dominance, path)
  if done > 0 {
    prove is_step_for(
      converted.blocks[here.index].steps[done - 1],
      block.statements[done - 1],
      annotated.plan.slots,
    )
    if block.statements[done - 1].value != value {
      held_value_is_in_its_slot(
        converted,
        original,
        annotated,
        dominance,
        path,
        done - 1,
        value,
        slot,
      )
    }
  } else if path.size > 1 {
    jump_makes_its_copies(converted, original, annotated, dominance, path, slot)
    before = original.up_to_source(path)
    follows_original_path(converted, original, annotated, dominance, before)
    source = before[before.size - 1]
    jump_brings_owner(annotated, original, source, here, value, slot)
    input = if block.merges.first_where(each => each.value == value) is some(merge) {
      merge.inputs.get(source) else value
    } else {
      value
    }

    copies = annotated.plan.copies_on(source, here)
    held_value_is_in_its_slot(
      converted,
      original,
      annotated,
      dominance,
      before,
      original.blocks[source.index].statements.size,
      input,
      origin_of(copies, copies.size, slot),
    )
  }
}

proof fn audit_suffices<V: Owned, I: Instruction>(
  converted: SlotFunction<V, I>,
  original: Function<V, I>,
  annotated: AnnotatedPlan,
  tables: Tables,
) {
  require original.has_tables(tables), annotated.is_sound(original, tables.scopes.dominance)
  require converted.follows(annotated.plan, original, tables.scopes.dominance)
  claim converted.does_the_same_as(original)

  dominance = tables.scopes.dominance
  prove fits_blocks(dominance, original.blocks)
  prove every route: Route {
    if original.is_path(route.path) {
      converted.keeps_block(original, route.path[route.path.size - 1])
    }
  } by {
    passes_dominators(dominance, tables.predecessors, route.path, route.path.size - 1, entry)
  }

  prove every route: Route {
    if converted.is_path(route.path) { converted.runs_alike(original, route.path) }
  } by {
    path = route.path
    follows_original_path(converted, original, annotated, dominance, path)
    if original.blocks.get(path[path.size - 1].index) is some(block) {
      prove every done, statement in block.statements {
        every operand in statement.instruction.operands() {
          annotated.plan.slots.get(operand) is some(slot)
            and identical(
              converted.content(original, path, done, slot),
              original.content_so_far(original.without_new_blocks(path), done, operand),
            )
        }
      } by {
        if annotated.plan.slots.get(operand) is some(slot) {
          held_value_is_in_its_slot(
            converted, original, annotated, dominance, path, done, operand, slot,
          )
        }
      }
    }
  }
}
