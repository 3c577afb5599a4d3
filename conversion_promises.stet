// Says what a converted function has to do with the original. The conversion's claim uses these
// definitions, which are never compiled.

part of ssa

// All that's promised of the conversion.
spec fn SlotFunction.does_the_same_as(self, original: Function<V, I>) -> Bool {
  lists_initial_values(@initial_slots, original.initial_values, @slots) and every route: Route {
    (if original.is_path(route.path) { @keeps_block(original, route.path[route.path.size - 1]) })
      and if @is_path(route.path) { @runs_alike(original, route.path) }
  }
}

spec fn lists_initial_values<V: Owned>(
  listed: [InitialSlot<V>],
  initial_values: [InitialValue<V>],
  slots: Map<Value, Slot>,
) -> Bool {
  listed.size == initial_values.size and every at, initial in initial_values {
    slots.get(initial.value) == listed[at].slot and identical(initial.variable, listed[at].variable)
  }
}

// Whether a block has its instructions in order and then only copies, and each of its jumps still
// leads where it did.
spec fn SlotFunction.keeps_block(self, original: Function<V, I>, here: Block) -> Bool {
  before = original.blocks.get(here.index) else return false
  after = @blocks.get(here.index) else return false
  starts_with_statements(after.steps, before.statements, @slots)
    and are_copies(after.steps[before.statements.size..])
    and after.successors.size == before.successors.size
    and every at, target in before.successors {
      after.successors[at] == target or @is_detour(original, after.successors[at], target)
    }
}

spec fn starts_with_statements<I: Instruction>(
  steps: [SlotStep<I>],
  statements: [Statement<I>],
  slots: Map<Value, Slot>,
) -> Bool {
  steps.size >= statements.size
    and every at, statement in statements { is_step_for(steps[at], statement, slots) }
}

// Whether a step is this statement, with its value and its operands replaced by their slots.
spec fn is_step_for<I: Instruction>(
  step: SlotStep<I>,
  statement: Statement<I>,
  slots: Map<Value, Slot>,
) -> Bool {
  :run(slot, instruction) = step else return false
  (before, after) = (statement.instruction.operands(), instruction.operands())
  slots.get(statement.value) == slot
    and after.size == before.size
    and every at, operand in before { slots.get(operand) == after[at] }
}

spec fn are_copies<I: Instruction>(steps: [SlotStep<I>]) -> Bool {
  every step in steps { step is :copy(_) }
}

// Whether this is a new block, which only makes copies and then jumps to the target.
spec fn SlotFunction.is_detour(self, original: Function<V, I>, here: Block, target: Block) -> Bool {
  block = @blocks.get(here.index) else return false
  here.index >= original.blocks.size and are_copies(block.steps) and block.successors == [target]
}

spec fn SlotFunction.is_path(self, path: [Block]) -> Bool {
  path.size > 0 and path[0] == entry and every step in 1..path.size {
    path[step - 1].index < @blocks.size and @blocks[path[step - 1].index].successors.has(path[step])
  }
}

// Whether a path is one of the original's once its new blocks are left out, and each instruction in
// its last block finds in its operands' slots what it would have been given there.
spec fn SlotFunction.runs_alike(self, original: Function<V, I>, path: [Block]) -> Bool {
  last = path.last() else return false
  plain = original.without_new_blocks(path)
  original.is_path(plain)
    and if original.blocks.get(last.index) is some(block) {
      every done, statement in block.statements {
        every operand in statement.instruction.operands() {
          @slots.get(operand) is some(slot)
            and identical(
              @content(original, path, done, slot),
              original.content_so_far(plain, done, operand),
            )
        }
      }
    }
}

spec fn Function.without_new_blocks(self, path: [Block]) -> [Block] {
  last = path.last() else return []
  before = @without_new_blocks(path[..path.size - 1])
  if last.index < @blocks.size { before + [last] } else { before }
}

// Like `content`, when only `done` of the last block's statements have run.
spec fn Function.content_so_far(self, path: [Block], done: Int, value: Value) -> Content<V>? {
  block = try @blocks.get((try path.last()).index)
  before = path[..path.size - 1]
  if any at, each in block.statements { at < done and each.value == value } {
    return :computed(value, path.size)
  }

  if block.merges.first_where(each => each.value == value) is some(merge) {
    return @content(before, try merge.inputs.get(try before.last()))
  }

  @content(before, value)
}

// What a slot holds once a run has come along a path and done that many steps of the last block, or
// none if nothing has been put in it. A result is named as it is in the original.
spec fn SlotFunction.content(
  self,
  original: Function<V, I>,
  path: [Block],
  done: Int,
  slot: Slot,
) -> Content<V>? {
  last = try path.last()
  match source_of((try @blocks.get(last.index)).steps, done, slot) {
    :step(at) => {
      statement = try (try original.blocks.get(last.index)).statements.get(at)
      :computed(statement.value, original.without_new_blocks(path).size)
    }
    :start(from) => {
      if path.size == 1 {
        return :initial((try @initial_slots.first_where(each => each.slot == from)).variable)
      }

      previous = try @blocks.get(path[path.size - 2].index)
      @content(original, path[..path.size - 1], previous.steps.size, from)
    }
  }
}

// The instruction at one of a block's steps, or a slot as the block started.
spec type SlotSource = step(Int) | start(Slot)

// Where a slot's contents have come from, once that many of a block's steps are done.
spec fn source_of<I: Instruction>(steps: [SlotStep<I>], done: Int, slot: Slot) -> SlotSource {
  decreases done

  if not 0 < done <= steps.size { return :start(slot) }
  match steps[done - 1] {
    :copy(each) => source_of(steps, done - 1, if each.to == slot { each.from } else { slot })
    :run(to, _) => if to == slot { :step(done - 1) } else { source_of(steps, done - 1, slot) }
  }
}
