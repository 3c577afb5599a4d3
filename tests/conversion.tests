// The conversion to slots, on small programs that can be run.
import ssa { Block, Builder, Function, Instruction, SlotFunction, Use, Value, entry }
import ./helpers { Ticket, b, counting_loop, statement, v, with_blocks }
import ./scripts { Op, Script, arm_and_join, copies, end, print, run, set }

test "a merge shares one slot with both of its inputs" {
  function = arm_and_join()
  converted = function.into_slots()
  slot = converted.slots[function.blocks[2].merges[0].value]
  expect converted.slots[v(0)] == slot and converted.slots[v(2)] == slot
  expect copies(converted) == [0, 0, 0]
  expect run(converted, [0]) == [2] and run(converted, [1]) == [1]
}

test "a loop that doubles a number needs no copies" {
  var script = with_blocks<Op>(4)
  set(edit script, 0, "limit", :constant(100))
  set(edit script, 0, "n", :constant(1))
  end(edit script, 0, [1])
  is_less = script.append(b(1), :less(script.read(b(1), "n"), script.read(b(1), "limit")))
  end(edit script, 1, [2, 3], :branch(is_less))
  set(edit script, 2, "n", :add(script.read(b(2), "n"), script.read(b(2), "n")))
  end(edit script, 2, [1])
  print(edit script, 3, "n")

  converted = script.finish().function.into_slots()
  expect copies(converted) == [0, 0, 0, 0]
  expect run(converted) == [128]
}

// a = 1; b = 2; while … { t = a; a = b; b = t }
fn swapping_loop() -> Script {
  var script = with_blocks<Op>(4)
  set(edit script, 0, "a", :constant(1))
  set(edit script, 0, "b", :constant(2))
  end(edit script, 0, [1])
  end(edit script, 1, [2, 3], :choice)
  for (to, from) in [("t", "a"), ("a", "b"), ("b", "t")] {
    script.write(b(2), to, script.read(b(2), from))
  }

  end(edit script, 2, [1])
  script
}

test "a swap takes three copies, by way of the spare slot" {
  var script = swapping_loop()
  for variable in ["a", "b"] { print(edit script, 3, variable) }

  converted = script.finish().function.into_slots()
  spare = v(converted.slot_count - 1)
  expect copies(converted) == [0, 0, 3, 0]
  expect not converted.slots.values().has(spare)
  expect converted.blocks[2].steps[0] is :copy(first) and first.to == spare
  expect run(converted, [0, 0, 0, 1]) == [2, 1]
  expect run(converted, [0, 0, 1]) == [1, 2]
}

test "two swaps on one jump share the spare slot" {
  variables = ["a", "b", "c", "d"]
  var script = with_blocks<Op>(4)
  for at, variable in variables { set(edit script, 0, variable, :constant(at)) }
  end(edit script, 0, [1])
  end(edit script, 1, [2, 3])
  for (to, from) in [("t", "a"), ("a", "b"), ("b", "t"), ("t", "c"), ("c", "d"), ("d", "t")] {
    script.write(b(2), to, script.read(b(2), from))
  }

  end(edit script, 2, [1])
  for variable in variables { print(edit script, 3, variable) }

  converted = script.finish().function.into_slots()
  expect converted.slot_count == 9
  expect copies(converted) == [0, 0, 6, 0]
  expect converted.blocks[2].steps.count(step => step is :copy(each) and each.to == v(8)) == 2
  expect converted.blocks[2].steps.count(step => step is :copy(each) and each.from == v(8)) == 2
}

test "merges that only use each other get no slots or copies" {
  function = swapping_loop().finish().function
  converted = function.into_slots()
  expect function.blocks[1].merges.map(merge => converted.slots.has(merge.value)) == [false, false]
  expect copies(converted) == [0, 0, 0, 0]
  expect converted.slot_count == 3  // Two constants and a choice.
}

test "a value that outlives its loop has the back jump's copy put in a new block" {
  var script = with_blocks<Op>(3)
  set(edit script, 0, "i", :constant(0))
  end(edit script, 0, [1])
  script.write(b(1), "old", script.read(b(1), "i"))
  set(edit script, 1, "i", :add(script.read(b(1), "i"), script.append(b(1), :constant(1))))
  is_less = script.append(b(1), :less(script.read(b(1), "i"), script.append(b(1), :constant(3))))
  end(edit script, 1, [1, 2], :branch(is_less))
  print(edit script, 2, "old")

  converted = script.finish().function.into_slots()
  expect copies(converted) == [0, 0, 0, 1]
  expect converted.blocks.map(block => block.successors) == [[b(1)], [b(3), b(2)], [], [b(1)]]
  expect run(converted) == [2]
}

test "an instruction that stands for a jump gets its operand before the copies change it" {
  var script = with_blocks<Op>(3)
  set(edit script, 0, "x", :constant(1))
  set(edit script, 0, "y", :constant(5))
  end(edit script, 0, [1, 2], :choice)
  old_x = script.read(b(1), "x")
  script.write(b(1), "x", script.read(b(1), "y"))
  end(edit script, 1, [2], :leave(old_x))
  for variable in ["x", "y"] { print(edit script, 2, variable) }

  converted = script.finish().function.into_slots()
  expect converted.blocks[1].steps is [:run(_, :leave(_)), :copy(_)]
  expect copies(converted) == [0, 1, 0]
  expect run(converted, [0]) == [1, 5, 5]
}

test "repeated jumps share one new block" {
  var script = with_blocks<Op>(3)
  set(edit script, 0, "x", :constant(1))
  script.write(entry, "y", script.read(entry, "x"))
  end(edit script, 0, [2, 1, 2], :choice)
  set(edit script, 1, "x", :constant(2))
  end(edit script, 1, [2])
  for variable in ["x", "y"] { print(edit script, 2, variable) }

  converted = script.finish().function.into_slots()
  expect copies(converted) == [0, 0, 0, 1]
  expect converted.blocks[0].successors == [b(3), b(1), b(3)]
  expect [0, 1, 2].map(way => run(converted, [way])) == [[1, 1], [2, 1], [1, 1]]
}

test "a register that's reused for two jobs becomes two slots" {
  var script = with_blocks<Op>(3)
  end(edit script, 0, [1, 2], :choice)
  set(edit script, 1, "r0", :add(script.read(b(1), "r0"), script.read(b(1), "r1")))
  end(edit script, 1, [2])
  print(edit script, 2, "r0")
  set(edit script, 2, "r0", :constant(7))
  print(edit script, 2, "r0")

  function = script.finish_allowing_uninitialised().function
  converted = function.into_slots()
  [r0, r1] = converted.initial_slots else panic("there are two initial values")
  expect r0.variable == "r0" and r1.variable == "r1" and r0.slot != r1.slot
  expect converted.slots[function.blocks[1].statements[0].value] == r0.slot
  expect converted.slots[function.blocks[2].merges[0].value] == r0.slot

  seven = converted.slots[function.blocks[2].statements[1].value]
  expect converted.slots.values().count(slot => slot == seven) == 1
  expect copies(converted) == [0, 0, 0]
  expect run(converted, [0], [30, 4]) == [34, 7] and run(converted, [1], [30, 4]) == [30, 7]
}

test "an arm that's cut off by hand is left empty, and its value can't be used" {
  var function = arm_and_join()
  function.blocks[0].successors.remove(0)
  converted = function.into_slots()
  expect converted.blocks[1].steps.is_empty() and converted.blocks[1].successors.is_empty()
  expect not converted.slots.has(v(2))
  expect copies(converted) == [0, 0, 0]
  expect run(converted, [0]) == [1]

  function.blocks[2].statements[0].instruction = :print(v(2))
  user = function.blocks[2].statements[0].value
  expect function.into_slots() fails :not_dominated(Use { user, operand: v(2) })
}

test "a function with no blocks fails as it does in the verifier" {
  empty = Function<Text, Op> { value_count: 0, initial_values: [], blocks: [] }
  expect empty.into_slots() fails :no_entry
}

test "a listing shows every step and jump" {
  var function = counting_loop()
  function.blocks[3].statements[0] = statement(4, [2, 1])
  expect function.into_slots().listing() == """
    v0 = initial step
    b0:
      v1 = op()
      v2 = copy v1
      -> b1
    b1:
      -> b2, b3
    b2:
      v2 = op(v2, v0)
      -> b1
    b3:
      v3 = op(v2, v1)

    """
}

test "instructions that can't be copied are moved into the result" {
  var builder = Builder<Text, Ticket>.new()
  _ = builder.append(entry, Ticket { seat: builder.read(entry, "x") })
  built = builder.finish_allowing_uninitialised()
  converted = (take built.function).into_slots()
  expect converted.blocks[0].steps[0] is :run(slot, ticket) and slot == v(1) and ticket.seat == v(0)
}
