// Dropping jumps, from small programs.
import ssa { BasicBlock, Builder, Function, Jump, NoSuchJump, Use, Violation, entry }
import ./helpers { Ticket, b, counting_loop, merge, merge_count, statement, v, with_blocks }
import ./scripts { Op, arm_and_join, copies, end, print, run, set }

fn jump(source: Int, position: Int) -> Jump { Jump { source: b(source), position } }

// Lists the inputs of a block's only merge, by their blocks' and values' numbers.
fn inputs_in(function: Function<Text, Op>, block: Int) -> List<(Int, Int)> {
  [only] = function.blocks[block].merges else panic("the block has one merge")
  only.inputs.map((source, input) => (Int(source.index), Int(input.index)))
}

// b1, b2 and b3 set x to 1, 2 and 3, which are v1, v2 and v3. Then b4 prints it.
fn three_arms() -> Function<Text, Op> {
  var script = with_blocks<Op>(5)
  end(edit script, 0, [1, 2, 3], :choice)
  for arm in 1..=3 {
    set(edit script, arm, "x", :constant(arm))
    end(edit script, arm, [4])
  }

  print(edit script, 4, "x")
  script.finish().function
}

test "an arm whose jump is dropped is left empty, and the merge loses its input" {
  var function = three_arms()
  function.drop_jumps([jump(0, 1)])
  expect function.blocks[0].successors == [b(1), b(3)]
  expect function.blocks[2] == BasicBlock {}
  expect inputs_in(function, 4) == [(1, 1), (3, 3)]
  expect [0, 1].map(way => run(function.into_slots(), [way])) == [[1], [3]]
}

test "a merge keeps its input while a repeat of the jump is left" {
  var script = with_blocks<Op>(3)
  set(edit script, 0, "x", :constant(1))
  end(edit script, 0, [2, 1, 2])
  set(edit script, 1, "x", :constant(2))
  end(edit script, 1, [2])
  print(edit script, 2, "x")

  var function = script.finish().function
  function.drop_jumps([jump(0, 0)])
  expect function.blocks[0].successors == [b(1), b(2)]
  expect inputs_in(function, 2) == [(0, 0), (1, 1)]
}

test "positions are as they stood before the call, and a jump that's listed twice goes once" {
  var script = with_blocks<Op>(4)
  set(edit script, 0, "x", :constant(0))
  end(edit script, 0, [3, 1, 3, 2])
  for arm in 1..=2 {
    set(edit script, arm, "x", :constant(arm))
    end(edit script, arm, [3])
  }

  print(edit script, 3, "x")

  var function = script.finish().function
  function.drop_jumps([jump(0, 0), jump(0, 2), jump(0, 0)])
  expect function.blocks[0].successors == [b(1), b(2)]
  expect function.blocks[0].statements.map(statement => statement.instruction) == [:constant(0)]
  expect inputs_in(function, 3) == [(1, 1), (2, 2)]
}

// n = 1; while true { n = n + n }; print n. The header is b1, the body b2 and the exit b3.
fn doubling_loop() -> Function<Text, Op> {
  var script = with_blocks<Op>(4)
  set(edit script, 0, "n", :constant(1))
  end(edit script, 0, [1])
  end(edit script, 1, [2, 3], :branch(script.append(b(1), :constant(1))))
  set(edit script, 2, "n", :add(script.read(b(2), "n"), script.read(b(2), "n")))
  end(edit script, 2, [1])
  print(edit script, 3, "n")
  script.finish().function
}

test "a loop that loses its exit keeps its branch instruction and its merge" {
  before = doubling_loop()
  var function = copy before
  function.drop_jumps([jump(1, 1)])
  expect function.blocks[1] == BasicBlock { ..before.blocks[1], successors: [b(2)] }
  expect function.blocks[3] == BasicBlock {}
  expect inputs_in(function, 1) == [(0, 0), (2, 5)]
  expect copies(function.into_slots()) == [0, 0, 0, 0]
}

test "a merge that's left with one value is removed, and its uses get that value" {
  (position, value, number) = each((0, v(0), 1), (1, v(2), 2))
  var function = arm_and_join()
  removed = function.blocks[2].merges[0].value
  expect function.drop_jumps([jump(0, position)]) == Map.of_pairs([(removed, value)])
  expect merge_count(function) == 0
  expect function.blocks[2].statements[0].instruction == :print(value)
  expect run(function.into_slots(), [0]) == [number]
}

test "a loop whose body never runs needs no merge" {
  var function = doubling_loop()
  function.drop_jumps([jump(1, 0)])
  expect merge_count(function) == 0
  expect function.blocks[3].statements[0].instruction == :print(v(0))
}

test "a loop that's cut off is left empty, though its blocks jump to each other" {
  var function = doubling_loop()
  expect function.drop_jumps([jump(0, 0)]).is_empty()
  expect function.blocks[1..].all(block => block == BasicBlock {})
}

test "merges that are left passing one value round a loop with two ways in are removed" {
  var script = with_blocks<Op>(4)
  set(edit script, 0, "x", :constant(1))
  set(edit script, 3, "x", :constant(2))
  print(edit script, 2, "x")
  end(edit script, 0, [1, 2])
  end(edit script, 1, [2])
  end(edit script, 2, [1, 3])
  end(edit script, 3, [1])

  var function = script.finish().function
  expect function.drop_jumps([jump(2, 1)]).values() == [v(0), v(0)]
  expect merge_count(function) == 0
  expect function.blocks[2].statements[0].instruction == :print(v(0))
}

test "an initial value stays when nothing is left to use it" {
  var script = with_blocks<Op>(3)
  end(edit script, 0, [1, 2])
  set(edit script, 1, "x", :constant(1))
  end(edit script, 1, [2])
  print(edit script, 2, "x")

  before = script.finish_allowing_uninitialised().function
  var function = copy before
  function.drop_jumps([jump(0, 1)])
  expect function.initial_values.size == 1 and function.initial_values == before.initial_values
  expect function.blocks[2].statements[0].instruction == :print(v(0))
}

test "initial values keep their order when the first read is dropped" {
  var script = with_blocks<Op>(3)
  end(edit script, 0, [1, 2])
  print(edit script, 1, "b")
  end(edit script, 1, [2])
  for variable in ["a", "b"] { print(edit script, 2, variable) }

  var function = script.finish_allowing_uninitialised().function
  function.drop_jumps([jump(0, 0)])
  expect function.into_slots().initial_slots.map(initial => (initial.variable, initial.slot))
    == [("b", v(0)), ("a", v(1))]
}

test "each call returns just its own replacements, and what was built doesn't follow them" {
  var script = with_blocks<Op>(5)
  set(edit script, 0, "x", :constant(1))
  end(edit script, 0, [1, 2])
  set(edit script, 1, "x", :constant(2))
  end(edit script, 1, [2])
  end(edit script, 2, [3, 4])
  set(edit script, 3, "x", :constant(3))
  end(edit script, 3, [4])
  print(edit script, 4, "x")

  var built = script.finish()
  expect [2, 4].map(join => built.function.blocks[join].merges[0].value) == [v(5), v(6)]
  expect built.function.drop_jumps([jump(2, 0)]) == Map.of_pairs([(v(6), v(5))])
  expect built.function.drop_jumps([jump(0, 0)]) == Map.of_pairs([(v(5), v(0))])
  expect built.function.blocks[4].statements[0].instruction == :print(v(0))
  expect built.resolve(v(3)) == v(6) and built.unreachable_blocks.is_empty()
}

test "an empty list still clears the dead code and needless merges that were added by hand" {
  var function = counting_loop()
  function.value_count = 7
  function.blocks.push(BasicBlock { statements: [statement(5, [])], successors: [b(3)] })
  function.blocks[3].merges.push(merge(6, [(1, 2), (4, 5)]))
  function.blocks[3].statements[0] = statement(4, [6])
  function.drop_jumps([])
  expect function.blocks == counting_loop().blocks + [BasicBlock {}]
}

test "the first jump that doesn't exist is named, and nothing is dropped" {
  var function = three_arms()
  expect function.drop_jumps([jump(0, 1), jump(0, 3), jump(9, 0)]) fails NoSuchJump {
    jump: jump(0, 3),
  }

  expect function == three_arms()
  expect "{NoSuchJump { jump: jump(0, 3) }}" == "there's no jump from b0 at position 3"
}

test "a block or a position that's out of range names no jump" {
  var function = three_arms()
  wrong = each(jump(5, 0), jump(4, 0), jump(0, -1), jump(0, Int.max_value()))
  expect function.drop_jumps([wrong, jump(0, 3)]) fails NoSuchJump { jump: wrong }
}

// x = 1; if … { x = 2 }; print x. Nothing jumps to b3, which is described with two jumps.
fn with_dead_branch() -> Function<Text, Op> {
  var script = with_blocks<Op>(6)
  set(edit script, 0, "x", :constant(1))
  end(edit script, 0, [1, 2])
  set(edit script, 1, "x", :constant(2))
  end(edit script, 1, [2])
  print(edit script, 2, "x")
  end(edit script, 3, [4, 5])
  script.finish().function
}

test "a jump from a block that can't be reached is accepted, and has no effect" {
  var function = with_dead_branch(), expected = with_dead_branch()
  dead = jump(3, each(0, 7, Int.max_value()))
  expect function.drop_jumps([jump(0, 0), dead]) == expected.drop_jumps([jump(0, 0)])
  expect function == expected
  expect function.blocks[2].statements[0].instruction == :print(v(0))

  expect function.drop_jumps([jump(1, 0)]).is_empty()
  expect function == expected
}

fn expect_missing(jumps: [Jump], missing: Jump) {
  var function = with_dead_branch()
  expect function.drop_jumps(jumps) fails NoSuchJump { jump: missing }
  expect function == with_dead_branch()
}

test "dead code excuses no other missing jump" {
  expect_missing([jump(3, 7), jump(2, 0), jump(9, 0)], jump(2, 0))
  expect_missing([jump(3, -1)], jump(3, -1))
  expect_missing([jump(0, 0), jump(1, 1)], jump(1, 1))
}

test "an invalid function is refused first, even if dropping the jumps would mend it" {
  var function = three_arms()
  function.blocks[4].statements[0].instruction = :print(v(2))
  before = function
  use = Use { user: function.blocks[4].statements[0].value, operand: v(2) }
  expect function.drop_jumps([jump(0, 0)]) fails Violation.not_dominated(use)
  expect function.drop_jumps([jump(0, 0), jump(0, 2)]) fails Violation.not_dominated(use)
  expect function.drop_jumps([jump(9, 0)]) fails Violation.not_dominated(use)
  expect function == before
}

test "jumps can be dropped among instructions that can't be copied" {
  var builder = Builder<Text, Ticket>.new()
  after = builder.add_block()
  builder.jump(entry, after)
  _ = builder.append(after, Ticket { seat: none })

  var built = builder.finish()
  built.function.drop_jumps([jump(0, 0)])
  expect built.function.blocks[1].statements.is_empty()
}
