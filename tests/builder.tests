import sim
import ssa { BasicBlock, OutOfScope, TooLate, Value, entry }
import tasks
import ./helpers { Op, assign, b, built_example, connect, merge_count, statement, v, with_blocks }

test "a read gives the latest write before it" {
  var builder = with_blocks<Op>(1)
  first = assign(edit builder, entry, "x")
  early = builder.read(entry, "x")
  second = assign(edit builder, entry, "x")
  late = builder.read(entry, "x")
  built = builder.finish()
  expect built.resolve(early) == first and built.resolve(late) == second
  expect built.resolve(first) == first
}

test "a loop merges the variable that it changes, and no other" {
  var builder = with_blocks<Op>(4)
  _ = assign(edit builder, entry, "i")
  _ = assign(edit builder, entry, "step")
  connect(edit builder, [(0, 1), (1, 2), (1, 3)])
  arguments = [builder.read(b(2), "i"), builder.read(b(2), "step")]
  builder.write(b(2), "i", builder.append(b(2), Op { arguments }))
  builder.jump(b(2), b(1))
  _ = builder.append(b(3), Op { arguments: [builder.read(b(3), "i")] })

  expect builder.finish().function.listing() == """
    b0:
      v0 = op()
      v1 = op()
      -> b1
    b1:
      v7 = merge i [b0: v0, b2: v4]
      -> b2, b3
    b2:
      v4 = op(v7, v1)
      -> b1
    b3:
      v6 = op(v7)

    """
}

test "an operand of the result resolves to itself, even if it's a merge or an initial value" {
  var builder = with_blocks<Op>(3)
  _ = assign(edit builder, b(1), "x")
  connect(edit builder, [(0, 1), (0, 2), (1, 2)])
  _ = builder.append(b(2), Op { arguments: [builder.read(b(2), each("x", "never written"))] })
  built = builder.finish_allowing_uninitialised()
  operand = built.function.blocks[2].statements[0].instruction.arguments[0]
  expect built.resolve(operand) == operand
}

test "a read still resolves after the function is replaced, but an unknown value doesn't" {
  var builder = with_blocks<Op>(1)
  value = assign(edit builder, entry, "x")
  x = builder.read(entry, "x")
  var built = builder.finish()
  built.function = with_blocks<Op>(1).finish().function
  expect built.resolve(x) == value

  unknown = Value { index: x.index + 1 }
  sim.allow_panics(1)
  expect tasks.isolated(() => built.resolve(unknown)) fails tasks.StopReport { .. }
}

test "a statement that's given a read's number is accepted, but resolves as the read" {
  var built = built_example()
  built.function.blocks[2].statements.push(statement(2, []))
  built.function.verify()
  expect built.resolve(v(2)) == v(4)
}

test "two ways into one loop leave no group of merges" {
  var builder = with_blocks<Op>(3)
  value = assign(edit builder, entry, "x")
  connect(edit builder, [(0, 1), (0, 2), (1, 2), (2, 1)])
  x = builder.read(b(2), "x")
  built = builder.finish()
  expect built.resolve(x) == value and merge_count(built.function) == 0
}

test "a loop that swaps two variables needs merges only if they differ" {
  are_equal = each(true, false)
  var builder = with_blocks<Op>(2)
  value = assign(edit builder, entry, "x")
  if are_equal { builder.write(entry, "y", value) } else { _ = assign(edit builder, entry, "y") }
  (x, y) = (builder.read(b(1), "x"), builder.read(b(1), "y"))
  builder.write(b(1), "x", y)
  builder.write(b(1), "y", x)
  connect(edit builder, [(0, 1), (1, 1)])
  expect merge_count(builder.finish().function) == if are_equal { 0 } else { 2 }
}

test "an unreachable block is emptied, and causes no merge" {
  var builder = with_blocks<Op>(3)
  live = assign(edit builder, entry, "x")
  dead = assign(edit builder, b(1), "x")
  connect(edit builder, [(0, 2), (1, 2), (1, 1)])
  (dead_read, x) = (builder.read(b(1), "x"), builder.read(b(2), "x"))
  built = builder.finish()
  expect built.resolve(x) == live and merge_count(built.function) == 0
  expect built.resolve(dead) is none and built.resolve(dead_read) is none
  expect built.unreachable_blocks == [b(1)] and built.function.blocks[1] == BasicBlock {}
}

test "successors keep their order and their repeats" {
  var builder = with_blocks<Op>(3)
  connect(edit builder, [(0, 2), (0, 1), (0, 2)])
  expect builder.finish().function.blocks[0].successors == [b(2), b(1), b(2)]
}

test "a jump to a sealed block is refused, and the entry is always sealed" {
  var builder = with_blocks<Op>(3)
  builder.seal(b(1))
  builder.seal(b(1))
  expect builder.jump(b(2), b(1)) fails :jump_to_sealed(b(1))
  expect builder.jump(b(2), entry) fails :jump_to_sealed(entry)
  expect not builder.is_sealed(b(2))
}

test "a write after a jump is refused, but an instruction isn't" {
  var builder = with_blocks<Op>(2)
  first = assign(edit builder, entry, "x")
  builder.jump(entry, b(1))
  second = builder.append(entry, Op { arguments: [builder.read(entry, "x")] })
  expect builder.write(entry, "x", second) fails :write_after_jump(entry)
  x = builder.read(b(1), "x")
  expect builder.finish().resolve(x) == first
}

test "a value can be used directly in a block that its own block dominates" {
  (home, user) = each((1, 2), (2, 1))
  var builder = with_blocks<Op>(3)
  value = builder.append(b(home), Op {})
  _ = builder.append(b(user), Op { arguments: [value] })
  connect(edit builder, [(0, home), (home, user)])
  expect builder.finish().function.blocks[user].statements[0].instruction.arguments == [value]
}

test "a value from one arm of a branch can't be used after the join" {
  var builder = with_blocks<Op>(3)
  _ = assign(edit builder, entry, "x")
  value = if each(true, false) { builder.append(b(1), Op {}) } else { builder.read(b(1), "x") }
  if each(true, false) {
    builder.write(b(2), "y", value)
  } else {
    _ = builder.append(b(2), Op { arguments: [value] })
  }

  connect(edit builder, [(0, 1), (0, 2), (1, 2)])
  expect builder.finish() fails OutOfScope { value, block: b(2) }
}

test "a value from an unreachable block can't be used in a reachable one" {
  var builder = with_blocks<Op>(2)
  value = builder.append(b(1), Op {})
  builder.write(entry, "x", value)
  _ = builder.read(entry, "x")
  expect builder.finish() fails OutOfScope { value, block: entry }
}

test "a read can't be its own definition" {
  var builder = with_blocks<Op>(2)
  value = builder.read(b(1), "x")
  builder.write(entry, "x", value)
  builder.jump(entry, b(1))
  expect builder.finish() fails OutOfScope { value, block: entry }
}

fn failure_text(call: fn() fails TooLate) -> Text? {
  call() catch failure { return "{failure}" }
  none
}

test "each refusal says what's wrong, and a use that's out of scope is named before a read" {
  var builder = with_blocks<Op>(3)
  connect(edit builder, [(0, 1), (0, 2)])
  value = builder.append(b(1), Op {})
  builder.jump(b(1), b(2))
  builder.seal(b(1))
  expect failure_text(() => builder.jump(b(2), b(1)))
    == "b1 is sealed, so nothing more can jump to it"
  expect failure_text(() => builder.write(b(1), "x", value))
    == "b1 already has a jump, so nothing more can be written in it"

  for operand in [builder.read(b(2), "y"), value] {
    _ = builder.append(b(2), Op { arguments: [operand] })
  }

  expect builder.finish() fails OutOfScope { value, block: b(2) }
  expect "{OutOfScope { value, block: b(2) }}"
    == "v0 is used in b2, but not every path there makes it"
}
