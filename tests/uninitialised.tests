import ssa { InitialValue, Read, Uninitialised, entry }
import ./helpers { Op, assign, b, connect, with_blocks }

test "finish fails with every read that a path leaves uninitialised" {
  var builder = with_blocks<Op>(3)
  _ = assign(edit builder, b(1), "x")
  connect(edit builder, [(0, 1), (0, 2), (1, 2)])
  _ = builder.read(b(1), "x")
  reads: List<Read<Text>> = [
    Read { value: builder.read(b(2), "x"), block: b(2), variable: "x" },
    Read { value: builder.read(entry, "y"), block: entry, variable: "y" },
  ]

  expect builder.finish() fails Uninitialised { reads }
  expect "{Uninitialised { reads }}" == "x may be uninitialised in b2; y may be uninitialised in b0"
}

test "an allowed read takes the initial value along the path that doesn't write" {
  var builder = with_blocks<Op>(3)
  _ = assign(edit builder, b(1), "x")
  connect(edit builder, [(0, 1), (0, 2), (1, 2)])
  value = builder.read(b(2), "x")
  _ = builder.append(b(2), Op { arguments: [value] })
  built = builder.finish_allowing_uninitialised()
  expect built.uninitialised_reads == [Read { value, block: b(2), variable: "x" }]
  expect built.function.listing() == """
    v3 = initial x
    b0:
      -> b1, b2
    b1:
      v0 = op()
      -> b2
    b2:
      v4 = merge x [b0: v3, b1: v0]
      v2 = op(v4)

    """
}

test "a write later in a loop doesn't initialise the first pass" {
  var builder = with_blocks<Op>(2)
  value = builder.read(b(1), "x")
  _ = assign(edit builder, b(1), "x")
  connect(edit builder, [(0, 1), (1, 1)])
  expect builder.finish() fails Uninitialised {
    reads: [Read { value, block: b(1), variable: "x" }],
  }
}

test "a copy of an uninitialised value isn't reported again" {
  var builder = with_blocks<Op>(1)
  x = builder.read(entry, "x")
  builder.write(entry, "y", x)
  y = builder.read(entry, "y")
  built = builder.finish_allowing_uninitialised()
  expect built.uninitialised_reads.map(each => each.value) == [x]
  expect built.function.initial_values
    == [InitialValue { value: try built.resolve(y), variable: "x" }]
}

test "unreachable code causes no report" {
  var builder = with_blocks<Op>(3)
  value = assign(edit builder, entry, "x")
  connect(edit builder, [(0, 2), (1, 2)])
  _ = builder.read(b(1), "never written")
  x = builder.read(b(2), "x")
  built = builder.finish()
  expect built.resolve(x) == value and built.function.initial_values.is_empty()
}
