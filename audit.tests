// The builder never gives its audit anything to find, so these tests spoil a finished function.
import ./tests/helpers { Op, assign, b, connect, v, with_blocks }

// x = v0; loop { if … { x = v1 }; v2 = x }. The loop's header is b1, its arm is b2 and its join is
// b3.
fn described() -> Builder<Text, Op> {
  var builder = with_blocks<Op>(4)
  _ = assign(edit builder, entry, "x")
  _ = assign(edit builder, b(2), "x")
  _ = builder.read(b(3), "x")
  connect(edit builder, [(0, 1), (1, 2), (1, 3), (2, 3), (3, 1)])
  builder
}

fn audit(built: Built<Text, Op>) {
  _ = built.audit(described().variables, built.function.verified_tables())
}

test "the builder's audit finds a merge of one value, with or without itself" {
  var built = described().finish()
  audit(built)

  edit merge = built.function.blocks[1].merges[0]
  merge.inputs[b(3)] = each(v(0), merge.value)
  expect audit(built) fails :needless_merge(v(3))
}

test "the builder's audit finds a statement that resolves to another" {
  var built = described().finish()
  built.definitions[1] = v(0)
  expect audit(built) fails :replaced_statement(v(1))
}

test "the builder's audit finds a read that's given an older value, or none" {
  var built = described().finish()
  built.definitions[2] = each(v(0), v(3))
  expect audit(built) fails :wrong_value(_, _)

  built.definitions[2] = none
  expect audit(built) fails :unresolved_read(v(2))
}

test "the builder's audit finds a read that's given a value from the last pass of a loop" {
  var builder = with_blocks<Op>(2)
  _ = assign(edit builder, entry, "x")
  x = builder.read(b(1), "x")
  next = assign(edit builder, b(1), "x")
  connect(edit builder, [(0, 1), (1, 1)])
  var built = builder.finish()
  built.definitions[x.index] = next
  expect built.audit(builder.variables, built.function.verified_tables()) fails :wrong_value(
    b(1),
    next,
  )
}

test "the builder's audit finds a read that's given another variable's initial value" {
  var builder = with_blocks<Op>(1)
  (x, y) = (builder.read(entry, "x"), builder.read(entry, "y"))
  var built = builder.finish_allowing_uninitialised()
  wrong = try built.resolve(y)
  built.definitions[x.index] = wrong
  expect built.audit(builder.variables, built.function.verified_tables()) fails :wrong_value(
    entry, wrong,
  )
}

test "the builder's audit finds an initial value that no read calls for" {
  var built = described().finish()
  built.function.initial_values.push(InitialValue {
    value: built.function.new_value(),
    variable: "x",
  })

  expect audit(built) fails :wrong_initial_values
}
