// The builder never gives the audit anything to find, so these tests spoil a finished function.
import ./tests/helpers { Op, assign, b, connect, v, with_blocks }

// x = v0; loop { if … { x = v1 }; v2 = x }. The loop's header is b1, its arm is b2 and its join is
// b3.
fn described() -> Builder<Text, Op> {
  var builder = with_blocks(4)
  _ = assign(edit builder, entry, "x")
  _ = assign(edit builder, b(2), "x")
  _ = builder.read(b(3), "x")
  connect(edit builder, [(0, 1), (1, 2), (1, 3), (2, 3), (3, 1)])
  builder
}

test "the audit finds a merge of one value, with or without itself" {
  var built = described().finish()
  built.audit()

  edit merge = built.function.blocks[1].merges[0]
  merge.inputs[b(3)] = each(v(0), merge.value)
  expect built.audit() fails :needless_merge(v(3))
}

test "the audit finds a statement that resolves to another" {
  var built = described().finish()
  built.definitions[1] = v(0)
  expect built.audit() fails :replaced_statement(v(1))
}
