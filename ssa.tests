// The builder never gives the audit anything to find, so these tests spoil a finished function.
// The later ones do the same to the conversion's plan, and to the replacements for merges.
import ./tests/helpers { Op, assign, b, connect, counting_loop, statement, v, with_blocks }

// x = v0; loop { if … { x = v1 }; v2 = x }. The loop's header is b1, its arm is b2 and its join is
// b3.
fn described() -> Builder<Text, Op> {
  var builder = with_blocks(4)
  _ = assign(edit builder, entry, "x")
  _ = assign(edit builder, b(2), "x")
  _ = builder.read(b(3), "x")
  connect(edit builder, [(0, 1), (1, 2), (1, 3), (2, 3), (3, 1)])
  builder
}

fn audit(built: Built<Text, Op>) {
  _ = built.audit(described().variables, built.function.verified_tables())
}

test "the audit finds a merge of one value, with or without itself" {
  var built = described().finish()
  audit(built)

  edit merge = built.function.blocks[1].merges[0]
  merge.inputs[b(3)] = each(v(0), merge.value)
  expect audit(built) fails :needless_merge(v(3))
}

test "the audit finds a statement that resolves to another" {
  var built = described().finish()
  built.definitions[1] = v(0)
  expect audit(built) fails :replaced_statement(v(1))
}

test "the audit finds a read that's given an older value, or none" {
  var built = described().finish()
  built.definitions[2] = each(v(0), v(3))
  expect audit(built) fails :wrong_value(_, _)

  built.definitions[2] = none
  expect audit(built) fails :unresolved_read(v(2))
}

test "the audit finds a read that's given a value from the last pass of a loop" {
  var builder = with_blocks(2)
  _ = assign(edit builder, entry, "x")
  x = builder.read(b(1), "x")
  next = assign(edit builder, b(1), "x")
  connect(edit builder, [(0, 1), (1, 1)])
  var built = builder.finish()
  built.definitions[x.index] = next
  expect built.audit(builder.variables, built.function.verified_tables()) fails :wrong_value(
    b(1),
    next,
  )
}

test "the audit finds a read that's given another variable's initial value" {
  var builder = with_blocks(1)
  (x, y) = (builder.read(entry, "x"), builder.read(entry, "y"))
  var built = builder.finish_allowing_uninitialised()
  wrong = try built.resolve(y)
  built.definitions[x.index] = wrong
  expect built.audit(builder.variables, built.function.verified_tables()) fails :wrong_value(
    entry, wrong,
  )
}

test "the audit finds an initial value that no read calls for" {
  var built = described().finish()
  built.function.initial_values.push(InitialValue {
    value: built.function.new_value(),
    variable: "x",
  })

  expect audit(built) fails :wrong_initial_values
}

fn plan_for(function: Function<Text, Op>) -> AnnotatedPlan {
  function.annotated_plan(function.verified_tables())
}

fn audit_plan(annotated: AnnotatedPlan, function: Function<Text, Op>) {
  annotated.audit(function, function.verified_tables())
}

// The merges v2 and v5 start as v1 and v0, and swap on each pass.
fn swapping_loop() -> Function<Text, Op> {
  var function = counting_loop()
  inputs = Map.of_pairs([(entry, v(0)), (b(2), v(2))])
  function.blocks[1].merges.push(Merge { value: function.new_value(), variable: "y", inputs })
  function.blocks[1].merges[0].inputs[b(2)] = v(5)
  function.blocks[2].statements[0] = statement(3, [])
  function
}

test "the audit finds a swap with a copy left out, or out of order" {
  function = swapping_loop()
  var annotated = plan_for(function)
  audit_plan(annotated, function)

  edit copies = annotated.plan.copies[(b(2), b(1))]
  at = each(0..3)
  if each(true, false) { copies.remove(at) } else { copies.swap(at, (at + 1) % 3) }
  expect audit_plan(annotated, function) fails :not_in_its_slot(_)
}

test "the audit finds a value that's overwritten while it's needed" {
  function = swapping_loop()
  var annotated = plan_for(function)
  annotated.plan.slots[v(3)] = annotated.plan.slots[v(2)]
  expect audit_plan(annotated, function) fails :not_in_its_slot(v(2))
}

test "the audit finds a value that a block needs, and that its jumps weren't checked for" {
  function = swapping_loop()
  var annotated = plan_for(function)
  annotated.carried[each(2, 3)].clear()
  expect audit_plan(annotated, function) fails :not_in_its_slot(_)
}

test "the audit finds a value that's used before it's defined, whatever the plan says is there" {
  var function = swapping_loop()
  var annotated = plan_for(function)
  tables = function.verified_tables()
  function.blocks[0].statements[0] = statement(1, [1])
  annotated.carried[0].push(v(1))
  expect annotated.audit(function, tables) fails :not_in_its_slot(v(1))
}

test "the audit finds a statement or a copy that writes to a slot with an owner" {
  function = counting_loop()
  var annotated = plan_for(function)
  owned = annotated.plan.slots[v(0)]
  if each(true, false) {
    annotated.plan.slots[v(4)] = owned
  } else {
    annotated.plan.copies[(b(2), b(1))] = [SlotCopy { to: owned, from: annotated.plan.slots[v(3)] }]
  }

  expect audit_plan(annotated, function) fails :overwritten(owned)
}

test "the audit finds an owner's stretch that ends inside a loop, or starts from another block" {
  function = counting_loop()
  var annotated = plan_for(function)
  in_loop = annotated.nesting.position(b(2))
  edit stretch = annotated.owners[annotated.plan.slots[v(0)].index].stretch
  if each(true, false) { stretch.end = in_loop } else { stretch.home = b(1) }
  expect audit_plan(annotated, function) fails :wrong_stretch(v(0))
}

test "the audit finds an owner that's used after its stretch, or that keeps a shared slot too long" {
  function = counting_loop()
  var short = plan_for(function), long = plan_for(function)
  short.owners[short.plan.slots[v(0)].index].stretch.end = short.nesting.position(b(1))
  expect audit_plan(short, function) fails :not_in_its_slot(v(0))

  shared = long.plan.slots[v(1)]
  long.owners[shared.index].stretch.end = function.blocks.size
  expect audit_plan(long, function) fails :overwritten(shared)
}

test "the audit finds two initial values in one slot" {
  var function = swapping_loop()
  function.initial_values.push(InitialValue { value: function.new_value(), variable: "z" })
  var annotated = plan_for(function)
  slot = annotated.plan.slots[v(0)]
  annotated.plan.slots[v(6)] = slot
  expect audit_plan(annotated, function) fails :overwritten(slot)
}

fn check_replacement(function: Function<Text, Op>, merge: Value, value: Value) {
  scopes = function.verified_tables().scopes
  function.check_replacement(merge, Map.of_pairs([(merge, value)]), scopes)
}

test "the check finds a replacement for a statement, or for a merge that takes in another value" {
  var function = counting_loop()
  expect check_replacement(function, v(3), v(1)) fails :not_a_merge(v(3))
  expect check_replacement(function, v(2), v(1)) fails :takes_another_value(v(2))

  function.blocks[1].merges[0].inputs[b(2)] = v(2)
  check_replacement(function, v(2), v(1))
}

test "the check finds a replacement that a loop defines again after the merge" {
  var function = counting_loop()
  scopes = function.verified_tables().scopes
  function.blocks[1].merges[0].inputs[entry] = v(3)
  replacements = Map.of_pairs([(v(2), v(3))])
  expect function.check_replacement(v(2), replacements, scopes) fails :replacement_not_earlier(v(2))
}

test "the check finds a merge of one value that was left in" {
  var function = counting_loop()
  function.check_merges_left()

  function.blocks[1].merges[0].inputs[b(2)] = each(v(1), v(2))
  expect function.check_merges_left() fails :needless_merge_left(v(2))
}
