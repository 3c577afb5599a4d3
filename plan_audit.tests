// The conversion never gives the plan's audit anything to find, so these tests spoil a plan.
import ./tests/helpers { Op, b, counting_loop, statement, v }

fn plan_for(function: Function<Text, Op>) -> AnnotatedPlan {
  function.annotated_plan(function.verified_tables())
}

fn audit_plan(annotated: AnnotatedPlan, function: Function<Text, Op>) {
  annotated.audit(function, function.verified_tables())
}

// The merges v2 and v5 start as v1 and v0, and swap on each pass.
fn swapping_loop() -> Function<Text, Op> {
  var function = counting_loop()
  inputs = Map.of_pairs([(entry, v(0)), (b(2), v(2))])
  function.blocks[1].merges.push(Merge { value: function.new_value(), variable: "y", inputs })
  function.blocks[1].merges[0].inputs[b(2)] = v(5)
  function.blocks[2].statements[0] = statement(3, [])
  function
}

test "the plan's audit finds a swap with a copy left out, or out of order" {
  function = swapping_loop()
  var annotated = plan_for(function)
  audit_plan(annotated, function)

  edit copies = annotated.plan.copies[(b(2), b(1))]
  at = each(0..3)
  if each(true, false) { copies.remove(at) } else { copies.swap(at, (at + 1) % 3) }
  expect audit_plan(annotated, function) fails :not_in_its_slot(_)
}

test "the plan's audit finds a value that's overwritten while it's needed" {
  function = swapping_loop()
  var annotated = plan_for(function)
  annotated.plan.slots[v(3)] = annotated.plan.slots[v(2)]
  expect audit_plan(annotated, function) fails :not_in_its_slot(v(2))
}

test "the plan's audit finds a value that a block needs, and that its jumps weren't checked for" {
  function = swapping_loop()
  var annotated = plan_for(function)
  annotated.carried[each(2, 3)].clear()
  expect audit_plan(annotated, function) fails :not_in_its_slot(_)
}

test "the plan's audit finds a value that's used before it's defined, whatever the plan says" {
  var function = swapping_loop()
  var annotated = plan_for(function)
  tables = function.verified_tables()
  function.blocks[0].statements[0] = statement(1, [1])
  annotated.carried[0].push(v(1))
  expect annotated.audit(function, tables) fails :not_in_its_slot(v(1))
}

test "the plan's audit finds a statement or a copy that writes to a slot with an owner" {
  function = counting_loop()
  var annotated = plan_for(function)
  owned = annotated.plan.slots[v(0)]
  if each(true, false) {
    annotated.plan.slots[v(4)] = owned
  } else {
    annotated.plan.copies[(b(2), b(1))] = [SlotCopy { to: owned, from: annotated.plan.slots[v(3)] }]
  }

  expect audit_plan(annotated, function) fails :overwritten(owned)
}

test "the plan's audit finds a stretch that ends inside a loop, or starts from another block" {
  function = counting_loop()
  var annotated = plan_for(function)
  in_loop = annotated.nesting.position(b(2))
  edit stretch = annotated.owners[annotated.plan.slots[v(0)].index].stretch
  if each(true, false) { stretch.end = in_loop } else { stretch.home = b(1) }
  expect audit_plan(annotated, function) fails :wrong_stretch(v(0))
}

test "the plan's audit finds an owner's stretch that's too short for a use, or too long" {
  function = counting_loop()
  var short = plan_for(function), long = plan_for(function)
  short.owners[short.plan.slots[v(0)].index].stretch.end = short.nesting.position(b(1))
  expect audit_plan(short, function) fails :not_in_its_slot(v(0))

  shared = long.plan.slots[v(1)]
  long.owners[shared.index].stretch.end = function.blocks.size
  expect audit_plan(long, function) fails :overwritten(shared)
}

test "the plan's audit finds two initial values in one slot" {
  var function = swapping_loop()
  function.initial_values.push(InitialValue { value: function.new_value(), variable: "z" })
  var annotated = plan_for(function)
  slot = annotated.plan.slots[v(0)]
  annotated.plan.slots[v(6)] = slot
  expect audit_plan(annotated, function) fails :overwritten(slot)
}
