// Code that can't run has no effect on the order of merges and initial values, which decides how
// slots are shared.
import ssa { Function, entry }
import ./helpers { Op, assign, b, connect, v, with_blocks }

// a = 1; b = a; then b = 2, or a = 3 and b = 4, or neither; print a; print b. Nothing jumps to b4.
fn three_ways(has_dead_read: Bool) -> Function<Text, Op> {
  var builder = with_blocks<Op>(5)
  if has_dead_read { _ = builder.read(b(4), "b") }
  _ = assign(edit builder, entry, "a")
  builder.write(entry, "b", builder.read(entry, "a"))
  for (block, variable) in [(1, "b"), (2, "a"), (2, "b")] {
    _ = assign(edit builder, b(block), variable)
  }

  connect(edit builder, [(0, 1), (0, 2), (0, 3), (1, 3), (2, 3)])
  for variable in ["a", "b"] {
    _ = builder.append(b(3), Op { arguments: [builder.read(b(3), variable)] })
  }

  builder.finish().function
}

test "a read in dead code adds no slot or copy" {
  function = three_ways(has_dead_read: true)
  converted = function.into_slots()
  expect converted.slot_count == 4
  expect converted.blocks.sum(block => block.steps.count(step => step is :copy(_))) == 1
  expect function.blocks[3].merges.map(merge => merge.variable) == ["a", "b"]
  expect converted.listing() == three_ways(has_dead_read: false).into_slots().listing()
}

test "a read or a write in dead code doesn't swap the initial values" {
  var builder = with_blocks<Op>(2)
  _ = if each(true, false) { builder.read(b(1), "b") } else { assign(edit builder, b(1), "b") }
  for variable in ["a", "b"] {
    _ = builder.append(entry, Op { arguments: [builder.read(entry, variable)] })
  }

  converted = builder.finish_allowing_uninitialised().function.into_slots()
  expect converted.initial_slots.map(initial => initial.variable) == ["a", "b"]
  expect converted.initial_slots.map(initial => initial.slot) == [v(0), v(1)]
}
