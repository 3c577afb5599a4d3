// Converts large functions of several awkward shapes to slots, and prints how long each one takes.
// It fails on deep recursion, or quadratic work or memory. An argument sets the size.
import random
import ssa { Block, Function, entry }
import tasks
import ./choices { Arms, Choice }
import ./describing { Op, Script, block_after, set, use }
import ./running { check_counts, chosen_size, run_within }
import ./sketches { Sketch, uses_of_constants }

// At the usual size, quadratic work takes far longer than this limit, which leaves room for a much
// slower machine.
const cpu_per_unit = 150us

// That's 1 GB at the usual size.
const bytes_per_unit = 10_000

type Shape =
  | interpreter
  | fifty_variables
  | nested_loops
  | rotation
  | one_value_reset
  | repeated_rival
  | distant_uses
  | hoisted_inputs
  | hoisted_out_of_loop
  | fallbacks
  | outer_joins_first
  | inner_joins_first
  | chain_then_uses
  | switch_then_uses
  | four_chains
  | uses_beside_a_row
  | fallbacks_then_uses
  | two_chains_in_a_loop
  | uses_after_a_tangle
  | common_last_input

data Counts { slots: Int, copies: Int = 0, new_blocks: Int = 0 }

// A function, and what it should convert to.
data Case { function: Function<Int, Op>, expected: Counts }

fn Case.scripted(take script: Script, expected: Counts) -> Case {
  Case { function: script.finish().function, expected }
}

fn Case.sketched(take sketch: Sketch, expected: Counts) -> Case {
  var unused = random.new(0)
  Case { function: sketch.build(:forward, :forward, edit unused), expected }
}

fn Shape.case(self, size: Size) -> Case {
  match self {
    :interpreter => interpreter(size)
    :fifty_variables => fifty_variables(size)
    :nested_loops => nested_loops(size)
    :rotation => rotation(size)
    :one_value_reset => one_value_reset(size)
    :repeated_rival => repeated_rival(size)
    :distant_uses => distant_uses(size)
    :hoisted_inputs => hoisted_inputs(size)
    :hoisted_out_of_loop => hoisted_out_of_loop(size)
    :fallbacks => fallbacks(size / 2)
    :outer_joins_first => nested_joins(size * 33 / 100, is_inner_first: false)
    :inner_joins_first => nested_joins(size * 33 / 100, is_inner_first: true)
    :chain_then_uses => choice_then_uses(size / 2, :chain)
    :switch_then_uses => choice_then_uses(size, :switch)
    :four_chains => four_chains(size * 12 / 100)
    :uses_beside_a_row => uses_beside_a_row(size * 15 / 100)
    :fallbacks_then_uses => fallbacks_then_uses(size * 16 / 100)
    :two_chains_in_a_loop => two_chains_in_a_loop(size / 4)
    :uses_after_a_tangle => uses_after_a_tangle(size.isqrt() * 3, tangle_size: size.isqrt() * 2)
    :common_last_input => common_last_input(size)
  }
}

// Each of the header's 16 merges has an input for every arm.
fn interpreter(size: Size) -> Case {
  var script = Script.new()
  for variable in 0..16 { set(edit script, entry, variable) }
  header = block_after(edit script, [entry])
  for at in 0..size {
    arm = block_after(edit script, [header])
    set(edit script, arm, at % 16, :use(script.read(arm, (at + 1) % 16)))
    script.jump(arm, header)
  }

  Case.scripted(script, Counts { slots: 16 })
}

// They're all live throughout, and each `if` changes five of them.
fn fifty_variables(size: Size) -> Case {
  var script = Script.new(), last = entry
  for variable in 0..50 { set(edit script, entry, variable) }
  for at in 0..size / 2 {
    arm = block_after(edit script, [last])
    for variable in at % 10..50 by 10 {
      set(edit script, arm, variable, :use(script.read(arm, variable)))
    }

    last = block_after(edit script, [last, arm])
  }

  for variable in 0..50 { use(edit script, last, variable) }
  Case.scripted(script, Counts { slots: 100 })
}

fn nested_loops(size: Size) -> Case {
  var script = Script.new(), last = entry
  set(edit script, entry, 0)
  var headers = List<Block>()
  for _ in 0..size {
    last = block_after(edit script, [last])
    headers.push(last)
  }

  set(edit script, last, 0, :use(script.read(last, 0)))
  for header in reverse headers {
    last = block_after(edit script, [last])
    script.jump(last, header)
  }

  Case.scripted(script, Counts { slots: 1 })
}

// One jump's copies make one long cycle.
fn rotation(size: Size) -> Case {
  var script = Script.new()
  for variable in 0..size { set(edit script, entry, variable) }
  header = block_after(edit script, [entry])
  use(edit script, header, 0)
  for variable, value in List.filled_by(size, at => script.read(header, at)) {
    script.write(header, (variable + 1) % size, value)
  }

  script.jump(header, header)
  Case.scripted(script, Counts { slots: size + 2, copies: size + 1 })
}

// One long-lived value is an input of many merges that have nothing else to do with each other.
fn one_value_reset(size: Size) -> Case {
  var script = Script.new(), last = entry
  zero = script.append(entry, :constant)
  for _ in 0..size {
    script.write(last, 0, zero)
    arm = block_after(edit script, [last])
    set(edit script, arm, 0)
    last = block_after(edit script, [last, arm])
    use(edit script, last, 0)
  }

  _ = script.append(last, :use(zero))
  Case.scripted(script, Counts { slots: 2 * size + 2, copies: size, new_blocks: size })
}

// Every arm offers the merge the same long-lived value, which only overlaps its other input in
// the entry.
fn repeated_rival(size: Size) -> Case {
  var script = Script.new(), last = entry
  for variable in 0..2 { set(edit script, entry, variable) }
  for _ in 0..size / 2 { last = block_after(edit script, [last]) }

  var sources: List<Block> = [last]
  switch = block_after(edit script, [entry])
  script.write(switch, 0, script.read(switch, 1))
  for _ in 0..size { sources.push(block_after(edit script, [switch])) }
  use(edit script, block_after(edit script, sources), 0)
  Case.scripted(script, Counts { slots: 3, copies: size })
}

// A value that no merge takes costs nothing for the blocks that it's live in.
fn distant_uses(size: Size) -> Case {
  var script = Script.new(), last = entry
  for value in List.filled_by(size, _ => script.append(entry, :constant)) {
    last = block_after(edit script, [last])
    _ = script.append(last, :use(value))
  }

  Case.scripted(script, Counts { slots: 2 * size })
}

// A few blocks have a great many merges, each of which has to make a shadow. One value is the
// last input of them all.
fn common_last_input(size: Size) -> Case {
  var script = Script.new(), last = entry
  count = size * 6 / 10
  zero = script.append(entry, :constant)
  for _ in 0..12 { last = block_after(edit script, [last]) }
  switch = block_after(edit script, [entry])
  arms = List.filled_by(4, _ => script.add_block())
  fallbacks = arms.map(_ => script.add_block())
  default = block_after(edit script, [switch])
  join = script.add_block()
  for variable in 0..count {
    constants = arms.map(_ => script.append(entry, :constant))
    for constant in constants { _ = script.append(last, :use(constant)) }
    for at, constant in constants {
      set(edit script, arms[at], variable)
      script.write(fallbacks[at], variable, constant)
    }

    script.write(default, variable, zero)
    use(edit script, join, variable)
  }

  for at, arm in arms {
    script.jump(switch, arm)
    script.jump(arm, fallbacks[at])
  }

  for source in arms + fallbacks + [default] { script.jump(source, join) }
  Case.scripted(script, Counts { slots: 10 * count, copies: 5 * count - 1 })
}

// Its entry makes this many constants.
fn with_constants(count: Size) -> Sketch {
  var sketch = Sketch {}
  _ = sketch.make_constants(0, count)
  sketch
}

// Adds a choice that starts in a new block, and returns its join.
fn choose(edit sketch: Sketch, source: Int, count: Size, choice: Choice) -> Int {
  start = sketch.add([source])
  choice.add_to(edit sketch, start, count)
}

// A long chain of `else if` chooses among values that were all made in the entry, so each of a
// merge's inputs is live in a great many blocks.
fn hoisted_inputs(count: Size) -> Case {
  var sketch = with_constants(count)
  _ = choose(edit sketch, 0, count, :chain)
  Case.sketched(sketch, Counts { slots: count + 1, copies: count - 1 })
}

// Such a chain is in a loop, so none of the constants can share the merge's slot.
fn hoisted_out_of_loop(count: Size) -> Case {
  var sketch = with_constants(count)
  header = sketch.add([0])
  join = Choice.chain.add_to(edit sketch, header, count)
  sketch.jump(join, header)
  Case.sketched(sketch, Counts { slots: count + 2, copies: count })
}

// Each arm has `x = f() or K[i]`, so each constant overlaps just one other input. The join is
// numbered ahead of the arms, and the jump to it comes before the jump to a fallback.
fn fallbacks(count: Size) -> Case {
  var sketch = with_constants(count)
  join = sketch.add([], [:print])
  loose = Arms { has_fallbacks: true }.add_to(edit sketch, 0, count)
  for end in loose.of_arms() { sketch.nodes[end].successors.insert(0, join) }
  Case.sketched(sketch, Counts { slots: count + 2, copies: count })
}

// Each arm has `x = K[i]`, and each `if` has its own join. If the inner joins have the lower
// numbers, every constant shares a slot with its merge.
fn nested_joins(count: Size, is_inner_first: Bool) -> Case {
  var sketch = with_constants(count)
  loose = Arms {}.add_to(edit sketch, 0, count)
  var last = loose.otherwise, joins = List.filled_by(count, _ => sketch.add([]))
  sketch.nodes[last].actions.push(:assign_call)
  if is_inner_first { joins.reverse() }
  for at, join in reverse joins {
    for source in loose.by_arm[at] + [last] { sketch.jump(source, join) }
    last = join
  }

  sketch.nodes[last].actions.push(:print)
  Case.sketched(sketch, Counts { slots: count + 1, copies: count - 1 })
}

// The join uses every constant again.
fn choice_then_uses(count: Size, choice: Choice) -> Case {
  var sketch = with_constants(count)
  join = choose(edit sketch, 0, count, choice)
  sketch.nodes[join].actions.append(uses_of_constants(count))
  Case.sketched(sketch, Counts { slots: 2 * count + 2, copies: count })
}

// Each of two branches has two chains in a row, which all choose among the same constants.
fn four_chains(count: Size) -> Case {
  var sketch = with_constants(count)
  end = sketch.add([])
  for _ in 0..2 {
    first_join = choose(edit sketch, 0, count, :chain)
    second_join = choose(edit sketch, first_join, count, :chain)
    sketch.jump(second_join, end)
  }

  Case.sketched(sketch, Counts { slots: count + 6, copies: 4 * count - 2 })
}

// The constants are used again after a chain, which the function's longest path avoids.
fn uses_beside_a_row(count: Size) -> Case {
  var sketch = with_constants(count)
  join = choose(edit sketch, 0, count, :chain)
  _ = sketch.pad(0, 5 * count)
  _ = sketch.add([join], uses_of_constants(count))
  Case.sketched(sketch, Counts { slots: 2 * count + 2, copies: count })
}

// Each of two branches has a chain with fallbacks, whose join uses every constant again.
fn fallbacks_then_uses(count: Size) -> Case {
  var sketch = with_constants(count)
  end = sketch.add([])
  for _ in 0..2 {
    join = choose(edit sketch, 0, count, :chain_with_fallbacks)
    sketch.nodes[join].actions.append(uses_of_constants(count))
    sketch.jump(join, end)
  }

  Case.sketched(sketch, Counts { slots: 3 * count + 4, copies: 2 * count })
}

// The constants are used again after each chain, and only the first leads back to the header.
fn two_chains_in_a_loop(count: Size) -> Case {
  var sketch = with_constants(count)
  header = sketch.add([0])
  for is_first in [true, false] {
    join = choose(edit sketch, header, count, :chain)
    after = sketch.add([join], uses_of_constants(count))
    if is_first { sketch.jump(after, header) }
  }

  Case.sketched(sketch, Counts { slots: 3 * count + 4, copies: 2 * count })
}

// Each constant is merged in an `if` of its own, and is then live across blocks that all jump to
// each other. The function's longest path avoids all of that.
fn uses_after_a_tangle(count: Size, tangle_size: Size) -> Case {
  var sketch = with_constants(count)
  start = sketch.add([0], [:assign_call])
  last = Arms { tests: :ifs_in_turn }.add_to(edit sketch, start, count).otherwise
  sketch.nodes[last].actions.push(:print)

  tangle = List.filled_by(tangle_size, _ => sketch.add([last]))
  for source in tangle {
    for target in tangle { sketch.jump(source, target) }
  }

  _ = sketch.add(tangle, uses_of_constants(count))
  _ = sketch.pad(0, 5 * count)
  Case.sketched(sketch, Counts { slots: 2 * count + 2, copies: count })
}

fn convert(take function: Function<Int, Op>) -> Counts {
  block_count = function.blocks.size
  converted = function.into_slots()
  Counts {
    slots: converted.slot_count,
    copies: converted.blocks.sum(block => block.steps.count(step => step is :copy(_))),
    new_blocks: converted.blocks.size - block_count,
  }
}

fn main() {
  size = chosen_size(100_000)
  limits = tasks.Limits { cpu: :total(1s + cpu_per_unit * size), memory: bytes_per_unit * size }
  for shape in Shape.all {
    Case { function, expected } = shape.case(size)
    check_counts(shape.name, expected, run_within(limits, shape.name, () => convert(function)))
  }
}
