// Converts large functions of several awkward shapes to slots, and prints how long each one takes.
// It fails on deep recursion, or quadratic work or memory. An argument sets the size.
import ssa { Block, Function, Value, entry }
import tasks
import ./describing { Op, Script, block_after, set, use }
import ./running { check_counts, chosen_size, run_within }

// At the usual size, quadratic work takes far longer than this limit, which leaves room for a much
// slower machine.
const cpu_per_unit = 150us

// That's 1 GB at the usual size.
const bytes_per_unit = 10_000

type Shape =
  | interpreter
  | fifty_variables
  | nested_loops
  | rotation
  | one_value_reset
  | repeated_rival
  | distant_uses
  | hoisted_inputs
  | hoisted_out_of_loop
  | fallbacks
  | outer_joins_first
  | inner_joins_first
  | chain_then_uses
  | switch_then_uses
  | four_chains
  | uses_beside_a_row
  | fallbacks_then_uses
  | two_chains_in_a_loop
  | uses_after_a_tangle
  | common_last_input

data Counts { slots: Int, copies: Int = 0, new_blocks: Int = 0 }

fn make_constants(edit script: Script, count: Size) -> List<Value> {
  List.filled_by(count, _ => script.append(entry, :constant))
}

fn use_all(edit script: Script, block: Block, constants: [Value]) {
  for constant in constants { _ = script.append(block, :use(constant)) }
}

// The last is a chain whose arms have `x = f() or K[i]`, and not just `x = K[i]`.
type Choice = switch | chain | chain_with_fallbacks

// Has an arm for each constant. Returns their join, which uses the one that was chosen.
fn choose(edit script: Script, source: Block, constants: [Value], choice: Choice) -> Block {
  var last = block_after(edit script, [source]), arms = List<Block>()
  for constant in constants {
    var arm = block_after(edit script, [last])
    if choice is :chain_with_fallbacks {
      set(edit script, arm, 0)
      arms.push(arm)
      arm = block_after(edit script, [arm])
    }

    script.write(arm, 0, constant)
    arms.push(arm)
    if choice is not :switch { last = block_after(edit script, [last]) }
  }

  join = block_after(edit script, arms)
  use(edit script, join, 0)
  join
}

// Describes a shape, and returns what it should convert to.
fn describe(edit script: Script, shape: Shape, size: Size) -> Counts {
  var last = entry
  match shape {
    // Each of the header's 16 merges has an input for every arm.
    :interpreter => {
      for variable in 0..16 { set(edit script, entry, variable) }
      header = block_after(edit script, [entry])
      for at in 0..size {
        arm = block_after(edit script, [header])
        set(edit script, arm, at % 16, :use(script.read(arm, (at + 1) % 16)))
        script.jump(arm, header)
      }

      Counts { slots: 16 }
    }
    // They're all live throughout, and each `if` changes five of them.
    :fifty_variables => {
      for variable in 0..50 { set(edit script, entry, variable) }
      for at in 0..size / 2 {
        arm = block_after(edit script, [last])
        for variable in at % 10..50 by 10 {
          set(edit script, arm, variable, :use(script.read(arm, variable)))
        }

        last = block_after(edit script, [last, arm])
      }

      for variable in 0..50 { use(edit script, last, variable) }
      Counts { slots: 100 }
    }
    :nested_loops => {
      set(edit script, entry, 0)
      var headers = List<Block>()
      for _ in 0..size {
        last = block_after(edit script, [last])
        headers.push(last)
      }

      set(edit script, last, 0, :use(script.read(last, 0)))
      for header in reverse headers {
        last = block_after(edit script, [last])
        script.jump(last, header)
      }

      Counts { slots: 1 }
    }
    // One jump's copies make one long cycle.
    :rotation => {
      for variable in 0..size { set(edit script, entry, variable) }
      header = block_after(edit script, [entry])
      use(edit script, header, 0)
      for variable, value in List.filled_by(size, at => script.read(header, at)) {
        script.write(header, (variable + 1) % size, value)
      }

      script.jump(header, header)
      Counts { slots: size + 2, copies: size + 1 }
    }
    // One long-lived value is an input of many merges that have nothing else to do with each other.
    :one_value_reset => {
      zero = script.append(entry, :constant)
      for _ in 0..size {
        script.write(last, 0, zero)
        arm = block_after(edit script, [last])
        set(edit script, arm, 0)
        last = block_after(edit script, [last, arm])
        use(edit script, last, 0)
      }

      _ = script.append(last, :use(zero))
      Counts { slots: 2 * size + 2, copies: size, new_blocks: size }
    }
    // Every arm offers the merge the same long-lived value, which only overlaps its other input in
    // the entry.
    :repeated_rival => {
      for variable in 0..2 { set(edit script, entry, variable) }
      for _ in 0..size / 2 { last = block_after(edit script, [last]) }

      var sources: List<Block> = [last]
      switch = block_after(edit script, [entry])
      script.write(switch, 0, script.read(switch, 1))
      for _ in 0..size { sources.push(block_after(edit script, [switch])) }
      use(edit script, block_after(edit script, sources), 0)
      Counts { slots: 3, copies: size }
    }
    // A value that no merge takes costs nothing for the blocks that it's live in.
    :distant_uses => {
      for value in List.filled_by(size, _ => script.append(entry, :constant)) {
        last = block_after(edit script, [last])
        _ = script.append(last, :use(value))
      }

      Counts { slots: 2 * size }
    }
    // A long chain of `else if` chooses among values that were all made in the entry, so each of a
    // merge's inputs is live in a great many blocks. In a loop, none can share its slot.
    :hoisted_inputs | :hoisted_out_of_loop => {
      header = block_after(edit script, [entry])
      last = header
      var arms = List<Block>()
      for value in List.filled_by(size, _ => script.append(entry, :constant)) {
        arms.push(block_after(edit script, [last]))
        script.write(arms[arms.size - 1], 0, value)
        last = block_after(edit script, [last])
      }

      join = block_after(edit script, arms)
      use(edit script, join, 0)
      if shape is :hoisted_inputs { return Counts { slots: size + 1, copies: size - 1 } }

      script.jump(join, header)
      Counts { slots: size + 2, copies: size }
    }
    // Each arm of such a chain has `x = f() or K[i]`, so each constant overlaps just one other
    // input.
    :fallbacks => {
      join = script.add_block()
      for constant in List.filled_by(size / 2, _ => script.append(entry, :constant)) {
        arm = block_after(edit script, [last])
        set(edit script, arm, 0)
        script.jump(arm, join)
        fallback = block_after(edit script, [arm])
        script.write(fallback, 0, constant)
        script.jump(fallback, join)
        last = block_after(edit script, [last])
      }

      use(edit script, join, 0)
      Counts { slots: size / 2 + 2, copies: size / 2 }
    }
    // Each arm has `x = K[i]`, and each `if` has its own join. If the inner joins have the lower
    // numbers, every constant shares a slot with its merge.
    :outer_joins_first | :inner_joins_first => {
      var arms = List<Block>()
      for constant in List.filled_by(size * 33 / 100, _ => script.append(entry, :constant)) {
        arms.push(block_after(edit script, [last]))
        script.write(arms[arms.size - 1], 0, constant)
        last = block_after(edit script, [last])
      }

      set(edit script, last, 0)
      var joins = arms.map(_ => script.add_block())
      if shape is :inner_joins_first { joins.reverse() }
      for at, join in reverse joins {
        for source in [arms[at], last] { script.jump(source, join) }
        last = join
      }

      use(edit script, last, 0)
      Counts { slots: arms.size + 1, copies: arms.size - 1 }
    }
    // In the rest, the constants that a wide merge chooses among are used again.
    :chain_then_uses | :switch_then_uses => {
      (count, choice) = if shape is :chain_then_uses {
        (size / 2, Choice.chain)
      } else {
        (size, Choice.switch)
      }

      constants = make_constants(edit script, count)
      join = choose(edit script, entry, constants, choice)
      use_all(edit script, join, constants)
      Counts { slots: 2 * count + 2, copies: count }
    }
    // Each of two branches has two chains in a row.
    :four_chains => {
      constants = make_constants(edit script, size * 12 / 100)
      end = script.add_block()
      for _ in 0..2 {
        first_join = choose(edit script, entry, constants, :chain)
        second_join = choose(edit script, first_join, constants, :chain)
        script.jump(second_join, end)
      }

      Counts { slots: constants.size + 6, copies: 4 * constants.size - 2 }
    }
    // The function's longest path avoids the chain.
    :uses_beside_a_row => {
      constants = make_constants(edit script, size * 15 / 100)
      join = choose(edit script, entry, constants, :chain)
      for _ in 0..5 * constants.size { last = block_after(edit script, [last]) }
      after = block_after(edit script, [join])
      use_all(edit script, after, constants)
      Counts { slots: 2 * constants.size + 2, copies: constants.size }
    }
    :fallbacks_then_uses => {
      constants = make_constants(edit script, size * 16 / 100)
      end = script.add_block()
      for _ in 0..2 {
        join = choose(edit script, entry, constants, :chain_with_fallbacks)
        use_all(edit script, join, constants)
        script.jump(join, end)
      }

      Counts { slots: 3 * constants.size + 4, copies: 2 * constants.size }
    }
    // Only the first chain leads back to the header.
    :two_chains_in_a_loop => {
      constants = make_constants(edit script, size / 4)
      header = block_after(edit script, [entry])
      for is_first in [true, false] {
        join = choose(edit script, header, constants, :chain)
        after = block_after(edit script, [join])
        use_all(edit script, after, constants)
        if is_first { script.jump(after, header) }
      }

      Counts { slots: 3 * constants.size + 4, copies: 2 * constants.size }
    }
    // Each constant is merged in an `if` of its own, and is then live across blocks that all jump
    // to each other. The function's longest path avoids all of that.
    :uses_after_a_tangle => {
      constants = make_constants(edit script, size.isqrt() * 3)
      last = block_after(edit script, [entry])
      set(edit script, last, 0)
      for constant in constants {
        arm = block_after(edit script, [last])
        script.write(arm, 0, constant)
        last = block_after(edit script, [last, arm])
      }

      use(edit script, last, 0)
      tangle = List.filled_by(size.isqrt() * 2, _ => block_after(edit script, [last]))
      for source in tangle {
        for target in tangle { script.jump(source, target) }
      }

      after = block_after(edit script, tangle)
      use_all(edit script, after, constants)
      last = entry
      for _ in 0..5 * constants.size { last = block_after(edit script, [last]) }
      Counts { slots: 2 * constants.size + 2, copies: constants.size }
    }
    // A few blocks have a great many merges, each of which has to make a shadow. One value is the
    // last input of them all.
    :common_last_input => {
      count = size * 6 / 10
      zero = script.append(entry, :constant)
      for _ in 0..12 { last = block_after(edit script, [last]) }
      switch = block_after(edit script, [entry])
      arms = List.filled_by(4, _ => script.add_block())
      fallbacks = arms.map(_ => script.add_block())
      default = block_after(edit script, [switch])
      join = script.add_block()
      for variable in 0..count {
        constants = make_constants(edit script, arms.size)
        use_all(edit script, last, constants)
        for at, constant in constants {
          set(edit script, arms[at], variable)
          script.write(fallbacks[at], variable, constant)
        }

        script.write(default, variable, zero)
        use(edit script, join, variable)
      }

      for at, arm in arms {
        script.jump(switch, arm)
        script.jump(arm, fallbacks[at])
      }

      for source in arms + fallbacks + [default] { script.jump(source, join) }
      Counts { slots: 10 * count, copies: 5 * count - 1 }
    }
  }
}

fn convert(take function: Function<Int, Op>) -> Counts {
  block_count = function.blocks.size
  converted = function.into_slots()
  Counts {
    slots: converted.slot_count,
    copies: converted.blocks.sum(block => block.steps.count(step => step is :copy(_))),
    new_blocks: converted.blocks.size - block_count,
  }
}

fn main() {
  size = chosen_size(100_000)
  limits = tasks.Limits { cpu: :total(1s + cpu_per_unit * size), memory: bytes_per_unit * size }
  for shape in Shape.all {
    var script = Script.new()
    expected = describe(edit script, shape, size)
    function = script.finish().function
    check_counts(shape.name, expected, run_within(limits, shape.name, () => convert(function)))
  }
}
