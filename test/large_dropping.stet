// Drops jumps from large functions of several awkward shapes, and prints how long each one takes.
// It fails on deep recursion or quadratic work. An argument sets the size.
import ssa { Function, Jump, entry }
import tasks
import ./describing { Op, Script, block_after, set, use }
import ./running { check_counts, chosen_size, run_within }

// At the usual size, quadratic work takes far longer than this limit, which leaves room for a much
// slower machine.
const cpu_per_unit = 40us

type Shape =
  | wide_switch
  | repeated_jumps
  | never_true
  | fifty_variables
  | nested_loops
  | two_way_chain

// `inputs` covers all the merges.
data Counts { empty_blocks: Int, merges: Int = 0, inputs: Int = 0 }

// Describes a shape, lists the jumps to drop, and returns what should be left.
fn describe(edit script: Script, edit jumps: List<Jump>, shape: Shape, size: Size) -> Counts {
  var last = entry
  set(edit script, entry, 0)
  match shape {
    // Every other arm goes.
    :wide_switch => {
      arms = List.filled_by(size, _ => block_after(edit script, [entry]))
      for arm in arms { set(edit script, arm, 0) }
      use(edit script, block_after(edit script, arms), 0)
      for position in 1..size by 2 { jumps.push(Jump { source: entry, position }) }
      Counts { empty_blocks: size / 2, merges: 1, inputs: size - size / 2 }
    }
    // All but the last of them go.
    :repeated_jumps => {
      use(edit script, block_after(edit script, List.filled(size + 1, entry)), 0)
      for position in 0..size { jumps.push(Jump { source: entry, position }) }
      Counts { empty_blocks: 0 }
    }
    // Each `if` loses its arm, which leaves its merge with just the one before.
    :never_true => {
      for _ in 0..size / 2 {
        jumps.push(Jump { source: last, position: 0 })
        arm = block_after(edit script, [last])
        set(edit script, arm, 0)
        last = block_after(edit script, [last, arm])
        use(edit script, last, 0)
      }

      Counts { empty_blocks: size / 2 }
    }
    // They're all live throughout. Each `if` changes five of them, and every other loses its arm.
    :fifty_variables => {
      for variable in 1..50 { set(edit script, entry, variable) }
      for at in 0..size / 2 {
        if at % 2 == 1 { jumps.push(Jump { source: last, position: 0 }) }
        arm = block_after(edit script, [last])
        for variable in at % 10..50 by 10 { set(edit script, arm, variable) }
        last = block_after(edit script, [last, arm])
      }

      for variable in 0..50 { use(edit script, last, variable) }
      merges = 5 * (size / 2 - jumps.size)
      Counts { empty_blocks: jumps.size, merges, inputs: 2 * merges }
    }
    // One write keeps a merge in every block of the chain, and they all go with it, though none has
    // just one input. The chain that can be entered at both ends is irreducible.
    :nested_loops | :two_way_chain => {
      for _ in 0..size {
        next = block_after(edit script, [last])
        if last != entry { script.jump(next, last) }
        use(edit script, next, 0)
        last = next
      }

      jumps.push(Jump { source: last, position: 1 })
      arm = block_after(edit script, [last])
      set(edit script, arm, 0)
      script.jump(arm, last)
      if shape is :two_way_chain { script.jump(entry, last) }
      Counts { empty_blocks: 1 }
    }
  }
}

fn drop(take function: Function<Int, Op>, jumps: [Jump]) -> Counts {
  function.drop_jumps(jumps)
  Counts {
    empty_blocks: function.blocks.count(block => block == ssa.BasicBlock {}),
    merges: function.blocks.sum(block => block.merges.size),
    inputs: function.blocks.sum(block => block.merges.sum(merge => merge.inputs.size)),
  }
}

fn main() {
  size = chosen_size(100_000)
  limits = tasks.Limits { cpu: :total(1s + cpu_per_unit * size) }
  for shape in Shape.all {
    var script = Script.new(), jumps = List<Jump>()
    expected = describe(edit script, edit jumps, shape, size)
    function = script.finish().function
    check_counts(shape.name, expected, run_within(limits, shape.name, () => drop(function, jumps)))
  }
}
