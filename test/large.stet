// Builds and converts functions of several awkward shapes at a large size, and prints how long each
// one takes. It fails on deep recursion or quadratic work. An argument sets the size.
import ssa { Block, entry }
import tasks
import ./describing { Script, block_after, set }
import ./running { check_counts, chosen_size, run_within }

// Each shape takes about 4us or less for each unit of its size. At the usual size, quadratic work
// takes far longer than this limit, which leaves room for a much slower machine.
const cpu_per_unit = 50us

type Shape =
  | chain
  | chain_of_reads
  | chain_sealed_backward
  | branches
  | nested_loops
  | switch
  | ladder
  | copies
  | many_variables
  | long_lived
  | uninitialised_chain
  | uninitialised_switch

// Variable 0 is changed along the way. Variable 1 is only read, so it should need no merges.
fn update(edit script: Script, block: Block) {
  set(edit script, block, 0, :add(script.read(block, 0), script.read(block, 1)))
}

fn sealed_chain(edit script: Script, size: Size) -> List<Block> {
  var blocks = List<Block>()
  for _ in 0..size {
    block = block_after(edit script, [blocks.last() else entry])
    script.seal(block)
    blocks.push(block)
  }

  blocks
}

// Describes a shape, and returns its last block and the number of merges that it needs.
fn describe(edit script: Script, shape: Shape, size: Size) -> (Block, Int) {
  var last = entry
  match shape {
    :chain => {
      for _ in 0..size { last = block_after(edit script, [last]) }
      (last, 0)
    }
    // Each search has to stop at the answer that an earlier one left on its way.
    :chain_of_reads => {
      for block in reverse sealed_chain(edit script, size) { _ = script.read(block, 1) }
      (entry, 0)
    }
    // Each block's merge is replaced by the one before it, which makes one long chain to follow.
    :chain_sealed_backward => {
      var blocks = List<Block>()
      for _ in 0..size {
        last = block_after(edit script, [last])
        _ = script.read(last, 1)
        blocks.push(last)
      }

      for block in reverse blocks { script.seal(block) }
      (last, 0)
    }
    :branches => {
      for _ in 0..size {
        arm = block_after(edit script, [last])
        update(edit script, arm)
        last = block_after(edit script, [last, arm])
      }

      (last, size)
    }
    :nested_loops => {
      var headers = List<Block>()
      for _ in 0..size {
        last = block_after(edit script, [last])
        headers.push(last)
      }

      update(edit script, last)
      for header in reverse headers {
        last = block_after(edit script, [last])
        script.jump(last, header)
      }

      (last, size)
    }
    :switch => {
      arms = List.filled_by(size, _ => block_after(edit script, [entry]))
      for arm in arms { update(edit script, arm) }
      (block_after(edit script, arms), 1)
    }
    // Each rung jumps to both of its neighbours, and the entry jumps to every rung.
    :ladder => {
      for _ in 0..size {
        rung = block_after(edit script, [entry, last])
        if last != entry { script.jump(rung, last) }
        last = rung
      }

      (last, 0)
    }
    :copies => {
      for _ in 0..size { script.write(entry, 0, script.read(entry, 0)) }
      (entry, 0)
    }
    :many_variables => {
      arm = script.add_block()
      for variable in 2..size + 2 {
        for block in [entry, arm] { set(edit script, block, variable) }
      }

      script.jump(entry, arm)
      last = block_after(edit script, [entry, arm])
      for variable in 2..size + 2 { _ = script.read(last, variable) }
      (last, size)
    }
    // Braun's method visits each block for each variable that's live there, so here it's the
    // product of the two that's in proportion to the size.
    :long_lived => {
      side = (size * 5).isqrt()
      for variable in 0..side { set(edit script, entry, variable) }
      for _ in 0..side {
        last = block_after(edit script, [last, block_after(edit script, [last])])
      }

      for variable in 0..side { _ = script.read(last, variable) }
      (last, 0)
    }
    // Every read is reported, however far it is from the entry.
    :uninitialised_chain => {
      for block in sealed_chain(edit script, size) { _ = script.read(block, 2) }
      (entry, 0)
    }
    // Each arm reads a variable of its own, which shouldn't cost a visit to the other arms.
    :uninitialised_switch => {
      for variable in 2..size + 2 { _ = script.read(block_after(edit script, [entry]), variable) }

      (entry, 0)
    }
  }
}

data Counts { merges: Int, reports: Int }

// Finishes a shape, checks its numbers of merges and reports, and converts it to slots.
fn build(shape: Shape, size: Size) {
  var script = Script.new()
  for variable in 0..2 { set(edit script, entry, variable) }

  (last, merges) = describe(edit script, shape, size)
  _ = script.append(last, :add(script.read(last, 0), script.read(last, 1)))
  reports = if shape is :uninitialised_chain | :uninitialised_switch { size } else { 0 }

  built = script.finish_allowing_uninitialised()
  check_counts(
    shape.name,
    Counts { merges, reports },
    Counts {
      merges: built.function.blocks.sum(block => block.merges.size),
      reports: built.uninitialised_reads.size,
    },
  )

  _ = built.function.into_slots()
}

fn main() {
  size = chosen_size(200_000)
  limits = tasks.Limits { cpu: :total(1s + cpu_per_unit * size) }
  for shape in Shape.all { run_within(limits, shape.name, () => build(shape, size)) }
}
