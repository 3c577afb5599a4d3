// Builds and converts functions of several awkward shapes at a large size, and prints how long each
// one takes. It fails on deep recursion or quadratic work. An argument sets the size.
import ssa { Block, Builder, Instruction, Value, entry }
import tasks

// Each shape takes about 4us or less for each unit of its size. At the usual size, quadratic work
// takes far longer than this limit, which leaves room for a much slower machine.
const cpu_per_unit = 50us

type Op = constant | add(Value, Value)

Op is Instruction {
  fn operands(self) -> List<Value> {
    if self is :add(left, right) { [left, right] } else { [] }
  }

  fn rewrite_operands(edit self, replacement: pure fn(Value) -> Value) {
    if self is :add(left, right) { self = :add(replacement(left), replacement(right)) }
  }
}

type Shape =
  | chain
  | chain_of_reads
  | chain_sealed_backward
  | branches
  | nested_loops
  | switch
  | ladder
  | copies
  | many_variables
  | long_lived
  | uninitialised_chain
  | uninitialised_switch

// Variable 0 is changed along the way. Variable 1 is only read, so it should need no merges.
fn update(edit builder: Builder<Int, Op>, block: Block) {
  sum = builder.append(block, :add(builder.read(block, 0), builder.read(block, 1)))
  builder.write(block, 0, sum)
}

fn block_after(edit builder: Builder<Int, Op>, sources: [Block]) -> Block {
  block = builder.add_block()
  for source in sources { builder.jump(source, block) }
  block
}

fn sealed_chain(edit builder: Builder<Int, Op>, size: Size) -> List<Block> {
  var blocks = List<Block>()
  for _ in 0..size {
    block = block_after(edit builder, [blocks.last() else entry])
    builder.seal(block)
    blocks.push(block)
  }

  blocks
}

// Describes a shape, and returns its last block and the number of merges that it needs.
fn describe(edit builder: Builder<Int, Op>, shape: Shape, size: Size) -> (Block, Int) {
  var last = entry
  match shape {
    :chain => {
      for _ in 0..size { last = block_after(edit builder, [last]) }
      (last, 0)
    }
    // Each search has to stop at the answer that an earlier one left on its way.
    :chain_of_reads => {
      for block in reverse sealed_chain(edit builder, size) { _ = builder.read(block, 1) }
      (entry, 0)
    }
    // Each block's merge is replaced by the one before it, which makes one long chain to follow.
    :chain_sealed_backward => {
      var blocks = List<Block>()
      for _ in 0..size {
        last = block_after(edit builder, [last])
        _ = builder.read(last, 1)
        blocks.push(last)
      }

      for block in reverse blocks { builder.seal(block) }
      (last, 0)
    }
    :branches => {
      for _ in 0..size {
        arm = block_after(edit builder, [last])
        update(edit builder, arm)
        last = block_after(edit builder, [last, arm])
      }

      (last, size)
    }
    :nested_loops => {
      var headers = List<Block>()
      for _ in 0..size {
        last = block_after(edit builder, [last])
        headers.push(last)
      }

      update(edit builder, last)
      for header in reverse headers {
        last = block_after(edit builder, [last])
        builder.jump(last, header)
      }

      (last, size)
    }
    :switch => {
      arms = List.filled_by(size, _ => block_after(edit builder, [entry]))
      for arm in arms { update(edit builder, arm) }
      (block_after(edit builder, arms), 1)
    }
    // Each rung jumps to both of its neighbours, and the entry jumps to every rung.
    :ladder => {
      for _ in 0..size {
        rung = block_after(edit builder, [entry, last])
        if last != entry { builder.jump(rung, last) }
        last = rung
      }

      (last, 0)
    }
    :copies => {
      for _ in 0..size { builder.write(entry, 0, builder.read(entry, 0)) }
      (entry, 0)
    }
    :many_variables => {
      arm = builder.add_block()
      for variable in 2..size + 2 {
        for block in [entry, arm] {
          builder.write(block, variable, builder.append(block, :constant))
        }
      }

      builder.jump(entry, arm)
      last = block_after(edit builder, [entry, arm])
      for variable in 2..size + 2 { _ = builder.read(last, variable) }
      (last, size)
    }
    // Braun's method visits each block for each variable that's live there, so here it's the
    // product of the two that's in proportion to the size.
    :long_lived => {
      side = (size * 5).isqrt()
      for variable in 0..side {
        builder.write(entry, variable, builder.append(entry, :constant))
      }

      for _ in 0..side {
        last = block_after(edit builder, [last, block_after(edit builder, [last])])
      }

      for variable in 0..side { _ = builder.read(last, variable) }
      (last, 0)
    }
    // Every read is reported, however far it is from the entry.
    :uninitialised_chain => {
      for block in sealed_chain(edit builder, size) { _ = builder.read(block, 2) }
      (entry, 0)
    }
    // Each arm reads a variable of its own, which shouldn't cost a visit to the other arms.
    :uninitialised_switch => {
      for variable in 2..size + 2 {
        _ = builder.read(block_after(edit builder, [entry]), variable)
      }

      (entry, 0)
    }
  }
}

// Finishes a shape, checks its numbers of merges and reports, and returns its number of blocks once
// it's converted to slots.
fn build(shape: Shape, size: Size) -> Size {
  var builder = Builder<Int, Op>.new()
  for variable in 0..2 {
    builder.write(entry, variable, builder.append(entry, :constant))
  }

  (last, expected) = describe(edit builder, shape, size)
  _ = builder.append(last, :add(builder.read(last, 0), builder.read(last, 1)))

  built = builder.finish_allowing_uninitialised()
  merges = built.function.blocks.sum(block => block.merges.size)
  if merges != expected { fail WrongMergeCount { shape, expected, actual: merges } }

  reports = if shape is :uninitialised_chain | :uninitialised_switch { size } else { 0 }
  if built.uninitialised_reads.size != reports {
    fail WrongReportCount { shape, expected: reports, actual: built.uninitialised_reads.size }
  }

  built.function.into_slots().blocks.size
}

data WrongMergeCount { shape: Shape, expected: Int, actual: Int }
data WrongReportCount { shape: Shape, expected: Int, actual: Int }
data Stopped { shape: Shape, report: tasks.StopReport }

fn main() {
  size = match Env.args().first() {
    some(argument) => Size(argument.to_int() else panic("the size is a number"))
    none => 200_000
  }

  limits = tasks.Limits { cpu: :total(1s + cpu_per_unit * size) }
  for shape in Shape.all {
    start = Clock.monotonic()
    block_count = tasks.isolated(limits, () => build(shape, size)) catch tasks.StopReport(report) {
      fail Stopped { shape, report }
    }

    Console.print("{shape.name}: {block_count} blocks in {Clock.monotonic() - start}")
  }
}
