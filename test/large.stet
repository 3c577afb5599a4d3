// Builds functions of several awkward shapes at a large size, and prints how long each one takes.
// Deep recursion or quadratic work would show here. An argument sets the size.
import ssa { Block, Builder, Instruction, Value, entry }

type Op = constant | add(Value, Value)

Op is Instruction {
  fn operands(self) -> List<Value> {
    if self is :add(left, right) { [left, right] } else { [] }
  }

  fn rewrite_operands(edit self, replacement: pure fn(Value) -> Value) {
    if self is :add(left, right) { self = :add(replacement(left), replacement(right)) }
  }
}

type Shape =
  | chain
  | branches
  | nested_loops
  | switch
  | ladder
  | copies
  | many_variables
  | long_lived

// Variable 0 is changed along the way. Variable 1 is only read, so it should need no merges.
fn update(edit builder: Builder<Int, Op>, block: Block) {
  sum = builder.append(block, :add(builder.read(block, 0), builder.read(block, 1)))
  builder.write(block, 0, sum)
}

fn block_after(edit builder: Builder<Int, Op>, sources: [Block]) -> Block {
  block = builder.add_block()
  for source in sources { builder.jump(source, block) }
  block
}

// Describes a shape, and returns its last block and the number of merges that it needs.
fn describe(edit builder: Builder<Int, Op>, shape: Shape, size: Size) -> (Block, Int) {
  var last = entry
  match shape {
    :chain => {
      for _ in 0..size { last = block_after(edit builder, [last]) }
      (last, 0)
    }
    :branches => {
      for _ in 0..size {
        arm = block_after(edit builder, [last])
        update(edit builder, arm)
        last = block_after(edit builder, [last, arm])
      }

      (last, size)
    }
    :nested_loops => {
      var headers = List<Block>()
      for _ in 0..size {
        last = block_after(edit builder, [last])
        headers.push(last)
      }

      update(edit builder, last)
      for header in reverse headers {
        last = block_after(edit builder, [last])
        builder.jump(last, header)
      }

      (last, size)
    }
    :switch => {
      arms = List.filled_by(size, _ => block_after(edit builder, [entry]))
      for arm in arms { update(edit builder, arm) }
      (block_after(edit builder, arms), 1)
    }
    // Each rung jumps to both of its neighbours, and the entry jumps to every rung.
    :ladder => {
      for _ in 0..size {
        rung = block_after(edit builder, [entry, last])
        if last != entry { builder.jump(rung, last) }
        last = rung
      }

      (last, 0)
    }
    :copies => {
      for _ in 0..size { builder.write(entry, 0, builder.read(entry, 0)) }
      (entry, 0)
    }
    :many_variables => {
      arm = builder.add_block()
      for variable in 2..size + 2 {
        for block in [entry, arm] {
          builder.write(block, variable, builder.append(block, :constant))
        }
      }

      builder.jump(entry, arm)
      last = block_after(edit builder, [entry, arm])
      for variable in 2..size + 2 { _ = builder.read(last, variable) }
      (last, size)
    }
    // Braun's method visits each block for each variable that's live there, so here it's the
    // product of the two that's in proportion to the size.
    :long_lived => {
      side = (size * 5).isqrt()
      for variable in 0..side {
        builder.write(entry, variable, builder.append(entry, :constant))
      }

      for _ in 0..side {
        last = block_after(edit builder, [last, block_after(edit builder, [last])])
      }

      for variable in 0..side { _ = builder.read(last, variable) }
      (last, 0)
    }
  }
}

data WrongMergeCount { shape: Shape, expected: Int, actual: Int }

fn main() {
  size = match Env.args().first() {
    some(argument) => Size(argument.to_int() else panic("the size is a number"))
    none => 200_000
  }

  for shape in Shape.all {
    start = Clock.monotonic()
    var builder = Builder<Int, Op>.new()
    for variable in 0..2 {
      builder.write(entry, variable, builder.append(entry, :constant))
    }

    (last, expected) = describe(edit builder, shape, size)
    _ = builder.append(last, :add(builder.read(last, 0), builder.read(last, 1)))

    function = builder.finish().function
    actual = function.blocks.sum(block => block.merges.size)
    if actual != expected { fail WrongMergeCount { shape, expected, actual } }
    Console.print("{shape.name}: {function.blocks.size} blocks in {Clock.monotonic() - start}")
  }
}
