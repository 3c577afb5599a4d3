// Small programs with ordinary variables, and ways to describe one to a Builder.
import random { Rng }
import ssa { Builder, Built, Value }
import ./helpers { Op, b }

// A step reads its variables in order. Then it may compute a new value from them, and may write
// that, or else the first one that it read.
pub data Step { reads: List<Int> = [], computes: Bool = false, writes: Int? = none }

pub data Piece { steps: List<Step> = [], successors: List<Int> = [] }

pub data Program { variable_count: Int, blocks: List<Piece> }

pub type Sealing = early | late | at_random

// What the builder returned for a step.
pub data Receipt { reads: List<Value>, computed: Value? }

// `receipts` is indexed by block, and then by step.
pub data Outcome { built: Built<Int, Op>, receipts: List<List<Receipt>> }

// Its flow may be irreducible, and may have unreachable blocks, self loops and repeated jumps.
pub fn random_program(edit rng: Rng, max_blocks: Int) -> Program {
  block_count = 2 + rng.below(max_blocks - 1)
  variable_count = 1 + rng.below(4)
  var blocks = List.filled(block_count, Piece {})
  for index, edit block in blocks {
    for _ in 0..rng.below(4) { block.steps.push(random_step(edit rng, variable_count)) }
    if index + 1 < block_count and rng.chance(0.8) { block.successors.push(index + 1) }
    for _ in 0..rng.below(3) { block.successors.push(1 + rng.below(block_count - 1)) }
  }

  for variable in 0..variable_count {
    if rng.chance(0.6) {
      blocks[0].steps.push(Step { computes: true, writes: variable })
    }
  }

  Program { variable_count, blocks }
}

fn random_step(edit rng: Rng, variable_count: Int) -> Step {
  (x, y, z) = (rng.below(variable_count), rng.below(variable_count), rng.below(variable_count))
  match rng.below(6) {
    0 => Step { computes: true, writes: x }
    1 => Step { reads: [y, z], computes: true, writes: x }
    2 | 3 => Step { reads: [y], writes: x }
    4 => Step { reads: [y], computes: true }
    else => Step { reads: [y] }
  }
}

// Lists each block once for each of its steps and jumps. Shuffle it to interleave the blocks.
pub fn Program.turns(self) -> List<Int> {
  var turns = List<Int>()
  for index, block in @blocks {
    turns.grow_by(block.steps.size + block.successors.size, index)
  }

  turns
}

// On each turn, a block describes its next step, or its next jump if it has no steps left.
pub fn Program.build(self, turns: [Int], sealing: Sealing, edit rng: Rng) -> Outcome {
  var builder = Builder<Int, Op>.new()
  for _ in 1..@blocks.size { _ = builder.add_block() }

  var receipts = List.filled(@blocks.size, List<Receipt>()), done = List.filled(@blocks.size, 0)
  var awaited = List.filled_by(@blocks.size, index => {
    @blocks.sum(block => block.successors.count(target => target == index))
  })

  for turn in turns {
    for index, count in awaited {
      is_due = sealing is :early or (sealing is :at_random and rng.chance(0.1))
      if count == 0 and is_due { builder.seal(b(index)) }
    }

    block = @blocks[turn]
    if block.steps.get(done[turn]) is some(step) {
      receipts[turn].push(describe(edit builder, turn, step))
    } else {
      target = block.successors[done[turn] - block.steps.size]
      builder.jump(b(turn), b(target))
      awaited[target] -= 1
    }

    done[turn] += 1
  }

  Outcome { built: builder.finish_allowing_uninitialised(), receipts }
}

fn describe(edit builder: Builder<Int, Op>, block: Int, step: Step) -> Receipt {
  reads = step.reads.map(variable => builder.read(b(block), variable))
  computed = if step.computes { builder.append(b(block), Op { arguments: reads }) } else { none }
  if step.writes is some(variable) { builder.write(b(block), variable, computed else reads[0]) }
  Receipt { reads, computed }
}

// All that a user can see of the result, to compare two of them.
pub fn Outcome.summary(self) -> (Text, Int, List<Value?>, List<Value>) {
  reads = @receipts.flat_map(block => block.flat_map(receipt => receipt.reads))
  (
    @built.function.listing(),
    @built.function.value_count,
    reads.map(value => @built.resolve(value)),
    @built.uninitialised_reads.map(each => each.value),
  )
}
