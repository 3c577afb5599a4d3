// Small programs with ordinary variables, and ways to describe one to a Builder.
import random { Rng }
import ssa { Builder, Built, Value }
import ./helpers { Op, b }

// A step's inputs are the variables that it reads, and then the results of other steps that it uses
// directly. It may compute a new value from them, and may write that, or else its last input.
pub data Step {
  reads: List<Int> = [],
  uses_directly: List<Place> = [],
  computes: Bool = false,
  writes: Int? = none,
}

// Names a step. Its result is what it computed, or else what it read first.
pub data Place { block: Int, step: Int }

pub data Piece { steps: List<Step> = [], successors: List<Int> = [] }

pub data Program { variable_count: Int, blocks: List<Piece> }

pub type Sealing = early | late | at_random

// What the builder returned for a step.
pub data Receipt { reads: List<Value>, computed: Value? }

pub fn Receipt.value(self) -> Value { @computed else @reads[0] }

// `receipts` is indexed by block, and then by step.
pub data Outcome { built: Built<Int, Op>, receipts: List<List<Receipt>> }

// Its flow may be irreducible, and may have unreachable blocks, self loops and repeated jumps.
pub fn random_program(edit rng: Rng, max_blocks: Int) -> Program {
  block_count = 2 + rng.below(max_blocks - 1)
  variable_count = 1 + rng.below(4)
  var blocks = List.filled(block_count, Piece {})
  for index, edit block in blocks {
    for _ in 0..rng.below(4) { block.steps.push(random_step(edit rng, variable_count)) }
    if index + 1 < block_count and rng.chance(0.8) { block.successors.push(index + 1) }
    for _ in 0..rng.below(3) { block.successors.push(1 + rng.below(block_count - 1)) }
  }

  for variable in 0..variable_count {
    if rng.chance(0.6) {
      blocks[0].steps.push(Step { computes: true, writes: variable })
    }
  }

  Program { variable_count, blocks }
}

fn random_step(edit rng: Rng, variable_count: Int) -> Step {
  (x, y, z) = (rng.below(variable_count), rng.below(variable_count), rng.below(variable_count))
  match rng.below(6) {
    0 => Step { computes: true, writes: x }
    1 => Step { reads: [y, z], computes: true, writes: x }
    2 | 3 => Step { reads: [y], writes: x }
    4 => Step { reads: [y], computes: true }
    else => Step { reads: [y] }
  }
}

// Lists each block once for each of its steps and jumps. Shuffle it to interleave the blocks.
// `after` leaves out that many of each block's turns.
pub fn Program.turns(self, after: Int = 0) -> List<Int> {
  var turns = List<Int>()
  for index, block in @blocks {
    turns.grow_by(block.steps.size + block.successors.size - after, index)
  }

  turns
}

// Lists the steps in the order that these turns describe them.
pub fn Program.places(self, turns: [Int]) -> List<Place> {
  var places = List<Place>(), done = List.filled(@blocks.size, 0)
  for block in turns {
    if done[block] < @blocks[block].steps.size { places.push(Place { block, step: done[block] }) }
    done[block] += 1
  }

  places
}

// Has some steps use the results of steps that are described before them. `may_use` is given the
// block that has a result, and the block that wants it.
pub fn Program.add_direct_uses(
  edit self,
  turns: [Int],
  edit rng: Rng,
  may_use: fn(Int, Int) -> Bool,
) {
  places = @places(turns)
  for done, place in places {
    choices = places[..done].filter(earlier => may_use(earlier.block, place.block))
    edit step = @blocks[place.block].steps[place.step]
    room = if step.computes { 3 } else if step.writes is not none { 1 } else { 0 }
    for _ in 0..room {
      if rng.chance(0.3) and rng.choice(choices) is some(chosen) { step.uses_directly.push(chosen) }
    }
  }
}

// A builder that has been told a whole program. `receipts` is indexed by block, and then by step.
pub data Described { builder: Builder<Int, Op>, receipts: List<List<Receipt>> }

pub fn Program.build(self, turns: [Int], sealing: Sealing, edit rng: Rng) -> Outcome {
  Described { builder, receipts } = @describe(turns, sealing, edit rng)
  Outcome { built: builder.finish_allowing_uninitialised(), receipts }
}

// On each turn, a block describes its next step, or its next jump if it has no steps left.
pub fn Program.describe(self, turns: [Int], sealing: Sealing, edit rng: Rng) -> Described {
  var builder = Builder<Int, Op>.new()
  for _ in 1..@blocks.size { _ = builder.add_block() }

  var receipts = List.filled(@blocks.size, List<Receipt>()), done = List.filled(@blocks.size, 0)
  var awaited = List.filled_by(@blocks.size, index => {
    @blocks.sum(block => block.successors.count(target => target == index))
  })

  for turn in turns {
    for index, count in awaited {
      is_due = sealing is :early or (sealing is :at_random and rng.chance(0.1))
      if count == 0 and is_due { builder.seal(b(index)) }
    }

    block = @blocks[turn]
    if block.steps.get(done[turn]) is some(step) {
      direct = step.uses_directly.map(place => receipts[place.block][place.step].value())
      receipts[turn].push(describe_step(edit builder, turn, step, direct))
    } else {
      target = block.successors[done[turn] - block.steps.size]
      builder.jump(b(turn), b(target))
      awaited[target] -= 1
    }

    done[turn] += 1
  }

  Described { builder, receipts }
}

fn describe_step(
  edit builder: Builder<Int, Op>,
  block: Int,
  step: Step,
  direct: [Value],
) -> Receipt {
  reads = step.reads.map(variable => builder.read(b(block), variable))
  inputs = reads + direct
  computed = if step.computes { builder.append(b(block), Op { arguments: inputs }) } else { none }
  if step.writes is some(variable) {
    builder.write(b(block), variable, computed else inputs[inputs.size - 1])
  }

  Receipt { reads, computed }
}

// All that a user can see of the result, to compare two of them.
pub fn Outcome.summary(self) -> (Text, Int, List<Value?>, List<Value>) {
  reads = @receipts.flat_map(block => block.flat_map(receipt => receipt.reads))
  (
    @built.function.listing(),
    @built.function.value_count,
    reads.map(value => @built.resolve(value)),
    @built.uninitialised_reads.map(each => each.value),
  )
}
