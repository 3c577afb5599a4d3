// Small programs with ordinary variables, and ways to describe one to a Builder.
import random { Rng }
import ssa { Builder, Built, Uninitialised, Value }
import ./helpers { Op, b }

// A step's inputs are the variables that it reads, and then the results of other steps that it uses
// directly. It may compute a new value from them, and may write that, or else its last input.
pub data Step {
  reads: List<Int> = [],
  uses_directly: List<Place> = [],
  computes: Bool = false,
  writes: Int? = none,
}

// Names a step. Its result is what it computed, or else what it read first.
pub data Place { block: Int, step: Int }

// The last `late_steps` steps, which write nothing, are described after the block's first jump.
pub data Piece { steps: List<Step> = [], successors: List<Int> = [], late_steps: Int = 0 }

// Has the position of a step, or the target of a jump.
type Move = step(Int) | jump(Int)

// Lists a block's steps and jumps in the order that they're described.
fn Piece.moves(self) -> List<Move> {
  var moves = List.filled_by(@steps.size, at => Move.step(at))
  for at, target in @successors {
    moves.insert(if at == 0 { @steps.size - @late_steps } else { moves.size }, :jump(target))
  }

  moves
}

pub data Program { variable_count: Int, blocks: List<Piece> }

pub type Sealing = early | late | at_random

// What the builder returned for a step.
pub data Receipt { reads: List<Value>, computed: Value? }

pub fn Receipt.value(self) -> Value { @computed else @reads[0] }

// `receipts` is indexed by block, and then by step.
pub data Outcome { built: Built<Int, Op>, receipts: List<List<Receipt>> }

// Its flow may be irreducible, and may have unreachable blocks, self loops and repeated jumps.
pub fn random_program(edit rng: Rng, max_blocks: Int) -> Program {
  block_count = 2 + rng.below(max_blocks - 1)
  variable_count = 1 + rng.below(4)
  var blocks = List.filled(block_count, Piece {})
  for index, edit block in blocks {
    for _ in 0..rng.below(4) { block.steps.push(random_step(edit rng, variable_count)) }
    if index + 1 < block_count and rng.chance(0.8) { block.successors.push(index + 1) }
    for _ in 0..rng.below(3) { block.successors.push(1 + rng.below(block_count - 1)) }
  }

  for variable in 0..variable_count {
    if rng.chance(0.6) {
      blocks[0].steps.push(Step { computes: true, writes: variable })
    }
  }

  for edit block in blocks {
    last_write = block.steps.find_last_where(step => step.writes is not none) else -1
    block.late_steps = rng.below(block.steps.size - last_write)
  }

  Program { variable_count, blocks }
}

fn random_step(edit rng: Rng, variable_count: Int) -> Step {
  (x, y, z) = (rng.below(variable_count), rng.below(variable_count), rng.below(variable_count))
  match rng.below(6) {
    0 => Step { computes: true, writes: x }
    1 => Step { reads: [y, z], computes: true, writes: x }
    2 | 3 => Step { reads: [y], writes: x }
    4 => Step { reads: [y], computes: true }
    else => Step { reads: [y] }
  }
}

// Lists each block once for each of its steps and jumps. Shuffle it to interleave the blocks.
// `after` leaves out that many of each block's turns.
pub fn Program.turns(self, after: Int = 0) -> List<Int> {
  var turns = List<Int>()
  for index, block in @blocks {
    turns.grow_by(block.steps.size + block.successors.size - after, index)
  }

  turns
}

// Lists the steps in the order that these turns describe them.
pub fn Program.places(self, turns: [Int]) -> List<Place> {
  var places = List<Place>(), done = List.filled(@blocks.size, 0)
  for block in turns {
    if @blocks[block].moves()[done[block]] is :step(step) { places.push(Place { block, step }) }
    done[block] += 1
  }

  places
}

// Has some steps use the results of steps that are described before them. `may_use` is given the
// block that has a result, and the block that wants it.
pub fn Program.add_direct_uses(
  edit self,
  turns: [Int],
  edit rng: Rng,
  may_use: fn(Int, Int) -> Bool,
) {
  places = @places(turns)
  for done, place in places {
    choices = places[..done].filter(earlier => may_use(earlier.block, place.block))
    edit step = @blocks[place.block].steps[place.step]
    room = if step.computes { 3 } else if step.writes is not none { 1 } else { 0 }
    for _ in 0..room {
      if rng.chance(0.3) and rng.choice(choices) is some(chosen) { step.uses_directly.push(chosen) }
    }
  }
}

// A builder that has been told a whole program. `receipts` is indexed by block, and then by step.
pub data Described { builder: Builder<Int, Op>, receipts: List<List<Receipt>> }

// Ends with plain `finish` too, and expects it to differ only by refusing uninitialised reads.
pub fn Program.build(
  self,
  turns: [Int],
  sealing: Sealing,
  edit rng: Rng,
  mistakes: F64 = 0.0,
) -> Outcome {
  Described { builder, receipts } = @describe(turns, sealing, edit rng, mistakes)
  outcome = Outcome { built: builder.finish_allowing_uninitialised(), receipts }
  reads = outcome.built.uninitialised_reads
  if reads.is_empty() {
    strict = Outcome { built: builder.finish(), receipts }
    expect strict.summary() == outcome.summary()
    expect strict.built.function.initial_values.is_empty()
  } else {
    expect builder.finish() fails Uninitialised { reads }
  }

  outcome
}

// On each turn, a block makes its next move. `mistakes` is the chance of trying some calls that
// have to be refused after it.
pub fn Program.describe(
  self,
  turns: [Int],
  sealing: Sealing,
  edit rng: Rng,
  mistakes: F64 = 0.0,
) -> Described {
  var builder = Builder<Int, Op>.new()
  for _ in 1..@blocks.size { _ = builder.add_block() }

  var receipts = List.filled(@blocks.size, List<Receipt>()), done = List.filled(@blocks.size, 0)
  var awaited = List.filled_by(@blocks.size, index => {
    @blocks.sum(block => block.successors.count(target => target == index))
  })

  moves = @blocks.map(block => block.moves())
  var sealed = Set.of([0]), jumped = Set<Int>()
  for turn in turns {
    for index, count in awaited {
      is_due = sealing is :early or (sealing is :at_random and rng.chance(0.1))
      if count == 0 and is_due {
        builder.seal(b(index))
        sealed.add(index)
      }
    }

    match moves[turn][done[turn]] {
      :step(at) => {
        step = @blocks[turn].steps[at]
        direct = step.uses_directly.map(place => receipts[place.block][place.step].value())
        receipts[turn].push(describe_step(edit builder, turn, step, direct))
      }
      :jump(target) => {
        builder.jump(b(turn), b(target))
        jumped.add(turn)
        awaited[target] -= 1
      }
    }

    if rng.chance(mistakes) {
      for index in 0..@blocks.size { expect builder.is_sealed(b(index)) == sealed.has(index) }
      try_late_jump(edit builder, rng.below(@blocks.size), sealed.keys(), edit rng)
      values = receipts.flat_map(block => block.map(receipt => receipt.value()))
      try_late_write(edit builder, jumped.keys(), values, edit rng)
    }

    done[turn] += 1
  }

  Described { builder, receipts }
}

fn describe_step(
  edit builder: Builder<Int, Op>,
  block: Int,
  step: Step,
  direct: [Value],
) -> Receipt {
  reads = step.reads.map(variable => builder.read(b(block), variable))
  inputs = reads + direct
  computed = if step.computes { builder.append(b(block), Op { arguments: inputs }) } else { none }
  if step.writes is some(variable) {
    builder.write(b(block), variable, computed else inputs[inputs.size - 1])
  }

  Receipt { reads, computed }
}

fn try_late_jump(edit builder: Builder<Int, Op>, source: Int, sealed: [Int], edit rng: Rng) {
  target = b(rng.choice(sealed) else return)
  expect builder.jump(b(source), target) fails :jump_to_sealed(target)
}

// The variable may be a new one, and the value may be out of scope.
fn try_late_write(edit builder: Builder<Int, Op>, jumped: [Int], values: [Value], edit rng: Rng) {
  block = b(rng.choice(jumped) else return)
  value = rng.choice(values) else return
  expect builder.write(block, rng.below(5), value) fails :write_after_jump(block)
}

// All that a user can see of the result, to compare two of them.
pub fn Outcome.summary(self) -> (Text, Int, List<Value?>, List<Value>) {
  reads = @receipts.flat_map(block => block.flat_map(receipt => receipt.reads))
  (
    @built.function.listing(),
    @built.function.value_count,
    reads.map(value => @built.resolve(value)),
    @built.uninitialised_reads.map(each => each.value),
  )
}
