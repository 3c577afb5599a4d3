// Checks the rules in NOTES.md against plain models, which share no code with the package.
import random { Rng }
import ssa { Function, OutOfScope, Statement, Value }
import ./helpers { Op, b, reached, v }
import ./programs { Outcome, Piece, Place, Program, Sealing, Step, random_program }

// A program and its SSA form, run side by side. Each computation gives a number that's never been
// seen, so a value from an earlier pass of a loop can't be taken for a later one.
data Machine {
  variables: List<Int>,
  results: Map<Place, Int> = Map(),
  values: Map<Value, Int>,
  next: Int = 0,
  previous: Int = 0,
}

fn Machine.new(program: Program, function: Function<Int, Op>) -> Machine {
  variables = List.filled_by(program.variable_count, variable => -1 - variable)
  values = Map.of(function.initial_values, each => (each.value, variables[each.variable]))
  Machine { variables, values }
}

// Runs one block in both forms, and expects each read and each operand to agree.
fn Machine.run(edit self, program: Program, outcome: Outcome, index: Int) {
  block = outcome.built.function.blocks[index]
  expect block.successors == program.blocks[index].successors.map(b)

  merged = block.merges.map(merge => (merge.value, @values[merge.inputs[b(@previous)]]))
  for (value, number) in merged { @values[value] = number }

  var done = 0
  for at, step in program.blocks[index].steps {
    receipt = outcome.receipts[index][at]
    held = step.reads.map(variable => @variables[variable])
    expect receipt.reads.map(value => outcome.built.resolve(value).map(it => @values[it]))
      == held.map(number => some(number))

    inputs = held + step.uses_directly.map(place => @results[place])
    if receipt.computed is some(value) {
      statement = block.statements[done]
      expect statement.value == value
      expect statement.instruction.arguments.map(operand => @values[operand]) == inputs
      @next += 1
      @values[value] = @next
      done += 1
    }

    @results[Place { block: index, step: at }] = if step.computes { @next } else { held[0] }
    if step.writes is some(variable) {
      @variables[variable] = if step.computes { @next } else { inputs[inputs.size - 1] }
    }
  }

  expect done == block.statements.size
  @previous = index
}

fn run_every_path(take machine: Machine, program: Program, outcome: Outcome, at: Int, length: Int) {
  machine.run(program, outcome, at)
  if length == 1 { return }
  for next in program.blocks[at].successors {
    run_every_path(machine, program, outcome, next, length - 1)
  }
}

fn run_random_path(program: Program, outcome: Outcome, edit rng: Rng) {
  var machine = Machine(program, outcome.built.function), at = 0
  for _ in 0..60 {
    machine.run(program, outcome, at)
    at = rng.choice(program.blocks[at].successors) else return
  }
}

// Returns the blocks that a path can come to, if it only goes on from those that pass the test.
fn entered(program: Program, can_leave: fn(Int) -> Bool) -> List<Int> {
  reached(index => if can_leave(index) { program.blocks[index].successors } else { [] })
}

// For each block, lists the other blocks that a path can come to without passing it.
fn out_of_scope(program: Program) -> List<List<Int>> {
  List.filled_by(program.blocks.size, home => {
    entered(program, index => index != home).filter(index => index != home)
  })
}

fn writes(steps: [Step], variable: Int) -> Bool { steps.any(step => step.writes == variable) }

fn expect_exact_reports(program: Program, outcome: Outcome) {
  reachable = entered(program, _ => true)
  var expected = List<ssa.Read<Int>>(), unreachable = List<ssa.Block>()
  for index, block in program.blocks {
    if not reachable.has(index) { unreachable.push(b(index)) }

    for at, step in block.steps {
      for position, variable in step.reads {
        value = outcome.receipts[index][at].reads[position]
        expect (outcome.built.resolve(value) is not none) == reachable.has(index)
        if not writes(block.steps[..at], variable)
            and entered(program, each => not writes(program.blocks[each].steps, variable))
              .has(index) {
          expected.push(ssa.Read { value, block: b(index), variable })
        }
      }
    }
  }

  expect outcome.built.uninitialised_reads == expected.sorted_by(each => each.value.index)
  expect outcome.built.unreachable_blocks == unreachable

  // Each reported variable has one initial value, and no other variable has any.
  expect outcome.built.function.initial_values.map(each => each.variable).sorted()
    == Set.of(expected.map(each => each.variable)).keys().sorted()
}

// Each merge can receive at least two other values, and no group takes in only one from outside.
fn expect_no_needless_merge(function: Function<Int, Op>) {
  merges = function.blocks.flat_map(block => block.merges)
  for merge in merges {
    expect Set.of(merge.inputs.values().filter(input => input != merge.value)).size >= 2
  }

  for outside in Set.of(merges.flat_map(merge => merge.inputs.values())) {
    var group = Set.of(merges.map(merge => merge.value).filter(value => value != outside))
    while merges.first_where(
      merge => group.has(merge.value)
        and merge.inputs.any((_, input) => { input != outside and not group.has(input) })
    ) is some(leaky) {
      _ = group.swap_remove(leaky.value)
    }

    expect group.is_empty()
  }
}

// Each of the 12 bits of `jumps` stands for one jump among four blocks.
fn four_blocks(jumps: Int, steps_of: fn(Int) -> List<Step>) -> Program {
  blocks = List.filled_by(4, index => Piece {
    steps: steps_of(index),
    successors: [1, 2, 3].filter(target => (jumps >> (index * 3 + target - 1)) % 2 == 1),
  })

  Program { variable_count: 1, blocks }
}

test "every flow among four blocks is right, wherever the variable is written" {
  set_time_limit(120s)
  var rng = random.new(0)
  for jumps in 0..1 << 12 {
    for writers in 0..1 << 4 {
      program = four_blocks(jumps, index => {
        var steps: List<Step> = [Step { reads: [0] }]
        if (writers >> index) % 2 == 1 { steps.push(Step { computes: true, writes: 0 }) }
        steps
      })

      outcome = program.build(program.turns(), :early, edit rng)
      run_every_path(Machine(program, outcome.built.function), program, outcome, 0, 5)
      expect_exact_reports(program, outcome)
      expect_no_needless_merge(outcome.built.function)
    }
  }
}

test "in every flow among four blocks, a value is in scope just where no path avoids it" {
  set_time_limit(120s)
  var rng = random.new(0)
  for jumps in 0..1 << 12 {
    plain = four_blocks(jumps, _ => [Step { computes: true }])
    for home, strangers in out_of_scope(plain) {
      for user in 0..4 {
        var program = copy plain
        program.blocks[user].steps.push(Step {
          uses_directly: [Place { block: home, step: 0 }],
          computes: true,
        })

        // Each block makes its value first.
        described = program.describe([0, 1, 2, 3] + program.turns(after: 1), :early, edit rng)
        if strangers.has(user) {
          value = described.receipts[home][0].value()
          expect described.builder.finish() fails OutOfScope { value, block: b(user) }
        } else {
          expect described.builder.finish() succeeds
        }
      }
    }
  }
}

// Returns a program, and an order to describe it in that may go back and forth among its blocks.
// Each value that it uses directly is in scope.
fn draw(edit rng: Rng) -> (Program, List<Int>) {
  var program = random_program(edit rng, if rng.chance(0.8) { 8 } else { 30 })
  var turns = program.turns()
  if rng.chance(0.7) { rng.shuffle(edit turns) }
  if rng.chance(0.7) {
    strangers = out_of_scope(program)
    program.add_direct_uses(turns, edit rng, (home, user) => not strangers[home].has(user))
  }

  (program, turns)
}

test "random programs keep the rules, in any order of description" (seed: u64, sealing: Sealing) {
  var rng = random.new(seed)
  for _ in 0..10 {
    (program, turns) = draw(edit rng)
    outcome = program.build(turns, sealing, edit rng)
    for _ in 0..10 { run_random_path(program, outcome, edit rng) }
    expect_exact_reports(program, outcome)
    expect_no_needless_merge(outcome.built.function)
  }
}

test "each definition resolves to itself, whoever made it" (seed: u64, sealing: Sealing) {
  var rng = random.new(seed)
  (program, turns) = draw(edit rng)
  var built = program.build(turns, sealing, edit rng).built
  for _ in 0..rng.below(3) {
    added = Statement { value: built.function.new_value(), instruction: Op {} }
    built.function.blocks[0].statements.push(added)
  }

  for index, definition in built.function.definitions() {
    if definition is not none { expect built.resolve(v(index)) == v(index) }
  }
}

test "the first use that's out of scope is refused, wherever it is" (seed: u64, sealing: Sealing) {
  var rng = random.new(seed)
  for _ in 0..10 {
    (correct, turns) = draw(edit rng)
    strangers = out_of_scope(correct)
    places = correct.places(turns)
    var program = copy correct, first: (Place, Int)? = none

    // Going backward leaves `first` as the earliest mistake.
    for done, user in reverse places {
      edit step = program.blocks[user.block].steps[user.step]
      if (not step.computes and step.writes is none) or not rng.chance(0.2) { continue }
      choices = places[..done].filter(place => strangers[place.block].has(user.block))
      wrong = rng.choice(choices) else continue
      size = step.uses_directly.size
      step.uses_directly.insert(if step.computes { rng.below(size + 1) } else { size }, wrong)
      first = (wrong, user.block)
    }

    (place, user) = first else continue
    described = program.describe(turns, sealing, edit rng)
    (value, block) = (described.receipts[place.block][place.step].value(), b(user))
    expect described.builder.finish() fails OutOfScope { value, block }
    expect described.builder.finish_allowing_uninitialised() fails OutOfScope { value, block }
  }
}

test "the result is the same whenever the blocks are sealed" (seed: u64) {
  var rng = random.new(seed)
  for _ in 0..10 {
    (program, turns) = draw(edit rng)
    late = program.build(turns, :late, edit rng)
    for sealing in [Sealing.early, Sealing.at_random] {
      expect program.build(turns, sealing, edit rng).summary() == late.summary()
    }
  }
}

test "calls that come too late are refused, and change nothing" (seed: u64, sealing: Sealing) {
  var rng = random.new(seed)
  for _ in 0..5 {
    (program, turns) = draw(edit rng)
    expect program.build(turns, sealing, edit rng, mistakes: 0.3).summary()
      == program.build(turns, sealing, edit rng).summary()
  }
}

test "jumps from unreachable blocks change nothing" (seed: u64, sealing: Sealing) {
  var rng = random.new(seed)
  for _ in 0..10 {
    var program = random_program(edit rng, 10)
    strangers = out_of_scope(program)
    program.add_direct_uses(
      program.turns(),
      edit rng,
      (home, user) => not strangers[home].has(user),
    )
    reachable = entered(program, _ => true)
    var cut = copy program
    for index, edit block in cut.blocks {
      if not reachable.has(index) { block.successors.clear() }
    }

    expect program.build(program.turns(), sealing, edit rng).summary()
      == cut.build(cut.turns(), sealing, edit rng).summary()
  }
}

// Lists a function with the gaps among its values' numbers closed up.
fn closed_up(function: Function<Int, Op>) -> Text {
  var listing = function.listing(), rank = function.definitions().count(each => each is not none)
  for index, definition in reverse function.definitions() {
    if definition is none { continue }
    rank -= 1
    listing = listing.replace("v{index}", "#{rank}")
  }

  listing
}

test "unreachable blocks might as well be left empty, all the way to slots" (
  seed: u64,
  sealing: Sealing,
) {
  var rng = random.new(seed)
  for _ in 0..10 {
    (program, turns) = draw(edit rng)
    reachable = entered(program, _ => true)
    var emptied = copy program
    for index, edit block in emptied.blocks {
      if not reachable.has(index) { block = Piece {} }
    }

    var full = program.build(turns, sealing, edit rng).built.function
    var bare =
      emptied.build(turns.filter(turn => reachable.has(turn)), sealing, edit rng).built.function
    for _ in 0..2 {
      expect closed_up(full) == closed_up(bare)
      expect full.into_slots().listing() == bare.into_slots().listing()

      source =
        rng.choice(reachable.filter(index => bare.blocks[index].successors.size > 0)) else break
      jump = ssa.Jump { source: b(source), position: 0 }
      expect full.drop_jumps([jump]).size == bare.drop_jumps([jump]).size
    }
  }
}

test "merges and initial values go by when live code first names their variables" (seed: u64) {
  var rng = random.new(seed)
  for _ in 0..10 {
    (program, turns) = draw(edit rng)
    reachable = entered(program, _ => true)
    var named = Set<Int>()
    for place in program.places(turns).filter(place => reachable.has(place.block)) {
      step = program.blocks[place.block].steps[place.step]
      named.extend(step.reads)
      if step.writes is some(variable) { named.add(variable) }
    }

    function = program.build(turns, :late, edit rng).built.function
    var orders = function.blocks.map(block => block.merges.map(merge => merge.variable))
    orders.push(function.initial_values.map(initial => initial.variable))
    for order in orders {
      expect order == named.keys().filter(variable => order.has(variable))
    }
  }
}
