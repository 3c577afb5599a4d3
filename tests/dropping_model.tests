// Checks the dropping of jumps against a plain model, which shares no code with it, and against
// building a program that never had those jumps.
import random { Rng }
import ssa { BasicBlock, Block, Function, Jump, NoSuchJump, Value, entry }
import ./drawn_functions { random_valid_function }
import ./helpers { Op, b, reachable_blocks }
import ./programs { random_program }

// They're in any order, and may repeat.
fn random_jumps<V: Owned>(function: Function<V, Op>, edit rng: Rng) -> List<Jump> {
  var jumps = List<Jump>()
  for _ in 0..rng.below(6) {
    source = rng.below(function.blocks.size)
    count = function.blocks[source].successors.size
    if count > 0 {
      jumps.push(Jump { source: b(source), position: rng.below(count) })
    }
  }

  jumps
}

fn remove_listed<T: Owned>(edit successors: List<T>, source: Int, jumps: [Jump]) {
  for position in reverse 0..successors.size {
    if jumps.has(Jump { source: b(source), position }) { _ = successors.remove(position) }
  }
}

data Model<V: Owned> { function: Function<V, Op>, replacements: Map<Value, Value> = Map() }

fn Model.cut(edit self, jumps: [Jump]) {
  for index, edit block in @function.blocks { remove_listed(edit block.successors, index, jumps) }

  reachable = reachable_blocks(@function)
  var edges = List<(Block, Block)>()
  for source in reachable {
    for target in @function.blocks[source.index].successors { edges.push((source, target)) }
  }

  for index, edit block in @function.blocks {
    if not reachable.has(b(index)) { block = BasicBlock {} }
    for edit merge in block.merges {
      merge.inputs = merge.inputs.filter((source, _) => edges.has((source, b(index))))
    }
  }
}

// The largest group of other merges that takes in nothing but this value.
fn Model.group_of(self, value: Value) -> Set<Value> {
  var group = Map<Value, List<Value>>()
  for block in @function.blocks {
    for merge in block.merges {
      if merge.value != value { group[merge.value] = merge.inputs.values() }
    }
  }

  loop {
    smaller = group.filter((_, inputs) => inputs.all(input => input == value or group.has(input)))
    if smaller.size == group.size { return Set.of(group.keys()) }
    group = smaller
  }
}

fn Model.replace(edit self, group: Set<Value>, value: Value) {
  for edit block in @function.blocks {
    block.merges.retain(merge => not group.has(merge.value))
    for edit merge in block.merges {
      for _, edit input in merge.inputs {
        if group.has(input) { input = value }
      }
    }

    for edit statement in block.statements {
      for edit argument in statement.instruction.arguments {
        if group.has(argument) { argument = value }
      }
    }
  }

  for _, edit earlier in @replacements {
    if group.has(earlier) { earlier = value }
  }

  for member in group { @replacements[member] = value }
}

// Lists what each instruction is given along a path. Each gives a number that's never been seen.
fn run<V: Owned>(function: Function<V, Op>, path: [Block]) -> List<(Value, List<Int>)> {
  var numbers = Map<Value, Int>(), ran = List<(Value, List<Int>)>()
  for at, initial in function.initial_values { numbers[initial.value] = -1 - at }
  for step, here in path {
    block = function.blocks[here.index]
    merged = block.merges.map(merge => (merge.value, numbers[merge.inputs[path[step - 1]]]))
    for (value, number) in merged { numbers[value] = number }
    for statement in block.statements {
      ran.push((statement.value, statement.instruction.arguments.map(operand => numbers[operand])))
      numbers[statement.value] = ran.size
    }
  }

  ran
}

fn expect_rules<V: Owned + Equal + Copy + Shown>(before: Function<V, Op>, edit rng: Rng) {
  jumps = random_jumps(before, edit rng)
  var model = Model { function: before }
  model.cut(jumps)
  for index in 0..before.value_count {
    model.replace(model.group_of(Value { index }), Value { index })
  }

  var after = copy before
  expect after.drop_jumps(jumps) == model.replacements
  expect after.listing() == model.function.listing() and after.value_count == before.value_count
  after.verify()

  for _ in 0..4 {
    var path: List<Block> = [entry]
    for step in 0..30 {
      path.push(rng.choice(after.blocks[path[step].index].successors) else break)
    }

    expect run(after, path) == run(before, path)
  }
}

test "a built function loses its jumps by the rules" (seed: u64) {
  var rng = random.new(seed)
  for _ in 0..5 {
    program = random_program(edit rng, 10)
    expect_rules(program.build(program.turns(), :late, edit rng).built.function, edit rng)
  }
}

test "a function that's made by hand loses its jumps by the rules" (seed: u64) {
  var rng = random.new(seed)
  for _ in 0..10 { expect_rules(random_valid_function(edit rng), edit rng) }
}

fn target_of(function: Function<Text, Op>, jump: Jump) -> Block? {
  try (try function.blocks.get(jump.source.index)).successors.get(jump.position)
}

test "just the first jump that's missing from live code or out of range is refused" (seed: u64) {
  var rng = random.new(seed)
  for _ in 0..20 {
    var function = random_valid_function(edit rng)
    count = function.blocks.size
    jumps = List.filled_by(1 + rng.below(3), _ => Jump {
      source: b(rng.below(count + 1)),
      position: rng.below(5) - 1,
    })

    reachable = reachable_blocks(function)
    live = jumps.filter(
      jump => jump.position < 0 or jump.source.index >= count or reachable.has(jump.source)
    )
    match live.first_where(jump => target_of(function, jump) is none) {
      some(jump) => expect function.drop_jumps(jumps) fails NoSuchJump { jump }
      none => {
        var expected = copy function
        expect function.drop_jumps(jumps) == expected.drop_jumps(live)
        expect function == expected
      }
    }
  }
}

// Names a value without its number, since two builds number their merges differently.
fn name_of(function: Function<Int, Op>, value: Value) -> Text {
  match function.definitions()[value.index] else panic("the value is defined") {
    :initial(at) => "initial {function.initial_values[at].variable}"
    :merge(home, at) => "merge of {function.blocks[home.index].merges[at].variable} in {home}"
    :statement(home, at) => "statement {at} in {home}"
  }
}

test "each read comes to the definition that it would have had without the jumps" (seed: u64) {
  var rng = random.new(seed)
  for _ in 0..5 {
    var program = random_program(edit rng, 10)
    var outcome = program.build(program.turns(), :late, edit rng)

    // These are chosen as a compiler would, from the description, so some are in dead code.
    var jumps = List<Jump>()
    for index, block in program.blocks {
      for position in 0..block.successors.size {
        if rng.chance(0.1) { jumps.push(Jump { source: b(index), position }) }
      }
    }

    jumps.append(random_jumps(outcome.built.function, edit rng))
    replacements = outcome.built.function.drop_jumps(jumps)

    for index, edit block in program.blocks { remove_listed(edit block.successors, index, jumps) }
    rebuilt = program.build(program.turns(), :late, edit rng).built
    for value in outcome.receipts.flat_map(block => block.flat_map(receipt => receipt.reads)) {
      expected = rebuilt.resolve(value) else continue
      definition = try outcome.built.resolve(value)
      expect name_of(outcome.built.function, replacements.get(definition) else definition)
        == name_of(rebuilt.function, expected)
    }
  }
}
