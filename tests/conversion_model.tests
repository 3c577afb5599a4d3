// Checks the rules of the conversion to slots against plain models, which share no code with it.
import random { Rng }
import ssa { Block, Function, Slot, SlotFunction, SlotStep, Value, entry }
import ./drawn_functions { random_valid_function }
import ./helpers { Op, b, reachable_blocks, v }
import ./programs { random_program }

data Conversion<V: Owned> { before: Function<V, Op>, after: SlotFunction<V, Op> }

// Takes a random path through both forms. Each instruction gives a number that's never been seen.
fn Conversion.expect_same_run(self, edit rng: Rng) {
  var values = Map<Value, Int>(), slots = Map<Slot, Int>(), next = 0
  for at, initial in @before.initial_values {
    values[initial.value] = -1 - at
    slots[@after.initial_slots[at].slot] = -1 - at
  }

  var here = entry
  for _ in 0..30 {
    block = @before.blocks[here.index]
    var expected = List<List<Int>>(), actual = List<List<Int>>()
    for at, statement in block.statements {
      expected.push(statement.instruction.arguments.map(operand => values[operand]))
      values[statement.value] = next + at
    }

    choice = if block.successors.is_empty() { none } else { rng.below(block.successors.size) }
    for step in @steps_along(here, choice) {
      match step {
        :copy(each) => slots[each.to] = slots[each.from]
        :run(slot, instruction) => {
          actual.push(instruction.arguments.map(operand => slots[operand]))
          slots[slot] = next
          next += 1
        }
      }
    }

    expect actual == expected
    target = block.successors[choice else return]
    merged = @before.blocks[target.index].merges.map(it => (it.value, values[it.inputs[here]]))
    for (value, number) in merged { values[value] = number }
    here = target
  }
}

// The steps of a block, and of any new block that's on the way to its chosen successor.
fn Conversion.steps_along(self, source: Block, choice: Int?) -> List<SlotStep<Op>> {
  block = @after.blocks[source.index]
  next = block.successors[choice else return block.steps]
  block.steps + if next.index < @before.blocks.size { [] } else { @after.blocks[next.index].steps }
}

// A merge, and the input that it takes on a jump that can run.
data Link { source: Block, target: Block, merge: Value, input: Value }

// The links of the merges that have to be kept.
fn Conversion.links(self) -> List<Link> {
  var links = List<Link>(), used = Set<Value>()
  for source in reachable_blocks(@before) {
    block = @before.blocks[source.index]
    for statement in block.statements { used.extend(statement.instruction.arguments) }
    for target in Set.of(block.successors) {
      for merge in @before.blocks[target.index].merges {
        links.push(Link { source, target, merge: merge.value, input: merge.inputs[source] })
      }
    }
  }

  while links.first_where(link => used.has(link.merge) and not used.has(link.input)) is some(link) {
    used.add(link.input)
  }

  links.filter(link => used.has(link.merge))
}

fn Conversion.expect_just_the_needed_slots<V: Owned + Equal + Copy>(self) {
  var expected = Set.of(@links().map(link => link.merge))
  expected.extend(@before.initial_values.map(initial => initial.value))
  for block in reachable_blocks(@before) {
    expected.extend(@before.blocks[block.index].statements.map(statement => statement.value))
  }

  expect Set.of(@after.slots.keys()) == expected
  expect @after.initial_slots.map(initial => (initial.variable, initial.slot))
    == @before.initial_values.map(initial => (initial.variable, @after.slots[initial.value]))

  // Only the last slot may be a spare, and then something has to be copied to it.
  var used = Set.of(@after.slots.values())
  spare = v(used.size)
  for block in @after.blocks {
    if block.steps.any(step => step is :copy(each) and each.to == spare) { used.add(spare) }
  }

  expect used == Set.of(List.filled_by(@after.slot_count, v))
}

// Returns a value's block, and how many of that block's statements have run once it's defined.
fn Conversion.home_of(self, value: Value) -> (Block, Int) {
  for index, block in @before.blocks {
    if block.merges.any(merge => merge.value == value) { return (b(index), 0) }
    if block.statements.find_where(it => it.value == value) is some(at) {
      return (b(index), at + 1)
    }
  }

  (entry, 0)
}

// Searches forward from the definition of `other` for a use, and stops where `value` is defined.
fn Conversion.is_needed_after(self, value: Value, other: Value, links: [Link]) -> Bool {
  var found: List<(Block, Int)> = [@home_of(other)], searched = 0
  while found.get(searched) is some((here, done)) {
    searched += 1
    block = @before.blocks[here.index]
    if block.statements.get(done) is some(statement) {
      if statement.instruction.arguments.has(value) { return true }
      if statement.value != value { found.push_unique((here, done + 1)) }
      continue
    }

    if links.any(link => link.source == here and link.input == value) { return true }
    for target in block.successors {
      if @home_of(value) != (target, 0) { found.push_unique((target, 0)) }
    }
  }

  false
}

fn Conversion.overlap(self, one: [Value], other: [Value], links: [Link]) -> Bool {
  one.any(x => other.any(y => @is_needed_after(x, y, links) or @is_needed_after(y, x, links)))
}

fn Conversion.values_in(self, slot: Slot) -> List<Value> {
  @after.slots.filter((_, each) => each == slot).keys()
}

fn Conversion.expect_sharing(self) {
  links = @links()
  for link in links {
    (one, other) = (@after.slots[link.merge], @after.slots[link.input])
    expect one == other or @overlap(@values_in(one), @values_in(other), links)
  }

  for value, slot in @after.slots {
    var connected = Set.of([value])
    while links.first_where(it => connected.has(it.merge) != connected.has(it.input)) is some(it) {
      connected.extend([it.merge, it.input])
    }

    for other in @values_in(slot) {
      expect connected.has(other)
      expect other == value or not @is_needed_after(value, other, links)
    }
  }
}

// Often only one of two inputs can share with a merge. Links are tried in turn, by their merges'
// blocks and positions and then by their sources, so the earlier one does.
fn Conversion.expect_earlier_links_to_win(self) {
  links = @links()
  in_turn = links.sorted_by(link => {
    position = @before.blocks[link.target.index].merges.find_where(it => it.value == link.merge)
    (link.target.index, position else panic("a link's merge is in its target"), link.source.index)
  })

  var groups = Map.of(@after.slots.keys(), value => (value, Set.of([value])))
  for link in in_turn {
    (one, other) = (copy groups[link.merge], copy groups[link.input])
    if one == other or @overlap(one.keys(), other.keys(), links) { continue }

    joined = one.union(other)
    for value in joined { groups[value] = joined }
  }

  for value, slot in @after.slots { expect Set.of(@values_in(slot)) == groups[value] }
}

// The slot that each merge's slot is filled from on a jump, where that's another.
fn Conversion.moves(self, source: Block, target: Block) -> Map<Slot, Slot> {
  links = @links().filter(link => link.source == source and link.target == target)
  Map
    .of(links, link => (@after.slots[link.merge], @after.slots[link.input]))
    .filter((to, from) => to != from)
}

fn expect_copies_for(steps: [SlotStep<Op>], moves: Map<Slot, Slot>) {
  // Each cycle is counted at its lowest slot.
  cycles = moves.count((first, from) => {
    var at = from
    for _ in 0..moves.size {
      if at.index > first.index and moves.get(at) is some(next) { at = next }
    }

    at == first
  })

  expect steps.all(step => step is :copy(_))
  expect moves.size <= steps.size <= moves.size + cycles
  expect moves.all((to, _) => steps.count(step => step is :copy(each) and each.to == to) == 1)
}

fn Conversion.expect_layout(self) {
  var block_count = @before.blocks.size
  for index, before in @before.blocks {
    after = @after.blocks[index]
    if not reachable_blocks(@before).has(b(index)) {
      expect after.steps.is_empty() and after.successors.is_empty()
      continue
    }

    for at, statement in before.statements {
      arguments = statement.instruction.arguments.map(operand => @after.slots[operand])
      expect after.steps[at] == :run(@after.slots[statement.value], Op { arguments })
    }

    if before.successors is [target] {
      expect after.successors == [target]
      expect_copies_for(after.steps[before.statements.size..], @moves(b(index), target))
      continue
    }

    var detours = Map<Block, Block>()
    for target in Set.of(before.successors) {
      moves = @moves(b(index), target)
      if moves.is_empty() { continue }
      expect @after.blocks[block_count].successors == [target]
      expect_copies_for(@after.blocks[block_count].steps, moves)
      detours[target] = b(block_count)
      block_count += 1
    }

    expect after.steps.size == before.statements.size
    expect after.successors == before.successors.map(target => detours.get(target) else target)
  }

  expect @after.blocks.size == block_count
}

// Taking out the code that can't run, and the order of a merge's inputs, make no difference.
fn Conversion.expect_no_effect_of_dead_code<V: Owned + Equal + Copy>(self) {
  reachable = reachable_blocks(@before)
  var function = @before
  for index, edit block in function.blocks {
    if not reachable.has(b(index)) { block = ssa.BasicBlock {} }
    for edit merge in block.merges {
      sources = reachable.filter(source => merge.inputs.has(source))
      merge.inputs = Map.of(sources, source => (source, merge.inputs[source]))
    }
  }

  expect function.into_slots() == @after
}

fn expect_rules<V: Owned + Equal + Copy>(function: Function<V, Op>, edit rng: Rng) {
  conversion = Conversion { before: function, after: function.into_slots() }
  conversion.expect_just_the_needed_slots()
  conversion.expect_sharing()
  conversion.expect_earlier_links_to_win()
  conversion.expect_layout()
  conversion.expect_no_effect_of_dead_code()
  for _ in 0..4 { conversion.expect_same_run(edit rng) }
}

test "a built function is converted by the rules" (seed: u64) {
  var rng = random.new(seed)
  for _ in 0..5 {
    program = random_program(edit rng, 10)
    expect_rules(program.build(program.turns(), :late, edit rng).built.function, edit rng)
  }
}

test "a function that's made by hand is converted by the rules" (seed: u64) {
  var rng = random.new(seed)
  for _ in 0..10 { expect_rules(random_valid_function(edit rng), edit rng) }
}
