// Draws long chains of `if`s that choose among constants, as various compilers would lay them out.
// Each constant is live in a great many blocks, but converting has to take time and memory in step
// with the chain's length. An argument sets that length.
import random { Rng }
import ssa { Block, Builder, Function, Instruction, Value }
import tasks

// At the usual length, quadratic work takes far more than these.
const cpu_per_block = 30us
const bytes_per_block = 2_000

data Op { operand: Value? = none }

Op is Instruction {
  fn operands(self) -> List<Value> {
    if @operand is some(value) { [value] } else { [] }
  }

  fn rewrite_operands(edit self, replacement: pure fn(Value) -> Value) {
    @operand = @operand.map(value => replacement(value))
  }
}

// The last has no `else`, so each `if` ends before the next begins.
type Joins = shared | nested | in_turn
type Setting = plain | after_loop | in_loop | in_loop_with_constants | in_inner_loop
type Order = forward | backward | shuffled

data Chain {
  joins: Joins,
  setting: Setting,
  // An arm has `x = f() or K[i]`, and not just `x = K[i]`.
  has_fallbacks: Bool,
  // A test is `a and b`, so there are two ways past its arm.
  has_double_tests: Bool,
  // The last `else`, if there is one, has `x = f()`.
  has_default: Bool,
  // Each constant is made in a block of its own.
  has_spread_constants: Bool,
  // Two chains follow each other, with the same constants.
  is_repeated: Bool,
  numbering: Order,
  jump_order: Order,
}

fn pick<T: Copy>(edit rng: Rng, choices: [T]) -> T { choices[rng.below(choices.size)] }

fn Chain.draw(edit rng: Rng) -> Chain {
  Chain {
    joins: pick(edit rng, Joins.all),
    setting: pick(edit rng, Setting.all),
    has_fallbacks: rng.chance(0.5),
    has_double_tests: rng.chance(0.5),
    has_default: rng.chance(0.5),
    has_spread_constants: rng.chance(0.5),
    is_repeated: rng.chance(0.3),
    numbering: pick(edit rng, Order.all),
    jump_order: pick(edit rng, Order.all),
  }
}

// Some of these have a constant's number.
type Action = make(Int) | assign(Int) | assign_call | print

data Node { actions: List<Action> = [], successors: List<Int> = [] }

// The blocks, before they have their numbers. Constants are made in earlier ones than use them.
data Sketch { nodes: List<Node> }

fn Sketch.add(edit self, sources: [Int], take actions: List<Action> = []) -> Int {
  for source in sources { @jump(source, @nodes.size) }
  @nodes.push(Node { actions })
  @nodes.size - 1
}

fn Sketch.jump(edit self, source: Int, target: Int) { @nodes[source].successors.push(target) }

// Returns the last join.
fn Sketch.add_ifs(edit self, chain: Chain, first_test: Int, length: Size) -> Int {
  var last = first_test, open_arms = List<List<Int>>()
  for at in 0..length {
    var tests: List<Int> = [last], ends = List<Int>()
    if chain.has_double_tests { tests.push(@add([last])) }
    last = tests[tests.size - 1]
    if chain.has_fallbacks { ends.push(@add([last], [:assign_call])) }
    ends.push(@add([ends.last() else last], [:assign(at)]))
    if chain.joins is :in_turn { tests.append(ends) } else { open_arms.push(ends) }
    last = @add(tests)
  }

  if chain.has_default and chain.joins is not :in_turn { last = @add([last], [:assign_call]) }
  if chain.joins is :shared { return @add(open_arms.flat_map(ends => ends) + [last]) }
  for ends in reverse open_arms { last = @add(ends + [last]) }
  last
}

fn Chain.sketch(self, length: Size) -> Sketch {
  var sketch = Sketch { nodes: [Node {}] }
  outer = sketch.add([0])
  var maker = outer
  for at in 0..length {
    sketch.nodes[maker].actions.push(:make(at))
    if @has_spread_constants { maker = sketch.add([maker]) }
  }

  inner = sketch.add([sketch.add([maker], [:assign_call])])
  var join = inner
  for _ in 0..=Int(@is_repeated) {
    join = sketch.add([sketch.add_ifs(self, sketch.add([join]), length)], [:print])
  }

  after = sketch.add([join])
  if @setting is :after_loop { sketch.jump(sketch.add([inner]), inner) }
  if @setting is :in_loop | :in_inner_loop { sketch.jump(join, inner) }
  if @setting is :in_loop_with_constants | :in_inner_loop { sketch.jump(after, outer) }
  sketch
}

fn Order.arrange(self, edit items: [Int], edit rng: Rng) {
  match self {
    :forward => {}
    :backward => items.reverse()
    :shuffled => rng.shuffle(edit items)
  }
}

fn Chain.build(self, length: Size, edit rng: Rng) -> Function<Int, Op> {
  var nodes = @sketch(length).nodes, numbers = List.filled_by(nodes.size, at => at)
  @numbering.arrange(edit numbers[1..], edit rng)
  blocks = numbers.map(number => Block { index: u32(number) })

  var builder = Builder<Int, Op>.new(), constants = Map<Int, Value>()
  for _ in 1..nodes.size { _ = builder.add_block() }
  for at, edit node in nodes {
    block = blocks[at]
    for action in node.actions {
      match action {
        :make(number) => constants[number] = builder.append(block, Op {})
        :assign(number) => builder.write(block, 0, constants[number])
        :assign_call => builder.write(block, 0, builder.append(block, Op {}))
        :print => _ = builder.append(block, Op { operand: builder.read(block, 0) })
      }
    }

    @jump_order.arrange(edit node.successors, edit rng)
    for target in node.successors { builder.jump(block, blocks[target]) }
  }

  builder.finish().function
}

data Stopped { chain: Chain, report: tasks.StopReport }

fn main() {
  length = match Env.args().first() {
    some(argument) => Size(argument.to_int() else panic("the length is a number"))
    none => 10_000
  }

  var rng = random.new(0)
  for _ in 0..120 {
    chain = Chain.draw(edit rng)
    function = chain.build(length, edit rng)
    limits = tasks.Limits {
      cpu: :total(1s + cpu_per_block * function.blocks.size),
      memory: 1_000_000 + bytes_per_block * function.blocks.size,
    }

    start = Clock.monotonic()
    _ = tasks.isolated(limits, () => function.into_slots()) catch tasks.StopReport(report) {
      fail Stopped { chain, report }
    }

    Console.print("{chain}: converted in {Clock.monotonic() - start}")
  }
}
