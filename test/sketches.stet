// Builds the large functions that the scripts draw, and converts them with limits on time and
// memory.
import random { Rng }
import ssa { Block, Builder, Function, Instruction, Value }
import tasks

// At the usual length, quadratic work takes far more than these.
const cpu_per_block = 30us
const bytes_per_block = 2_000

pub data Op { operand: Value? = none }

pub Op is Instruction {
  fn operands(self) -> List<Value> {
    if @operand is some(value) { [value] } else { [] }
  }

  fn rewrite_operands(edit self, replacement: pure fn(Value) -> Value) {
    @operand = @operand.map(value => replacement(value))
  }
}

// Some of these have a constant's number.
pub type Action = make(Int) | assign(Int) | assign_call | print | use(Int)

pub data Node { actions: List<Action> = [], successors: List<Int> = [] }

// The blocks, before they have their numbers. Constants are made in earlier ones than use them.
pub data Sketch { nodes: List<Node> }

pub fn Sketch.add(edit self, sources: [Int], take actions: List<Action> = []) -> Int {
  for source in sources { @jump(source, @nodes.size) }
  @nodes.push(Node { actions })
  @nodes.size - 1
}

pub fn Sketch.jump(edit self, source: Int, target: Int) { @nodes[source].successors.push(target) }

pub type Order = forward | backward | shuffled

fn Order.arrange(self, edit items: [Int], edit rng: Rng) {
  match self {
    :forward => {}
    :backward => items.reverse()
    :shuffled => rng.shuffle(edit items)
  }
}

pub fn Sketch.build(
  take self,
  numbering: Order,
  jump_order: Order,
  edit rng: Rng,
) -> Function<Int, Op> {
  var numbers = List.filled_by(@nodes.size, at => at)
  numbering.arrange(edit numbers[1..], edit rng)
  blocks = numbers.map(number => Block { index: u32(number) })

  var builder = Builder<Int, Op>.new(), constants = Map<Int, Value>()
  for _ in 1..@nodes.size { _ = builder.add_block() }
  for at, edit node in @nodes {
    block = blocks[at]
    for action in node.actions {
      match action {
        :make(number) => constants[number] = builder.append(block, Op {})
        :assign(number) => builder.write(block, 0, constants[number])
        :assign_call => builder.write(block, 0, builder.append(block, Op {}))
        :print => _ = builder.append(block, Op { operand: builder.read(block, 0) })
        :use(number) => _ = builder.append(block, Op { operand: constants[number] })
      }
    }

    jump_order.arrange(edit node.successors, edit rng)
    for target in node.successors { builder.jump(block, blocks[target]) }
  }

  builder.finish().function
}

// Returns how long it took.
pub fn convert_within_limits(take function: Function<Int, Op>) -> Duration {
  limits = tasks.Limits {
    cpu: :total(1s + cpu_per_block * function.blocks.size),
    memory: 1_000_000 + bytes_per_block * function.blocks.size,
  }

  start = Clock.monotonic()
  _ = tasks.isolated(limits, () => function.into_slots())
  Clock.monotonic() - start
}

// A script's argument, if it has one, sets the number of constants.
pub fn chosen_length(usual: Size) -> Size {
  argument = Env.args().first() else return usual
  Size(argument.to_int() else panic("the length is a number"))
}

pub fn pick<T: Copy>(edit rng: Rng, choices: [T]) -> T { choices[rng.below(choices.size)] }
