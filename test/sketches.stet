// Builds the large functions that the scripts draw, and converts them with limits on time and
// memory.
import random { Rng }
import ssa { Block, Function, Value }
import tasks
import ./describing { Op, Script, set, use }
import ./running { run_within }

// At the usual length, quadratic work takes far more than these.
const cpu_per_block = 30us
const bytes_per_block = 2_000

// Some of these have a constant's number.
pub type Action = make(Int) | assign(Int) | assign_call | print | use(Int)

pub data Node { actions: List<Action> = [], successors: List<Int> = [] }

// The blocks, before they have their numbers. Constants are made in earlier ones than use them.
// It starts with just the entry.
pub data Sketch { nodes: List<Node> = [Node {}] }

pub fn Sketch.add(edit self, sources: [Int], take actions: List<Action> = []) -> Int {
  for source in sources { @jump(source, @nodes.size) }
  @nodes.push(Node { actions })
  @nodes.size - 1
}

pub fn Sketch.jump(edit self, source: Int, target: Int) { @nodes[source].successors.push(target) }

// Makes them from `start` on, with a block for each if they're spread. Returns the block to go on
// from.
pub fn Sketch.make_constants(edit self, start: Int, count: Size, is_spread: Bool = false) -> Int {
  var maker = start
  for at in 0..count {
    @nodes[maker].actions.push(:make(at))
    if is_spread { maker = @add([maker]) }
  }

  maker
}

// Adds this many empty blocks in a row, and returns the last.
pub fn Sketch.pad(edit self, source: Int, count: Size) -> Int {
  var last = source
  for _ in 0..count { last = @add([last]) }
  last
}

pub fn uses_of_constants(count: Size) -> List<Action> {
  List.filled_by(count, at => Action.use(at))
}

pub type Order = forward | backward | shuffled

fn Order.arrange(self, edit items: [Int], edit rng: Rng) {
  match self {
    :forward => {}
    :backward => items.reverse()
    :shuffled => rng.shuffle(edit items)
  }
}

pub fn Sketch.build(
  take self,
  numbering: Order,
  jump_order: Order,
  edit rng: Rng,
) -> Function<Int, Op> {
  var numbers = List.filled_by(@nodes.size, at => at)
  numbering.arrange(edit numbers[1..], edit rng)
  blocks = numbers.map(number => Block { index: u32(number) })

  var script = Script.new(), constants = Map<Int, Value>()
  for _ in 1..@nodes.size { _ = script.add_block() }
  for at, edit node in @nodes {
    block = blocks[at]
    for action in node.actions {
      match action {
        :make(number) => constants[number] = script.append(block, :constant)
        :assign(number) => script.write(block, 0, constants[number])
        :assign_call => set(edit script, block, 0)
        :print => use(edit script, block, 0)
        :use(number) => _ = script.append(block, :use(constants[number]))
      }
    }

    jump_order.arrange(edit node.successors, edit rng)
    for target in node.successors { script.jump(block, blocks[target]) }
  }

  script.finish().function
}

pub fn convert_within_limits(name: Str, take function: Function<Int, Op>) {
  limits = tasks.Limits {
    cpu: :total(1s + cpu_per_block * function.blocks.size),
    memory: 1_000_000 + bytes_per_block * function.blocks.size,
  }

  _ = run_within(limits, name, () => function.into_slots())
}

pub fn pick<T: Copy>(edit rng: Rng, choices: [T]) -> T { choices[rng.below(choices.size)] }
