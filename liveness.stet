// Finds the merges that the conversion to slots has to keep, and where those and their inputs are
// needed. No other value can share a slot, so no other is looked at. Here they're numbered from 0.

import ./dominance { Dominance }
import ./nesting { Nesting }
import ./points { Point, end_step }
import ./ssa { Block, Definition, Function, Instruction, Value }

pub type Liveness {
  // Each block's predecessors, without those that can't be reached.
  pub readonly predecessors: List<List<Block>>,
  // The number of blocks and jumps, which is what a pass over the function costs.
  pub readonly flow_size: Size,
  pub readonly nesting: Nesting,
  // A value's number is its position in each of these.
  values: Set<Value>,
  pub readonly lives: List<Life>,
}

pub type Life {
  pub readonly definition: Point,
  // The last use in each block that has any, in the reverse of the nesting's order.
  pub readonly last_uses: List<Point>,
}

// Takes one or more uses, in any order. A block's earlier ones are dropped, since they don't change
// where the value is needed, and it may be asked about once for each of its merges.
fn Life.of(definition: Point, take uses: List<Point>, nesting: Nesting) -> Life {
  uses.sort_by(use => (nesting.position(use.block), use.step))
  uses.reverse()
  uses.dedup_by(use => use.block)
  Life { definition, last_uses: uses }
}

// The use that comes last in the nesting's order.
fn Life.final_use(self) -> Point { @last_uses[0] }

// Takes a valid function, and what the verifier worked out about it.
pub fn Liveness.of<V: Owned, I: Instruction>(
  function: Function<V, I>,
  predecessors: [List<Block>],
  definitions: [Definition?],
  nesting: Nesting,
) -> Liveness {
  dominance = nesting.dominance
  sources = predecessors.map(all => all.filter(each => dominance.is_reachable(each)))
  Uses { values, points } = Uses.find(function, sources, definitions, dominance)

  var lives = List<Life>()
  lives.reserve(values.size)
  for number, uses in take points {
    lives.push(Life.of(Point.defining(values.key_at(number), definitions), uses, nesting))
  }

  flow_size = predecessors.sum(all => 1 + all.size)
  Liveness { predecessors: sources, flow_size, nesting, values, lives }
}

// The kept merges and their inputs, and by their positions, every point where each is used.
type Uses { values: Set<Value> = Set(), points: List<List<Point>> = [] }

fn Uses.add(edit self, value: Value, point: Point) {
  if @values.position(value) is some(number) {
    @points[number].push(point)
  } else {
    @values.add(value)
    @points.push([point])
  }
}

// The predecessors have to leave out the blocks that can't be reached.
fn Uses.find<V: Owned, I: Instruction>(
  function: Function<V, I>,
  predecessors: [List<Block>],
  definitions: [Definition?],
  dominance: Dominance,
) -> Uses {
  var uses = Uses {}
  for_each_operand(function, dominance, (operand, point) => {
    if definitions[operand.index] is some(:merge(_, _)) { uses.add(operand, point) }
  })

  // A merge that's kept uses its inputs, which may be more merges to keep.
  var done = 0
  while done < uses.values.size {
    if definitions[uses.values.key_at(done).index] is some(:merge(home, at)) {
      merge = function.blocks[home.index].merges[at]
      for block in predecessors[home.index] {
        uses.add(merge.inputs[block], Point { block, step: end_step })
      }
    }

    done += 1
  }

  // Only now is it known which of the other values are inputs.
  for_each_operand(function, dominance, (operand, point) => {
    if definitions[operand.index] is not some(:merge(_, _)) and uses.values.has(operand) {
      uses.add(operand, point)
    }
  })

  uses
}

// Visits the operands of the instructions that can run.
fn for_each_operand<V: Owned, I: Instruction>(
  function: Function<V, I>,
  dominance: Dominance,
  visit: fn(Value, Point),
) {
  for index, block in function.blocks {
    here = Block { index: u32(index) }
    if not dominance.is_reachable(here) { continue }
    for at, statement in block.statements {
      for operand in statement.instruction.operands() {
        visit(operand, Point.of_statement(here, at))
      }
    }
  }
}

pub fn Liveness.number_of(self, value: Value) -> Size? { @values.position(value) }

pub fn Liveness.value_at(self, number: Size) -> Value { @values.key_at(number) }

pub fn Liveness.home_of(self, number: Size) -> Block { @lives[number].definition.block }

// Whether an instruction that can run uses this merge, directly or through other merges.
pub fn Liveness.is_kept(self, merge: Value) -> Bool { @values.has(merge) }

// If this is true, the value is needed all through the block that defines `other`, so the two
// overlap. It takes no search, so it misses some that do.
pub fn Liveness.plainly_spans(self, number: Size, other: Size) -> Bool {
  @nesting.plainly_leads(@home_of(other), @lives[number].final_use().block, @home_of(number))
}

// Lists the values that are needed as each block starts, apart from those that it defines. Each is
// left out of the blocks before the floor that's given for it.
pub fn Liveness.live_on_entry(self, floor_for: fn(Value) -> Size) -> List<List<Value>> {
  var live = List.filled(@predecessors.size, List<Value>()), pending = List<Block>()
  for number, life in @lives {
    value = @value_at(number)
    floor = floor_for(value)
    for use in life.last_uses { pending.push(use.block) }
    while pending.pop() is some(block) {
      if block == life.definition.block or @nesting.position(block) < floor { continue }
      if live[block.index].last() == value { continue }

      live[block.index].push(value)
      pending.extend(@predecessors[block.index])
    }
  }

  live
}
