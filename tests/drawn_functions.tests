// Draws small functions at random, with no builder. They have what an optimiser may leave and the
// builder never makes: merges of one input, and merges and uses in unreachable blocks.
import random { Rng }
import ssa { BasicBlock, Function, InitialValue, Use }
import ./helpers { Op, b, merge, reached, statement, v }

// A point in a function. A block's merges are at step 0, and its statements follow from step 1.
data Point { block: Int, step: Int }

// Each value's number is its position in `points`. The first is an initial value.
data Sketch { successors: List<List<Int>>, points: List<Point> }

const end_step = 99

fn random_sketch(edit rng: Rng) -> Sketch {
  block_count = 2 + rng.below(6)
  var sketch = Sketch { successors: [], points: [Point { block: 0, step: 0 }] }
  for block in 0..block_count {
    sketch.successors.push(List.filled_by(rng.below(4), _ => 1 + rng.below(block_count - 1)))
    if block > 0 {
      sketch.points.grow_by(rng.below(3), Point { block, step: 0 })
    }

    for step in 1..=rng.below(3) { sketch.points.push(Point { block, step }) }
  }

  sketch
}

// Whether some path comes to `goal` without entering `avoided`.
fn Sketch.can_reach(self, goal: Int, avoided: Int? = none) -> Bool {
  reached(block => if block == avoided { [] } else { @successors[block] }).has(goal)
}

// Whether every path to a point has defined the value.
fn Sketch.is_ready(self, value: Int, point: Point) -> Bool {
  home = @points[value]
  if home.block == point.block { return home.step < point.step or not @can_reach(point.block) }
  not @can_reach(point.block, avoided: home.block)
}

// `choose` is given the user of each operand and the point where it's needed, and picks a value.
fn Sketch.function(self, choose: fn(Int, Point) -> Int) -> Function<Text, Op> {
  var blocks = @successors.map(targets => BasicBlock<Text, Op> { successors: targets.map(b) })
  for user in 1..@points.size {
    point = @points[user]
    edit block = blocks[point.block]
    if point.step > 0 {
      block.statements.push(statement(user, [choose(user, point), choose(user, point)]))
      continue
    }

    var inputs = List<(Int, Int)>()
    for source, targets in reverse @successors {
      if targets.has(point.block) {
        inputs.push((source, choose(user, Point { block: source, step: end_step })))
      }
    }

    block.merges.push(merge(user, inputs))
  }

  Function {
    value_count: u32(@points.size),
    initial_values: [InitialValue { value: v(0), variable: "x" }],
    blocks,
  }
}

pub fn random_valid_function(edit rng: Rng) -> Function<Text, Op> {
  sketch = random_sketch(edit rng)
  values = List.filled_by(sketch.points.size, value => value)
  sketch.function((_, point) => {
    choices = values.filter(value => sketch.is_ready(value, point))
    rng.choice(choices) else panic("the initial value is always ready")
  })
}

// One operand may not be ready where it's used. If so, this returns that use too.
pub fn random_doubtful_function(edit rng: Rng) -> (Function<Text, Op>, Use?) {
  sketch = random_sketch(edit rng)
  values = List.filled_by(sketch.points.size, value => value)
  var mistake: Use? = none
  function = sketch.function((user, point) => {
    may_be_wrong = mistake is none and rng.chance(0.1)
    choices = values.filter(value => may_be_wrong or sketch.is_ready(value, point))
    operand = rng.choice(choices) else panic("the initial value is always ready")
    if not sketch.is_ready(operand, point) { mistake = Use { user: v(user), operand: v(operand) } }

    operand
  })

  (function, mistake)
}
