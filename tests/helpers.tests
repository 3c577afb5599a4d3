// Instruction types for the tests, and short ways to write a function by hand.
import ssa {
  BasicBlock, Block, Builder, Built, Function, InitialValue, Instruction, Merge, Statement, Value,
  entry,
}

pub data Op { arguments: List<Value> = [] }

pub Op is Instruction {
  fn operands(self) -> List<Value> { @arguments }

  fn rewrite_operands(edit self, replacement: pure fn(Value) -> Value) {
    for edit argument in @arguments { argument = replacement(argument) }
  }
}

pub Op is Shown {
  fn text(self) -> Text { "op({@arguments.map(argument => "{argument}").join(", ")})" }
}

// An instruction that can't be copied.
pub unique type Ticket { pub seat: Value? }

pub Ticket is Instruction {
  fn operands(self) -> List<Value> {
    if @seat is some(value) { [value] } else { [] }
  }

  fn rewrite_operands(edit self, replacement: pure fn(Value) -> Value) {
    @seat = @seat.map(value => replacement(value))
  }
}

pub fn b(index: Int) -> Block { Block { index: u32(index) } }
pub fn v(index: Int) -> Value { Value { index: u32(index) } }

pub fn statement(value: Int, operands: [Int]) -> Statement<Op> {
  Statement { value: v(value), instruction: Op { arguments: operands.map(v) } }
}

// Each input is a block's number and a value's.
pub fn merge(value: Int, inputs: [(Int, Int)]) -> Merge<Text> {
  Merge {
    value: v(value),
    variable: "x",
    inputs: Map.of(inputs, ((source, input)) => (b(source), v(input))),
  }
}

// A loop with its header in b1, its body in b2 and its exit in b3.
pub fn counting_loop() -> Function<Text, Op> {
  Function {
    value_count: 5,
    initial_values: [InitialValue { value: v(0), variable: "step" }],
    blocks: [
      BasicBlock { statements: [statement(1, [])], successors: [b(1)] },
      BasicBlock { merges: [merge(2, [(0, 1), (2, 3)])], successors: [b(2), b(3)] },
      BasicBlock { statements: [statement(3, [2, 0])], successors: [b(1)] },
      BasicBlock { statements: [statement(4, [2])] },
    ],
  }
}

// Appends a new instruction, and writes its value to a variable.
pub fn assign(edit builder: Builder<Text, Op>, block: Block, variable: Str) -> Value {
  value = builder.append(block, Op {})
  builder.write(block, variable, value)
  value
}

// Returns a builder that has this many blocks, counting the entry.
pub fn with_blocks<I: Instruction>(count: Int) -> Builder<Text, I> {
  var builder = Builder<Text, I>.new()
  for _ in 1..count { _ = builder.add_block() }
  builder
}

pub fn connect<I: Instruction>(edit builder: Builder<Text, I>, jumps: [(Int, Int)]) {
  for (source, target) in jumps { builder.jump(b(source), b(target)) }
}

// v0 is written to x in the entry, and v1 in the arm b1. Their join b2 reads x as v2, uses it in
// v3, and has the merge v4.
pub fn built_example() -> Built<Text, Op> {
  var builder = with_blocks<Op>(3)
  for block in [entry, b(1)] { _ = assign(edit builder, block, "x") }
  connect(edit builder, [(0, 1), (0, 2), (1, 2)])
  _ = builder.append(b(2), Op { arguments: [builder.read(b(2), "x")] })
  builder.finish()
}

pub fn merge_count<V: Owned, I: Instruction>(function: Function<V, I>) -> Int {
  function.blocks.sum(block => block.merges.size)
}

// Lists the blocks that a path from the entry can come to, nearest first. The models use this, and
// not the graph package, which the code that they check relies on.
pub fn reached(successors_of: fn(Int) -> List<Int>) -> List<Int> {
  var found: List<Int> = [0], done = 0
  while found.get(done) is some(block) {
    for next in successors_of(block) { found.push_unique(next) }
    done += 1
  }

  found
}

// They're in the order of their numbers.
pub fn reachable_blocks<V: Owned, I: Instruction>(function: Function<V, I>) -> List<Block> {
  found = reached(index => function.blocks[index].successors.map(next => Int(next.index)))
  found.sorted().map(b)
}
