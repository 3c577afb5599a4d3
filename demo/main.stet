// A small script compiler that uses the package. It prints two scripts in SSA form and then with
// slots and copies, and says what's wrong with a third.
import ssa { Block, Builder, Instruction, Value, entry }

type Expression = number(Int) | variable(Text) | binary(Expression, Char, Expression)

type Command =
  | assign(Text, Expression)
  | print(Expression)
  | when(Expression, List<Command>)
  | repeat_while(Expression, List<Command>)

// A branch goes to its block's first successor if the value is true, and otherwise to the second.
type Op = constant(Int) | binary(Value, Char, Value) | print(Value) | branch(Value)

Op is Instruction {
  fn operands(self) -> List<Value> {
    match self {
      :constant(_) => []
      :binary(left, _, right) => [left, right]
      :print(value) | :branch(value) => [value]
    }
  }

  fn rewrite_operands(edit self, replacement: pure fn(Value) -> Value) {
    match self {
      :constant(_) => {}
      :binary(left, sign, right) => self = :binary(replacement(left), sign, replacement(right))
      :print(value) => self = :print(replacement(value))
      :branch(value) => self = :branch(replacement(value))
    }
  }
}

Op is Shown {
  fn text(self) -> Text {
    match self {
      :constant(number) => "{number}"
      :binary(left, sign, right) => "{left} {sign} {right}"
      :print(value) => "print {value}"
      :branch(value) => "branch {value}"
    }
  }
}

// `block` is where the next instruction goes.
type Compiler { builder: Builder<Text, Op>, block: Block }

fn Compiler.evaluate(edit self, expression: Expression) -> Value {
  match expression {
    :number(number) => @emit(:constant(number))
    :variable(name) => @builder.read(@block, name)
    :binary(left, sign, right) => @emit(:binary(@evaluate(left), sign, @evaluate(right)))
  }
}

fn Compiler.compile(edit self, commands: [Command]) {
  for command in commands {
    match command {
      :assign(name, expression) => @builder.write(@block, name, @evaluate(expression))
      :print(expression) => _ = @emit(:print(@evaluate(expression)))
      :when(condition, body) => {
        after = @compile_branch(condition, body)
        @builder.jump(@block, after)
        @continue_in(after)
      }
      :repeat_while(condition, body) => {
        // The header can't be sealed until the body has jumped back to it.
        header = @builder.add_block()
        @builder.jump(@block, header)
        @block = header
        after = @compile_branch(condition, body)
        @builder.jump(@block, header)
        @builder.seal(header)
        @continue_in(after)
      }
    }
  }
}

// Compiles a body that runs if the condition holds, and returns the block to go to if it doesn't.
fn Compiler.compile_branch(edit self, condition: Expression, body: [Command]) -> Block {
  _ = @emit(:branch(@evaluate(condition)))
  (if_true, if_false) = (@builder.add_block(), @builder.add_block())
  @builder.jump(@block, if_true)
  @builder.jump(@block, if_false)
  @continue_in(if_true)
  @compile(body)
  if_false
}

// Moves on to a block that has all its predecessors.
fn Compiler.continue_in(edit self, block: Block) {
  @builder.seal(block)
  @block = block
}

fn Compiler.emit(edit self, op: Op) -> Value { @builder.append(@block, op) }

fn show(script: [Command]) {
  var compiler = Compiler { builder: Builder<Text, Op>.new(), block: entry }
  compiler.compile(script)
  built = compiler.builder.finish() catch ssa.Uninitialised(mistake) {
    for each in mistake.reads {
      Console.print("error: {each.variable} may not have been set")
    }

    return
  }

  Console.print("In SSA form:\n{built.function.listing()}")

  converted = built.function.into_slots()
  Console.print("With {converted.slot_count} slots:\n{converted.listing()}")
}

fn main() {
  // limit = 100; n = 1; while n < limit { n = n + n }; print n
  show([
    :assign("limit", :number(100)),
    :assign("n", :number(1)),
    :repeat_while(:binary(:variable("n"), '<', :variable("limit")), [
      :assign("n", :binary(:variable("n"), '+', :variable("n"))),
    ]),
    :print(:variable("n")),
  ])

  // a = 1; b = 2; while a < b { t = a; a = b; b = t }
  show([
    :assign("a", :number(1)),
    :assign("b", :number(2)),
    :repeat_while(:binary(:variable("a"), '<', :variable("b")), [
      :assign("t", :variable("a")),
      :assign("a", :variable("b")),
      :assign("b", :variable("t")),
    ]),
  ])

  // if 1 { total = 5 }; print total
  show([:when(:number(1), [:assign("total", :number(5))]), :print(:variable("total"))])
}
