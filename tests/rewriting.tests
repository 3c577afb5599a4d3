// Finishing and converting instructions whose `rewrite_operands` may not do as it should.
import random { Rng }
import sim
import ssa { BasicBlock, Builder, Function, Instruction, Statement, Value, WrongOperands, entry }
import tasks
import ./drawn_functions { random_valid_function }
import ./helpers { b, connect, v, with_blocks }

// The first three are harmless.
type Habit =
  | faithful
  | reverses
  | drops_repeats
  | forgets_all
  | forgets_last
  | loses_last
  | repeats_first
  | adds_one
  | rewrites_twice

// `unlisted` is an operand that `operands` leaves out.
data Op { arguments: List<Value> = [], habit: Habit = :faithful, unlisted: Value? = none }

Op is Instruction {
  fn operands(self) -> List<Value> { @arguments }

  fn rewrite_operands(edit self, replacement: pure fn(Value) -> Value) {
    @unlisted = @unlisted.map(value => replacement(value))
    last = @arguments.last() else return
    right = @arguments.map(argument => replacement(argument))
    @arguments = match @habit {
      :faithful => right
      :reverses => right.reversed()
      :drops_repeats => Set.of(right).keys()
      :forgets_all => return
      :forgets_last => right[..right.size - 1] + [last]
      :loses_last => right[..right.size - 1]
      :repeats_first => right.map(_ => right[0])
      :adds_one => right + [v(0)]
      :rewrites_twice => right.map(argument => replacement(argument))
    }
  }
}

test "finishing catches a read that an instruction doesn't rewrite" {
  var builder = Builder<Int, Op>.new()
  builder.write(entry, 7, builder.append(entry, Op {}))
  operand = builder.read(entry, 7)
  user = builder.append(entry, Op { arguments: [operand], habit: :forgets_all })
  expect builder.finish() fails ssa.Violation.undefined(ssa.Use { user, operand })
}

// x = 1; if … { x = 2 }; print x. The join is b2.
fn arm_and_join() -> Builder<Text, Op> {
  var builder = with_blocks<Op>(3)
  for block in [entry, b(1)] { builder.write(block, "x", builder.append(block, Op {})) }
  connect(edit builder, [(0, 1), (0, 2), (1, 2)])
  _ = builder.append(b(2), Op { arguments: [builder.read(b(2), "x")] })
  builder
}

// That's followed by v4 = 7; v5 = 8; v6 = 9; v7 = use v4
fn use_of_seven(habit: Habit, repeats: Size = 1) -> Function<Text, Op> {
  var builder = arm_and_join()
  constants = List.filled_by(3, _ => builder.append(b(2), Op {}))
  _ = builder.append(b(2), Op { arguments: List.filled(repeats, constants[0]), habit })
  builder.finish().function
}

test "an instruction that doesn't rewrite its operand is named" {
  function = use_of_seven(:forgets_all)
  expect function.into_slots() fails WrongOperands { value: v(7) }
  expect "{WrongOperands { value: v(7) }}"
    == "the operands of v7 weren't rewritten to just their slots"
}

test "an instruction that rewrites its operand gets it, however often it's listed" {
  converted = use_of_seven(each(Habit.faithful, Habit.drops_repeats), each(1, 2)).into_slots()
  expect converted.blocks[2].steps[4] is :run(_, op)
    and Set.of(op.arguments) == Set.of([converted.slots[v(4)]])
}

test "converting panics if it's asked about an unlisted operand that has no slot" {
  var function = arm_and_join().finish().function
  expect function.blocks[2].merges[0].value == v(4)
  function.blocks[2].statements[0].instruction = Op { unlisted: v(4) }
  function.verify()

  sim.allow_panics(1)
  expect tasks.isolated(() => function.into_slots()) fails tasks.StopReport { reason: :panic, .. }
}

fn with_habits<I: Instruction>(function: Function<Text, I>, edit rng: Rng) -> Function<Text, Op> {
  blocks = function.blocks.map(block => BasicBlock {
    merges: block.merges,
    statements: block.statements.map(each => {
      habit = Habit.all[rng.below(if rng.chance(0.3) { Habit.all.size } else { 3 })]
      Statement {
        value: each.value,
        instruction: Op { arguments: each.instruction.operands(), habit },
      }
    }),
    successors: block.successors,
  })

  Function { value_count: function.value_count, initial_values: function.initial_values, blocks }
}

test "converting names the first instruction that can run and would get the wrong slots" (
  seed: u64,
) {
  var rng = random.new(seed)
  for _ in 0..20 {
    plain = random_valid_function(edit rng)
    (right, function) = (plain.into_slots(), with_habits(plain, edit rng))
    var wrong = List<Value>()
    for index, block in right.blocks {
      for at, step in block.steps {
        :run(_, expected) = step else continue
        var statement = copy function.blocks[index].statements[at]
        statement.instruction.rewrite_operands(operand => right.slots.get(operand) else operand)
        if Set.of(statement.instruction.arguments) != Set.of(expected.arguments) {
          wrong.push(statement.value)
        }
      }
    }

    match wrong.first() {
      some(value) => expect function.into_slots() fails WrongOperands { value }
      none => expect function.into_slots().slots == right.slots
    }
  }
}
