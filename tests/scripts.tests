// Short ways to write a small script, and to run it once it's converted to slots.
import ssa { Builder, Function, Instruction, SlotFunction, Value, entry }
import ./helpers { b, with_blocks }

// A branch goes to its block's first successor if its value isn't 0. A choice takes its successor
// from the choices that the run was given. A leave stands for its block's only jump, and prints
// its value.
pub type Op =
  | constant(Int)
  | add(Value, Value)
  | less(Value, Value)
  | print(Value)
  | branch(Value)
  | leave(Value)
  | choice

pub Op is Instruction {
  fn operands(self) -> List<Value> {
    match self {
      :constant(_) | :choice => []
      :add(left, right) | :less(left, right) => [left, right]
      :print(value) | :branch(value) | :leave(value) => [value]
    }
  }

  fn rewrite_operands(edit self, replacement: pure fn(Value) -> Value) {
    match self {
      :constant(_) | :choice => {}
      :add(left, right) => self = :add(replacement(left), replacement(right))
      :less(left, right) => self = :less(replacement(left), replacement(right))
      :print(value) => self = :print(replacement(value))
      :branch(value) => self = :branch(replacement(value))
      :leave(value) => self = :leave(replacement(value))
    }
  }
}

pub type Script = Builder<Text, Op>

// Runs a function as README.md says to, and returns what's printed.
pub fn run(
  function: SlotFunction<Text, Op>,
  choices: [Int] = [],
  initial: [Int] = [],
) -> List<Int> {
  var slots = Map.of(function.initial_slots, each => (each.slot, 0))
  for at, number in initial { slots[function.initial_slots[at].slot] = number }

  var printed = List<Int>(), here = entry, chosen = 0
  loop {
    var way = 0
    for step in function.blocks[here.index].steps {
      match step {
        :copy(each) => slots[each.to] = slots[each.from]
        :run(slot, :constant(number)) => slots[slot] = number
        :run(slot, :add(left, right)) => slots[slot] = slots[left] + slots[right]
        :run(slot, :less(left, right)) => slots[slot] = Int(slots[left] < slots[right])
        :run(_, :print(value)) | :run(_, :leave(value)) => printed.push(slots[value])
        :run(_, :branch(value)) => way = Int(slots[value] == 0)
        :run(_, :choice) => {
          way = choices[chosen]
          chosen += 1
        }
      }
    }

    here = function.blocks[here.index].successors.get(way) else return printed
  }
}

// The number of copies in each block.
pub fn copies(function: SlotFunction<Text, Op>) -> List<Int> {
  function.blocks.map(block => block.steps.count(step => step is :copy(_)))
}

pub fn set(edit script: Script, block: Int, variable: Str, op: Op) {
  script.write(b(block), variable, script.append(b(block), op))
}

pub fn print(edit script: Script, block: Int, variable: Str) {
  _ = script.append(b(block), :print(script.read(b(block), variable)))
}

pub fn end(edit script: Script, block: Int, targets: [Int], op: Op? = none) {
  if op is some(last) { _ = script.append(b(block), last) }
  for target in targets { script.jump(b(block), b(target)) }
}

// x = 1; if … { x = 2 }; print x. The constants are v0 and v2.
pub fn arm_and_join() -> Function<Text, Op> {
  var script = with_blocks<Op>(3)
  set(edit script, 0, "x", :constant(1))
  end(edit script, 0, [1, 2], :choice)
  set(edit script, 1, "x", :constant(2))
  end(edit script, 1, [2])
  print(edit script, 2, "x")
  script.finish().function
}
