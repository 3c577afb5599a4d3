import random
import ssa { BasicBlock, Function, Use }
import ./drawn_functions { random_doubtful_function }
import ./helpers { Op, b, built_example, counting_loop, merge, statement, v }

fn use(user: Int, operand: Int) -> Use { Use { user: v(user), operand: v(operand) } }

test "a loop is accepted, and its definitions and predecessors are found" {
  function = counting_loop()
  function.verify()
  expect function.predecessors() == [[], [b(0), b(2)], [b(1)], [b(1)]]
  expect function.definitions()
    == [:initial(0), :statement(b(0), 0), :merge(b(1), 0), :statement(b(2), 0), :statement(b(3), 0)]
}

test "a function needs an entry, with no merges and no jumps to it" {
  empty = Function<Text, Op> { value_count: 0, initial_values: [], blocks: [] }
  expect empty.verify() fails :no_entry

  var merging = counting_loop()
  merging.blocks[0].merges.push(merge(5, []))
  expect merging.verify() fails :merge_in_entry(v(5))

  var restarting = counting_loop()
  restarting.blocks[3].successors.push(b(0))
  expect restarting.verify() fails :jump_to_entry(b(3))
}

test "a jump needs a block to go to" {
  var function = counting_loop()
  function.blocks[3].successors.push(b(4))
  expect function.verify() fails :jump_to_unknown_block(b(3))
}

test "a value is defined once, whatever defines it" {
  value = each(0..5)
  var function = counting_loop()
  function.blocks[3].statements.push(statement(value, []))
  expect function.verify() fails :defined_twice(v(value))
}

test "a value is counted before it's defined" {
  var function = counting_loop()
  function.blocks[3].statements.push(statement(5, []))
  expect function.verify() fails :beyond_value_count(v(5))
  _ = function.new_value()
  function.verify()
}

test "an operand has to be defined" {
  operand = each(5, 6)
  var function = counting_loop()
  _ = function.new_value()
  function.blocks[3].statements[0] = statement(4, [2, operand])
  expect function.verify() fails :undefined(use(4, operand))
}

test "a value from a loop's body can't be used after the loop" {
  var function = counting_loop()
  function.blocks[3].statements[0] = statement(4, [3])
  expect function.verify() fails :not_dominated(use(4, 3))
}

test "a statement can't use itself or a later one" {
  operand = each(3, 5)
  var function = counting_loop()
  _ = function.new_value()
  function.blocks[2].statements = [statement(3, [operand]), statement(5, [])]
  expect function.verify() fails :not_dominated(use(3, operand))
}

test "a merge's input has to be ready in its own predecessor" {
  var function = counting_loop()
  function.blocks[1].merges[0] = merge(2, [(0, 3), (2, 1)])
  expect function.verify() fails :not_dominated(use(2, 3))
}

test "a merge has an input for each predecessor and no other block" {
  var function = counting_loop()
  function.blocks[1].merges[0] = merge(2, [(0, 1)])
  expect function.verify() fails :missing_input(v(2), b(2))

  stranger = each(3, 9)
  function.blocks[1].merges[0] = merge(2, [(0, 1), (2, 3), (stranger, 1)])
  expect function.verify() fails :extra_input(v(2), b(stranger))
}

test "two jumps between the same blocks share an input" {
  var function = counting_loop()
  function.blocks[2].successors = [b(1), b(3), b(1)]
  function.verify()
  expect function.predecessors()[1] == [b(0), b(2)]
}

test "an unreachable block can use any value, but can't supply one to a reachable block" {
  var function = counting_loop()
  _ = function.new_value()
  function.blocks.push(BasicBlock { statements: [statement(5, [3, 4, 5])], successors: [b(3)] })
  function.verify()

  function.blocks[3].statements[0] = statement(4, [5])
  expect function.verify() fails :not_dominated(use(4, 5))
}

test "an unreachable block can't use a value that nothing defines" {
  operand = each(6, 7)
  var function = counting_loop()
  function.value_count = 7
  if each(true, false) {
    function.blocks.push(BasicBlock { statements: [statement(5, [1, operand])] })
  } else {
    function.blocks.push(BasicBlock { merges: [merge(5, [(4, operand)])], successors: [b(4)] })
  }

  expect function.verify() fails :undefined(use(5, operand))
}

test "a violation says what's wrong" {
  expect "{ssa.Violation.not_dominated(use(4, 3))}"
    == "v4 uses v3, which isn't defined first on every path"
}

fn violation_text(function: Function<Text, Op>) -> Text? {
  function.verify() catch violation { return "{violation}" }
  none
}

test "a wrong edit to a built function is explained" {
  example = built_example().function

  var missing = copy example
  _ = missing.blocks[2].merges[0].inputs.swap_remove(b(1))
  expect violation_text(missing) == "the merge v4 has no input for its predecessor b1"

  var extra = copy example
  extra.blocks[2].merges[0].inputs[b(2)] = v(0)
  expect violation_text(extra) == "the merge v4 has an input for b2, which isn't a predecessor"

  var undefined = copy example
  undefined.blocks[2].statements[0] = statement(3, [2])
  expect violation_text(undefined) == "v3 uses v2, which isn't defined"

  var restarting = copy example
  restarting.blocks[2].successors.push(b(0))
  expect violation_text(restarting) == "b2 jumps to the entry block"
}

const block_count = 5

type Source = Int where 0 <= it < block_count
type Target = Int where 1 <= it < block_count

// Whether some path goes on from this one to `goal` without entering `avoided`.
fn can_avoid(jumps: [(Source, Target)], path: [Int], goal: Int, avoided: Int) -> Bool {
  here = path[path.size - 1]
  if here == avoided { return false }
  here == goal or jumps.any(((source, target)) => {
    source == here and not path.has(target) and can_avoid(jumps, path + [target], goal, avoided)
  })
}

// The proof shows that nothing invalid is accepted. This also shows that valid uses aren't refused.
test "a use is accepted exactly when no path avoids its definition" (
  jumps: List<(Source, Target)>,
) {
  // Each block defines the value that has its own number.
  blocks = List.filled_by(block_count, index => BasicBlock<Text, Op> {
    statements: [statement(index, [])],
    successors: jumps.filter(jump => jump.0 == index).map(jump => b(jump.1)),
  })

  for home in 0..block_count {
    for user in 0..block_count {
      var function = Function { value_count: block_count + 1, initial_values: [], blocks }
      function.blocks[user].statements.push(statement(block_count, [home]))
      if can_avoid(Set.of(jumps).keys(), [0], user, home) {
        expect function.verify() fails :not_dominated(use(block_count, home))
      } else {
        function.verify()
      }
    }
  }
}

test "a drawn function is refused just for an operand that isn't ready" (seed: u64) {
  var rng = random.new(seed)
  for _ in 0..20 {
    (function, mistake) = random_doubtful_function(edit rng)
    match mistake {
      some(wrong) => expect function.verify() fails :not_dominated(wrong)
      none => function.verify()
    }
  }
}
