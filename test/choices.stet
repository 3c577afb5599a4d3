// Sketches the ways in which a compiler lays out a choice among constants.
import ./sketches { Sketch }

// In the last, there's no `else`, so each `if` ends before the next begins.
pub type Tests = switch | else_ifs | ifs_in_turn

pub data Arms {
  tests: Tests = :else_ifs,
  // An arm has `x = f() or K[i]`, and not just `x = K[i]`.
  has_fallbacks: Bool = false,
  // A test is `a and b`, so there are two ways past its arm.
  has_double_tests: Bool = false,
}

pub data LooseEnds {
  // For each arm that has yet to be joined, the blocks that it can end with.
  by_arm: List<List<Int>>,
  // Where a run comes to once it's past every test.
  otherwise: Int,
}

pub fn LooseEnds.of_arms(self) -> List<Int> { @by_arm.flat_map(ends => ends) }

// Adds an arm for each constant. The first test is in `start`.
pub fn Arms.add_to(self, edit sketch: Sketch, start: Int, length: Size) -> LooseEnds {
  var last = start, by_arm = List<List<Int>>()
  for at in 0..length {
    var ways_on: List<Int> = [last], ends = List<Int>()
    if @has_double_tests {
      last = sketch.add([last])
      ways_on.push(last)
    }

    if @has_fallbacks { ends.push(sketch.add([last], [:assign_call])) }
    ends.push(sketch.add([ends.last() else last], [:assign(at)]))
    if @tests is :ifs_in_turn { ways_on.append(ends) } else { by_arm.push(ends) }
    if @tests is not :switch { last = sketch.add(ways_on) }
  }

  LooseEnds { by_arm, otherwise: last }
}

// Arms that have one join. A default is a last `else` that has `x = f()`.
pub type Choice = switch | chain | chain_with_default | chain_with_fallbacks

// Returns the join, which prints x.
pub fn Choice.add_to(self, edit sketch: Sketch, start: Int, length: Size) -> Int {
  arms = Arms {
    tests: if self is :switch { :switch } else { :else_ifs },
    has_fallbacks: self is :chain_with_fallbacks,
  }

  loose = arms.add_to(edit sketch, start, length)
  var ends = loose.of_arms()
  if self is :chain_with_default { ends.push(sketch.add([loose.otherwise], [:assign_call])) }
  sketch.add(ends, [:print])
}
