// Draws long chains of `if`s that choose among constants, as various compilers would lay them out.
// Each constant is live in a great many blocks, but converting has to take time and memory in step
// with the chain's length. An argument sets that length.
import random { Rng }
import ./choices { Arms }
import ./running { chosen_size }
import ./sketches { Order, Sketch, convert_within_limits, pick }

// The last has no `else`, so each `if` ends before the next begins.
type Joins = shared | nested | in_turn
type Setting = plain | after_loop | in_loop | in_loop_with_constants | in_inner_loop

data Chain {
  joins: Joins,
  setting: Setting,
  // These two are as in Arms.
  has_fallbacks: Bool,
  has_double_tests: Bool,
  // The last `else`, if there is one, has `x = f()`.
  has_default: Bool,
  // Each constant is made in a block of its own.
  has_spread_constants: Bool,
  // Two chains follow each other, with the same constants.
  is_repeated: Bool,
  numbering: Order,
  jump_order: Order,
}

fn Chain.draw(edit rng: Rng) -> Chain {
  Chain {
    joins: pick(edit rng, Joins.all),
    setting: pick(edit rng, Setting.all),
    has_fallbacks: rng.chance(0.5),
    has_double_tests: rng.chance(0.5),
    has_default: rng.chance(0.5),
    has_spread_constants: rng.chance(0.5),
    is_repeated: rng.chance(0.3),
    numbering: pick(edit rng, Order.all),
    jump_order: pick(edit rng, Order.all),
  }
}

// Returns the last join.
fn Chain.add_to(self, edit sketch: Sketch, first_test: Int, length: Size) -> Int {
  arms = Arms {
    tests: if @joins is :in_turn { :ifs_in_turn } else { :else_ifs },
    has_fallbacks: @has_fallbacks,
    has_double_tests: @has_double_tests,
  }

  loose = arms.add_to(edit sketch, first_test, length)
  var last = loose.otherwise
  if @has_default and @joins is not :in_turn { last = sketch.add([last], [:assign_call]) }
  if @joins is :shared { return sketch.add(loose.of_arms() + [last]) }
  for ends in reverse loose.by_arm { last = sketch.add(ends + [last]) }
  last
}

fn Chain.sketch(self, length: Size) -> Sketch {
  var sketch = Sketch {}
  outer = sketch.add([0])
  maker = sketch.make_constants(outer, length, @has_spread_constants)
  inner = sketch.add([sketch.add([maker], [:assign_call])])
  var join = inner
  for _ in 0..=Int(@is_repeated) {
    first_test = sketch.add([join])
    last_join = @add_to(edit sketch, first_test, length)
    join = sketch.add([last_join], [:print])
  }

  after = sketch.add([join])
  if @setting is :after_loop { sketch.jump(sketch.add([inner]), inner) }
  if @setting is :in_loop | :in_inner_loop { sketch.jump(join, inner) }
  if @setting is :in_loop_with_constants | :in_inner_loop { sketch.jump(after, outer) }
  sketch
}

fn main() {
  length = chosen_size(10_000)
  var rng = random.new(0)
  for _ in 0..120 {
    chain = Chain.draw(edit rng)
    function = chain.sketch(length).build(chain.numbering, chain.jump_order, edit rng)
    convert_within_limits("{chain}", function)
  }
}
