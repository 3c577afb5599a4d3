// Draws wide merges that choose among constants, and puts them among branches, loops and other uses
// of those constants. Whatever is around them, converting has to take time and memory in step with
// the function's size. An argument sets the number of constants.
import random { Rng }
import ./choices { Choice }
import ./running { chosen_size }
import ./sketches { Order, Sketch, convert_within_limits, pick, uses_of_constants }

// Where each constant is used: all in one block, in a row of blocks, or in the arms of a switch.
type Users = one_block | row | arms

type Code =
  | nothing
  // An arm for each constant, and one join, which prints x.
  | choose(Choice)
  | use_all(Users)
  // This many empty blocks for each constant.
  | pad(Int)
  | both(Code, Code)
  | either(Code, Code)
  | return_if(Code)
  | do_while(Code)
  | while_do(Code)

fn Code.draw(depth: Int, edit rng: Rng) -> Code {
  if depth == 0 { return Code.draw_simple(edit rng) }

  // allow(may-not-terminate): Each call has a lower depth, and the first is at most 4.
  inner = Code.draw(depth - 1, edit rng)
  match rng.below(8) {
    0..=2 => :both(inner, Code.draw(rng.below(depth), edit rng))
    3 | 4 => :either(inner, Code.draw(rng.below(depth), edit rng))
    5 => :return_if(inner)
    6 => :do_while(inner)
    else => :while_do(inner)
  }
}

fn Code.draw_simple(edit rng: Rng) -> Code {
  match rng.below(6) {
    0 => :nothing
    1 => :pad(1 + rng.below(5))
    2 | 3 => :use_all(pick(edit rng, Users.all))
    else => Code.draw_choice(edit rng)
  }
}

fn Code.draw_choice(edit rng: Rng) -> Code {
  choice = pick(edit rng, Choice.all)
  if choice is not :chain_with_fallbacks { return :choose(choice) }

  // README.md says why these can be slow if their constants are only used in another branch.
  :both(:choose(choice), :use_all(pick(edit rng, Users.all)))
}

fn Code.has_choice(self) -> Bool {
  match self {
    :nothing | :use_all(_) | :pad(_) => false
    :choose(_) => true
    :both(one, other) | :either(one, other) => one.has_choice() or other.has_choice()
    :return_if(inner) | :do_while(inner) | :while_do(inner) => inner.has_choice()
  }
}

// Adds the code after `source`, and returns the block that it ends with.
fn Code.add_to(self, edit sketch: Sketch, source: Int, length: Size) -> Int {
  start = sketch.add([source])
  match self {
    :nothing => start
    :choose(choice) => choice.add_to(edit sketch, start, length)
    :use_all(users) => users.add_to(edit sketch, start, length)
    :pad(factor) => sketch.pad(start, factor * length)
    :both(first, second) => {
      middle = first.add_to(edit sketch, start, length)
      second.add_to(edit sketch, middle, length)
    }
    :either(left, right) => {
      left_end = left.add_to(edit sketch, start, length)
      right_end = right.add_to(edit sketch, start, length)
      sketch.add([left_end, right_end])
    }
    :return_if(body) => {
      _ = body.add_to(edit sketch, start, length)
      sketch.add([start])
    }
    :do_while(body) | :while_do(body) => {
      end = body.add_to(edit sketch, start, length)
      sketch.jump(end, start)
      sketch.add([if self is :do_while(_) { end } else { start }])
    }
  }
}

fn Users.add_to(self, edit sketch: Sketch, start: Int, length: Size) -> Int {
  actions = uses_of_constants(length)
  match self {
    :one_block => sketch.add([start], actions)
    :row => {
      var last = start
      for action in actions { last = sketch.add([last], [action]) }
      last
    }
    :arms => {
      arms = actions.map(action => sketch.add([start], [action]))
      sketch.add(arms)
    }
  }
}

data Layout {
  code: Code,
  // Each constant is made in a block of its own.
  has_spread_constants: Bool,
  numbering: Order,
  jump_order: Order,
}

fn Layout.draw(edit rng: Rng) -> Layout {
  var code = Code.nothing
  while not code.has_choice() { code = Code.draw(1 + rng.below(4), edit rng) }

  Layout {
    code,
    has_spread_constants: rng.chance(0.3),
    numbering: pick(edit rng, Order.all),
    jump_order: pick(edit rng, Order.all),
  }
}

fn Layout.sketch(self, length: Size) -> Sketch {
  var sketch = Sketch {}
  maker = sketch.make_constants(0, length, @has_spread_constants)
  _ = @code.add_to(edit sketch, maker, length)
  sketch
}

fn main() {
  length = chosen_size(10_000)
  var rng = random.new(0)
  for _ in 0..150 {
    layout = Layout.draw(edit rng)
    function = layout.sketch(length).build(layout.numbering, layout.jump_order, edit rng)
    convert_within_limits("{layout}", function)
  }
}
