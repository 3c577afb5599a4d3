import random
import ./tests/drawn_functions { random_valid_function }

test "a shadow finds just the overlaps that tracing an input does" (seed: u64) {
  var rng = random.new(seed)
  for _ in 0..20 {
    function = random_valid_function(edit rng)
    predecessors = function.predecessors()
    dominance = Dominance.of(predecessors)
    liveness = Liveness.of(function, predecessors, function.definitions(), dominance)
    for other in 0..liveness.lives.size {
      range = liveness.range(other)
      shadow = Shadow.of(range, liveness.predecessors)
      for input, life in liveness.lives.values() {
        if not life.uses.any(use => use.step == end_step) { continue }
        expect liveness.is_in_shadow(input, range, shadow)
          == liveness.range(input).any((block, span) => is_taken(range, block, span))
      }
    }
  }
}
