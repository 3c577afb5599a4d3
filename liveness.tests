import random { Rng }
import ./tests/drawn_functions { random_valid_function }

fn Liveness.range(self, number: Size) -> Range {
  var trace = @begin_trace(number), tracer = @new_tracer()
  expect @extend_trace(edit trace, 0, Range(), edit tracer)
  trace.range
}

fn random_liveness(edit rng: Rng) -> Liveness {
  function = random_valid_function(edit rng)
  predecessors = function.predecessors()
  nesting = Nesting.of(predecessors, Dominance.of(predecessors))
  Liveness.of(function, predecessors, function.definitions(), nesting)
}

test "a trace that stops at a block's floor has all of that block" (seed: u64) {
  var rng = random.new(seed)
  for _ in 0..20 {
    liveness = random_liveness(edit rng)
    for number in 0..liveness.lives.size {
      whole = liveness.range(number)
      for other in liveness.lives {
        block = other.definition.block
        var trace = liveness.begin_trace(number), tracer = liveness.new_tracer()
        floor = liveness.nesting.floor(block, trace.home)
        expect liveness.extend_trace(edit trace, floor, Range(), edit tracer)
        expect trace.range.get(block) == whole.get(block)
        if liveness.plainly_spans(number, block) { expect whole[block] == Span { until: end_step } }
      }
    }
  }
}

test "a shadow finds just the overlaps that tracing an input does" (seed: u64) {
  var rng = random.new(seed)
  for _ in 0..20 {
    liveness = random_liveness(edit rng)
    for other in 0..liveness.lives.size {
      range = liveness.range(other)
      shadow = Shadow.of(range, liveness.predecessors)
      for input, life in liveness.lives {
        if not life.last_uses.any(use => use.step == end_step) { continue }
        expect liveness.is_in_shadow(input, range, shadow)
          == liveness.range(input).any((block, span) => is_taken(range, block, span))
      }
    }
  }
}

test "wherever a trace is stopped, it has queued each block once at most" (seed: u64) {
  var rng = random.new(seed)
  for _ in 0..20 {
    liveness = random_liveness(edit rng)
    for number, life in liveness.lives {
      for block, _ in liveness.range(number) {
        var trace = liveness.begin_trace(number), tracer = liveness.new_tracer()
        rival = Map.of_pairs([(block, Span { until: end_step })])
        _ = liveness.extend_trace(edit trace, 0, rival, edit tracer)

        // Its uses were there from the start.
        queued =
          trace.pending.unordered().map(it => it.use).filter(it => not life.last_uses.has(it))
        expect queued.size == Set.of(queued).size
      }
    }
  }
}
