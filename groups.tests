import random { Rng }
import ./dominance { Dominance }
import ./nesting { Nesting }
import ./shadow { Shadow }
import ./tests/drawn_functions { random_valid_function }

// Returns a group of one value once it's been searched, and whether the search got to its floor.
fn searched(liveness: Liveness, number: Size, floor: Size, rival: Range) -> (Group, Bool) {
  var group = Group.of(number, liveness)
  var queued = BlockSet.new(liveness.predecessors.size), work: Size = 0
  is_done = group.search(floor, rival, liveness, edit queued, edit work)
  (group, is_done)
}

fn range_of(liveness: Liveness, number: Size, floor: Size = 0) -> Range {
  (group, is_done) = searched(liveness, number, floor, Range())
  expect is_done
  group.range
}

fn random_liveness(edit rng: Rng) -> Liveness {
  function = random_valid_function(edit rng)
  predecessors = function.predecessors()
  nesting = Nesting.of(predecessors, Dominance.of(predecessors))
  Liveness.of(function, predecessors, function.definitions(), nesting)
}

test "a search that stops at a block's floor has all of that block" (seed: u64) {
  var rng = random.new(seed)
  for _ in 0..20 {
    liveness = random_liveness(edit rng)
    for number in 0..liveness.lives.size {
      whole = range_of(liveness, number)
      for other in 0..liveness.lives.size {
        block = liveness.home_of(other)
        floor = liveness.nesting.floor(block, liveness.home_of(number))
        expect range_of(liveness, number, floor).get(block) == whole.get(block)
        if liveness.plainly_spans(number, other) { expect whole[block] == Span { until: end_step } }
      }
    }
  }
}

test "a shadow finds just the overlaps that a search for an input does" (seed: u64) {
  var rng = random.new(seed)
  for _ in 0..20 {
    liveness = random_liveness(edit rng)
    for other in 0..liveness.lives.size {
      range = range_of(liveness, other)
      shadow = Shadow.of(range, liveness.predecessors)
      for input, life in liveness.lives {
        if not life.last_uses.any(use => use.step == end_step) { continue }
        expect shadow.catches(life, range)
          == range_of(liveness, input).any((block, span) => is_taken(range, block, span))
      }
    }
  }
}

test "wherever a search is stopped, it has queued each block once at most" (seed: u64) {
  var rng = random.new(seed)
  for _ in 0..20 {
    liveness = random_liveness(edit rng)
    for number, life in liveness.lives {
      for block, _ in range_of(liveness, number) {
        rival = Map.of_pairs([(block, Span { until: end_step })])
        (group, _) = searched(liveness, number, 0, rival)

        // Its uses were there from the start.
        points = group.frontier.unordered().map(lead => lead.point)
        queued = points.filter(point => not life.last_uses.has(point))
        expect queued.size == Set.of(queued).size
      }
    }
  }
}
