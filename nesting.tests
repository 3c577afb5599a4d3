import random { Rng }
import ./tests/helpers { b }

// The flow may be irreducible, and may have unreachable blocks.
fn random_predecessors(edit rng: Rng) -> List<List<Block>> {
  count = 1 + rng.below(20)
  var predecessors = List.filled(count, List<Block>())
  for target in 1..count {
    if rng.chance(0.8) { predecessors[target].push(b(target - 1)) }
    for _ in 0..rng.below(3) {
      predecessors[target].push(b(rng.below(if rng.chance(0.6) { target } else { count })))
    }
  }

  predecessors
}

// The blocks that one or more jumps lead to from `start`, if they may only enter those that pass.
fn led_to(predecessors: [List<Block>], start: Block, may_enter: fn(Block) -> Bool) -> List<Block> {
  var found = List<Block>(), pending: List<Block> = [start]
  while pending.pop() is some(source) {
    for target, sources in predecessors {
      if sources.has(source) and may_enter(b(target)) and not found.has(b(target)) {
        found.push(b(target))
        pending.push(b(target))
      }
    }
  }

  found
}

test "a floor is the lowest position that a run gets back to, and a plain path is real" (
  seed: u64,
) {
  var rng = random.new(seed)
  predecessors = random_predecessors(edit rng)
  nesting = Nesting.of(predecessors, Dominance.of(predecessors))
  var blocks = led_to(predecessors, entry, _ => true) + [entry]
  blocks.sort_by(block => nesting.position(block))
  for position, home in blocks {
    expect nesting.position(home) == position
    for at, source in blocks {
      later = led_to(predecessors, source, block => nesting.position(block) > position)
      if at > position {
        lowest = (later + [source]).map(block => nesting.position(block)).min()
        expect nesting.floor(source, home) == lowest
      }

      for target in blocks {
        if nesting.plainly_leads(source, target, home) {
          expect source != home and later.has(target)
        }
      }
    }
  }
}
