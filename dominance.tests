import ./tests/helpers { b }

// Whether some path leads from the entry to `goal` without touching `avoided`.
fn can_reach(predecessors: [List<Block>], goal: Int, avoided: Int?) -> Bool {
  var reached = Set<Int>()
  if avoided != 0 { reached.add(0) }

  for _ in predecessors {
    for block, sources in predecessors {
      if avoided != block and sources.any(source => reached.has(source.index)) {
        reached.add(block)
      }
    }
  }

  reached.has(goal)
}

type Node = Int where 0 <= it < 7

test "a block dominates those that can't be reached without it" (jumps: List<(Node, Node)>) {
  var predecessors = List.filled(7, List<Block>())
  for (source, target) in jumps { predecessors[target].push(b(source)) }

  dominance = Dominance.of(predecessors)
  for later in 0..7 {
    expect dominance.is_reachable(b(later)) == can_reach(predecessors, later, none)
    for earlier in 0..7 {
      expect dominance.dominates(b(earlier), b(later))
        == not can_reach(predecessors, later, earlier)
    }
  }
}

test "a wrong tree isn't believed" {
  diamond: List<List<Block>> = [[], [b(0)], [b(0)], [b(1), b(2)]]
  right = Tree { positions: [0, 1, 2, 3], blocks: [0, 1, 2, 3], parents: [0, 0, 0, 0] }
  expect confirm(right, diamond) is not none

  // The join is put under one arm, or left out, or given an arm's position.
  expect confirm(Tree { ..right, parents: [0, 0, 0, 2] }, diamond) is none
  expect confirm(Tree { ..right, positions: [0, 1, 2, none] }, diamond) is none
  expect confirm(Tree { ..right, positions: [0, 1, 2, 2] }, diamond) is none

  // Nothing jumps to the join.
  expect confirm(right, [diamond[0], diamond[1], diamond[2], []]) is none
}
