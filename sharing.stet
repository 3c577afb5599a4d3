// Puts merges and their inputs in groups that each share a slot.
//
// Each merge tries each of its inputs once. Groups only grow, so two that overlapped when they were
// tried still do at the end.

import ./liveness { Liveness, Range, Span }
import ./ssa { Block, Merge, Value }

// It goes by the numbers that a Liveness gives to values.
pub type Sharing {
  // A union-find forest. A group's leader is its own parent.
  parents: List<Size>,
  // Where each leader's group is needed. It's empty until it's asked for.
  ranges: List<Range>,
  // Pairs of leaders that overlap, so that two large groups are only compared once.
  clashes: Set<(Size, Size)>,
}

pub fn Sharing.new(liveness: Liveness) -> Sharing {
  Sharing {
    parents: List.filled_by(liveness.lives.size, number => Size(number)),
    ranges: List.filled(liveness.lives.size, Range()),
    clashes: Set(),
  }
}

// Has a merge share with each input that it can, if it's kept.
pub fn Sharing.add<V: Owned>(edit self, merge: Merge<V>, home: Block, liveness: Liveness) {
  number = liveness.lives.position(merge.value) else return
  for source in liveness.predecessors[home.index] {
    input = liveness.lives.position(merge.inputs[source]) else panic("its inputs have numbers")
    @try_to_join(@leader(number), @leader(input), liveness)
  }
}

// Returns the one value that stands for all those that share this one's slot.
pub fn Sharing.representative(self, value: Value, liveness: Liveness) -> Value {
  liveness.lives.key_at(@leader(liveness.lives.position(value) else return value))
}

fn Sharing.leader(self, number: Size) -> Size {
  var at = number
  while @parents[at] != at { at = @parents[at] }
  at
}

fn Sharing.try_to_join(edit self, one: Size, other: Size, liveness: Liveness) {
  if one == other { return }
  for leader in [one, other] {
    if @ranges[leader].is_empty() { @ranges[leader] = liveness.range(leader) }
  }

  // Only the smaller group is gone through, and only it changes its leader.
  (small, large) = if @ranges[one].size < @ranges[other].size { (one, other) } else { (other, one) }
  if @clashes.has((small, large)) { return }
  if @ranges[small].any((block, span) => is_taken(@ranges[large], block, span)) {
    @clashes.add((small, large))
    return
  }

  for block, span in replace(edit @ranges[small], Range()) {
    @ranges[large].get_or_insert(block, Span {}).include(span)
  }

  @parents[small] = large
}

fn is_taken(range: Range, block: Block, span: Span) -> Bool {
  range.get(block) is some(taken) and taken.overlaps(span)
}
