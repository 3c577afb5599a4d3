// Puts merges and their inputs in groups that each share a slot.
//
// Each merge tries each of its inputs once. Groups only grow, so two that overlapped when they were
// tried still do at the end.

import ./liveness { Liveness, Range, Span, is_taken }
import ./shadow { Shadow }
import ./ssa { Block, Merge, Value }

// It goes by the numbers that a Liveness gives to values.
pub type Sharing {
  // A union-find forest. A group's leader is its own parent.
  parents: List<Size>,
  // Where each leader's group is needed. It's empty until it's asked for.
  ranges: List<Range>,
  // Pairs of leaders that overlap, so that two large groups are only compared once.
  clashes: Set<(Size, Size)>,
}

pub fn Sharing.new(liveness: Liveness) -> Sharing {
  Sharing {
    parents: List.filled_by(liveness.lives.size, number => Size(number)),
    ranges: List.filled(liveness.lives.size, Range()),
    clashes: Set(),
  }
}

// Has a merge share with each input that it can, if it's kept.
pub fn Sharing.add<V: Owned>(edit self, merge: Merge<V>, home: Block, liveness: Liveness) {
  number = liveness.lives.position(merge.value) else return
  _ = @trace(@leader(number), liveness)

  var shadow: Shadow? = none, traced = 0
  for source in liveness.predecessors[home.index] {
    input = liveness.lives.position(merge.inputs[source]) else panic("its inputs have numbers")
    (group, rival) = (@leader(number), @leader(input))
    pair = (min(group, rival), max(group, rival))
    if group == rival or @clashes.has(pair) { continue }

    // Inputs that cover more blocks than there are must be overlapping. Tracing each of a great
    // many would take quadratic time, so the group's shadow is used to turn them away instead.
    if traced > liveness.predecessors.size {
      shadow = Shadow.of(@ranges[group], liveness.predecessors)
      traced = 0
    }

    if @ranges[rival].is_empty()
        and shadow is some(known)
        and liveness.is_in_shadow(rival, @ranges[group], known) {
      @clashes.add(pair)
      continue
    }

    traced += @trace(rival, liveness)
    if not @try_to_join(group, rival) { @clashes.add(pair) }
  }
}

// Returns the one value that stands for all those that share this one's slot.
pub fn Sharing.representative(self, value: Value, liveness: Liveness) -> Value {
  liveness.lives.key_at(@leader(liveness.lives.position(value) else return value))
}

fn Sharing.leader(self, number: Size) -> Size {
  var at = number
  while @parents[at] != at { at = @parents[at] }
  at
}

// Finds a leader's range, if that isn't known yet, and returns the number of blocks that it took.
fn Sharing.trace(edit self, leader: Size, liveness: Liveness) -> Size {
  if not @ranges[leader].is_empty() { return 0 }
  @ranges[leader] = liveness.range(leader)
  @ranges[leader].size
}

// Returns false if the groups overlap.
fn Sharing.try_to_join(edit self, one: Size, other: Size) -> Bool {
  // Only the smaller group is gone through, and only it changes its leader.
  (small, large) = if @ranges[one].size < @ranges[other].size { (one, other) } else { (other, one) }
  if @ranges[small].any((block, span) => is_taken(@ranges[large], block, span)) { return false }

  for block, span in replace(edit @ranges[small], Range()) {
    @ranges[large].get_or_insert(block, Span {}).include(span)
  }

  @parents[small] = large
  true
}
