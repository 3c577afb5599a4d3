// Puts merges and their inputs in groups that each share a slot.
//
// Each merge tries each of its inputs once. Groups only grow, so two that overlapped when they were
// tried still do at the end.

import ./block_tables { BlockSet }
import ./groups { Comparison, Group }
import ./liveness { Liveness }
import ./shadow { Shadow }
import ./ssa { Block, Merge, Value }
import ./ranges { Range }

// It goes by the numbers that a Liveness gives to values.
pub type Sharing {
  // A union-find forest. A group's leader is its own parent.
  parents: List<Size>,
  // By leader. A value that's alone has none until it's first compared.
  groups: List<Group?>,
  // Pairs of leaders that overlap, so that two large groups are only compared once.
  clashes: Set<(Size, Size)>,
  // Every comparison uses this, so that none has to make a set as large as the function.
  scratch: BlockSet,
}

pub fn Sharing.new(liveness: Liveness) -> Sharing {
  Sharing {
    parents: List.filled_by(liveness.lives.size, number => Size(number)),
    groups: List<Group?>.filled(liveness.lives.size, none),
    clashes: Set(),
    scratch: BlockSet.new(liveness.predecessors.size),
  }
}

// Has a merge share with each input that it can, if it's kept.
pub fn Sharing.add<V: Owned>(edit self, merge: Merge<V>, home: Block, liveness: Liveness) {
  number = liveness.number_of(merge.value) else return
  var shadow: Shadow? = none, wasted: Size = 0
  for source in liveness.predecessors[home.index] {
    input = liveness.number_of(merge.inputs[source]) else panic("its inputs have numbers")
    (group, rival) = (@leader(number), @leader(input))
    pair = (min(group, rival), max(group, rival))
    if group == rival or liveness.plainly_spans(input, home) or @clashes.has(pair) { continue }

    // Finding a long overlap for each of a great many inputs would take quadratic time. So once as
    // much work has come to nothing as a shadow takes, the group's shadow turns them away instead.
    if wasted > liveness.flow_size {
      shadow = Shadow.of(@range_of(group), liveness.predecessors)
      wasted = 0
    }

    (early, late) = @in_order(group, rival, liveness)
    if (shadow is some(known) and known.catches(liveness.lives[input], @range_of(group)))
        or liveness.plainly_spans(@first_of(early), liveness.home_of(@first_of(late))) {
      @clashes.add(pair)
    } else if @try_joining(early, late, liveness) is :overlapping(work) {
      @clashes.add(pair)
      wasted += work
    }
  }
}

// Returns the first of the values that share this one's slot.
pub fn Sharing.first_with(self, value: Value, liveness: Liveness) -> Value {
  number = liveness.number_of(value) else return value
  liveness.value_at(@first_of(@leader(number)))
}

fn Sharing.leader(self, number: Size) -> Size {
  var at = number
  while @parents[at] != at { at = @parents[at] }
  at
}

fn Sharing.first_of(self, leader: Size) -> Size { @groups[leader]?.first else leader }

fn Sharing.range_of(self, leader: Size) -> read Range {
  (@groups[leader] else panic("the group has been compared")).range
}

// Sorts two leaders by the blocks of their groups' first values. If those are the same, `rival` is
// first.
fn Sharing.in_order(self, group: Size, rival: Size, liveness: Liveness) -> (Size, Size) {
  start = liveness.nesting.position(liveness.home_of(@first_of(group)))
  rival_start = liveness.nesting.position(liveness.home_of(@first_of(rival)))
  if start < rival_start { (group, rival) } else { (rival, group) }
}

// Compares two leaders' groups, and joins them if they're apart.
fn Sharing.try_joining(edit self, early: Size, late: Size, liveness: Liveness) -> Comparison {
  var one = @groups[early].take() else Group.of(early, liveness)
  var other = @groups[late].take() else Group.of(late, liveness)
  comparison = one.compare(edit other, liveness, edit @scratch)
  if comparison is :overlapping(_) {
    @groups[early] = one
    @groups[late] = other
    return comparison
  }

  // The group with the larger range keeps its leader, so the paths to leaders stay short.
  (small, large) = if one.range.size < other.range.size { (early, late) } else { (late, early) }
  one.join(other)
  @groups[large] = one
  @parents[small] = large
  comparison
}
