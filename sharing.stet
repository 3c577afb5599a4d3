// Puts merges and their inputs in groups that each share a slot.
//
// Each merge tries each of its inputs once. Groups only grow, so two that overlapped when they were
// tried still do at the end.
//
// Comparing two groups can take a long search, and a long search for each of thousands of inputs
// would take quadratic time and memory. So three shortcuts are tried first. They only ever find
// real overlaps, so they don't change the result. Each serves its own shape, in which the K[i] are
// constants that were made in advance:
//
// - The clashes serve a merge that's offered the same value, or the same group, on many jumps.
// - A plain path serves a row or a nest of `if … { x = K[i] }`, where each join has its own merge,
//   and K[i] is still needed beyond it. It comes from the loops and the spine (spine.stet), which
//   are found once for all the merges, but it misses most paths that are off the spine.
// - A shadow (shadow.stet) serves a wide merge of the K[i], as after a switch, wherever they're
//   used again. It finds the paths that the spine misses, but each merge needs its own, at the cost
//   of a pass over the function. A row of `if`s has too many merges for that.

import ./block_tables { BlockSet }
import ./groups { Comparison, Group }
import ./liveness { Liveness }
import ./shadow { LazyShadow }
import ./ssa { Merge, Value }

// It goes by the numbers that a Liveness gives to values.
pub type Sharing {
  // A union-find forest. A group's leader is its own parent.
  parents: List<Size>,
  // By leader. A value that's alone has none until it's first compared.
  groups: List<Group?>,
  // Pairs of leaders whose groups overlap.
  clashes: Set<(Size, Size)>,
  // Every comparison uses this, so that none has to make a set as large as the function.
  scratch: BlockSet,
}

pub fn Sharing.new(liveness: Liveness) -> Sharing {
  Sharing {
    parents: List.filled_by(liveness.lives.size, number => Size(number)),
    groups: List<Group?>.filled(liveness.lives.size, none),
    clashes: Set(),
    scratch: BlockSet.new(liveness.predecessors.size),
  }
}

// Has a merge share with each input that it can, if it's kept.
pub fn Sharing.add<V: Owned>(edit self, merge: Merge<V>, liveness: Liveness) {
  number = liveness.number_of(merge.value) else return
  var shadow = LazyShadow.new()
  for source in liveness.predecessors[liveness.home_of(number).index] {
    input = liveness.number_of(merge.inputs[source]) else panic("its inputs have numbers")
    (group, rival) = (@leader(number), @leader(input))
    if group == rival or @rule_out(number, input, edit shadow, liveness) { continue }

    if @try_joining(group, rival, liveness) is :overlapping(work) {
      @clashes.add(pair_of(group, rival))
      shadow.note_waste(work)
    }
  }
}

// Tries the shortcuts, and returns true if one shows that the two values' groups overlap.
fn Sharing.rule_out(
  edit self,
  merge: Size,
  input: Size,
  edit shadow: LazyShadow,
  liveness: Liveness,
) -> Bool {
  // This is quicker to find again than to keep among the clashes.
  if liveness.plainly_spans(input, merge) { return true }

  (group, rival) = (@leader(merge), @leader(input))
  if @clashes.has(pair_of(group, rival)) { return true }

  // A constant may be dead at the merge, and still span an earlier value of the merge's group.
  (early, late) = @in_order(group, rival, liveness)
  is_clash = liveness.plainly_spans(@first_of(early), @first_of(late))
    or (@groups[group] is some(known) and shadow.catches(input, known.range, liveness))

  if is_clash { @clashes.add(pair_of(group, rival)) }
  is_clash
}

fn pair_of(one: Size, other: Size) -> (Size, Size) { (min(one, other), max(one, other)) }

// Returns the first of the values that share this one's slot.
pub fn Sharing.first_with(self, value: Value, liveness: Liveness) -> Value {
  number = liveness.number_of(value) else return value
  liveness.value_at(@first_of(@leader(number)))
}

fn Sharing.leader(self, number: Size) -> Size {
  var at = number
  while @parents[at] != at { at = @parents[at] }
  at
}

fn Sharing.first_of(self, leader: Size) -> Size { @groups[leader]?.first else leader }

// Sorts two leaders by the blocks of their groups' first values. If those are the same, `rival` is
// first.
fn Sharing.in_order(self, group: Size, rival: Size, liveness: Liveness) -> (Size, Size) {
  start = liveness.nesting.position(liveness.home_of(@first_of(group)))
  rival_start = liveness.nesting.position(liveness.home_of(@first_of(rival)))
  if start < rival_start { (group, rival) } else { (rival, group) }
}

// Compares two leaders' groups, and joins them if they're apart.
fn Sharing.try_joining(edit self, group: Size, rival: Size, liveness: Liveness) -> Comparison {
  (early, late) = @in_order(group, rival, liveness)
  var one = @groups[early].take() else Group.of(early, liveness)
  var other = @groups[late].take() else Group.of(late, liveness)
  comparison = one.compare(edit other, liveness, edit @scratch)
  if comparison is :overlapping(_) {
    @groups[early] = one
    @groups[late] = other
    return comparison
  }

  // The group with the larger range keeps its leader, so the paths to leaders stay short.
  (small, large) = if one.range.size < other.range.size { (early, late) } else { (late, early) }
  one.join(other)
  @groups[large] = one
  @parents[small] = large
  comparison
}
