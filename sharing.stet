// Puts merges and their inputs in groups that each share a slot.
//
// Each merge tries each of its inputs once. Groups only grow, so two that overlapped when they were
// tried still do at the end.
//
// If two values overlap, they do so where the later one is defined. So a group's first value, in
// the nesting's order, is only traced back as far as the others. A constant from the entry then
// costs nothing for the blocks on the way to its merge.

import ./liveness { Liveness, Range, Span, Trace, Tracer, is_taken }
import ./shadow { Shadow }
import ./ssa { Block, Merge, Value, entry }

// It goes by the numbers that a Liveness gives to values.
pub type Sharing {
  // A union-find forest. A group's leader is its own parent.
  parents: List<Size>,
  // By leader.
  groups: List<Group>,
  // Pairs of leaders that overlap, so that two large groups are only compared once.
  clashes: Set<(Size, Size)>,
  tracer: Tracer,
}

// The trace is the first value's, but its range also has the whole of each other's. That range is
// empty until it's asked for.
type Group { first: Size = 0, trace: Trace = Trace { home: entry } }

pub fn Sharing.new(liveness: Liveness) -> Sharing {
  Sharing {
    parents: List.filled_by(liveness.lives.size, number => Size(number)),
    groups: List.filled_by(liveness.lives.size, first => Group { first }),
    clashes: Set(),
    tracer: liveness.new_tracer(),
  }
}

// Has a merge share with each input that it can, if it's kept.
pub fn Sharing.add<V: Owned>(edit self, merge: Merge<V>, home: Block, liveness: Liveness) {
  number = liveness.number_of(merge.value) else return
  @begin(@leader(number), liveness)

  var shadow: Shadow? = none, wasted: Size = 0
  for source in liveness.predecessors[home.index] {
    input = liveness.number_of(merge.inputs[source]) else panic("its inputs have numbers")
    (group, rival) = (@leader(number), @leader(input))
    pair = (min(group, rival), max(group, rival))
    if group == rival or liveness.plainly_spans(input, home) or @clashes.has(pair) { continue }

    // Finding a long overlap for each of a great many inputs would take quadratic time. So once as
    // much work has come to nothing as a shadow takes, the group's shadow turns them away instead.
    if wasted > liveness.flow_size {
      shadow = Shadow.of(@groups[group].trace.range, liveness.predecessors)
      wasted = 0
    }

    if shadow is some(known) and liveness.is_in_shadow(input, @groups[group].trace.range, known) {
      @clashes.add(pair)
      continue
    }

    @begin(rival, liveness)
    is_first = @start_of(group, liveness) < @start_of(rival, liveness)
    (early, late) = if is_first { (group, rival) } else { (rival, group) }
    work_before = @tracer.work
    is_apart = @groups.edit_two(early, late, (one, other) => {
      are_apart(edit one, edit other, liveness, edit @tracer)
    })

    if is_apart {
      @join(early, late)
    } else {
      @clashes.add(pair)
      wasted += @tracer.work - work_before
    }
  }
}

// Returns the first of the values that share this one's slot.
pub fn Sharing.first_with(self, value: Value, liveness: Liveness) -> Value {
  number = liveness.number_of(value) else return value
  liveness.value_at(@groups[@leader(number)].first)
}

fn Sharing.leader(self, number: Size) -> Size {
  var at = number
  while @parents[at] != at { at = @parents[at] }
  at
}

// The number of blocks that a leader's group has been traced through.
fn Sharing.size_of(self, leader: Size) -> Size { @groups[leader].trace.range.size }

fn Sharing.start_of(self, leader: Size, liveness: Liveness) -> Size {
  liveness.nesting.position(@groups[leader].trace.home)
}

fn Sharing.begin(edit self, leader: Size, liveness: Liveness) {
  if @size_of(leader) == 0 { @groups[leader].trace = liveness.begin_trace(leader) }
}

// If they don't overlap, this leaves them traced far enough to be joined.
fn are_apart(edit early: Group, edit late: Group, liveness: Liveness, edit tracer: Tracer) -> Bool {
  floor = liveness.nesting.floor(late.trace.home, early.trace.home)
  not liveness.plainly_spans(early.first, late.trace.home)
    and not overlap(early.trace.range, late.trace.range, edit tracer)
    and liveness.extend_trace(edit early.trace, floor, late.trace.range, edit tracer)
    and liveness.extend_trace(edit late.trace, 0, early.trace.range, edit tracer)
}

fn overlap(one: Range, other: Range, edit tracer: Tracer) -> Bool {
  small = if one.size < other.size { one } else { other }
  large = if one.size < other.size { other } else { one }
  for block, span in small {
    tracer.work += 1
    if is_taken(large, block, span) { return true }
  }

  false
}

// Only the smaller range is gone through, and only its group changes its leader.
fn Sharing.join(edit self, early: Size, late: Size) {
  (small, large) = if @size_of(early) < @size_of(late) { (early, late) } else { (late, early) }
  var joined = replace(edit @groups[early], Group {}), added = replace(edit @groups[late], Group {})
  if large == late { swap(edit joined.trace.range, edit added.trace.range) }
  for block, span in added.trace.range {
    joined.trace.range.get_or_insert(block, Span {}).include(span)
  }

  @groups[large] = joined
  @parents[small] = large
}
