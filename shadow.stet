// Tells whether a value is needed all through one of a range's blocks, from just the value's uses.
// The top of sharing.stet says which shape of function needs this.

import ./dominance { flow_graph }
import ./liveness { Life, Liveness }
import ./points { Point, end_step }
import ./ranges { Range, Span, is_taken }
import ./ssa { Block, entry }

// One merge's shadow. Casting it takes a pass over the whole function, so that's put off until as
// much work has gone on comparisons that ended in an overlap. Then it's cast again each time that
// as much more has, since the merge's range may have grown.
pub type LazyShadow { latest: Shadow? = none, wasted: Size = 0 }

pub fn LazyShadow.new() -> LazyShadow { LazyShadow {} }

pub fn LazyShadow.note_waste(edit self, work: Size) { @wasted += work }

// If this is true, the input overlaps the range, which is that of the merge's group.
pub fn LazyShadow.catches(edit self, input: Size, range: Range, liveness: Liveness) -> Bool {
  if @wasted > liveness.flow_size {
    @latest = Shadow.of(range, liveness.predecessors)
    @wasted = 0
  }

  @latest is some(shadow) and shadow.catches(liveness.lives[input], range)
}

// The blocks are let in one at a time, in postorder, so each comes after all that it dominates. A
// block is shaded as soon as the blocks that are in make a path to it from one in the range.
pub type Shadow { let_in_at: List<Size?>, shaded_at: List<Size?> }

pub fn Shadow.of(range: Range, predecessors: [List<Block>]) -> Shadow {
  flow = flow_graph(predecessors)
  not_yet = List<Size?>.filled(predecessors.size, none)
  var shadow = Shadow { let_in_at: not_yet, shaded_at: not_yet }

  // allow(slow-guard): The list that it checks has one item.
  for time, index in flow.postorder([entry.index]) {
    shadow.let_in_at[index] = time
    if shadow.shaded_at[index] is none and not range.has(Block { index }) { continue }

    var pending: List<u32> = [index]
    while pending.pop() is some(source) {
      for target in flow.successors(source) {
        if shadow.shaded_at[target] is not none { continue }
        shadow.shaded_at[target] = time
        if shadow.let_in_at[target] is not none { pending.push(target) }
      }
    }
  }

  shadow
}

// Whether a merge's input overlaps the range that cast this shadow, without a search for the
// input's own. If the range has grown since, this may miss an overlap, but never makes one up.
pub fn Shadow.catches(self, input: Life, range: Range) -> Bool {
  Point { block: home, step } = input.definition
  at_home = if step > 0 { Span { from: step } } else { Span { until: end_step } }
  is_taken(range, home, at_home) or input.last_uses.any(use => {
    use.block != home
      and (is_taken(range, use.block, Span { until: use.step }) or @reaches(use.block, home))
  })
}

// Whether a path leads from one of the range's blocks to `block` without passing `home`, which has
// to be one of the other blocks that dominate it. Such a path only has blocks that `home`
// dominates.
fn Shadow.reaches(self, block: Block, home: Block) -> Bool {
  @shaded_at[block.index] is some(shaded)
    and @let_in_at[home.index] is some(limit)
    and shaded < limit
}
