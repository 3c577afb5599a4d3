// Says where in a function a slot is taken.

import ./points { end_step }
import ./ssa { Block }

// The part of a block in which a slot is taken: from its start until the step `until`, and from the
// step `from` to its end. Two parts are enough, since a statement only shares a slot if it's a
// merge's input, and then it's needed until its block ends.
pub data Span { until: u32 = 0, from: u32 = end_step }

// It leaves out the blocks in which the slot is free throughout.
pub type Range = Map<Block, Span>

// A step reads its operands before it's defined, so one part may end where another begins.
pub fn Span.overlaps(self, other: Span) -> Bool {
  (@until > 0 and other.until > 0)
    or (@from < end_step and other.from < end_step)
    or @until > other.from
    or other.until > @from
}

pub fn Span.include(edit self, other: Span) {
  @until = max(@until, other.until)
  @from = min(@from, other.from)
}

pub fn is_taken(range: Range, block: Block, span: Span) -> Bool {
  range.get(block) is some(taken) and taken.overlaps(span)
}

// Adds the number of blocks that it looks at to `work`.
pub fn overlap(one: Range, other: Range, edit work: Size) -> Bool {
  small = if one.size < other.size { one } else { other }
  large = if one.size < other.size { other } else { one }
  for block, span in small {
    work += 1
    if is_taken(large, block, span) { return true }
  }

  false
}
