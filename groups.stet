// Finds out whether two groups of values could share a slot, by searching back from the values'
// uses to their definitions.
//
// If two values overlap, they do so where the later one is defined. So the search for a group's
// first value, in the nesting's order, only goes back as far as the others. A constant from the
// entry then costs nothing for the blocks on the way to its merge.

import ./block_tables { BlockSet }
import ./liveness { Liveness }
import ./points { Point, end_step }
import ./ranges { Range, Span, is_taken, overlap }

// Values that share a slot. It goes by the numbers that a Liveness gives them.
pub type Group {
  pub readonly first: Size,
  // Where the slot is known to be taken. All that's missing is the part of the first value's life
  // that lies behind the frontier.
  pub readonly range: Range,
  // The points that the search for the first value has yet to go back from, latest first.
  frontier: Heap<Lead>,
}

// A point that a value has to get to, and the position of its block in the nesting's order.
type Lead { position: Size, point: Point }

fn is_later(one: Lead, other: Lead) -> Bool { one.position > other.position }

// An overlap has the number of blocks and jumps that were looked at to find it.
pub type Comparison = apart | overlapping(Size)

// A group of one value, whose range starts with just the block that defines it.
pub fn Group.of(number: Size, liveness: Liveness) -> Group {
  life = liveness.lives[number]
  Point { block: home, step } = life.definition
  var group = Group { first: number, range: Range(), frontier: Heap() }, until: u32 = 0
  for use in life.last_uses {
    if use.block != home { group.add_lead(use, liveness) }
    until = max(until, if use.block == home { use.step } else { end_step })
  }

  group.range[home] = if step > 0 { Span { from: step } } else { Span { until } }
  group
}

// The first value of `late` mustn't be in an earlier block than this group's. If the groups are
// apart, this leaves them ready to be joined. `scratch` is any set that has room for every block.
pub fn Group.compare(
  edit self,
  edit late: Group,
  liveness: Liveness,
  edit scratch: BlockSet,
) -> Comparison {
  floor = liveness.nesting.floor(liveness.home_of(late.first), liveness.home_of(@first))
  var work: Size = 0
  is_apart = not overlap(@range, late.range, edit work)
    and @search(floor, late.range, liveness, edit scratch, edit work)
    and late.search(0, @range, liveness, edit scratch, edit work)

  if is_apart { :apart } else { :overlapping(work) }
}

// Takes in a later group, once `compare` has found them apart. It only goes through the smaller
// range.
pub fn Group.join(edit self, take late: Group) {
  if @range.size < late.range.size { swap(edit @range, edit late.range) }
  for block, span in late.range { @range.get_or_insert(block, Span {}).include(span) }
}

// Carries the search on until the range has every block from the position `floor` up, which has to
// be 0 or one of the nesting's floors for the first value's block. It stops early, and returns
// false, if what it's about to add overlaps `rival`.
fn Group.search(
  edit self,
  floor: Size,
  rival: Range,
  liveness: Liveness,
  edit queued: BlockSet,
  edit work: Size,
) -> Bool {
  // The search ends at the definition, so its block is treated as queued from the start.
  queued.clear()
  queued.add(liveness.home_of(@first))
  while @frontier.peek() is some(next) and next.position >= floor {
    Point { block, step } = next.point

    // This comes first, since the overlap is often at a join with a great many jumps to queue.
    if is_taken(rival, block, Span { until: step }) { return false }
    @frontier.pop(is_later)

    edit span = @range.get_or_insert(block, Span {})
    before = span.until
    span.until = max(before, step)
    if before > 0 { continue }

    work += 1 + liveness.predecessors[block.index].size
    for source in liveness.predecessors[block.index] {
      if queued.has(source) { continue }
      queued.add(source)
      @add_lead(Point { block: source, step: end_step }, liveness)
    }
  }

  true
}

fn Group.add_lead(edit self, point: Point, liveness: Liveness) {
  @frontier.push(Lead { position: liveness.nesting.position(point.block), point }, is_later)
}
