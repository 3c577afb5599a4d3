// A block's merges take their inputs all at once, but copies run one at a time. This finds an order
// in which none overwrites a slot that another has yet to read.

import ./ssa { Slot, SlotCopy }

// `sources` gives the slot that each destination has to be filled from, which may be itself. The
// result has one copy for each that isn't, and one more for each cycle, which goes through `spare`.
pub fn in_sequence(take sources: Map<Slot, Slot>, spare: Slot) -> List<SlotCopy> {
  sources.retain((to, from) => to != from)
  destinations = sources.keys()
  var readers = Map<Slot, Int>(), copies = List<SlotCopy>()
  for _, from in sources { readers.increment(from) }

  // Once a slot's last reader is filled, that slot can be filled in its turn.
  for destination in destinations {
    var to = destination
    while not readers.has(to) and sources.swap_remove(to) is some(from) {
      copies.push(SlotCopy { to, from })
      readers[from] -= 1
      if readers[from] == 0 { readers.swap_remove(from) }
      to = from
    }
  }

  // Only cycles are left.
  for first in destinations {
    if not sources.has(first) { continue }

    copies.push(SlotCopy { to: spare, from: first })
    var to = first
    while sources.swap_remove(to) is some(from) {
      copies.push(SlotCopy { to, from: if from == first { spare } else { from } })
      to = from
    }
  }

  copies
}
