// A function with no merges, which works on ordinary variables.

part of ssa

// An ordinary variable. Your instructions can only hold Values, so a slot is one too: in a
// converted function, v3 means slot 3.
pub type Slot = Value

pub data SlotCopy { to: Slot, from: Slot }
