# Notes

## Open questions about the spec
- **Is a copy of an uninitialised value reported again?** After `y = x`, where x was never written,
  the read of x is reported and a later read of y isn't, since y was written. It resolves to x's
  initial value. So one mistake gives one report.
- **May redundant groups of merges be removed?** The spec lets irreducible flow leave them. Copies
  can also make one in reducible flow, as when a loop swaps two equal variables, and the spec doesn't
  allow for that. So every such group is removed, whatever the flow.
- **May a block be written to after its first jump?** It's refused, as in the paper, even if nothing
  has been read yet. So a decompiler that knows its flow first has to hold each block's jumps back.
  Allowing it would mean putting off the lookups until the end, which is no longer on the fly.
- **May anything jump to the entry?** It's refused, so code that starts with a loop needs a block in
  front of it. The alternative is for the builder to add that block itself.
- **How large may a function be?** The spec gives no size, and Braun's method needs memory for each
  block that a variable is live in: 4.6 GB for 8,000 variables across 8,000 `if`s, though no merge is
  needed. Avoiding that takes another method, such as dominance frontiers, and another audit.
- **Should the verifier cope with sparse value numbers?** Its table has a place for each number below
  `value_count`, so a one-block function whose values are numbered by address (0x8048000) takes 2.1 GB.
  A Map would cure that, but would slow every `finish` and change what `definitions()` returns.

## Rules that must always hold
1. Along any path from the entry, a read gives the value that an ordinary variable would hold.
2. A read is reported as uninitialised exactly when some path reaches it without writing its
   variable. Every other read that can run resolves to one definition.
3. Sealing early or late makes no difference to the result.
4. No merge of just one value survives.
5. Code that can't run has no effect on code that can: it causes no merge and no report.
6. The verifier accepts a function only if each value is defined once and is below `value_count`,
   every path to a use passes its definition, and each merge has one input for each predecessor. It
   accepts what the builder makes.
7. A call that would make an earlier answer wrong is refused, and changes nothing.
8. A finished function has every described jump and statement that can run, in order.
9. Finishing fails with `OutOfScope` exactly when some path reaches a use of a value without passing
   the block that it came from.
10. A variable gets an initial value exactly when one of its reads is uninitialised.

## Other rules
- Sealing a block again does nothing.
- `OutOfScope` names the first such use that was made. It's given ahead of `Uninitialised`.
- A block can still take instructions and reads after its first jump. They come before its jumps.
- A block's successors keep their order and any repeats. A merge has one input for each distinct
  predecessor.
- Every read that can run gets its merges, even if nothing uses it. Unused instructions stay.
- The numbers of reads are left unused in the result. Merges and initial values are numbered after
  all the values that the builder returned.
- A merge names the variable that it was made for. Variables that were copied from it may share it.
- To the verifier, a block that can't be reached may use any value that's defined somewhere.
