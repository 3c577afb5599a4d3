# Notes

## Open questions about the spec
None.

## Rules that must always hold
1. Along any path from the entry, a read gives the value that an ordinary variable would hold.
2. A read is reported as uninitialised exactly when some path reaches it without writing its
   variable, and just those reads' variables get an initial value each. Every other read that can run
   resolves to one definition.
3. Sealing early or late makes no difference to the result.
4. No merge of just one value survives.
5. Code that can't run has no effect on code that can, from describing through to converting, apart
   from the numbers of values and blocks. It causes no merge, report, slot, copy or new block.
6. The verifier accepts a function only if each value is defined once and is below `value_count`,
   every path to a use passes its definition, and each merge has one input for each predecessor. It
   accepts what finishing and dropping jumps make.
7. A call that would make an earlier answer wrong is refused. A refused call changes nothing, and nor
   does a call of `drop_jumps` that fails.
8. A finished function has every described jump and statement that can run, in order.
9. Finishing fails with `OutOfScope` exactly when some path reaches a use of a value without passing
   the block that it came from.
10. After jumps are dropped or a function is converted to slots, each path that's left from the entry
    is one of the original's, apart from new blocks. It runs the same instructions in the same order,
    and each gets the same values as before.

## Other rules
These add to what SPEC.md and README.md say.

### Building
- The entry starts sealed. Until finishing, only `seal` seals any other block, and sealing a block
  again does nothing. A call that's refused is refused from then on.
- Since a jump to the entry is refused, code that starts with a loop needs a block in front of it.
- A write after a block's first jump is refused even if nothing has been read yet. The block can still
  take instructions and reads, which come before its jumps.
- Each uninitialised read is reported once, in the order that the reads were made.
- A copy of an uninitialised value isn't reported again. After `y = x`, where x was never written,
  the read of x is reported, and a later read of y resolves to x's initial value with no report.
- `OutOfScope` names the first such use that was made, as an operand or in a write. It's given ahead
  of `Uninitialised`.
- Redundant groups of merges are always removed, whether the flow is reducible or not.
- Every read that can run gets its merges, even if nothing uses it. Unused instructions stay.
- A block's successors keep their order and any repeats. A merge has one input for each distinct
  predecessor.
- The numbers of reads are left unused in the result. Merges and initial values are numbered after
  all the values that the builder returned. Every definition resolves to itself.
- A block's merges, and the initial values, are in the order that their variables were first read or
  written in a block that can be reached when the function is finished.
- A merge names the variable that it was made for. Variables that were copied from it may share it.
- To the verifier, a block that can't be reached may use any value that's defined somewhere.

### Dropping jumps
- The list's order and repeats make no difference to the result.
- If a listed block exists but can't be reached before the call, any position from 0 up is accepted,
  and has no effect.
- The other successors keep their order and any repeats. A block that can't be reached loses its jumps
  with its code, even if it couldn't be reached before.
- A merge loses its input for each block that no longer jumps to the merge's block. Then each merge,
  or group of merges, that takes in only one value is removed, even if it was made by hand or no jump
  was listed. Other merges stay, used or not, with their variables, and their inputs in order.
- The returned Map leaves out the merges of blocks that were emptied. By way of it, each read that can
  still run comes to the definition that it would have had if the jumps had never been described.
- Blocks and the remaining values keep their numbers, and `value_count` stays. So do the initial
  values, in their order, even if nothing is left to use them.

### Converting to slots
- `WrongOperands` means that an instruction that can run doesn't list, once it's rewritten, just the
  slots of the operands that it listed before, in any order and with any repeats. It has the original
  value of the first such instruction, by block and then position.
- An operand that `operands` leaves out only causes a panic if `rewrite_operands` asks about it and it
  has no slot. That may come ahead of `WrongOperands`.
- A block that can't be reached is left empty, with no jumps, and its values get no slots.
- A merge is kept only if an instruction that can run uses it, directly or through other merges. An
  input for a block that can't be reached is no use. A merge that isn't kept has no slot or copies.
- Every instruction that can run and every initial value has a slot, even if nothing uses it. Slots
  are numbered from 0 with no gaps, and `initial_slots` is in the order of the initial values.
- A kept merge and an input have different slots only if a value in one of the two is still needed
  just after a value in the other is defined. A value is needed wherever a path leads on to a use of
  it without defining it again. A merge uses an input only on that input's jump. A block's merges are
  defined together, as are the initial values.
- If only one of two inputs can share a slot, it's the one that's tried first. Inputs are tried by
  their merge's block and position, and then by the block that they come from.
- Values that no kept merges connect never share a slot.
- A jump gets one copy for each kept merge whose input is in another slot, and at most one more for
  each cycle among them. One spare slot, the last, serves all the cycles, and is there only if used.
- If a jump's source has exactly one jump, the copies follow its instructions. Otherwise they go in a
  new block that jumps to the target, and takes its place among the source's successors. Repeated
  jumps from one source to one target share that block, and a jump without copies gets none.
- New blocks are numbered by their source, and then by position among its successors.
