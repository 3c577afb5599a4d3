# Notes

## Open questions about the spec
None.

## Rules that must always hold
1. Along any path from the entry, a read gives the value that an ordinary variable would hold.
2. A read is reported as uninitialised exactly when some path reaches it without writing its
   variable. Every other read that can run resolves to one definition.
3. Sealing early or late makes no difference to the result.
4. No merge of just one value survives.
5. Code that can't run has no effect on code that can, from describing through to converting, apart
   from the numbers of values and blocks. It causes no merge and no report.
6. The verifier accepts a function only if each value is defined once and is below `value_count`,
   every path to a use passes its definition, and each merge has one input for each predecessor. It
   accepts what the builder makes.
7. A call that would make an earlier answer wrong is refused, and changes nothing.
8. A finished function has every described jump and statement that can run, in order.
9. Finishing fails with `OutOfScope` exactly when some path reaches a use of a value without passing
   the block that it came from.
10. A variable gets an initial value exactly when one of its reads is uninitialised. It keeps that
    value when jumps are dropped.
11. Along any path from the entry, a function that's converted to slots runs the same instructions in
    the same order, and each gets the same values as before.
12. Code that can't run causes no slot, copy or new block.
13. Along any path that's left once jumps are dropped, a function runs the same instructions in the
    same order, and each gets the same values as before. The verifier accepts it.
14. A call of `drop_jumps` that fails changes nothing.

## Other rules
- A copy of an uninitialised value isn't reported again. After `y = x`, where x was never written,
  the read of x is reported, and a later read of y resolves to x's initial value with no report.
- Redundant groups of merges are always removed, whether the flow is reducible or not.
- A write after a block's first jump is refused, even if nothing has been read yet.
- A jump to the entry is refused, so code that starts with a loop needs a block in front of it.
- Sealing a block again does nothing.
- `OutOfScope` names the first such use that was made. It's given ahead of `Uninitialised`.
- A block can still take instructions and reads after its first jump. They come before its jumps.
- A block's successors keep their order and any repeats. A merge has one input for each distinct
  predecessor.
- Every read that can run gets its merges, even if nothing uses it. Unused instructions stay.
- The numbers of reads are left unused in the result. Merges and initial values are numbered after
  all the values that the builder returned.
- A block's merges, and the initial values, are in the order that their variables were first read or
  written in a block that can be reached when the function is finished.
- A merge names the variable that it was made for. Variables that were copied from it may share it.
- `built.resolve` answers for the function as it was finished. It doesn't follow later edits, and
  panics on a new value that was taken from a copy of the function.
- A statement that a user adds needs a new number, never a read's. The verifier accepts a read's
  number, but `built.resolve` still takes it for the read.
- To the verifier, a block that can't be reached may use any value that's defined somewhere.

## Rules of the conversion to slots
- It takes any function that the verifier accepts. Any other fails with the verifier's violation.
- Otherwise it fails with `WrongOperands` if an instruction that can run doesn't list, once it's
  rewritten, just the slots of the operands that it listed before. Order and repeats don't matter.
  That names the first such instruction, by block and then position.
- If `rewrite_operands` asks about a value that `operands` leaves out, and that has no slot, converting
  may panic, even if the listed operands would come out wrong too.
- Slots are numbered from 0 with no gaps. Blocks keep their numbers, and their instructions in order.
- A block that can't be reached is left empty, with no jumps, and its values get no slots.
- A merge is kept only if an instruction that can run uses it, directly or through other merges. An
  input for a block that can't be reached is no use. A merge that isn't kept has no slot or copies.
- Every instruction that can run and every initial value has a slot, even if nothing uses it.
- A kept merge and an input have different slots only if a value in one of the two is still needed
  just after a value in the other is defined. A value is needed wherever a path leads on to a use of
  it without defining it again. A merge uses an input only on that input's jump. A block's merges are
  defined together, as are the initial values.
- Values that no kept merges connect never share a slot.
- A slot holds a value only while an instruction needs it, so a value that's wanted later must be an
  operand.
- Every instruction runs where it's listed, and only the transfer of control comes after the copies.
- A jump gets one copy for each kept merge whose input is in another slot, and at most one more for
  each cycle among them. One spare slot, the last, serves all the cycles, and is there only if used.
- If a jump's source has exactly one jump, the copies follow its instructions. Otherwise they go in a
  new block that jumps to the target, and takes its place among the source's successors. Repeated
  jumps from one source to one target share that block, and a jump without copies gets none.
- New blocks are numbered after the old ones, by source and then by position among its successors.

## Rules of dropping jumps
- It takes any function that the verifier accepts. Any other fails with the verifier's violation.
  Otherwise it fails with the first listed jump whose block or position doesn't exist, if any.
- Positions count from 0, among the successors as they stand before the call. The list's order and
  repeats make no difference to the result.
- If a listed block exists but can't be reached before the call, any position from 0 up is accepted,
  and has no effect.
- The other successors keep their order and any repeats.
- Every block that then can't be reached is left empty, with no jumps, even if it couldn't be before.
- A merge loses its input for each block that no longer jumps to the merge's block.
- Then each merge, or group of merges, that takes in only one value is removed, and its uses get that
  value, even if it was made by hand or no jump was listed. Other merges stay, used or not, with their
  inputs in order.
- Blocks and the remaining values keep their numbers, and `value_count` and the initial values stay.
  So does an instruction that stood for the branch.
- `built.resolve` and the lists in `built` still describe the function as it was finished. The call
  returns what stands for each merge that it removed from a block that can still be reached.

## Limits
- Building grows with the blocks and the jumps, times the variables that are live there, even if no
  merge is needed: 4.6 GB for 8,000 variables across 8,000 `if`s, and 3.2 GB for 200 variables across
  1,000 blocks that all jump to each other.
- A local that's set on only some paths is live back to the entry: 8.1 GB to build 8,000 in a row.
- The verifier takes 16 bytes for each number below `value_count`, used or not: 2.1 GB for a
  one-block function whose values are numbered by address (0x8048000).
- A function of 100,000 blocks and 50 variables, or a merge of 100,000 inputs, converts in seconds.
- So does a chain of `else if` of that size that chooses among constants from the entry, with one join
  or one for each `if`, in memory that grows about in step with its length.
- So does a switch or a chain with one join whose arms have `x = K[i]`, wherever the constants are used
  again, and whatever branches or loops are around it.
- Converting can need time and memory for each block in which a merge or one of its inputs is live.
  README.md lists the four shapes where that's known to be quadratic, under "What converting costs".
- Tens of thousands of jumps are dropped from a function of 100,000 blocks in seconds at most.
