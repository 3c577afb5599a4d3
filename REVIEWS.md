# Reviews

## 2027-01-06, of bdedc2a
One bug, of time and memory. No wrong answer was found.

**What was tried,** from a program that adds the package:
- 83,800 random functions of up to 50 blocks, built or made by hand, with irreducible and unreachable
  flow, repeated jumps, direct uses and early seals. Each was converted, and then twice had jumps
  dropped and was converted again. A separate model agreed on the reports, the values along random
  paths, the merges that were left, which slots were shared and where the new blocks went.
- Functions of 100,000 blocks: early exits, a switch that falls through, a long chain before a wide
  fan, random jumps, blocks numbered backward, and dead code. Also 500 blocks that all jump to each
  other. No call took 2 s.
- Jumps that are far out of range, the README's examples, the demo, and the gaps that are listed below.

### Bug: converting one wide merge takes quadratic time and memory
**Input.** A chain of `else if` with n arms, where arm i has `x = f() or K[i]`, and the constants K are
made in the entry. It has one variable, 3n + 2 blocks, and one merge, of 2n inputs. With the `Op` and
helpers of test/large_conversion.stet:

```stet
var script = Script.new(), last = entry
join = script.add_block()
for constant in List.filled_by(n, _ => script.append(entry, Op {})) {
  arm = block_after(edit script, [last])
  set(edit script, arm, 0)
  script.jump(arm, join)
  fallback = block_after(edit script, [arm])
  script.write(fallback, 0, constant)
  script.jump(fallback, join)
  last = block_after(edit script, [last])
}

use(edit script, join, 0)
converted = script.finish().function.into_slots()
```

**The right answer** is n + 2 slots, in seconds at most. NOTES.md says that a merge of 100,000 inputs
converts in seconds, as the conversion's ticket asked. The owner accepted the memory for long-lived
values "as documented", but README.md and NOTES.md only document it for merges and the values that
share their slots, and none of these constants shares a slot.

**What it did.** The number of slots is right, but each doubling costs four times as much:

| The merge's inputs | Building | Converting | Peak memory |
|-|-|-|-|
| 8,000 | 7 ms | 0.5 s | 0.5 GB |
| 16,000 | 23 ms | 2.4 s | 1.8 GB |
| 32,000 | 45 ms | 9.8 s | 7.1 GB |

At that rate, 100,000 inputs need about 70 GB and 95 s, so that size wasn't run. Near neighbours are
fast. With `x = K[i]` alone, or with each constant made in its `fallback`, 50,000 arms take 0.1 s.

### For the owner to decide
1. **Should converting check `rewrite_operands`?** README.md leaves that to the user. If it forgets an
   operand that's an instruction's value, finishing and converting both succeed, and the old number
   is taken for a slot. In `v4 = 7; v5 = 8; v6 = 9; use v4`, after one merge, the `use` got the 9. The
   same happens if `operands` forgets it too, which no check could see.
2. **May an instruction that stands for a block's only jump have operands?** README.md says to emit it
   after the copies, but those may overwrite its operands. Take `x = 1; y = 5; if … { x = y }; print x;
   print y`, where the arm ends with `leave` of the old x. The arm becomes `leave v0; v0 = copy v1`, so
   a `leave` that's moved after the copy gets 5 and not 1. Dropping jumps leaves such instructions.
3. **Should `built.resolve` follow later edits?** In the README's example, it still gives v4 after
   `built.function.drop_jumps` has removed v4, and the Map that says so may be ignored (the open
   question in NOTES.md). It also panics on a `new_value()` that was taken from a copy of the function.
4. **Should a jump in dead code be droppable?** Finishing empties unreachable blocks, so a compiler
   that noted the jump into an `if false` after a `return` gets `NoSuchJump`, and nothing is dropped.
   It has to leave out the jumps from `built.unreachable_blocks` first.
