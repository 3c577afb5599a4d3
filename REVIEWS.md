# Reviews

The bug below has been fixed, and the nine questions are settled. NOTES.md has the rules and limits.

## 2027-01-06, of bdedc2a
One bug, of time and memory. No wrong answer was found.

**What was tried,** from a program that adds the package:
- 83,800 random functions of up to 50 blocks, built or made by hand, with irreducible and unreachable
  flow, repeated jumps, direct uses and early seals. Each was converted, and then twice had jumps
  dropped and was converted again. A separate model agreed on the reports, the values along random
  paths, the merges that were left, which slots were shared and where the new blocks went.
- Functions of 100,000 blocks: early exits, a switch that falls through, a long chain before a wide
  fan, random jumps, blocks numbered backward, and dead code. Also 500 blocks that all jump to each
  other. No call took 2 s.
- Jumps that are far out of range, the README's examples, the demo, and the gaps that are listed below.

### Bug: converting one wide merge takes quadratic time and memory
**Input.** A chain of `else if` with n arms, where arm i has `x = f() or K[i]`, and the constants K are
made in the entry. It has one variable, 3n + 2 blocks, and one merge, of 2n inputs. With the `Op` and
helpers of test/large_conversion.stet:

```stet
var script = Script.new(), last = entry
join = script.add_block()
for constant in List.filled_by(n, _ => script.append(entry, Op {})) {
  arm = block_after(edit script, [last])
  set(edit script, arm, 0)
  script.jump(arm, join)
  fallback = block_after(edit script, [arm])
  script.write(fallback, 0, constant)
  script.jump(fallback, join)
  last = block_after(edit script, [last])
}

use(edit script, join, 0)
converted = script.finish().function.into_slots()
```

**The right answer** is n + 2 slots, in seconds at most. NOTES.md says that a merge of 100,000 inputs
converts in seconds, as the conversion's ticket asked. The owner accepted the memory for long-lived
values "as documented", but README.md and NOTES.md only document it for merges and the values that
share their slots, and none of these constants shares a slot.

**What it did.** The number of slots is right, but each doubling costs four times as much:

| The merge's inputs | Building | Converting | Peak memory |
|-|-|-|-|
| 8,000 | 7 ms | 0.5 s | 0.5 GB |
| 16,000 | 23 ms | 2.4 s | 1.8 GB |
| 32,000 | 45 ms | 9.8 s | 7.1 GB |

At that rate, 100,000 inputs need about 70 GB and 95 s, so that size wasn't run. Near neighbours are
fast. With `x = K[i]` alone, or with each constant made in its `fallback`, 50,000 arms take 0.1 s.

### For the owner to decide
1. **Should converting check `rewrite_operands`?** README.md leaves that to the user. If it forgets an
   operand that's an instruction's value, finishing and converting both succeed, and the old number
   is taken for a slot. In `v4 = 7; v5 = 8; v6 = 9; use v4`, after one merge, the `use` got the 9. The
   same happens if `operands` forgets it too, which no check could see.
2. **May an instruction that stands for a block's only jump have operands?** README.md says to emit it
   after the copies, but those may overwrite its operands. Take `x = 1; y = 5; if … { x = y }; print x;
   print y`, where the arm ends with `leave` of the old x. The arm becomes `leave v0; v0 = copy v1`, so
   a `leave` that's moved after the copy gets 5 and not 1. Dropping jumps leaves such instructions.
3. **Should `built.resolve` follow later edits?** In the README's example, it still gives v4 after
   `built.function.drop_jumps` has removed v4, and the Map that says so may be ignored (the open
   question in NOTES.md). It also panics on a `new_value()` that was taken from a copy of the function.
4. **Should a jump in dead code be droppable?** Finishing empties unreachable blocks, so a compiler
   that noted the jump into an `if false` after a `return` gets `NoSuchJump`, and nothing is dropped.
   It has to leave out the jumps from `built.unreachable_blocks` first.

## 2027-01-06, of 78dcd5d
No new bug was found. The code hasn't changed since the review above, so its bug is still open.

**What was tried,** from programs that add the package:
- 32,000 random programs of up to 2,000 blocks and 40 variables, with arithmetic, copies and swaps.
  Their blocks were described in a random order, and the builder was copied halfway. Constants were
  then folded and jumps dropped until nothing changed, which took up to six rounds. After each round,
  the converted function printed what an interpreter of the source did. Sealing early and late gave
  equal functions, and dropping no jumps at the end changed nothing.
- 500 such programs in a release, and in a build for JavaScript. A user's `stet prove deps` passes too.
- Variables that are variants, tuples, optionals, Chars, Blocks, Values or an empty record, some with
  empty texts or lists inside. Instructions that nest, hold a NaN, or list their operands backward
  and without repeats.
- Ten shapes with 50 variables, at two sizes, where none, 30% or 90% of the writes copy another
  variable. They include nested `if`s and loops with `break` and `continue`, and a handler that every
  block jumps to. Time and memory grew about in step with the size.
- 100,000 blocks that shuffle all 50 variables, and a million variables in one block. The slowest
  function of 100,000 blocks had random jumps and 3 million merges. It took 8 s to build, 9 s to
  convert, and 4.5 s to drop 50,000 jumps.

**For whoever fixes the bug above.** Plain `x = K[i]` is just as slow if each `else if` has a join of its
own, as it would from a compiler that treats `else` as a nested statement. With 8,000 arms, converting
takes 2.8 s and 1.8 GB, and with 16,000 it takes 11.5 s and 7.2 GB. It isn't counted as another bug,
since it's close to the documented case of constants that are each merged in one of many `if`s.

### For the owner to decide
These follow on from the four above.

5. **May locals that are set on only some paths cost quadratic memory?** Take n times
   `if c { t = f() }; if c { use t }`, each with a t of its own, and allow uninitialised reads. For
   n = 8,000, which is 32,001 blocks, building takes 10 s and converting 13 s, with a peak of 8.1 GB.
   Half as many take about a quarter of that. If each t is set just before its first `if`, all of it
   takes 0.04 s and 20 MB. The documented limit covers this, since each t is live back to the entry,
   but a user would hardly guess that of a variable that spans four blocks.
6. **Should README.md say that building grows with the jumps, and not the blocks?** Take 1,000 blocks
   that all jump to each other, as a threaded interpreter's do, and 200 variables that are written in
   the entry and read in the last block. No merge is needed, and building takes 13 s and 3.2 GB. Going
   by README.md's "blocks times variables", it would be about 10 MB. With one block that dispatches
   to 1,000 arms, it takes 0.05 s.
7. **Should README.md warn that a slot holds a value only while an instruction needs it?** Take
   `i = 0; do { old = i; i = i + 1 } while …; return old`, where the user reads `old` in the last block,
   and keeps that read outside the function in place of a `return` instruction. `converted.slots` has
   a slot for the read's definition, but the loop has become `v0 = step v0`. So that slot ends up with
   the new i, and nothing warns of it. README.md does expect users to keep values outside the function.
8. **May a user give a read's unused number to a statement of their own?** `verify` accepts that, and
   README.md says that any definition resolves to itself. But `built.resolve` still takes it for the
   read: in the function of question 7, a new `v1 = 5` resolves to the merge v4.
9. **May dead code change the order of the initial values?** If the entry reads a and then b, they
   get slots 0 and 1. If a block that can't be reached was described first, and reads b, they get 1
   and 0. `initial_slots` is right both times, so it only hurts a user who goes by its order.
