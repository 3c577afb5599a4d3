// Checks the merges that dropping jumps removes, and those that it leaves. It trusts none of the
// replacements, so the way to find those can change without touching a proof.

part of ssa

// A bug in this package. No function or list of jumps should cause one. Each case names the value
// that was replaced, or that should have been.
type DroppingFlaw =
  | not_a_merge(Value)
  | takes_another_value(Value)
  | replacement_not_earlier(Value)
  | needless_merge_left(Value)

// All of a merge's inputs have to come to its replacement. That has to be defined in an earlier
// block, or a loop could define it again between the merge and a use.
fn Function.check_replacement(self, merge: Value, replacements: Map<Value, Value>, scopes: Scopes)
    fails DroppingFlaw {
  claim if succeeds { @may_replace(merge, replacements, scopes) }

  some(:merge(home, at)) = scopes.definitions[merge.index] else fail :not_a_merge(merge)
  value = replaced(replacements, merge)
  for _, input in @blocks[home.index].merges[at].inputs {
    if replaced(replacements, input) != value { fail :takes_another_value(merge) }
  }

  is_earlier = match scopes.definitions[value.index] {
    none => false
    some(:initial(_)) => true
    some(:merge(other, _)) | some(:statement(other, _)) => scopes.dominance.precedes(other, home)
  }

  if not is_earlier { fail :replacement_not_earlier(merge) }
}

fn Function.check_merges_left(self) fails DroppingFlaw {
  claim if succeeds { @has_no_merge_of_one_value() }

  for block in @blocks {
    for merge in block.merges {
      if not has_two_values(merge) { fail :needless_merge_left(merge.value) }
    }
  }
}
