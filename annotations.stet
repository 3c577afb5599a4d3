// Works out where a plan's values are meant to be, so that its audit only has to check that.

part of ssa

// Only the audit uses the annotations, and it doesn't trust them.
type AnnotatedPlan {
  plan: Plan,
  nesting: Nesting,
  // By slot. The spare slot has none.
  owners: List<Owner>,
  // For each block, the values that have to come through its jumps in slots that they don't own
  // there.
  carried: List<List<Value>>,
}

// A slot's first value, and the stretch after its definition in which nothing else writes the slot.
// The audit needn't follow the value through those blocks.
type Owner { value: Value, stretch: Stretch }

fn AnnotatedPlan.of(
  take plan: Plan,
  take nesting: Nesting,
  liveness: Liveness,
  definitions: [Definition?],
) -> AnnotatedPlan {
  claim identical(result.nesting, old nesting)

  owners = find_owners(plan, liveness, definitions)
  carried = liveness.live_on_entry(value => {
    owner = owners[plan.slots[value].index]
    if owner.value == value { owner.stretch.end } else { 0 }
  })

  AnnotatedPlan { plan, nesting, owners, carried }
}

// The plan lists its slots in order, and each one's first value ahead of its others. A stretch ends
// where a run could first have defined one of those others.
fn find_owners(plan: Plan, liveness: Liveness, definitions: [Definition?]) -> List<Owner> {
  var owners = List<Owner>()
  for value, slot in plan.slots {
    home = Point.defining(value, definitions).block
    if edit owners.get(slot.index) is some(owner) {
      owner.stretch.end = min(owner.stretch.end, liveness.nesting.floor(home, owner.stretch.home))
    } else {
      owners.push(Owner { value, stretch: Stretch { home, end: liveness.predecessors.size } })
    }
  }

  owners
}
