// Carries the results of the builder's checks over to the paths that were described.

part of ssa

proof fn keeps_path<V: Owned, I: Instruction>(
  built: Built<V, I>,
  described: [BasicBlock<V, I>],
  path: [Block],
) {
  require built.keeps_blocks(described)
  decreases path.size
  claim built.function.is_path(path) == is_path_among(described, path)
  claim if is_path_among(described, path) { not built.unreachable_blocks.has(path[path.size - 1]) }

  if path.size > 1 { keeps_path(built, described, path[..path.size - 1]) }
}

proof fn keeps_paths<V: Owned, I: Instruction>(built: Built<V, I>, described: [BasicBlock<V, I>]) {
  require built.keeps_blocks(described)
  claim built.has_paths_of(described)

  prove every route: Route {
    built.function.is_path(route.path) == is_path_among(described, route.path)
      and if is_path_among(described, route.path) {
        not built.unreachable_blocks.has(route.path[route.path.size - 1])
      }
  } by {
    keeps_path(built, described, route.path)
  }
}

proof fn keeps_reports<V: Key + Owned, I: Instruction>(
  built: Built<V, I>,
  described: [BasicBlock<V, I>],
  variables: Map<V, Variable>,
) {
  require built.has_paths_of(described)
  require are_exact_reports(built.uninitialised_reads, built.function.blocks, variables)
  claim are_exact_reports(built.uninitialised_reads, described, variables)
}

proof fn scope_check_suffices<V: Key + Copy + Owned, I: Instruction>(
  builder: Builder<V, I>,
  dominance: Dominance,
) {
  require dominance.fits(builder.lookup.predecessors)
  require every use in builder.distant_uses {
    builder.home_of(use.0) is some(home)
      and (not dominance.has_position(use.1.index) or dominance.encloses(home.index, use.1.index))
  }

  claim builder.keeps_values_in_scope()

  prove every route: Route {
    every value: Value {
      if is_path_among(builder.blocks, route.path)
          and builder.has_use(value, route.path[route.path.size - 1]) {
        builder.home_of(value) is some(home) and route.path.has(home)
      }
    }
  } by {
    if is_path_among(builder.blocks, route.path) and builder.home_of(value) is some(home) {
      passes_dominators(
        dominance,
        builder.lookup.predecessors,
        route.path,
        route.path.size - 1,
        home,
      )
    }
  }
}
