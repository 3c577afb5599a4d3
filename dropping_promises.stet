// Says what a function has to do with the one that its jumps were dropped from. The claims of
// `drop_jumps` use these definitions, which are never compiled.

part of ssa

spec fn Function.lacks(self, jump: Jump) -> Bool {
  block = @blocks.get(jump.source.index) else return true
  block.successors.get(jump.position) is none
}
