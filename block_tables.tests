type Index = u32 where it < 4
type Step = put(Index, Value) | clear

test "a BlockMap agrees with a Map, and keeps its keys in order" (steps: List<Step>) {
  var table = BlockMap.new(4), model = Map<Block, Value>()
  for step in steps {
    match step {
      :put(index, value) => {
        table.put(Block { index }, value)
        model[Block { index }] = value
      }
      :clear => {
        table.clear()
        model.clear()
      }
    }

    expect table.keys.members == model.keys()
    for index in 0..4 {
      block = Block { index: u32(index) }
      expect table.get(block) == model.get(block)
    }
  }
}
