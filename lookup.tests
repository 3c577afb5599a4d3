import ./tests/helpers { b, v }

const x = 0

fn written(index: Int) -> Source { :written(v(index)) }

// Returns unsealed blocks with these jumps. Each block in `writers` writes its own number to x.
fn described(block_count: Int, writers: [Int], jumps: [(Int, Int)]) -> Lookup {
  var lookup = Lookup.new()
  _ = lookup.add_variable()
  for _ in 0..block_count { _ = lookup.add_block() }
  for writer in writers { lookup.write(b(writer), x, v(writer)) }
  for (source, target) in jumps { lookup.add_jump(b(source), b(target)) }
  lookup
}

fn Lookup.seal_all(edit self) {
  for index in 0..@predecessors.size { @seal(b(index)) }
}

test "a read through single predecessors makes no merge" {
  var lookup = described(3, [0], [(0, 1), (1, 2)])
  lookup.seal_all()
  expect lookup.read(b(2), x) == written(0)
  expect lookup.merges.is_empty()
}

test "a join has an input for each distinct predecessor, in order" {
  var lookup = described(4, [0, 2], [(0, 1), (0, 2), (2, 3), (1, 3), (2, 3)])
  lookup.seal_all()
  source = lookup.read(b(3), x)
  expect lookup.follow(source) == :merge(MergeId(0))
  expect lookup.merges == [Candidate { block: b(3), variable: x, inputs: [written(0), written(2)] }]
}

test "a join of one value is removed at once" {
  var lookup = described(4, [0], [(0, 1), (0, 2), (1, 3), (2, 3)])
  lookup.seal_all()
  source = lookup.read(b(3), x)
  expect lookup.follow(source) == written(0)
}

test "a loop's merge waits for the seal, and is removed if the loop doesn't write" {
  var lookup = described(3, [0], [(0, 1), (1, 2)])
  lookup.seal(b(2))
  source = lookup.read(b(2), x)
  expect lookup.follow(source) == :merge(MergeId(0))

  lookup.add_jump(b(2), b(1))
  lookup.seal(b(1))
  expect lookup.follow(source) == written(0)
}

test "a search ends in a loop that nothing enters" {
  var lookup = described(3, [], [(1, 2), (2, 1)])
  lookup.seal_all()
  source = lookup.read(b(each(1, 2)), x)
  expect lookup.follow(source) == :merge(MergeId(0))
}

test "a search leaves its answer in each block on the way, so that none is walked twice" {
  var lookup = described(4, [0], [(0, 1), (1, 2), (2, 3)])
  lookup.seal_all()
  _ = lookup.read(b(3), x)
  expect lookup.latest[x].get(b(each(1..4))) == written(0)
}

test "following a chain of removed merges points each of them at its end" {
  var lookup = described(4, [0], [(0, 1), (1, 2), (2, 3)])
  source = lookup.read(b(3), x)
  for index in reverse 0..4 { lookup.seal(b(index)) }
  expect lookup.merges.map(merge => merge.replacement)
    == [:merge(MergeId(1)), :merge(MergeId(2)), written(0)]

  expect lookup.follow(source) == written(0)
  expect lookup.merges.all(merge => merge.replacement == written(0))
}
