const spare = Slot { index: 4 }

fn slot(index: Int) -> Slot { Slot { index: u32(index) } }

// Counts each cycle of two or more slots at its lowest one.
fn cycle_count(sources: [Int]) -> Int {
  var count = 0
  for first, _ in sources {
    var at = sources[first]
    for _ in sources {
      if at > first { at = sources[at] }
    }

    if at == first and sources[first] != first { count += 1 }
  }

  count
}

test "every way of filling four slots at once takes a copy for each move and each cycle" {
  sources = [each(0..4), each(0..4), each(0..4), each(0..4)]
  copies = in_sequence(Map.of([0, 1, 2, 3], to => (slot(to), slot(sources[to]))), spare)

  var contents = [0, 1, 2, 3, -1]
  for each in copies { contents[each.to.index] = contents[each.from.index] }
  expect contents[..4] == sources[..]

  moved = [0, 1, 2, 3].count(to => sources[to] != to)
  expect copies.count(each => each.to != spare) == moved
  expect copies.count(each => each.to == spare) == cycle_count(sources)
}
