// Dropping jumps never gives its audit anything to find, so these tests make up wrong answers.
import ./tests/helpers { Op, b, counting_loop, v }

fn check_replacement(function: Function<Text, Op>, merge: Value, value: Value) {
  scopes = function.verified_tables().scopes
  function.check_replacement(merge, Map.of_pairs([(merge, value)]), scopes)
}

test "dropping's audit finds a replacement for a statement, or for a merge of two values" {
  var function = counting_loop()
  expect check_replacement(function, v(3), v(1)) fails :not_a_merge(v(3))
  expect check_replacement(function, v(2), v(1)) fails :takes_another_value(v(2))

  function.blocks[1].merges[0].inputs[b(2)] = v(2)
  check_replacement(function, v(2), v(1))
}

test "dropping's audit finds a replacement that a loop defines again after the merge" {
  var function = counting_loop()
  scopes = function.verified_tables().scopes
  function.blocks[1].merges[0].inputs[entry] = v(3)
  replacements = Map.of_pairs([(v(2), v(3))])
  expect function.check_replacement(v(2), replacements, scopes) fails :replacement_not_earlier(v(2))
}

test "dropping's audit finds a merge of one value that was left in" {
  var function = counting_loop()
  function.check_merges_left()

  function.blocks[1].merges[0].inputs[b(2)] = each(v(1), v(2))
  expect function.check_merges_left() fails :needless_merge_left(v(2))
}
