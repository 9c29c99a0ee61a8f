import ./shapes { plane }

test "the planes below a level are counted, whatever the guess" {
  offsets = [Int.min_value(), -3, 0, 0, 5, Int.max_value()]
  level = offsets[each(0..6)].saturating_add(each(-1, 0, 1))
  expect count_below(offsets, level, each(0..=6)) == offsets.count(offset => offset < level)
}

test "a level that's too large for an Int is beyond every plane" {
  (low, high) = (i32.min_value(), i32.max_value())
  stack = Stack.new(plane(low, low, low, 0).normal, [(Int.max_value(), 0), (Int.min_value(), 1)])
  var touched = List<(Int, Int)>()
  corners = [low, low, 0, high, high, high, high, high, 2]
  stack.each_touched(corners, stack.sieve(), (index, pattern) => touched.push((index, pattern)))
  expect touched == [(1, 2 * 9 + 1), (0, 2 * 9)]
}
