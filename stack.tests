import ./shapes { plane }

test "the planes below a level are counted, whatever the guess" {
  offsets = [Int.min_value(), -3, 0, 0, 5, Int.max_value()]
  level = offsets[each(0..6)].saturating_add(each(-1, 0, 1))
  expect count_below(offsets, level, each(0..=6)) == offsets.count(offset => offset < level)
}

test "a level that's too large for an Int is beyond every plane" {
  (low, high) = (i32.min_value(), i32.max_value())
  planes = [plane(low, low, low, Int.max_value()), plane(low, low, low, Int.min_value())]
  stack =
    Stack.new(planes[0].normal, [(planes[0].offset, 0), (planes[1].offset, 1)], proof_only(planes))
  var cuts = List<Cut>()
  stack.cut([low, low, 0, high, high, high, high, high, 2], 0, stack.sieve(), edit cuts)
  expect cuts.map(cut => (cut.plane, cut.pattern)) == [(1, 2 * 9 + 1), (0, 2 * 9)]
}
