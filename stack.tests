test "the planes below a level are counted, whatever the guess" {
  offsets = [Int.min_value(), -3, 0, 0, 5, Int.max_value()]
  level = i128(offsets[each(0..6)]) + each(-1, 0, 1)
  expect count_below(offsets, level, each(0..=6)) == offsets.count(offset => offset < level)
}
