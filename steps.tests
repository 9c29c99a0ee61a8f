import ./shapes { point }

test "a step can lead to another however far away, and keeps its turn" {
  var steps = Steps.new()
  at = steps.add(:new_lower, point(1, 2, 3))
  for to in [0, 1 << 40, (1 << 29) - 1, 1 << 29, 5] {
    steps.link(at, to)
    expect steps.next(at) == to and Turn.all[steps.steps[at].link & 3] == :new_lower
  }
}

test "steps that were removed are used again" {
  var steps = Steps.new()
  (a, b, c) = (point(0, 0, 1), point(0, 0, -1), point(1, 0, 1))
  for _ in 0..100 {
    (first, last) = (steps.add(:new_upper, c), steps.add(:new_upper, a))
    steps.link(first, last)
    var uppers = List<Point>()
    steps.remove(Crossing { upper: a, lower: b }, first, last, found => uppers.push(found.upper))
    expect uppers == [c] and steps.in_use() == 0
  }

  expect steps.steps.size == 2
}
