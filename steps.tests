import ./shapes { point }

test "a step can lead to another however far away, and keeps its turn" {
  var steps = Steps.new()
  from = Crossing { upper: point(0, 0, 9), lower: point(0, 0, 0) }
  segment = Segment { from, to: Crossing { ..from, lower: point(1, 2, 3) } }
  at = steps.add(segment, :new_lower)
  for to in [0, 1 << 40, (1 << 29) - 1, 1 << 29, 5] {
    steps.links.link(at, to)
    expect steps.links.next(at) == to and steps.links.steps[at].from(from) == segment.to
  }
}

test "steps that were removed are used again" {
  var steps = Steps.new()
  (a, b, c) = (point(0, 0, 1), point(0, 0, -1), point(1, 0, 1))
  (from, to) = (Crossing { upper: a, lower: b }, Crossing { upper: c, lower: b })
  for _ in 0..100 {
    first = steps.add(Segment { from, to }, :new_upper)
    last = steps.add(Segment { from: to, to: from }, :new_upper)
    steps.join(proof_only(first), first, last)
    var walk = Walk { crossing: from, at: first, first, last }
    steps.advance(edit walk)
    expect walk.crossing == to and walk.at == last
    steps.remove(walk)
    expect steps.in_use() == 0
  }

  expect steps.size() == 2
}
