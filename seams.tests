import random
import ./shapes { point }

fn sliver(number: Int) -> Sliver {
  sliver_of(point(0, number, 0), point(1, number, 0), point(2, number, 0))
}

fn ring(number: Int) -> Loop {
  [Crossing { upper: point(number, 0, 0), lower: point(0, 0, -1) }]
}

// Whether each sliver that's linked to a ring, through any of the others, has all of its corners.
fn is_finished(number: Int, met: [List<Sliver>]) -> Bool {
  var linked = Set.of(met[number])
  for _ in met {
    for slivers in met {
      if slivers.any(one => linked.has(one)) { linked.extend(slivers) }
    }
  }

  linked.all(one => met.sum(slivers => slivers.count(other => other == one)) == 3)
}

test "each ring comes back once, as soon as it can, and finished slivers aren't kept" (seed: u64) {
  var rng = random.new(seed)
  var corners = List.filled_by(3 * rng.below(9), n => sliver(n / 3))
  rng.shuffle(edit corners)
  var seams = Seams.new(), met = List<List<Sliver>>(), returned = List<Loop>()
  while not corners.is_empty() {
    slivers = corners.split_off(max(0, corners.size - rng.below(3)))
    returned.append(seams.meet(slivers, [ring(met.size)]))
    met.push(slivers)
    expect returned.sorted()
      == List.filled_by(met.size, n => n).filter(n => is_finished(n, met)).map(ring)
    expect seams.group_of.all((kept, _) => corners.has(kept))
  }

  expect seams.is_empty()
}
