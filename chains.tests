import ./ends { Tip }
import ./geometry { Point }

// With so few crossings, generated segments often meet, and several often meet at one crossing.
type Stop = Int where 0 <= it <= 4

fn crossing(stop: Int) -> Crossing {
  Crossing { upper: Point { x: i32(stop), y: 0, z: 1 }, lower: Point { x: 0, y: 0, z: -1 } }
}

fn Chains.join(edit self, from: Int, to: Int) -> List<Int>? {
  (start, end) = (crossing(from), crossing(to))
  piece = Piece {
    from: start,
    to: end,
    from_hash: start.hash(),
    to_hash: end.hash(),
    turn: :new_upper,
  }

  var walk = try @add(piece)
  var stops: List<Int> = [walk.crossing.upper.x]
  while walk.at != walk.last {
    @steps.advance(edit walk)
    stops.push(walk.crossing.upper.x)
  }

  @remove(walk)
  stops
}

fn Chains.sorted_tips(self) -> List<(Crossing, Tip)> { @ends.list().sorted_by(((at, _)) => at) }

test "a chain comes out with the segment that closes it, and not before" {
  var chains = Chains.new()
  expect chains.join(2, 3) is none and chains.join(0, 1) is none and chains.join(1, 2) is none
  expect chains.sorted_tips() == [(crossing(0), :start), (crossing(3), :end)]
  expect chains.join(3, 0) == [0, 1, 2, 3]
  expect chains.ends.is_empty() and chains.steps.size() == 0
}

test "segments that run against each other aren't joined" {
  var chains = Chains.new()
  expect chains.join(0, 1) is none and chains.join(0, 1) is none
  expect chains.sorted_tips().map(((_, tip)) => tip) == [:start, :start, :end, :end]
}

test "closed chains' links are used again while another chain stays open" {
  var chains = Chains.new()
  _ = chains.join(8, 9)
  for _ in 0..100 {
    expect chains.join(0, 1) is none and chains.join(2, 0) is none
    expect chains.join(1, 2) == [2, 0, 1]
  }

  expect chains.steps.size() == 4 and chains.ends.ends.size == 4
}

test "each segment is in one closed chain, or else is held with the right loose ends" (
  steps: List<(Stop, Stop)>,
) {
  var chains = Chains.new(), held = List<(Int, Int)>()
  for (from, to) in steps {
    held.push((from, to))
    if chains.join(from, to) is some(stops) {
      for at, stop in stops {
        segment = (stop, stops[(at + 1) % stops.size])
        held.remove(held.find(segment) else panic("{segment} isn't held"))
      }
    }

    tips = chains.ends.list()
    for stop in 0..=4 {
      surplus = held.count(pair => pair.0 == stop) - held.count(pair => pair.1 == stop)
      expect tips.count(tip => tip == (crossing(stop), :start)) == max(surplus, 0)
      expect tips.count(tip => tip == (crossing(stop), :end)) == max(-surplus, 0)
    }

    expect tips.is_empty() == held.is_empty()
  }
}

test "packing changes no later ring, even where ends are piled up" (
  steps: List<(Stop, Stop, Bool)>,
) {
  var packed = Chains.new(), plain = Chains.new()
  for (from, to, packs) in steps {
    expect packed.join(from, to) == plain.join(from, to)
    if packs {
      packed.pack()
      expect packed.steps.size() == plain.steps.in_use()
      expect packed.ends.ends.size == plain.ends.list().size
    }

    expect packed.list().sorted() == plain.list().sorted()
  }
}

test "a long ring leaves no room behind, even beside a longer chain" {
  var chains = Chains.new()
  for stop in 1000..1300 { expect chains.join(stop, stop + 1) is none }
  for stop in 0..99 { expect chains.join(stop, stop + 1) is none }
  expect chains.join(99, 0) is not none
  expect chains.steps.size() == 300 and chains.ends.ends.size == 2
}

test "chains that join up leave little room behind, though nothing closes" {
  var chains = Chains.new()
  for first in 0..2 {
    for stop in first..1000 by 2 {
      expect chains.join(stop, stop + 1) is none
      chains.trim()
    }
  }

  expect chains.steps.size() == 1000 and chains.ends.ends.size < 550
}
