import random

test "a table holds what a set does, however badly its items are hashed" (seed: u64) {
  var rng = random.new(seed), held = Table<u64>.new(), model = Set<u64>()
  factor = [u64(0), 1, u64.max_value(), seed][rng.below(4)]
  for _ in 0..rng.below(400) {
    item = u64(rng.below(150))
    if held.find(item *% factor, other => other == item) is some(place) {
      expect held.item(place) == item and model.has(item)
      held.remove(item *% factor, place)
      model.swap_remove(item)
    } else {
      expect not model.has(item)
      held.add(item *% factor, item, other => other *% factor)
      model.add(item)
    }
  }

  expect held.size == model.size and held.items().sorted() == model.keys().sorted()
}

test "nothing is lost when more items overflow a bucket than it can count" {
  var held = Table<Int>.new()
  for item in 0..600 { held.add(0, item, _ => 0) }
  for item in 0..600 {
    held.remove(0, held.find(0, other => other == item) else panic("{item} was lost"))
  }

  expect held.items().is_empty() and held.guess(0) is none
}
