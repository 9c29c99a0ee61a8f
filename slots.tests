import random

test "a table holds what a set does, however badly its items are hashed" (seed: u64) {
  var rng = random.new(seed), held = Table<u64>.new(999), model = Set<u64>()
  factor = [u64(0), 1, u64.max_value(), seed][rng.below(4)]
  for _ in 0..rng.below(400) {
    item = u64(rng.below(150))
    if held.find(item *% factor, other => other == item) is some(slot) {
      expect held.item(slot) == item and model.has(item)
      held.remove(slot, other => other *% factor)
      model.swap_remove(item)
    } else {
      expect not model.has(item)
      held.add(item *% factor, item, other => other *% factor)
      model.add(item)
    }
  }

  expect held.size == model.size and held.items().sorted() == model.keys().sorted()
}
