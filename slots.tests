import random

type Item { number: u64, factor: u64 }

Item is Hashed {
  fn hash(self) -> u64 { @number *% @factor }
}

test "a table holds what a set does, however badly its items are hashed" (seed: u64) {
  var rng = random.new(seed), model = Set<u64>()
  factor = [u64(0), 1, u64.max_value(), seed][rng.below(4)]
  var held = Table<Item>.new(Item { number: 999, factor })
  for _ in 0..rng.below(400) {
    item = Item { number: u64(rng.below(150)), factor }
    if held.find(item.hash(), other => other == item) is some(slot) {
      expect held.slots[slot] == item and model.has(item.number)
      held.remove(slot)
      model.swap_remove(item.number)
    } else {
      expect not model.has(item.number)
      held.add(item.hash(), item)
      model.add(item.number)
    }
  }

  expect held.size == model.size
  expect held.items().map(item => item.number).sorted() == model.keys().sorted()

  // It shrinks as it's emptied.
  for number in model {
    slot = held.find(number *% factor, other => other.number == number) else panic("it's lost")
    held.remove(slot)
  }

  expect held.size == 0 and held.slots.size <= 32
}
