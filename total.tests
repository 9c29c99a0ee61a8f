import random

test "a total is exact in any order, stays small, and can be taken back out" (seed: u64) {
  var rng = random.new(seed)
  var numbers = List.filled_by(rng.below(300), _ => (rng.float() - 0.5).ldexp(rng.below(200) - 100))
  var sum = ExactSum.new(), total = Total.zero()
  sum.add_all(numbers)
  rng.shuffle(edit numbers)
  for number in numbers { total.add(number) }
  expect total.value() == sum.value() and total.parts.size < 40
  total.merge(Total.of(sum), -1.0)
  expect total.parts.is_empty() and total.value() == 0.0
}
