// An exact sum of floats that's small enough to keep for every plane and water. An ExactSum is
// faster to add to, but takes 552 bytes, and can't be subtracted from another.

import math { ExactSum }

// It's the sum of its parts, whose bits don't overlap. The least comes first.
pub type Total { parts: List<F64> = [] }

pub fn Total.zero() -> Total { Total {} }

pub fn Total.of(sum: ExactSum) -> Total {
  var rest = copy sum, parts = List<F64>()
  loop {
    largest = rest.value()
    if largest == 0.0 { return Total { parts: parts.reversed() } }
    parts.push(largest)
    rest.add(-largest)
  }
}

pub fn Total.add(edit self, number: F64) {
  var carried = number, kept = 0
  for at in 0..@parts.size {
    (sum, lost) = split_sum(carried, @parts[at])
    carried = sum
    @parts[kept] = lost
    if lost != 0.0 { kept += 1 }
  }

  @parts.truncate(kept)
  if carried != 0.0 { @parts.push(carried) }
}

// The sign is 1 to add the other, and -1 to subtract it.
pub fn Total.merge(edit self, other: Total, sign: F64) {
  for part in other.parts { @add(sign * part) }
}

// It's rounded once, so it doesn't depend on the order of what was added.
pub fn Total.value(self) -> F64 { math.exact_sum(@parts) }

// These two return a rounded answer, and just what the rounding lost.
pub inline fn split_sum(a: F64, b: F64) -> (F64, F64) {
  sum = a + b
  of_b = sum - a
  (sum, (a - (sum - of_b)) + (b - of_b))
}

pub inline fn split_product(a: F64, b: F64) -> (F64, F64) {
  product = a * b
  (product, a.mul_add(b, -product))
}
