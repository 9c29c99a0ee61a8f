// Why a mirrored box holds the image of each point that it held.

part of boxes

proof fn swapped_box_holds_image(before: [F32], after: [F32], count: Int, at: Int, point: Point) {
  require 0 <= at < count, before.size == after.size == 6 * count, are_on_grid(before)
  require every side in [0, 2, 3, 5] {
    identical(after[side * count + at], before[side * count + at])
  }

  require identical(after[count + at], widened(before[4 * count + at])),
    identical(after[4 * count + at], widened(before[count + at]))
  claim if point.y >= 0 and holds(before, at, point) { holds(after, at, rules.mirrored(point)) }

  if point.y >= 0 {
    (y, image) = (point.y, rules.mirrored(point).y)
    widening_covers(before[4 * count + at], -F32(y), F32(image))
    widening_covers(before[count + at], F32(y), -F32(image))
  }
}

spec fn are_near(a: F32, b: F32) -> Bool {
  -3e9 <= a <= 3e9
    and -3e9 <= b <= 3e9
    and ((a == 0.0 and b == 0.0) or (a.abs() >= 0.5 and F64(a) - F64(b) <= 2e-7 * F64(a).abs()))
}

proof fn widening_covers(side: F32, a: F32, b: F32) {
  require -3e9 <= side <= 3e9, are_near(a, b)
  claim side > a or widened(side) <= b
}
