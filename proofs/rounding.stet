// These lemmas use doubles for exact numbers, and one part in 2^24 is just under 6e-8. The prover
// only follows a rounding once it knows the sign of what's rounded, so each lemma has just a few.

part of rounding

spec fn is_near(a: F64, b: F64, error: F64) -> Bool {
  opaque

  is_within(a, 1e22) and is_within(b, 1e22) and 0.0 <= error <= 1e20 and is_within(a - b, error)
}

spec fn is_within(number: F64, limit: F64) -> Bool { -limit <= number <= limit }

// Whether two floats' product is within two roundings of an exact term.
spec fn make(x: F32, y: F32, term: F64) -> Bool {
  opaque

  x.abs() <= 3e9 and y.abs() <= 3e9 and is_near(F64(x) * F64(y), term, 12.5e-8 * term.abs())
}

spec fn add_up_to(x: F64, y: F64, z: F64, size: F64) -> Bool {
  opaque

  is_within(x, 1e19)
    and is_within(y, 1e19)
    and is_within(z, 1e19)
    and size == x.abs() + y.abs() + z.abs()
    and 1.0 <= size <= 1e20
}

proof fn zero_is_exact(normal: Normal, point: Point) {
  require Int(point.x) * normal.x == 0, Int(point.y) * normal.y == 0, Int(point.z) * normal.z == 0
  claim rough_level(normal, point, margin_at(normal, point)) == 0.0
  claim rough_level(normal, point, -margin_at(normal, point)) == 0.0

  prove point.x == 0 or normal.x == 0, point.y == 0 or normal.y == 0, point.z == 0 or normal.z == 0
  prove margin_at(normal, point) == 0.0
}

proof fn keeps_its_sign(number: Int) {
  require Int.min_value() <= number <= Int.max_value()
  claim (number > 0 or F32(number) <= 0.0) and (number < 0 or F32(number) >= 0.0)
}

proof fn product_is_near(x: i32, y: i32) {
  claim (Int(x) * y).abs() <= 1 << 62
  claim make(F32(x), F32(y), F64(Int(x) * y))
  claim make(F32(x).abs(), F32(y).abs(), F64(Int(x) * y).abs())

  rounds_twice(x, y)
}

proof fn rounds_twice(x: i32, y: i32) {
  spec term = F64(Int(x) * y)

  claim (Int(x) * y).abs() <= 1 << 62
  claim (F64(F32(x)) * F64(F32(y)) - term).abs() <= 12.5e-8 * term.abs()
  claim (F64(F32(x).abs()) * F64(F32(y).abs()) - term.abs()).abs() <= 12.5e-8 * term.abs()

  cases x > 0, x < 0, y > 0, y < 0
}

proof fn has_a_size(x: Int, y: Int, z: Int) {
  spec size = F64(x).abs() + F64(y).abs() + F64(z).abs()

  require x.abs() <= 1 << 62, y.abs() <= 1 << 62, z.abs() <= 1 << 62, x != 0 or y != 0 or z != 0

  claim add_up_to(F64(x), F64(y), F64(z), size)
  claim 1.0 <= size <= 1e20 and is_within(F64(x) + F64(y) + F64(z), 1.001 * size)

  cases x >= 0, y >= 0, z >= 0
}

proof fn errors_add(a: F64, b: F64, c: F64, first: F64, second: F64) {
  require is_near(a, b, first), is_near(b, c, second), 1e-20 <= first <= 1e19, second <= 1e19
  claim is_near(a, c, 1.001 * (first + second))

  cases a - b >= 0.0, b - c >= 0.0, a - c >= 0.0
}

proof fn sums_are_near(a: F64, b: F64, c: F64, d: F64, first: F64, second: F64, size: F64) {
  require is_near(a, b, first), is_near(c, d, second), first <= 1e19, second <= 1e19
  require 1.0 <= size <= 1e21, is_within(a + c, size), is_within(d + b, size)
  claim is_near(a + c, d + b, 1.001 * (first + second) + 1e-12 * size)

  cases a - b >= 0.0, c - d >= 0.0, a + c >= 0.0, d + b >= 0.0, (a + c) - (d + b) >= 0.0
}

proof fn rounds_once(x: F32, y: F32, sum: F32, size: F64) {
  spec exact = F64(x) * F64(y) + F64(sum)

  require x.abs() <= 3e9, y.abs() <= 3e9, sum.abs() <= 1e21, 1.0 <= size <= 2e20
  require is_within(F64(x) * F64(y), size), is_within(exact, size)

  claim is_near(F64(x.mul_add(y, sum)), exact, 6e-8 * size) and x.mul_add(y, sum).abs() <= 1e21

  cases x.mul_add(y, sum) >= 0.0,
    exact >= 0.0,
    F64(x) * F64(y) >= 0.0,
    F64(x.mul_add(y, sum)) - exact >= 0.0
}

proof fn stays_within(a: F64, b: F64, c: F64, d: F64, first: F64, second: F64, size: F64) {
  require is_near(a, b, first), is_near(c, d, second), first <= 1e-6 * size, second <= 1e-6 * size
  require 1.0 <= size <= 1e20, is_within(b, 1.001 * size), is_within(d + b, 1.001 * size)
  claim is_within(a, 1.002 * size)
    and is_within(a + c, 1.002 * size)
    and is_within(d + b, 1.002 * size)

  cases a - b >= 0.0, c - d >= 0.0, a + c >= 0.0, d + b >= 0.0
}

// The error of a sum, after one more term is added.
spec fn grown(error: F64, term: F64, size: F64) -> F64 {
  opaque

  1.003 * error + 12.6e-8 * term.abs() + 6.1e-8 * size
}

proof fn is_also_near(a: F64, b: F64, error: F64, more: F64) {
  require is_near(a, b, error), error <= more <= 1e20
  claim is_near(a, b, more)
}

proof fn step_is_near(x: F32, y: F32, sum: F32, term: F64, exact: F64, error: F64, size: F64) {
  require make(x, y, term), is_near(F64(sum), exact, error), sum.abs() <= 1e21
  require 1.0 <= size <= 1e20, 0.0 <= error <= 1e-6 * size
  require is_within(term, 1.001 * size), is_within(exact + term, 1.001 * size)
  claim is_near(F64(x.mul_add(y, sum)), exact + term, grown(error, term, size))
  claim x.mul_add(y, sum).abs() <= 1e21

  (product, own, wide) = (F64(x) * F64(y), 12.5e-8 * term.abs(), 1.002 * size)
  prove 0.0 <= term.abs() <= 1.001 * size, term.abs() <= 2e20, error <= 1e15
  prove 0.0 <= own <= 1e-6 * size, own <= 1e15
  stays_within(product, term, F64(sum), exact, own, error, size)
  sums_are_near(product, term, F64(sum), exact, own, error, wide)
  rounds_once(x, y, sum, wide)
  both = 1.001 * (own + error) + 1e-12 * wide
  errors_add(F64(x.mul_add(y, sum)), product + F64(sum), exact + term, 6e-8 * wide, both)
  is_also_near(
    F64(x.mul_add(y, sum)),
    exact + term,
    1.001 * (6e-8 * wide + both),
    grown(error, term, size),
  )
}

proof fn parts_are_within(start: F64, x: F64, y: F64, z: F64, size: F64) {
  spec limit = 1.001 * size

  require add_up_to(x, y, z, size), is_within(start, 1e-6 * size), is_within(start, 1e15)

  claim is_within(x, limit), is_within(y, limit), is_within(z, limit), 1.0 <= size <= 1e20
  claim is_within(start + x, limit),
    is_within(start + x + y, limit),
    is_within(start + x + y + z, limit)

  cases x >= 0.0, y >= 0.0, z >= 0.0
}

proof fn errors_are_small(x: F64, y: F64, z: F64, size: F64) {
  spec first = grown(0.0, x, size)
  spec second = grown(first, y, size)

  require add_up_to(x, y, z, size)

  claim 0.0 <= first <= 1e-6 * size,
    0.0 <= second <= 1e-6 * size,
    grown(second, z, size) <= 32e-8 * size
}

proof fn sum_is_near(a: [F32; 3], b: [F32; 3], start: F32, x: F64, y: F64, z: F64, size: F64) {
  spec first = a[0].mul_add(b[0], start)
  spec second = a[1].mul_add(b[1], first)
  spec third = a[2].mul_add(b[2], second)

  require make(a[0], b[0], x), make(a[1], b[1], y), make(a[2], b[2], z), add_up_to(x, y, z, size)
  require start.abs() <= 1e15, is_within(F64(start), 1e-6 * size)

  claim is_near(F64(third), x + y + z + F64(start), 33e-8 * size) and third.abs() <= 1e21

  parts_are_within(F64(start), x, y, z, size)
  errors_are_small(x, y, z, size)
  error = grown(grown(0.0, x, size), y, size)
  step_is_near(a[0], b[0], start, x, F64(start), 0.0, size)
  step_is_near(a[1], b[1], first, y, F64(start) + x, grown(0.0, x, size), size)
  step_is_near(a[2], b[2], second, z, F64(start) + x + y, error, size)
  (in_order, reordered) = (F64(start) + x + y + z, x + y + z + F64(start))
  is_also_near(F64(third), in_order, grown(error, z, size), 32e-8 * size)
  start_can_go_last(F64(start), x, y, z, size)
  errors_add(F64(third), in_order, reordered, 32e-8 * size, 1e-11 * size)
  is_also_near(F64(third), reordered, 1.001 * (32e-8 * size + 1e-11 * size), 33e-8 * size)
}

proof fn margin_is_near(normal: Normal, point: Point, x: F64, y: F64, z: F64, size: F64) {
  spec a = [F32(point.x).abs(), F32(point.y).abs(), F32(point.z).abs()]
  spec b = [F32(normal.x).abs(), F32(normal.y).abs(), F32(normal.z).abs()]

  require make(a[0], b[0], x.abs()),
    make(a[1], b[1], y.abs()),
    make(a[2], b[2], z.abs()),
    add_up_to(x, y, z, size)

  claim is_margin(margin_at(normal, point), size)

  prove add_up_to(x.abs(), y.abs(), z.abs(), size), 1.0 <= size <= 1e20
  sum_is_near([a[0], a[1], a[2]], [b[0], b[1], b[2]], 0.0, x.abs(), y.abs(), z.abs(), size)
  prove 0.999 * size <= x.abs() + y.abs() + z.abs() + F64(F32(0)) <= 1.001 * size
  share_is_margin(
    a[2].mul_add(b[2], a[1].mul_add(b[1], a[0].mul_add(b[0], 0.0))),
    x.abs() + y.abs() + z.abs() + F64(F32(0)),
    size,
  )
}

spec fn is_margin(margin: F32, size: F64) -> Bool {
  0.0 <= margin <= 1e15
    and 40e-8 * size <= F64(margin) <= 1e-6 * size
    and -(1e-6 * size) <= F64(-margin) <= -(40e-8 * size)
}

proof fn share_is_margin(total: F32, exact: F64, size: F64) {
  require 1.0 <= size <= 1e20,
    total.abs() <= 1e21,
    is_near(F64(total), exact, 33e-8 * size),
    0.999 * size <= exact <= 1.001 * size
  claim is_margin(total * margin_share, size)
}

proof fn integers_add(x: Int, y: Int, z: Int, size: F64) {
  require x.abs() <= 1 << 61, y.abs() <= 1 << 61, z.abs() <= 1 << 61, 1.0 <= size <= 1e21
  require is_within(F64(x), size), is_within(F64(y), size), is_within(F64(z), size)
  claim is_within(F64(x) + F64(y) + F64(z) - F64(x + y + z), 1e-12 * size)

  cases F64(x) >= 0.0,
    F64(y) >= 0.0,
    F64(z) >= 0.0,
    F64(x + y + z) >= 0.0,
    F64(x) + F64(y) >= 0.0,
    F64(x) + F64(y) + F64(z) >= 0.0
}

proof fn keeps_its_side(level: F64, exact: Int, offset: Int, size: F64) {
  require Int.min_value() <= exact <= Int.max_value(), Int.min_value() <= offset <= Int.max_value()
  require 1.0 <= size <= 1e20,
    is_within(level, 1e21),
    is_within(level - F64(exact), 1e-12 * (1.001 * size))
  claim if exact <= offset { level - F64(offset) <= 1e-11 * size }
  claim if exact >= offset { level - F64(offset) >= -1e-11 * size }

  prove 1e-12 * (1.001 * size) <= 1e-11 * size, -1e-11 * size <= -(1e-12 * (1.001 * size))
  prove if exact <= offset {
    F64(exact) <= F64(offset) and level - F64(offset) <= level - F64(exact)
  }

  prove if exact >= offset {
    F64(exact) >= F64(offset) and level - F64(offset) >= level - F64(exact)
  }
}

proof fn offset_is_near(x: Int, y: Int, z: Int, offset: Int, size: F64) {
  spec above = F64(x) + F64(y) + F64(z) - F64(offset)

  require x.abs() <= 1 << 62,
    y.abs() <= 1 << 62,
    z.abs() <= 1 << 62,
    Int.min_value() <= offset <= Int.max_value()
  require add_up_to(F64(x), F64(y), F64(z), size)

  claim if x + y + z <= offset { above <= 1e-11 * size }
  claim if x + y + z >= offset { above >= -1e-11 * size }

  parts_are_within(0.0, F64(x), F64(y), F64(z), size)
  if max(x.abs(), max(y.abs(), z.abs())) <= 1 << 61 {
    integers_add(x, y, z, 1.001 * size)
    keeps_its_side(F64(x) + F64(y) + F64(z), x + y + z, offset, size)
  } else {
    prove size >= 1e17
    prove if x + y + z <= offset { above <= 1e5 }
    prove if x + y + z >= offset { above >= -1e5 }
  }
}

proof fn start_can_go_last(start: F64, x: F64, y: F64, z: F64, size: F64) {
  require add_up_to(x, y, z, size), is_within(start, 1e-6 * size), is_within(start, 1e15)
  claim is_near(start + x + y + z, x + y + z + start, 1e-11 * size)

  parts_are_within(start, x, y, z, size)
  wide = 5.0 * size
  prove is_within(x, 1e19), is_within(y, 1e19), is_within(z, 1e19)
  sum_is_within(x, y, 1.001 * size, 1.001 * size, 2.1 * size)
  sum_is_within(start, x + y, 1.001 * size, 2.1 * size, 3.2 * size)
  sum_is_within(z, start + (x + y), 1.001 * size, 3.2 * size, wide)
  prove 1e-6 * size <= wide, 1.001 * size <= wide, 2.1 * size <= wide
  regroups(start, x, y, wide)
  regroups(start, x + y, z, wide)
  sums_are_near(start + x + y, start + (x + y), z, z, 1e-14 * wide, 0.0, wide)
  error = 1.001 * (1e-14 * wide + 0.0) + 1e-12 * wide
  errors_add(start + x + y + z, start + (x + y) + z, x + y + z + start, error, 1e-14 * wide)
  is_also_near(start + x + y + z, x + y + z + start, 1.001 * (error + 1e-14 * wide), 1e-11 * size)
}

proof fn sum_is_within(a: F64, b: F64, first: F64, second: F64, limit: F64) {
  require is_within(a, first),
    is_within(b, second),
    1.0 <= first <= 1e21,
    1.0 <= second <= 1e21,
    1.001 * (first + second) <= limit <= 1e22
  claim is_within(a + b, limit)
}

proof fn regroups(a: F64, b: F64, c: F64, size: F64) {
  require 1.0 <= size <= 1e22, is_within(a, size), is_within(b, size), is_within(c, size)
  require is_within(a, 1e20), is_within(b, 1e20), is_within(c, 1e20)
  claim is_near(a + b + c, a + (b + c), 1e-14 * size)

  cases a + b >= 0.0, a + b + c >= 0.0, b + c >= 0.0, a + (b + c) >= 0.0
}

proof fn offset_rounds_once(level: F64, offset: Int, size: F64) {
  require 1.0 <= size <= 1e20,
    is_within(level, 1.001 * size),
    is_within(level, 1e21),
    Int.min_value() <= offset <= Int.max_value()
  claim F32(offset).abs() <= 1e19
  claim if level - F64(offset) <= 1e-11 * size { level - F64(F32(offset)) <= 6.1e-8 * size }
  claim if level - F64(offset) >= -1e-11 * size { level - F64(F32(offset)) >= -6.1e-8 * size }

  cases offset >= 0, level - F64(offset) >= 0.0, level - F64(F32(offset)) >= 0.0
}

proof fn margin_covers(found: F32, start: F32, level: F64, offset: F32, size: F64) {
  require 1.0 <= size <= 1e20, is_within(level, 1.001 * size), is_within(level, 1e21)
  require found.abs() <= 1e21,
    start.abs() <= 1e15,
    offset.abs() <= 1e19,
    is_near(F64(found), level + F64(start), 33e-8 * size)
  claim if F64(start) <= -(40e-8 * size) and level - F64(offset) <= 6.1e-8 * size {
    found <= offset
  }

  claim if F64(start) >= 40e-8 * size and level - F64(offset) >= -6.1e-8 * size { found >= offset }
}
