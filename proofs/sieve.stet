// What one lane of the sieve works out, and why that keeps a triangle that touches a plane.

part of sieve

spec fn ascend(offsets: [F32]) -> Bool {
  every j in 0..offsets.size {
    every i in 0..j + 1 { -1e19 <= offsets[i] <= offsets[j] <= 1e19 }
  }
}

proof fn rounding_keeps_order(offsets: [Int], rounded: [F32]) {
  require offsets.is_sorted(), rounded.size == offsets.size
  require every at, offset in offsets {
    Int.min_value() <= offset <= Int.max_value() and identical(rounded[at], F32(offset))
  }

  claim ascend(rounded)

  prove every j in 0..offsets.size {
    every i in 0..j + 1 { -1e19 <= rounded[i] <= rounded[j] <= 1e19 }
  } by {
    rounds_in_order(offsets[i], offsets[j])
  }
}

proof fn rounds_in_order(a: Int, b: Int) {
  require Int.min_value() <= a <= b <= Int.max_value()
  claim -1e19 <= F32(a) <= F32(b) <= 1e19
}

// Whether an offset is a cell's first, or else is at least its second.
spec fn is_announced(offset: F32, next: u64) -> Bool {
  first_of(next) <= offset and (first_of(next) == offset or second_of(next) <= offset)
}

spec fn is_set(kept: [u16], at: Int) -> Bool {
  0 <= at < lanes * kept.size and has_bit(kept[at / lanes], at % lanes)
}

// Whether a triangle's row has been taken out of `rows`, which left `rest`.
spec fn is_done(rows: u64, rest: u64, at: Int) -> Bool {
  has_bit(rows, at / lanes) and not has_bit(rest, at / lanes)
}

// These three are sums over the first few axes.
spec fn Sieve.weighed_size(self, block: Boxes, row: Int, axes: Int) -> F32 {
  require 0 <= row < lanes, 0 <= axes <= 3

  if axes == 0 { return 0.0 }
  axis = axes - 1
  size = -lesser(block.of_rows[axis * lanes + row], block.of_rows[(axis + 3) * lanes + row])
  size.mul_add(@weights[axis], @weighed_size(block, row, axis))
}

spec fn Sieve.low_of(self, sides: [F32], at: Int, margin: F32, axes: Int) -> F32 {
  require 0 <= axes <= 3

  if axes == 0 { return -margin }
  axis = axes - 1
  side_in(sides, @low_sides[axis], at).mul_add(@weights[axis], @low_of(sides, at, margin, axis))
}

spec fn Sieve.high_of(self, sides: [F32], at: Int, margin: F32, axes: Int) -> F32 {
  require 0 <= axes <= 3

  if axes == 0 { return margin }
  axis = axes - 1
  side_in(sides, @high_sides[axis], at).mul_add(-@weights[axis], @high_of(sides, at, margin, axis))
}

spec fn side_in(sides: [F32], side: Int, at: Int) -> F32 {
  sides.get(side * (sides.size / 6) + at) else 0.0
}

// Whether one of the rounded offsets is between two levels.
spec fn Sieve.brackets(self, low: F32, high: F32) -> Bool {
  low >= -1e20 and any offset in @offsets { low <= offset <= high }
}

spec fn Sieve.may_touch(self, sides: [F32], at: Int, margin: F32) -> Bool {
  @brackets(@low_of(sides, at, margin, 3), @high_of(sides, at, margin, 3))
}

spec fn Sieve.keeps(self, block: Boxes, margins: Row, rows: u64, kept: [u16; lanes]) -> Bool {
  every at in 0..block_size {
    if has_bit(rows, at / lanes) and @may_touch(block.of_triangles, at, margins[at / lanes]) {
      is_set(kept, at)
    }
  }
}

spec fn Sieve.has_cell(self, block: Boxes, margins: Row, spans: Spans, at: Int) -> Bool {
  require 0 <= at < block_size

  identical(spans.low[at], @low_of(block.of_triangles, at, margins[at / lanes], 3))
    and identical(spans.high[at], @high_of(block.of_triangles, at, margins[at / lanes], 3))
    and spans.cells[at] == @cell_of(spans.low[at])
}

proof fn cell_may_hold(sieve: Sieve, low: F32, high: F32) {
  claim if sieve.brackets(low, high) and sieve.next_offsets.get(sieve.cell_of(low)) is some(next) {
    may_hold(low, high, next)
  }

  if low >= -1e20 and sieve.offsets.first_where(other => low <= other <= high) is some(offset) {
    cells_ascend(sieve, low, offset)
  }
}

proof fn cells_ascend(sieve: Sieve, low: F32, high: F32) {
  require -1e20 <= low <= high <= 1e19
  claim sieve.cell_of(low) <= sieve.cell_of(high)

  prove -1e21 <= low - sieve.lowest <= high - sieve.lowest <= 1e21
  prove (low - sieve.lowest) * sieve.cells_per_level
    <= (high - sieve.lowest) * sieve.cells_per_level
}

proof fn boxes_may_touch(sieve: Sieve, block: Boxes, at: Int, triangle: Triangle) {
  spec margin = sieve.weighed_size(block, at / lanes, 3) * margin_share

  require 0 <= at < block_size, sieve.must_keep(triangle)
  require encloses(block.of_triangles, at, triangle), encloses(block.of_rows, at / lanes, triangle)

  claim sieve.may_touch(block.of_rows, at / lanes, margin)
    and sieve.may_touch(block.of_triangles, at, margin)

  if sieve.exact_offsets.find_where(offset => touches(triangle, Plane {
    normal: sieve.normal,
    offset,
  })) is some(found) {
    plane = Plane { normal: sieve.normal, offset: sieve.exact_offsets[found] }
    Triangle { a, b, c } = triangle
    below = if height(plane, a) <= 0 { a } else if height(plane, b) <= 0 { b } else { c }
    above = if height(plane, a) >= 0 { a } else if height(plane, b) >= 0 { b } else { c }
    rounding.margin_is_enough(plane, below)
    rounding.margin_is_enough(plane, above)
    row_has_margin(sieve, block, at / lanes, below)
    row_has_margin(sieve, block, at / lanes, above)
    box_spans_point(sieve, block.of_rows, at / lanes, margin, below)
    box_spans_point(sieve, block.of_rows, at / lanes, margin, above)
    box_spans_point(sieve, block.of_triangles, at, margin, below)
    box_spans_point(sieve, block.of_triangles, at, margin, above)
  }
}

proof fn no_weight_ignores_y(sieve: Sieve) {
  claim every triangle: Triangle {
    sieve.weights[1] != 0.0 or sieve.must_keep(image_of(triangle)) == sieve.must_keep(triangle)
  }

  prove sieve.weights[1] != 0.0 or sieve.normal.y == 0
}

proof fn row_has_margin(sieve: Sieve, block: Boxes, row: Int, point: Point) {
  require holds(block.of_rows, row, point)
  claim 0.0
    <= margin_at(sieve.normal, point)
    <= sieve.weighed_size(block, row, 3) * margin_share
    <= 1e15

  x = F32(point.x).abs().mul_add(sieve.weights[0], 0.0)
  y = F32(point.y).abs().mul_add(sieve.weights[1], x)
  z = F32(point.z).abs().mul_add(sieve.weights[2], y)
  size_is_larger(sieve, block, row, point, 0, 0.0)
  size_is_larger(sieve, block, row, point, 1, x)
  size_is_larger(sieve, block, row, point, 2, y)
  prove identical(margin_at(sieve.normal, point), z * margin_share)
}

// A limit on a sum over this many axes.
spec fn limit(axes: Int) -> F32 {
  if axes == 0 { 1e15 } else if axes == 1 { 1e19 } else if axes == 2 { 2e19 } else { 3e19 }
}

proof fn size_is_larger(sieve: Sieve, block: Boxes, row: Int, point: Point, axis: Int, sum: F32) {
  spec own = F32(point.along(axis)).abs()

  require holds(block.of_rows, row, point),
    0 <= axis < 3,
    0.0 <= sum <= sieve.weighed_size(block, row, axis) <= limit(axis)

  claim 0.0
    <= own.mul_add(sieve.weights[axis], sum)
    <= sieve.weighed_size(block, row, axis + 1)
    <= limit(axis + 1)

  size = -lesser(block.of_rows[axis * lanes + row], block.of_rows[(axis + 3) * lanes + row])
  steps_ascend(own, size, sieve.weights[axis], sum, sieve.weighed_size(block, row, axis), axis)
}

proof fn steps_ascend(a: F32, b: F32, weight: F32, c: F32, d: F32, axis: Int) {
  require -3e9 <= a <= b <= 3e9,
    0.0 <= weight <= 3e9,
    0 <= axis < 3,
    -limit(axis) <= c <= d <= limit(axis)
  claim -limit(axis + 1) <= a.mul_add(weight, c) <= b.mul_add(weight, d) <= limit(axis + 1)
  claim if a >= 0.0 and c >= 0.0 { a.mul_add(weight, c) >= 0.0 }
}

proof fn signs_cancel(a: F32, b: F32, sum: F32) {
  require -3e9 <= a <= 3e9, -3e9 <= b <= 3e9, -1e20 <= sum <= 1e20
  claim (-a).mul_add(b, sum) == a.mul_add(-b, sum)
}

proof fn box_spans_point(sieve: Sieve, sides: [F32], at: Int, margin: F32, point: Point) {
  spec own = margin_at(sieve.normal, point)

  require are_on_grid(sides), holds(sides, at, point), 0.0 <= own <= margin <= 1e15

  claim -1e20 <= sieve.low_of(sides, at, margin, 3) <= rough_level(sieve.normal, point, -own)
  claim sieve.high_of(sides, at, margin, 3) >= rough_level(sieve.normal, point, own)

  (x, y, a, b) = (F32(point.x), F32(point.y), F32(sieve.normal.x), F32(sieve.normal.y))
  axis_spans_point(sieve, sides, at, margin, point, 0, -own, own)
  axis_spans_point(sieve, sides, at, margin, point, 1, x.mul_add(a, -own), x.mul_add(a, own))
  axis_spans_point(
    sieve,
    sides,
    at,
    margin,
    point,
    2,
    y.mul_add(b, x.mul_add(a, -own)),
    y.mul_add(b, x.mul_add(a, own)),
  )
}

proof fn axis_spans_point(
  sieve: Sieve,
  sides: [F32],
  at: Int,
  margin: F32,
  point: Point,
  axis: Int,
  low: F32,
  high: F32,
) {
  spec part = [sieve.normal.x, sieve.normal.y, sieve.normal.z][axis]
  spec (own, next) = (F32(point.along(axis)), axis + 1)

  require 0 <= axis < 3, are_on_grid(sides), holds(sides, at, point)
  require -limit(axis) <= sieve.low_of(sides, at, margin, axis) <= low <= limit(axis)
  require -limit(axis) <= high <= sieve.high_of(sides, at, margin, axis) <= limit(axis)

  claim -limit(next)
    <= sieve.low_of(sides, at, margin, next)
    <= own.mul_add(F32(part), low)
    <= limit(next)
  claim -limit(next)
    <= own.mul_add(F32(part), high)
    <= sieve.high_of(sides, at, margin, next)
    <= limit(next)

  (signed, weight) = (if part < 0 { -own } else { own }, sieve.weights[axis])
  (least, most) =
    (side_in(sides, sieve.low_sides[axis], at), side_in(sides, sieve.high_sides[axis], at))
  prove -3e9 <= least <= signed <= -most <= 3e9
  weight_takes_sign(own, part, low)
  weight_takes_sign(own, part, high)
  steps_ascend(least, signed, weight, sieve.low_of(sides, at, margin, axis), low, axis)
  steps_ascend(signed, -most, weight, high, sieve.high_of(sides, at, margin, axis), axis)
  signs_cancel(most, weight, sieve.high_of(sides, at, margin, axis))
}

proof fn weight_takes_sign(own: F32, part: i32, sum: F32) {
  require -3e9 <= own <= 3e9, -1e20 <= sum <= 1e20
  claim 0.0 <= F32(part).abs() <= 3e9
  claim (if part < 0 { -own } else { own }).mul_add(F32(part).abs(), sum)
    == own.mul_add(F32(part), sum)

  signs_cancel(own, F32(part).abs(), sum)
  cases part < 0, part > 0
}
