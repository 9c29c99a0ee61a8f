// Why the sieve's floats can't lose a point that's on a plane: a level that starts from its margin
// ends up on the same side of every offset as the exact level does.

part proofs/rounding

import ./geometry { Normal, Plane, Point }
import ./rules { height }

// More than rounding can change a level by, as a share of its terms' sizes. That's at most six
// parts in 2^24: one for the coordinate, one for the normal, three for the sums and one for the
// offset.
pub const margin_share: F32 = 8.0 / F32(1 << 24)

// A point's level in floats, added to `start`.
pub spec fn rough_level(normal: Normal, point: Point, start: F32) -> F32 {
  x = F32(point.x).mul_add(F32(normal.x), start)
  y = F32(point.y).mul_add(F32(normal.y), x)
  F32(point.z).mul_add(F32(normal.z), y)
}

pub spec fn margin_at(normal: Normal, point: Point) -> F32 {
  opaque

  x = F32(point.x).abs().mul_add(F32(normal.x).abs(), 0.0)
  y = F32(point.y).abs().mul_add(F32(normal.y).abs(), x)
  F32(point.z).abs().mul_add(F32(normal.z).abs(), y) * margin_share
}

pub proof fn margin_is_enough(plane: Plane, point: Point) {
  spec margin = margin_at(plane.normal, point)
  spec (low, high) =
    (rough_level(plane.normal, point, -margin), rough_level(plane.normal, point, margin))

  claim if height(plane, point) <= 0 { low <= F32(plane.offset) }
  claim if height(plane, point) >= 0 { high >= F32(plane.offset) }

  normal = plane.normal
  (x, y, z) = (Int(point.x) * normal.x, Int(point.y) * normal.y, Int(point.z) * normal.z)
  if x == 0 and y == 0 and z == 0 {
    zero_is_exact(normal, point)
    keeps_its_sign(plane.offset)
    return
  }

  (level, size) = (F64(x) + F64(y) + F64(z), F64(x).abs() + F64(y).abs() + F64(z).abs())
  product_is_near(point.x, normal.x)
  product_is_near(point.y, normal.y)
  product_is_near(point.z, normal.z)
  has_a_size(x, y, z)
  a = [F32(point.x), F32(point.y), F32(point.z)]
  b = [F32(normal.x), F32(normal.y), F32(normal.z)]
  margin_is_near(normal, point, F64(x), F64(y), F64(z), size)
  sum_is_near(a, b, margin, F64(x), F64(y), F64(z), size)
  sum_is_near(a, b, -margin, F64(x), F64(y), F64(z), size)
  offset_is_near(x, y, z, plane.offset, size)
  offset_rounds_once(level, plane.offset, size)
  margin_covers(low, -margin, level, F32(plane.offset), size)
  margin_covers(high, margin, level, F32(plane.offset), size)
}
