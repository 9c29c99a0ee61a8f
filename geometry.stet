// Points, triangles and planes on the integer grid. Which side of a plane a point is on is always
// decided exactly, and floats appear only in the positions that are reported.

import ./rules

// A point of the grid.
pub data Point { x: i32, y: i32, z: i32 }

Point is Ordered

// Its corners run counterclockwise as seen from outside the hull.
pub data Triangle { a: Point, b: Point, c: Point }

// A direction, of any length. The side of a plane that its normal points to is called "above".
pub data Normal { x: i32, y: i32, z: i32 }

// The points where normal.x * x + normal.y * y + normal.z * z equals the offset.
pub data Plane { normal: Normal, offset: Int }

// A place in space, in grid units, which may be between the grid's points.
pub data Position { x: F64, y: F64, z: F64 }

Position is Ordered

// The place where a plane meets an edge of the mesh. It's named by the edge and not by its
// position, so the two triangles that share the edge agree on it exactly. `upper` is on or above
// the plane. An edge that lies in the plane has a crossing at each end, and `upper` is then that
// end.
pub data Crossing { upper: Point, lower: Point }

Crossing is Ordered

pub inline fn Crossing.reversed(self) -> Crossing { Crossing { upper: @lower, lower: @upper } }

// It's a sum, so that a triangle's three edges need only its corners' hashes.
pub inline fn Crossing.hash(self) -> u64 { @upper.hash() +% @lower.hash() }

pub inline fn Point.hash(self) -> u64 {
  mix(
    u64.wrap(@x) +% u64.wrap(@y) *% 0xc2b2_ae3d_27d4_eb4f +% u64.wrap(@z) *% 0xd6e8_feb8_6659_fd93
  )
}

// Scrambles a number. It's far from linear, so sums of its results are well spread too.
pub inline fn mix(number: u64) -> u64 {
  (a, b) = (number *% 0x9e37_79b9_7f4a_7c15, number ^ 0xa076_1d64_78bd_642f)
  (a *% b) ^ a.mul_high(b)
}

// Reads a triangle from a list that has nine coordinates for each.
pub inline fn triangle_at(coordinates: [i32], number: Size) -> Triangle {
  own = coordinates.chunk(number, 9)
  Triangle { a: point_at(own, 0), b: point_at(own, 1), c: point_at(own, 2) }
}

pub inline fn point_at(coordinates: [i32], number: Size) -> Point {
  own = coordinates.chunk(number, 3)
  Point { x: own[0], y: own[1], z: own[2] }
}

// Replaces a list's contents with the triangles' coordinates.
pub fn flatten(triangles: [Triangle], edit coordinates: List<i32>) {
  claim coordinates.size == 9 * triangles.size and rules.triangles_in(coordinates) == triangles

  coordinates.clear()
  coordinates.grow_to(9 * triangles.size, 0)
  for at, Triangle { a, b, c } in triangles {
    invariant every done in 0..at { triangle_at(coordinates, done) == triangles[done] }

    edit own = coordinates.chunk(at, 9)
    for k, coordinate in [a.x, a.y, a.z, b.x, b.y, b.z, c.x, c.y, c.z] { own[k] = coordinate }
  }
}

// Returns the offset of the plane with this normal that passes through the point.
pub fn Normal.level_of(self, point: Point) -> i128 {
  // Each product fits in an Int, though their sum may not.
  (x, y, z) = (Int(@x) * point.x, Int(@y) * point.y, Int(@z) * point.z)
  i128(x) + y + z
}

// Returns whether every point's level fits in an Int, which is far quicker than an i128.
pub inline fn Normal.is_short(self) -> Bool {
  Int(@x).abs() + Int(@y).abs() + Int(@z).abs() < 1 << 32
}

// The same as level_of, for a short normal.
pub inline fn Normal.short_level_of(self, point: Point) -> Int {
  proved require @is_short()
  claim never panics

  Int(@x) * point.x + Int(@y) * point.y + Int(@z) * point.z
}

// A plane as it's seen from above, along the axis in which its normal is longest. The other two
// axes are in the order that keeps counterclockwise counterclockwise.
pub data View { across: Axis, up: Axis }

// 0 for x, 1 for y and 2 for z.
pub type Axis = u8 where it < 3

pub spec fn Normal.is_zero(self) -> Bool { @x == 0 and @y == 0 and @z == 0 }

// The part of a normal that points at the viewer.
pub spec fn View.toward(self, normal: Normal) -> Int {
  match (@across, @up) {
    (1, 2) => normal.x
    (2, 0) => normal.y
    (0, 1) => normal.z
    (2, 1) => -normal.x
    (0, 2) => -normal.y
    (1, 0) => -normal.z
    else => 0
  }
}

pub fn Normal.view(self) -> View {
  claim @is_zero() or result.toward(self) > 0

  (x, y, z) = (Int(@x).abs(), Int(@y).abs(), Int(@z).abs())
  (toward, view) = if x >= y and x >= z {
    (@x, View { across: 1, up: 2 })
  } else if y >= z {
    (@y, View { across: 2, up: 0 })
  } else {
    (@z, View { across: 0, up: 1 })
  }

  if toward > 0 { view } else { View { across: view.up, up: view.across } }
}

// Packs the two coordinates that the view shows. For a point of the plane, that loses nothing.
pub inline fn View.pack(self, point: [i32]) -> u64 {
  proved require point.size == 3
  claim result == @packed(point_at(point, 0))

  (u64(u32.wrap(point[@across])) << 32) | u64(u32.wrap(point[@up]))
}

pub spec fn View.packed(self, point: Point) -> u64 {
  opaque

  claim i32.wrap(result >> 32) == point.along(@across) and i32.wrap(result) == point.along(@up)

  (u64(u32.wrap(point.along(@across))) << 32) | u64(u32.wrap(point.along(@up)))
}

pub spec fn Point.along(self, axis: Int) -> i32 {
  if axis == 0 { @x } else if axis == 1 { @y } else { @z }
}

pub proof fn packing_loses_nothing(plane: Plane, view: View, a: Point, b: Point) {
  require view.toward(plane.normal) > 0
  claim if rules.height(plane, a) == 0
      and rules.height(plane, b) == 0
      and view.packed(a) == view.packed(b) {
    a == b
  }
}

// Returns the point of the plane that its view packed.
pub fn Plane.unpack(self, view: View, packed: u64) -> Point {
  proved require view.toward(@normal) > 0
  claim every original: Point {
    if rules.height(self, original) == 0 and view.packed(original) == packed { result == original }
  }

  View { across, up } = view
  hidden = 3 - across - up
  var point = [i32(0); 3]
  point[across] = i32.wrap(packed >> 32)
  point[up] = i32.wrap(packed)
  (height, slope) = (@height_of(point_at(point, 0)), [@normal.x, @normal.y, @normal.z][hidden])
  prove every original: Point {
    if rules.height(self, original) == 0 and view.packed(original) == packed {
      -height == slope * original.along(hidden)
    }
  }

  point[hidden] = i32(-height / slope)

  point_at(point, 0)
}

// Twice the signed area of a triangle, as the view shows it.
pub spec fn View.shadow_of(self, triangle: Triangle) -> Int {
  opaque

  Triangle { a, b, c } = triangle
  (b.along(@across) - a.along(@across)) * (c.along(@up) - a.along(@up))
    - (b.along(@up) - a.along(@up)) * (c.along(@across) - a.along(@across))
}

pub proof fn shadow_shows_facing(plane: Plane, view: View, triangle: Triangle) {
  require view.toward(plane.normal) > 0
  require rules.height(plane, triangle.a) == 0,
    rules.height(plane, triangle.b) == 0,
    rules.height(plane, triangle.c) == 0
  claim (view.shadow_of(triangle) > 0) == (rules.lift(triangle, plane.normal) > 0)
  claim view.shadow_of(triangle) == 0 or rules.has_three_corners(triangle)

  Triangle { a, b, c } = triangle
  Normal { x, y, z } = plane.normal
  (ux, uy, uz) = (Int(b.x) - a.x, Int(b.y) - a.y, Int(b.z) - a.z)
  (vx, vy, vz) = (Int(c.x) - a.x, Int(c.y) - a.y, Int(c.z) - a.z)
  cross_product_is_along((x, y, z), (ux, uy, uz), (vx, vy, vz))
  cross_product_is_along((y, z, x), (uy, uz, ux), (vy, vz, vx))
  cross_product_is_along((z, x, y), (uz, ux, uy), (vz, vx, vy))
  square = Int(x) * x + Int(y) * y + Int(z) * z
  prove rules.lift(triangle, plane.normal) * view.toward(plane.normal)
      == view.shadow_of(triangle) * square by {
    cases view.across, view.up
  }
}

// If two sides are square to a normal, their cross product is a multiple of it.
proof fn cross_product_is_along(normal: (Int, Int, Int), u: (Int, Int, Int), v: (Int, Int, Int)) {
  spec (x, y, z) = (normal.0, normal.1, normal.2)
  spec (cx, cy, cz) = (u.1 * v.2 - u.2 * v.1, u.2 * v.0 - u.0 * v.2, u.0 * v.1 - u.1 * v.0)

  require x * u.0 + y * u.1 + z * u.2 == 0, x * v.0 + y * v.1 + z * v.2 == 0

  claim (cx * x + cy * y + cz * z) * z == cz * (x * x + y * y + z * z)
}

// Returns whether a triangle's nine coordinates run counterclockwise in the view.
pub fn View.is_counterclockwise(self, corners: [i32]) -> Bool {
  require corners.size == 9
  claim result == (@shadow_of(triangle_at(corners, 0)) > 0)

  (ux, uy) = (Int(corners[3 + @across]) - corners[@across], Int(corners[3 + @up]) - corners[@up])
  (vx, vy) = (Int(corners[6 + @across]) - corners[@across], Int(corners[6 + @up]) - corners[@up])
  i128(ux) * vy > i128(uy) * vx
}

// This is positive above the plane, zero on it and negative below it.
pub fn Plane.height_of(self, point: Point) -> i128 {
  claim result == rules.height(self, point)

  @normal.level_of(point) - @offset
}

// Returns where the plane meets an edge that it crosses. A coordinate that's a whole number is
// exact.
pub inline fn Plane.position_of(self, crossing: Crossing) -> Position {
  Crossing { upper, lower } = crossing
  if not @normal.is_short() { return @wide_position_of(crossing) }

  level = @normal.short_level_of(upper)
  (x, y, z) = (F64(upper.x), F64(upper.y), F64(upper.z))
  if level == @offset { return Position { x, y, z } }

  // Floats divide faster than integers, and give the same answers while every number is below 2^52.
  drop = level.checked_sub(@normal.short_level_of(lower)) else return @wide_position_of(crossing)
  (part, whole) = (F64(level - @offset), F64(drop))
  (dx, dy, dz) = (F64(lower.x) - x, F64(lower.y) - y, F64(lower.z) - z)
  if (dx.abs() + dy.abs() + dz.abs()) * whole >= F64(1 << 52) { return @wide_position_of(crossing) }

  Position {
    x: advance(x, dx * part, whole),
    y: advance(y, dy * part, whole),
    z: advance(z, dz * part, whole),
  }
}

// Returns from + scaled / whole, rounded just as interpolate does it.
inline fn advance(from: F64, scaled: F64, whole: F64) -> F64 {
  steps = (scaled / whole).trunc()
  (from + steps) + (scaled - steps * whole) / whole
}

fn Plane.wide_position_of(self, crossing: Crossing) -> Position {
  Crossing { upper, lower } = crossing
  height = @height_of(upper)
  if height == 0 {
    return Position { x: F64(upper.x), y: F64(upper.y), z: F64(upper.z) }
  }

  drop = height - @height_of(lower)
  Position {
    x: interpolate(upper.x, lower.x, height, drop),
    y: interpolate(upper.y, lower.y, height, drop),
    z: interpolate(upper.z, lower.z, height, drop),
  }
}

// Returns the number that's part / whole of the way from `from` to `to`.
fn interpolate(from: i32, to: i32, part: i128, whole: i128) -> F64 {
  require 0 < part < whole <= 1 << 66

  scaled = (Int(to) - from) * part
  steps = scaled / whole
  F64(from + steps) + F64(scaled - steps * whole) / F64(whole)
}
