// The terms that the claims are written in. They describe a whole mesh by its edges, in exact
// arithmetic, and share no code with the slicer.

import ./geometry { Crossing, Normal, Plane, Point, Triangle }

// The triangles in a list that has nine coordinates for each.
pub spec fn triangles_in(coordinates: [i32]) -> [Triangle] {
  opaque

  claim result.size == coordinates.size / 9

  range_list(0, coordinates.size / 9).map(n => {
    Triangle {
      a: point_from(coordinates, 9 * n),
      b: point_from(coordinates, 9 * n + 3),
      c: point_from(coordinates, 9 * n + 6),
    }
  })
}

pub proof fn triangles_in_part(coordinates: [i32], from: Int, to: Int) {
  require 0 <= from <= to <= coordinates.size / 9
  claim triangles_in(coordinates[9 * from..9 * to]) == triangles_in(coordinates)[from..to]
}

spec fn point_from(coordinates: [i32], at: Int) -> Point {
  require 0 <= at, at + 3 <= coordinates.size

  Point { x: coordinates[at], y: coordinates[at + 1], z: coordinates[at + 2] }
}

// Whether none of a triangle's corners has y below 0.
pub spec fn is_in_half(triangle: Triangle) -> Bool {
  triangle.a.y >= 0 and triangle.b.y >= 0 and triangle.c.y >= 0
}

// A point's image in y = 0. Only the least y wraps, and no half or image has that.
pub spec fn mirrored(point: Point) -> Point { Point { ..point, y: i32.wrap(-point.y) } }

pub spec fn image_of(triangle: Triangle) -> Triangle {
  Triangle { a: mirrored(triangle.a), b: mirrored(triangle.c), c: mirrored(triangle.b) }
}

// Whether a triangle lies in y = 0, where a whole hull has no surface.
pub spec fn is_wall(triangle: Triangle) -> Bool {
  triangle.a.y == 0 and triangle.b.y == 0 and triangle.c.y == 0
}

// A half's whole hull: each triangle that isn't a wall, and then its image.
pub spec fn with_images(half: [Triangle]) -> [Triangle] {
  half.flat_map(triangle => if is_wall(triangle) { [] } else { [triangle, image_of(triangle)] })
}

pub spec fn height(plane: Plane, point: Point) -> Int {
  opaque

  Int(plane.normal.x) * point.x
    + Int(plane.normal.y) * point.y
    + Int(plane.normal.z) * point.z
    - plane.offset
}

pub spec fn touches(triangle: Triangle, plane: Plane) -> Bool {
  (a, b, c) = (height(plane, triangle.a), height(plane, triangle.b), height(plane, triangle.c))
  min(a, min(b, c)) <= 0 <= max(a, max(b, c))
}

pub spec fn has_three_corners(triangle: Triangle) -> Bool {
  triangle.a != triangle.b and triangle.b != triangle.c and triangle.c != triangle.a
}

// It's positive if the triangle's outside faces the way that the normal points.
pub spec fn lift(triangle: Triangle, normal: Normal) -> Int {
  opaque

  Triangle { a, b, c } = triangle
  (ux, uy, uz) = (Int(b.x) - a.x, Int(b.y) - a.y, Int(b.z) - a.z)
  (vx, vy, vz) = (Int(c.x) - a.x, Int(c.y) - a.y, Int(c.z) - a.z)
  (uy * vz - uz * vy) * normal.x + (uz * vx - ux * vz) * normal.y + (ux * vy - uy * vx) * normal.z
}

// An edge is cut if it passes through the plane, lies in it, or goes down from it.
pub spec fn is_cut(plane: Plane, edge: Crossing) -> Bool {
  (upper, lower) = (height(plane, edge.upper), height(plane, edge.lower))
  (upper > 0 and lower < 0) or (upper == 0 and lower <= 0)
}

pub spec fn are_cut(plane: Plane, edges: [Crossing]) -> Bool {
  every edge in edges { is_cut(plane, edge) }
}

// How many of a triangle's sides run from the one point to the other.
pub spec fn sides_along(triangle: Triangle, from: Point, to: Point) -> Int {
  Triangle { a, b, c } = triangle
  Int(a == from and b == to) + Int(b == from and c == to) + Int(c == from and a == to)
}

// The same, but a triangle with a repeated corner has no sides.
pub spec fn real_sides_along(triangle: Triangle, from: Point, to: Point) -> Int {
  if has_three_corners(triangle) { sides_along(triangle, from, to) } else { 0 }
}

// How many more of a triangle's sides run down the edge than up it.
pub spec fn net_sides(triangle: Triangle, edge: Crossing) -> Int {
  sides_along(triangle, edge.upper, edge.lower) - sides_along(triangle, edge.lower, edge.upper)
}

// How many more segments a triangle starts at an edge than it ends there.
pub spec fn net_starts(triangle: Triangle, plane: Plane, edge: Crossing) -> Int {
  if is_cut(plane, edge) { net_sides(triangle, edge) } else { 0 }
}

// How many more of a mesh's triangles run down the edge than up it. It's zero if they pair off.
pub spec fn unpaired(mesh: [Triangle], edge: Crossing) -> Int {
  mesh.sum(triangle => net_sides(triangle, edge))
}

pub spec fn is_closed(mesh: [Triangle]) -> Bool {
  every edge: Crossing { unpaired(mesh, edge) == 0 }
}

// Whether no two sides run along an edge the same way, as none do in a sound mesh or any part of
// one.
pub spec fn repeats_no_side(mesh: [Triangle]) -> Bool {
  every from: Point {
    every to: Point {
      mesh.sum(triangle => real_sides_along(triangle, from, to)) <= 1
    }
  }
}

// The same, for just the edges that lie in a plane.
pub spec fn repeats_no_side_in(mesh: [Triangle], plane: Plane) -> Bool {
  claim result or not repeats_no_side(mesh)

  every from: Point {
    every to: Point {
      if height(plane, from) == 0 and height(plane, to) == 0 {
        mesh.sum(triangle => real_sides_along(triangle, from, to)) <= 1
      }
    }
  }
}

// How many loose starts a plane's section has at an edge, or minus how many loose ends.
pub spec fn loose_starts(mesh: [Triangle], plane: Plane, edge: Crossing) -> Int {
  if is_cut(plane, edge) { unpaired(mesh, edge) } else { 0 }
}

// Where a plane meets an edge that it cuts, as three numerators and their denominator.
pub spec fn place_of(plane: Plane, edge: Crossing) -> (Int, Int, Int, Int) {
  claim if is_cut(plane, edge) { result.3 > 0 and height_of_place(plane, result) == 0 }

  Crossing { upper, lower } = edge
  (rise, fall) = (height(plane, upper), -height(plane, lower))
  if rise == 0 { return (upper.x, upper.y, upper.z, 1) }
  (
    upper.x * fall + lower.x * rise,
    upper.y * fall + lower.y * rise,
    upper.z * fall + lower.z * rise,
    rise + fall,
  )
}

// Such a place's height over a plane, times its denominator.
pub spec fn height_of_place(plane: Plane, place: (Int, Int, Int, Int)) -> Int {
  (x, y, z, scale) = place
  plane.normal.x * x + plane.normal.y * y + plane.normal.z * z - plane.offset * scale
}

// Whether that place is under a water: below its surface, or on it if the plane is parallel to
// that.
pub spec fn is_under(plane: Plane, water: Plane, edge: Crossing) -> Bool {
  opaque

  over = height_of_place(water, place_of(plane, edge))
  over < 0 or (over == 0 and are_parallel(plane.normal, water.normal))
}

spec fn are_parallel(a: Normal, b: Normal) -> Bool {
  Int(a.y) * b.z == Int(a.z) * b.y
    and Int(a.z) * b.x == Int(a.x) * b.z
    and Int(a.x) * b.y == Int(a.y) * b.x
}
