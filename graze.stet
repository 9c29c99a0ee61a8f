// Tells a graze from an outline. A graze is a ring that's all on one line, so it encloses nothing.
// There are two ways to find one:
//
// - Where a plane only touches the hull, at a point or along a ridge, its points are in line.
// - Where it crosses a flat plate of no thickness, rounding seldom leaves them so. That's decided
//   from the ring's crossings, which have the mesh's own corners.

import ./area { shadow, triangle_area }
import ./geometry { Crossing, Normal, Plane, Point, Position }
import ./outline

pub fn is_graze(plane: Plane, ring: [Crossing], points: [Position]) -> Bool {
  is_plate(plane, ring) or are_in_line(plane.normal, points)
}

// The same for an open chain. If only its rounded points are in line, it also has to turn back
// beyond its tips. One that just leads from tip to tip can be under water by less than that
// rounding.
pub fn is_open_graze(plane: Plane, chain: [Crossing]) -> Bool {
  if is_plate(plane, chain) { return true }

  (view, points) = (plane.normal.view(), outline.points_on(plane, chain))
  (start, end) = (shadow(view, points[0]), shadow(view, points[points.size - 1]))
  are_in_line(plane.normal, points)
    and not points.all(point => min(start, end) <= shadow(view, point) <= max(start, end))
}

// Returns whether these are the crossings of a flat plate: the plane passes through one of the
// edges, and they're all in some other plane with that edge. It's exact.
pub fn is_plate(plane: Plane, crossings: [Crossing]) -> Bool {
  claim if result { not crossings.is_empty() }

  edge = crossings.first_where(one => plane.height_of(one.upper) > 0) else return false
  (ux, uy, uz) = way_between(edge.upper, edge.lower)

  // This is the other plane's normal, from the first corner that's off the edge's line.
  var nx = i128(0), ny = i128(0), nz = i128(0)
  for Crossing { upper, lower } in crossings {
    for corner in [upper, if plane.height_of(upper) == 0 { upper } else { lower }] {
      (x, y, z) = way_between(edge.upper, corner)
      if nx * x + ny * y + nz * z != 0 { return false }
      if nx == 0 and ny == 0 and nz == 0 {
        (nx, ny, nz) = (uy * z - uz * y, uz * x - ux * z, ux * y - uy * x)
      }
    }
  }

  true
}

inline fn way_between(from: Point, to: Point) -> (i128, i128, i128) {
  (i128(to.x) - from.x, i128(to.y) - from.y, i128(to.z) - from.z)
}

// Rules out nearly every ring that isn't a plate's, by three of its points. It allows for a
// thousand times what rounding can do to them. Fewer points than that are in line as they are.
pub fn may_be_plate(normal: Normal, points: [Position]) -> Bool {
  if points.size < 3 { return false }

  view = normal.view()
  a = shadow(view, points[0])
  (b, c) = (shadow(view, points[points.size / 3]), shadow(view, points[2 * points.size / 3]))
  (ux, uy, vx, vy) = (b.0 - a.0, b.1 - a.1, c.0 - a.0, c.1 - a.1)
  (ux * vy - uy * vx).abs() <= 0.001 * (ux.abs() + uy.abs() + vx.abs() + vy.abs())
}

// The area alone wouldn't do, since the lobes of a figure eight can cancel.
pub fn are_in_line(normal: Normal, points: [Position]) -> Bool {
  first = points.first() else return true
  view = normal.view()

  // Points that differ can still have the same shadow, once they're rounded.
  second = points.first_where(point => shadow(view, point) != shadow(view, first)) else return true

  // Many outlines begin with a long straight side, which a point from further on is off.
  is_in_line(normal, first, second, points[2 * points.size / 3])
    and points.all(point => is_in_line(normal, first, second, point))
}

fn is_in_line(normal: Normal, a: Position, b: Position, c: Position) -> Bool {
  triangle_area(normal, a, b, c) == 0.0
}

// The claims say these two, so that they needn't suppose that the calls return.
pub spec fn lie_on_plate(crossings: [Crossing], plane: Plane) -> Bool {
  crossings.size <= Size.max_items()
    and is_plate(plane, crossings) returns _
    and is_plate(plane, crossings)
}

pub spec fn lie_in_line(points: [Position], plane: Plane) -> Bool {
  points.size <= Size.max_items()
    and are_in_line(plane.normal, points) returns _
    and are_in_line(plane.normal, points)
}
