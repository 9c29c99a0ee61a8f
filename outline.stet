// Turns a closed chain into the points of an outline, and measures it.

import math { ExactSum }
import ./geometry { Crossing, Normal, Plane, Point, Position, View }
import ./rules { are_cut, is_cut }

// Collects a closed chain's points, in the same form whichever crossing the chain begins with. They
// start at the least one, and none is repeated by the next, or by the first at the end.
pub type Tracer {
  pub readonly plane: Plane,
  points: List<Position>,
  // Where the least point is. An outline can pass through a vertex twice, so its crossing breaks a
  // tie.
  least: Size = 0,
  least_crossing: Crossing,
  pub readonly crossings: ProofOnly<List<Crossing>>,
}
  claim @crossings.size > 0
  claim if are_cut(@plane, @crossings) { identical(@points, points_along(@plane, @crossings)) }

// The crossings' positions, without any that repeats the one before it.
spec fn points_along(plane: Plane, crossings: [Crossing]) -> [Position] {
  without_repeats(crossings.flat_map(crossing => if is_cut(plane, crossing) {
    [position_on_cut(plane, crossing)]
  } else {
    []
  }))
}

// The claims call this, so that they needn't suppose that position_of returns.
fn position_on_cut(plane: Plane, crossing: Crossing) -> Position {
  proved require is_cut(plane, crossing)
  claim never panics

  plane.position_of(crossing)
}

spec fn without_repeats(points: [Position]) -> [Position] {
  point = points.last() else return []
  before = without_repeats(points[..points.size - 1])
  if before.last() == point { before } else { before + [point] }
}

// Whether the points are those of a ring's crossings, in order, beginning with any of them.
pub spec fn traces(points: [Position], plane: Plane, crossings: [Crossing]) -> Bool {
  opaque

  all = points_along(plane, crossings)
  once = if all.size > 1 and all[0] == all[all.size - 1] { all[..all.size - 1] } else { all }
  any start in 0..once.size + 1 { identical(points, once[start..] + once[..start]) }
}

// Begins at a chain's first crossing, with room for this many.
pub inline fn Tracer.new(plane: Plane, first: Crossing, room: Size) -> Tracer {
  claim result.plane == plane and result.crossings == [first]

  var points = List<Position>()
  points.reserve_exact(room)
  points.push(plane.position_of(first))
  Tracer { plane, points, least_crossing: first, crossings: proof_only([first]) }
}

pub inline fn Tracer.add(edit self, crossing: Crossing) {
  claim @plane == old @plane and @crossings == old @crossings + [crossing]

  @crossings = proof_only(@crossings + [crossing])
  point = @plane.position_of(crossing)
  if point != @points[@points.size - 1] { @points.push(point) }
  if point.x <= @points[@least].x and (point, crossing) < (@points[@least], @least_crossing) {
    @least = @points.size - 1
    @least_crossing = crossing
  }
}

pub inline fn Tracer.finish(take self) -> List<Position> {
  claim if are_cut(@plane, @crossings) { traces(result, @plane, @crossings) }

  if @points.size > 1 and @points.first() == @points.last() { _ = @points.pop() }
  @points.rotate_left(@least)
  take @points
}

// Returns the points of a ring whose crossings are already in a list.
pub fn points_of(plane: Plane, ring: [Crossing]) -> List<Position> {
  claim if are_cut(plane, ring) { traces(result, plane, ring) }

  var tracer = Tracer.new(plane, ring[0], 0)
  for done, crossing in ring[1..] {
    invariant tracer.plane == plane and tracer.crossings == ring[..done + 1]

    tracer.add(crossing)
  }

  tracer.finish()
}

// Returns the points of an open chain.
pub fn points_on(plane: Plane, chain: [Crossing]) -> List<Position> {
  var points = chain.map(crossing => plane.position_of(crossing))
  points.dedup()
  points
}

// A signed area in one plane. It's kept as twice the area of its shadow along an axis, with nothing
// rounded, so a total doesn't depend on the order of its parts, or suffer far from the origin.
pub type Area { normal: Normal, view: View, twice_shadow: ExactSum }

pub fn Area.zero(normal: Normal) -> Area {
  Area { normal, view: normal.view(), twice_shadow: ExactSum.new() }
}

// It's positive if the points run counterclockwise as seen from above.
pub fn Area.inside(normal: Normal, points: [Position]) -> Area {
  var area = Area.zero(normal), last = points.last() else return area
  for part in points.chunks(run_size) {
    if part.size < 32 { area.add_sides(last, part) } else { area.add_run(last, part) }
    last = part[part.size - 1]
  }

  area
}

// Adds the sides that lead from `start` through the points.
fn Area.add_sides(edit self, start: Position, points: [Position]) {
  var from = shadow(@view, start)
  for point in points {
    to = shadow(@view, point)
    @twice_shadow.add_product(from.0, to.1)
    @twice_shadow.add_product(-from.1, to.0)
    from = to
  }
}

const run_size = 1024

// The same as one dot product, which is several times faster for a long run.
fn Area.add_run(edit self, start: Position, points: [Position]) {
  require points.size <= run_size

  var left = [0.0; 2 * run_size], right = [0.0; 2 * run_size], from = shadow(@view, start)
  for at, point in points {
    to = shadow(@view, point)
    (left[2 * at], right[2 * at]) = (from.0, to.1)
    (left[2 * at + 1], right[2 * at + 1]) = (-from.1, to.0)
    from = to
  }

  @twice_shadow.add_dot(left[..2 * points.size], right[..2 * points.size])
}

pub fn Area.add(edit self, other: Area) { @twice_shadow.merge(other.twice_shadow) }

// Returns the area in square grid units, as measured in its own plane.
pub fn Area.value(self) -> F64 { area_from(@normal, @twice_shadow.value()) }

pub fn area_from(normal: Normal, twice_shadow: F64) -> F64 {
  (x, y, z) = (F64(normal.x), F64(normal.y), F64(normal.z))
  stretch = (x * x + y * y + z * z).sqrt() / max(x.abs(), max(y.abs(), z.abs()))
  twice_shadow / 2.0 * stretch
}

// Returns whether a ring is all on one line, as it is where a plane only grazes the hull, or
// crosses a flat plate. Its crossings can be left out unless may_be_flat says that they're needed.
pub fn is_graze(plane: Plane, ring: [Crossing], points: [Position]) -> Bool {
  is_flat(plane, ring) or are_in_line(plane.normal, points)
}

// The same for an open chain. If only its rounded points are in line, it also has to turn back
// beyond its tips. One that just leads from tip to tip can be under water by less than that
// rounding.
pub fn is_open_graze(plane: Plane, chain: [Crossing]) -> Bool {
  if is_flat(plane, chain) { return true }

  (view, points) = (plane.normal.view(), points_on(plane, chain))
  (start, end) = (shadow(view, points[0]), shadow(view, points[points.size - 1]))
  are_in_line(plane.normal, points)
    and not points.all(point => min(start, end) <= shadow(view, point) <= max(start, end))
}

// Returns whether the plane passes through one of the edges, and the crossings are all in some
// other plane with that edge. They're then in line, though rounding seldom leaves their points so.
// It's decided by the mesh's own corners, so it's exact.
pub fn is_flat(plane: Plane, crossings: [Crossing]) -> Bool {
  claim if result { not crossings.is_empty() }

  edge = crossings.first_where(one => plane.height_of(one.upper) > 0) else return false
  (ux, uy, uz) = way_between(edge.upper, edge.lower)

  // This is the other plane's normal, from the first corner that's off the edge's line.
  var nx = i128(0), ny = i128(0), nz = i128(0)
  for Crossing { upper, lower } in crossings {
    for corner in [upper, if plane.height_of(upper) == 0 { upper } else { lower }] {
      (x, y, z) = way_between(edge.upper, corner)
      if nx * x + ny * y + nz * z != 0 { return false }
      if nx == 0 and ny == 0 and nz == 0 {
        (nx, ny, nz) = (uy * z - uz * y, uz * x - ux * z, ux * y - uy * x)
      }
    }
  }

  true
}

inline fn way_between(from: Point, to: Point) -> (i128, i128, i128) {
  (i128(to.x) - from.x, i128(to.y) - from.y, i128(to.z) - from.z)
}

// Rules out nearly every ring that isn't flat, by three of its points. It allows for a thousand
// times what rounding can do to them. Fewer points than that are in line as they are.
pub fn may_be_flat(normal: Normal, points: [Position]) -> Bool {
  if points.size < 3 { return false }

  view = normal.view()
  a = shadow(view, points[0])
  (b, c) = (shadow(view, points[points.size / 3]), shadow(view, points[2 * points.size / 3]))
  (ux, uy, vx, vy) = (b.0 - a.0, b.1 - a.1, c.0 - a.0, c.1 - a.1)
  (ux * vy - uy * vx).abs() <= 0.001 * (ux.abs() + uy.abs() + vx.abs() + vy.abs())
}

// The area alone wouldn't do, since the lobes of a figure eight can cancel.
pub fn are_in_line(normal: Normal, points: [Position]) -> Bool {
  first = points.first() else return true
  view = normal.view()

  // Points that differ can still have the same shadow, once they're rounded.
  second = points.first_where(point => shadow(view, point) != shadow(view, first)) else return true

  // Many outlines begin with a long straight side, which a point from further on is off.
  is_in_line(normal, first, second, points[2 * points.size / 3])
    and points.all(point => is_in_line(normal, first, second, point))
}

fn is_in_line(normal: Normal, a: Position, b: Position, c: Position) -> Bool {
  var area = Area.zero(normal)
  area.add_sides(c, [a, b, c])
  area.value() == 0.0
}

pub inline fn shadow(view: View, point: Position) -> (F64, F64) {
  coordinates = [point.x, point.y, point.z]
  (coordinates[view.across], coordinates[view.up])
}
