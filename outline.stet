// Turns a chain's crossings into the points of an outline or a curve.

import ./geometry { Crossing, Plane, Position }
import ./rules { are_cut, is_cut }

// Collects a closed chain's points, in the same form whichever crossing the chain begins with. They
// start at the least one, and none is repeated by the next, or by the first at the end.
pub type Tracer {
  pub readonly plane: Plane,
  points: List<Position>,
  // Where the least point is. An outline can pass through a vertex twice, so its crossing breaks a
  // tie.
  least: Size = 0,
  least_crossing: Crossing,
  pub readonly crossings: ProofOnly<List<Crossing>>,
}
  claim @crossings.size > 0
  claim if are_cut(@plane, @crossings) { identical(@points, points_along(@plane, @crossings)) }

// The crossings' positions, without any that repeats the one before it.
spec fn points_along(plane: Plane, crossings: [Crossing]) -> [Position] {
  without_repeats(crossings.flat_map(crossing => if is_cut(plane, crossing) {
    [position_on_cut(plane, crossing)]
  } else {
    []
  }))
}

// The claims call this, so that they needn't suppose that position_of returns.
fn position_on_cut(plane: Plane, crossing: Crossing) -> Position {
  proved require is_cut(plane, crossing)
  claim never panics

  plane.position_of(crossing)
}

spec fn without_repeats(points: [Position]) -> [Position] {
  point = points.last() else return []
  before = without_repeats(points[..points.size - 1])
  if before.last() == point { before } else { before + [point] }
}

// Whether the points are those of a ring's crossings, in order, beginning with any of them.
pub spec fn traces(points: [Position], plane: Plane, crossings: [Crossing]) -> Bool {
  opaque

  all = points_along(plane, crossings)
  once = if all.size > 1 and all[0] == all[all.size - 1] { all[..all.size - 1] } else { all }
  any start in 0..once.size + 1 { identical(points, once[start..] + once[..start]) }
}

// Begins at a chain's first crossing, with room for this many.
pub inline fn Tracer.new(plane: Plane, first: Crossing, room: Size) -> Tracer {
  claim result.plane == plane and result.crossings == [first]

  var points = List<Position>()
  points.reserve_exact(room)
  points.push(plane.position_of(first))
  Tracer { plane, points, least_crossing: first, crossings: proof_only([first]) }
}

pub inline fn Tracer.add(edit self, crossing: Crossing) {
  claim @plane == old @plane and @crossings == old @crossings + [crossing]

  @crossings = proof_only(@crossings + [crossing])
  point = @plane.position_of(crossing)
  if point != @points[@points.size - 1] { @points.push(point) }
  if point.x <= @points[@least].x and (point, crossing) < (@points[@least], @least_crossing) {
    @least = @points.size - 1
    @least_crossing = crossing
  }
}

pub inline fn Tracer.finish(take self) -> List<Position> {
  claim if are_cut(@plane, @crossings) { traces(result, @plane, @crossings) }

  if @points.size > 1 and @points.first() == @points.last() { _ = @points.pop() }
  @points.rotate_left(@least)
  take @points
}

// Returns the points of a ring whose crossings are already in a list.
pub fn points_of(plane: Plane, ring: [Crossing]) -> List<Position> {
  claim if are_cut(plane, ring) { traces(result, plane, ring) }

  var tracer = Tracer.new(plane, ring[0], 0)
  for done, crossing in ring[1..] {
    invariant tracer.plane == plane and tracer.crossings == ring[..done + 1]

    tracer.add(crossing)
  }

  tracer.finish()
}

// Returns the points of an open chain.
pub fn points_on(plane: Plane, chain: [Crossing]) -> List<Position> {
  var points = chain.map(crossing => plane.position_of(crossing))
  points.dedup()
  points
}
