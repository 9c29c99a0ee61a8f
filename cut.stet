// Cuts one triangle with one plane, without looking at its neighbors.
//
// What lies exactly in the plane is treated as if it were nudged off it: a vertex goes up, and the
// middle of an edge sags down. Every triangle that shares the vertex or the edge nudges it the same
// way, so their segments always join up. The nudge leaves segments of no length around a vertex,
// and a loop of no width along a valley, which are dropped as grazes. A sliver in the plane, or
// an edge there that more than two triangles share, can leave overlaps, which seams.stet removes.

import ./geometry { Crossing, Normal, Plane, Point, Triangle }
import ./rules { height, is_cut, net_starts, sides_along }

// A piece of an outline. Seen from above the plane, the hull's inside is on its left.
pub data Segment { from: Crossing, to: Crossing }

// It's 1 where the segment starts, and -1 where it ends.
pub spec fn Segment.net_starts(self, crossing: Crossing) -> Int {
  Int(@from == crossing) - Int(@to == crossing)
}

// Something that's counted over segments: starts less ends at a crossing, or one segment's copies.
pub spec type Tally = surplus(Crossing) | copies(Segment)

pub spec fn Segment.tally(self, what: Tally) -> Int {
  match what {
    :surplus(crossing) => @net_starts(crossing)
    :copies(segment) => Int(self == segment)
  }
}

// Whether each segment starts where the one before it ends.
pub spec fn is_chain(chain: [Segment]) -> Bool {
  every at in 1..chain.size { chain[at - 1].to == chain[at].from }
}

pub spec fn is_ring(chain: [Segment]) -> Bool {
  is_chain(chain) and chain.size > 0 and chain[chain.size - 1].to == chain[0].from
}

// How a segment gets from one crossing to the next: the triangle's third corner replaces one end of
// the edge, or else the segment runs along an edge that's in the plane.
pub type Turn = new_upper | new_lower | along

pub inline fn Turn.from(self, crossing: Crossing, corner: Point) -> Crossing {
  match self {
    :new_upper => Crossing { upper: corner, lower: crossing.lower }
    :new_lower => Crossing { upper: crossing.upper, lower: corner }
    :along => crossing.reversed()
  }
}

pub spec fn Turn.joins(self, from: Crossing, to: Crossing) -> Bool {
  @from(from, if self is :new_upper { to.upper } else { to.lower }) == to
}

// Returns the segment that starts on each of the triangle's edges, if one does.
pub fn segments(triangle: Triangle, plane: Plane) -> [Segment?; 3] {
  // **Never doubled, never missing.** One segment starts on each cut edge that the triangle runs
  // down, one ends on each that it runs up, and there are no others.
  claim every edge: Crossing {
    if triangle.a != triangle.b
        and triangle.b != triangle.c
        and triangle.c != triangle.a
        and is_cut(plane, edge) {
      starts_at(result, edge) == sides_along(triangle, edge.upper, edge.lower)
        and ends_at(result, edge) == sides_along(triangle, edge.lower, edge.upper)
    } else {
      starts_at(result, edge) == 0 and ends_at(result, edge) == 0
    }
  }

  claim every edge: Crossing {
    starts_at(result, edge) - ends_at(result, edge) == net_starts(triangle, plane, edge)
  }

  Triangle { a, b, c } = triangle
  if a == b or b == c or c == a { return [none, none, none] }

  first = Corner { point: a, height: plane.height_of(a) }
  second = Corner { point: b, height: plane.height_of(b) }
  third = Corner { point: c, height: plane.height_of(c) }

  // A face in the plane is nudged away from the hull's inside, which puts it in the section.
  is_in_plane = first.height == 0 and second.height == 0 and third.height == 0
  rises = if is_in_plane {
    lift_of(triangle, plane.normal) > 0
  } else {
    first.height > 0 or second.height > 0 or third.height > 0
  }

  [
    segment_from(first, second, third, rises),
    segment_from(second, third, first, rises),
    segment_from(third, first, second, rises),
  ]
}

// The same as a list.
pub spec fn segments_of(triangle: Triangle, plane: Plane) -> [Segment] {
  opaque

  claim result.is_empty() or (rules.touches(triangle, plane) and rules.has_three_corners(triangle))

  found = segments(triangle, plane)
  listed(found[0]) + listed(found[1]) + listed(found[2])
}

spec fn listed(found: Segment?) -> [Segment] {
  if found is some(segment) { [segment] } else { [] }
}

// The segment that runs along an edge in the plane.
pub spec fn along(from: Crossing) -> Segment { Segment { from, to: from.reversed() } }

pub spec fn sides_of(triangle: Triangle) -> [Segment] {
  Triangle { a, b, c } = triangle
  [
    along(Crossing { upper: a, lower: b }),
    along(Crossing { upper: b, lower: c }),
    along(Crossing { upper: c, lower: a }),
  ]
}

pub proof fn segments_follow_the_sides(triangle: Triangle, plane: Plane, edge: Crossing) {
  claim segments_of(triangle, plane).sum(segment => segment.net_starts(edge))
    == net_starts(triangle, plane, edge)
}

// Whether two segments that start at one edge each have a side that runs down it, if they're cut.
pub spec fn take_own_sides(triangle: Triangle, plane: Plane, a: Segment, b: Segment) -> Bool {
  found = segments_of(triangle, plane)
  sides = rules.real_sides_along(triangle, a.from.upper, a.from.lower)
  found.count_of(a) <= (if is_cut(plane, a.from) { sides } else { 0 })
    and (a == b or found.count_of(a) + found.count_of(b) <= sides)
}

pub proof fn segments_take_own_sides(triangle: Triangle, plane: Plane, a: Segment, b: Segment) {
  require a.from == b.from
  claim take_own_sides(triangle, plane, a, b)

  prove starts_at(segments(triangle, plane), a.from)
    <= if is_cut(plane, a.from) { sides_along(triangle, a.from.upper, a.from.lower) } else { 0 }
}

pub proof fn deck_gives_its_sides(triangle: Triangle, plane: Plane) {
  require is_face_in(triangle, plane), rules.lift(triangle, plane.normal) > 0
  claim segments_of(triangle, plane) == sides_of(triangle)
}

// Whether a triangle has three different corners, which are all in the plane.
pub spec fn is_face_in(triangle: Triangle, plane: Plane) -> Bool {
  Triangle { a, b, c } = triangle
  rules.has_three_corners(triangle)
    and height(plane, a) == 0
    and height(plane, b) == 0
    and height(plane, c) == 0
}

// Whether a triangle lies in the plane, with three different corners that are in line.
pub spec fn is_sliver_in(triangle: Triangle, plane: Plane) -> Bool {
  is_face_in(triangle, plane) and rules.lift(triangle, plane.normal) == 0
}

pub spec fn Segment.is_of_sliver(self, plane: Plane) -> Bool {
  opaque

  @from.upper == @to.upper
    and height(plane, @from.lower) == 0
    and height(plane, @to.lower) == 0
    and rules.lift(Triangle { a: @from.upper, b: @from.lower, c: @to.lower }, plane.normal) == 0
}

pub proof fn segment_tells_its_sliver(triangle: Triangle, plane: Plane, segment: Segment) {
  claim if segments_of(triangle, plane).has(segment) {
    segment.is_of_sliver(plane) == is_sliver_in(triangle, plane)
  }
}

// A sliver, by its corners in their order along its line.
pub data Sliver { first: Point, middle: Point, last: Point }

pub fn sliver_of(a: Point, b: Point, c: Point) -> Sliver {
  (low, high) = (min(a, b), max(a, b))
  Sliver { first: min(low, c), middle: max(low, min(high, c)), last: max(high, c) }
}

// Whether it goes around a corner of this sliver.
pub spec fn Segment.rounds(self, sliver: Sliver, plane: Plane) -> Bool {
  opaque

  claim if result { @is_of_sliver(plane) }

  @is_of_sliver(plane) and sliver_of(@from.upper, @from.lower, @to.lower) == sliver
}

pub proof fn corners_come_in_threes(triangle: Triangle, plane: Plane, sliver: Sliver) {
  claim segments_of(triangle, plane).count(segment => segment.rounds(sliver, plane))
    == 3 * Int(
      is_sliver_in(triangle, plane) and sliver_of(triangle.a, triangle.b, triangle.c) == sliver
    )

  prove every segment in segments_of(triangle, plane) {
    segment.is_of_sliver(plane) == is_sliver_in(triangle, plane)
  } by {
    segment_tells_its_sliver(triangle, plane, segment)
  }

  Triangle { a, b, c } = triangle
  prove sliver_of(b, c, a) == sliver_of(a, b, c) and sliver_of(c, a, b) == sliver_of(a, b, c)
  if is_sliver_in(triangle, plane) {
    prove segments_of(triangle, plane) == [around(a, b, c), around(b, c, a), around(c, a, b)]
  }
}

spec fn around(corner: Point, next: Point, previous: Point) -> Segment {
  Segment {
    from: Crossing { upper: corner, lower: next },
    to: Crossing { upper: corner, lower: previous },
  }
}

pub spec fn starts_at(found: [Segment?], edge: Crossing) -> Int {
  found.count(one => one is some(segment) and segment.from == edge)
}

pub spec fn ends_at(found: [Segment?], edge: Crossing) -> Int {
  found.count(one => one is some(segment) and segment.to == edge)
}

type Corner { point: Point, height: i128 }

// Returns the segment that starts on the edge from `start` to `next`. `rises` says whether some of
// the triangle's inside is above the plane.
fn segment_from(start: Corner, next: Corner, previous: Corner, rises: Bool) -> Segment? {
  if not descends(start, next) { return none }

  to = if next.height == 0 and rises {
    Crossing { upper: next.point, lower: start.point }  // It runs along the edge.
  } else if descends(start, previous) {
    Crossing { upper: start.point, lower: previous.point }
  } else {
    Crossing { upper: previous.point, lower: next.point }
  }

  Segment { from: Crossing { upper: start.point, lower: next.point }, to }
}

// Returns whether the nudged edge goes down through the plane.
fn descends(from: Corner, to: Corner) -> Bool {
  if from.height == 0 { to.height <= 0 } else { from.height > 0 and to.height < 0 }
}

// Returns whether a segment goes around a corner of a sliver that lies in the plane.
pub inline fn rounds_sliver(plane: Plane, from: Crossing, to: Crossing) -> Bool {
  claim result == Segment { from, to }.is_of_sliver(plane)

  // The first test is nearly always false, so it's cheap to predict.
  plane.height_of(to.lower) == 0
    and from.upper == to.upper
    and plane.height_of(from.lower) == 0
    and lift_of(Triangle { a: from.upper, b: from.lower, c: to.lower }, plane.normal) == 0
}

// It's positive if the triangle's outside faces the way that the normal points.
fn lift_of(triangle: Triangle, normal: Normal) -> i128 {
  claim result == rules.lift(triangle, normal)

  Triangle { a, b, c } = triangle
  (ux, uy, uz) = (i128(b.x) - a.x, i128(b.y) - a.y, i128(b.z) - a.z)
  (vx, vy, vz) = (i128(c.x) - a.x, i128(c.y) - a.y, i128(c.z) - a.z)
  (uy * vz - uz * vy) * normal.x + (uz * vx - ux * vz) * normal.y + (ux * vy - uy * vx) * normal.z
}
