// Turns a closed chain into the points of an outline, and measures it.

import math { ExactSum }
import ./geometry { Crossing, Normal, Plane, Position }

// Returns a closed chain's points, in the same form whichever crossing the chain begins with. They
// start at the least one, and none is repeated by the next, or by the first at the end.
pub fn points_of(plane: Plane, crossings: [Crossing]) -> List<Position> {
  var points = crossings.map(crossing => plane.position_of(crossing))

  // An outline can pass through a vertex twice, so the crossing breaks a tie.
  var least = 0
  for at, point in points {
    if (point, crossings[at]) < (points[least], crossings[least]) { least = at }
  }

  points.rotate_left(least)
  points.dedup()
  if points.size > 1 and points.first() == points.last() { _ = points.pop() }
  points
}

// A signed area in one plane. It's kept as twice the area of its shadow along an axis, with nothing
// rounded, so a total doesn't depend on the order of its parts, or suffer far from the origin.
pub type Area { normal: Normal, twice_shadow: ExactSum }

pub fn Area.zero(normal: Normal) -> Area { Area { normal, twice_shadow: ExactSum.new() } }

// It's positive if the points run counterclockwise as seen from above.
pub fn Area.inside(normal: Normal, points: [Position]) -> Area {
  var area = Area.zero(normal)
  var from = shadow(normal, points.last() else return area)
  for point in points {
    to = shadow(normal, point)
    area.twice_shadow.add_product(from.0, to.1)
    area.twice_shadow.add_product(-from.1, to.0)
    from = to
  }

  area
}

pub fn Area.add(edit self, other: Area) { @twice_shadow.merge(other.twice_shadow) }

// Returns the area in square grid units, as measured in its own plane.
pub fn Area.value(self) -> F64 {
  (x, y, z) = (F64(@normal.x), F64(@normal.y), F64(@normal.z))
  stretch = (x * x + y * y + z * z).sqrt() / max(x.abs(), max(y.abs(), z.abs()))
  @twice_shadow.value() / 2.0 * stretch
}

// Returns whether the points of a closed chain are all on one line, as they are where a plane only
// grazes the hull. The area alone wouldn't do, since the lobes of a figure eight can cancel.
pub fn is_graze(normal: Normal, points: [Position]) -> Bool {
  first = points.first() else return true

  // Points that differ can still have the same shadow, once they're rounded.
  second =
    points.first_where(point => shadow(normal, point) != shadow(normal, first)) else return true

  points.all(point => Area.inside(normal, [first, second, point]).value() == 0.0)
}

// Drops the coordinate in which the normal is longest, and orders the other two so that
// counterclockwise stays counterclockwise.
fn shadow(normal: Normal, point: Position) -> (F64, F64) {
  (x, y, z) = (Int(normal.x).abs(), Int(normal.y).abs(), Int(normal.z).abs())
  (toward, u, v) = if x >= y and x >= z {
    (normal.x, point.y, point.z)
  } else if y >= z {
    (normal.y, point.z, point.x)
  } else {
    (normal.z, point.x, point.y)
  }

  if toward > 0 { (u, v) } else { (v, u) }
}
