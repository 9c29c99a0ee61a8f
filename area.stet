// Measures the area inside an outline.

import math { ExactSum }
import ./geometry { Normal, Position, View }

// A signed area in one plane. It's kept as twice the area of its shadow along an axis, with nothing
// rounded, so a total doesn't depend on the order of its parts, or suffer far from the origin.
pub type Area { normal: Normal, view: View, twice_shadow: ExactSum }

pub fn Area.zero(normal: Normal) -> Area {
  Area { normal, view: normal.view(), twice_shadow: ExactSum.new() }
}

// It's positive if the points run counterclockwise as seen from above.
pub fn Area.inside(normal: Normal, points: [Position]) -> Area {
  var area = Area.zero(normal), last = points.last() else return area
  for part in points.chunks(run_size) {
    if part.size < 32 { area.add_sides(last, part) } else { area.add_run(last, part) }
    last = part[part.size - 1]
  }

  area
}

// The same for just three points, which is quicker.
pub inline fn triangle_area(normal: Normal, a: Position, b: Position, c: Position) -> F64 {
  var area = Area.zero(normal)
  area.add_sides(c, [a, b, c])
  area.value()
}

// Adds the sides that lead from `start` through the points.
fn Area.add_sides(edit self, start: Position, points: [Position]) {
  var from = shadow(@view, start)
  for point in points {
    to = shadow(@view, point)
    @twice_shadow.add_product(from.0, to.1)
    @twice_shadow.add_product(-from.1, to.0)
    from = to
  }
}

const run_size = 1024

// The same as one dot product, which is several times faster for a long run.
fn Area.add_run(edit self, start: Position, points: [Position]) {
  require points.size <= run_size

  var left = [0.0; 2 * run_size], right = [0.0; 2 * run_size], from = shadow(@view, start)
  for at, point in points {
    to = shadow(@view, point)
    (left[2 * at], right[2 * at]) = (from.0, to.1)
    (left[2 * at + 1], right[2 * at + 1]) = (-from.1, to.0)
    from = to
  }

  @twice_shadow.add_dot(left[..2 * points.size], right[..2 * points.size])
}

pub fn Area.add(edit self, other: Area) { @twice_shadow.merge(other.twice_shadow) }

// Returns the area in square grid units, as measured in its own plane.
pub fn Area.value(self) -> F64 { area_from(@normal, @twice_shadow.value()) }

pub fn area_from(normal: Normal, twice_shadow: F64) -> F64 {
  (x, y, z) = (F64(normal.x), F64(normal.y), F64(normal.z))
  stretch = (x * x + y * y + z * z).sqrt() / max(x.abs(), max(y.abs(), z.abs()))
  twice_shadow / 2.0 * stretch
}

// Returns the two coordinates that a view shows.
pub inline fn shadow(view: View, point: Position) -> (F64, F64) {
  coordinates = [point.x, point.y, point.z]
  (coordinates[view.across], coordinates[view.up])
}
