// Adds up the area, the moments and the length of a border, a side at a time. The area and moments
// are exactly those of its points, so they don't suffer far from the origin, or where a hollow
// takes nearly everything away.

import math { ExactSum }
import ./geometry { Plane, Position, View }
import ./outline { area_from, shadow }
import ./total { Total, split_product }

// What's under one water, in one section.
pub data Immersed {
  // In square grid units. Hollows subtract.
  area: F64,
  // It's in the section's plane. There's none if the area is zero.
  centroid: Position?,
  // The length of the section's border that's under water, hollows included.
  girth: F64,
}

// The first three are of the plane's shadow, and mean something once the sides make closed paths.
pub type Measures {
  twice_area: Total = Total.zero(),
  // Six times the area's moment in each of the view's coordinates.
  across: Total = Total.zero(),
  up: Total = Total.zero(),
  girth: Total = Total.zero(),
}

pub fn Measures.zero() -> Measures { Measures {} }

// Sums are much faster for many terms at once.
const run_size = 64

// Measures the sides that lead from the first point to the last.
pub fn Measures.along(view: View, points: [Position]) -> Measures {
  var twice_area = ExactSum.new()
  var across = ExactSum.new()
  var up = ExactSum.new()
  var girth = ExactSum.new()
  var areas = [0.0; 4 * run_size], lengths = [0.0; run_size]
  var acrosses = [0.0; 16 * run_size], ups = [0.0; 16 * run_size]
  var from = points[0]
  for run in points[1..].chunks(run_size) {
    for at, to in run {
      (a, b) = (shadow(view, from), shadow(view, to))
      (plus, minus) = (split_product(a.0, b.1), split_product(-a.1, b.0))
      cross = [plus.0, plus.1, minus.0, minus.1]
      for k, part in cross { areas[4 * at + k] = part }
      multiply_out(cross, [a.0, b.0], edit acrosses.chunk(at, 16))
      multiply_out(cross, [a.1, b.1], edit ups.chunk(at, 16))
      lengths[at] = distance(from, to)
      from = to
    }

    twice_area.add_all(areas[..4 * run.size])
    across.add_all(acrosses[..16 * run.size])
    up.add_all(ups[..16 * run.size])
    girth.add_all(lengths[..run.size])
  }

  Measures {
    twice_area: Total.of(twice_area),
    across: Total.of(across),
    up: Total.of(up),
    girth: Total.of(girth),
  }
}

// Writes terms that add up to the product of the two lists' sums.
inline fn multiply_out(left: [F64; 4], right: [F64; 2], edit terms: [F64]) {
  for j, b in right {
    for i, a in left {
      (terms[8 * j + i], terms[8 * j + 4 + i]) = split_product(a, b)
    }
  }
}

pub inline fn distance(a: Position, b: Position) -> F64 {
  (x, y, z) = (b.x - a.x, b.y - a.y, b.z - a.z)
  (x * x + y * y + z * z).sqrt()
}

pub fn Measures.with_girth(take self, lengths: [F64]) -> Measures {
  @girth = Total.zero()
  for length in lengths { @girth.add(length) }
  self
}

// The sign is 1 to add the other, and -1 to subtract it.
pub fn Measures.merge(edit self, other: Measures, sign: F64 = 1.0) {
  @twice_area.merge(other.twice_area, sign)
  @across.merge(other.across, sign)
  @up.merge(other.up, sign)
  @girth.merge(other.girth, sign)
}

pub fn Measures.figures(self, plane: Plane) -> Immersed {
  (twice_area, girth) = (@twice_area.value(), @girth.value())
  if twice_area == 0.0 { return Immersed { area: 0.0, centroid: none, girth } }

  View { across, up } = plane.normal.view()
  hidden = 3 - across - up
  normal = [F64(plane.normal.x), F64(plane.normal.y), F64(plane.normal.z)]
  var at = [0.0; 3]
  at[across] = @across.value() / (3.0 * twice_area)
  at[up] = @up.value() / (3.0 * twice_area)
  at[hidden] = (F64(plane.offset) - math.exact_dot(normal, at)) / normal[hidden]

  // Adding zero turns -0 into 0.
  centroid = Position { x: at[0] + 0.0, y: at[1] + 0.0, z: at[2] + 0.0 }
  Immersed { area: area_from(plane.normal, twice_area), centroid, girth }
}
