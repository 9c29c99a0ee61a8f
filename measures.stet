// Adds up the area, the moments and the length of a border, a side at a time. The area is exactly
// that of its points, and each side's moments have twice a float's digits. So they don't suffer far
// from the origin, or where a hollow takes nearly everything away.

import math { ExactSum }
import ./area { area_from, shadow }
import ./geometry { Plane, Position, View }
import ./total { Total, split_product, split_sum }

// What's under one water, in one section.
pub data Immersed {
  // In square grid units. Hollows subtract.
  area: F64,
  // It's in the section's plane. There's none if the area is zero.
  centroid: Position?,
  // The length of the section's border that's under water, hollows included.
  girth: F64,
}

// The first three are of the plane's shadow, and mean something once the sides make closed paths.
pub type Measures {
  twice_area: Total = Total.zero(),
  // Six times the area's moment in each of the view's coordinates.
  across: Total = Total.zero(),
  up: Total = Total.zero(),
  girth: Total = Total.zero(),
}

pub fn Measures.zero() -> Measures { Measures {} }

// Sums are much faster for many terms at once, so long as those are of like sizes.
const run_size = 128

// Measures the sides that lead from the first point to the last.
pub fn Measures.along(view: View, points: [Position]) -> Measures {
  var twice_area = ExactSum.new()
  var across = ExactSum.new()
  var up = ExactSum.new()
  var girth = ExactSum.new()

  var us = [0.0; run_size + 1], vs = [0.0; run_size + 1], lengths = [0.0; run_size]
  var areas = [[0.0; run_size]; 4], acrosses = [[0.0; run_size]; 2], ups = [[0.0; run_size]; 2]
  for start in 0..points.size - 1 by run_size {
    run = points[start..].first_items(run_size + 1)
    for at, point in run { (us[at], vs[at]) = shadow(view, point) }
    size = run.size - 1
    for at in 0..size {
      (plus, minus) = (split_product(us[at], vs[at + 1]), split_product(-vs[at], us[at + 1]))
      (areas[0][at], areas[1][at]) = plus
      (areas[2][at], areas[3][at]) = minus
      cross = wide_sum(plus, minus)
      (acrosses[0][at], acrosses[1][at]) = wide_product(cross, split_sum(us[at], us[at + 1]))
      (ups[0][at], ups[1][at]) = wide_product(cross, split_sum(vs[at], vs[at + 1]))
    }

    for at in 0..size { lengths[at] = distance(run[at], run[at + 1]) }
    for terms in areas { twice_area.add_all(terms[..size]) }
    for terms in acrosses { across.add_all(terms[..size]) }
    for terms in ups { up.add_all(terms[..size]) }
    girth.add_all(lengths[..size])
  }

  Measures {
    twice_area: Total.of(twice_area),
    across: Total.of(across),
    up: Total.of(up),
    girth: Total.of(girth),
  }
}

// These two work on pairs of floats that stand for their sums, and keep about 104 bits.
inline fn wide_sum(a: (F64, F64), b: (F64, F64)) -> (F64, F64) {
  (high, low) = (split_sum(a.0, b.0), split_sum(a.1, b.1))
  (sum, lost) = split_sum(high.0, high.1 + low.0)
  (sum, lost + low.1)
}

inline fn wide_product(a: (F64, F64), b: (F64, F64)) -> (F64, F64) {
  (product, lost) = split_product(a.0, b.0)
  (product, lost + (a.0 * b.1 + a.1 * b.0))
}

pub inline fn distance(a: Position, b: Position) -> F64 {
  (x, y, z) = (b.x - a.x, b.y - a.y, b.z - a.z)
  (x * x + y * y + z * z).sqrt()
}

pub fn Measures.with_girth(take self, lengths: [F64]) -> Measures {
  @girth = Total.zero()
  for length in lengths { @girth.add(length) }
  self
}

// The sign is 1 to add the other, and -1 to subtract it.
pub fn Measures.merge(edit self, other: Measures, sign: F64 = 1.0) {
  @twice_area.merge(other.twice_area, sign)
  @across.merge(other.across, sign)
  @up.merge(other.up, sign)
  @girth.merge(other.girth, sign)
}

pub fn Measures.figures(self, plane: Plane) -> Immersed {
  (twice_area, girth) = (@twice_area.value(), @girth.value())
  if twice_area == 0.0 { return Immersed { area: 0.0, centroid: none, girth } }

  View { across, up } = plane.normal.view()
  hidden = 3 - across - up
  normal = [F64(plane.normal.x), F64(plane.normal.y), F64(plane.normal.z)]
  var at = [0.0; 3]
  at[across] = @across.value() / (3.0 * twice_area)
  at[up] = @up.value() / (3.0 * twice_area)
  at[hidden] = (F64(plane.offset) - math.exact_dot(normal, at)) / normal[hidden]

  // Adding zero turns -0 into 0.
  centroid = Position { x: at[0] + 0.0, y: at[1] + 0.0, z: at[2] + 0.0 }
  Immersed { area: area_from(plane.normal, twice_area), centroid, girth }
}
