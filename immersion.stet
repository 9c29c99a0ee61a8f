// Measures what's under each water inside a ring.
//
// Each stretch of the ring that's under water is closed along the surface, as a shape of its own.
// So its measures don't depend on anything above the water, and an open chain that has no loose end
// under water can stand for a ring. Each side is measured once, however many waters cover it.

import ./geometry { Crossing, Plane, Position, View }
import ./measures { Measures, distance }
import ./water { Bounds, Water }

// The places in a ring of some crossings that are under water, with one that isn't on either side.
// If the ring is wholly under, it goes from 0 to the ring's size.
type Dip { first: Size, last: Size }

// The crossings are in blocks, and only those whose boxes the surface meets are tested one by one.
const block_size = 64

// Adds a ring's part to the measures for each water.
pub fn immerse(plane: Plane, ring: [Crossing], waters: [Plane], edit totals: [Measures]) {
  require totals.size == waters.size

  if waters.is_empty() { return }

  var points = List<Position>()
  points.reserve_exact(ring.size + 1)
  for crossing in ring { points.push(plane.position_of(crossing)) }
  blocks = points.chunks(block_size).map(block => Bounds.around(block))
  points.push(points[0])

  dips = waters.map(surface => find_dips(Water { plane, surface }, ring, blocks))
  view = plane.normal.view()
  up_to = measure_up_to(dips, view, points)
  for number, edit total in totals {
    water = Water { plane, surface: waters[number] }
    for dip in dips[number] {
      total.merge(up_to[dip.last])
      total.merge(up_to[dip.first], -1.0)
      if dip.last < dip.first { total.merge(up_to[ring.size]) }
      if dip.last < ring.size { total.merge(close_dip(dip, water, view, ring, points)) }
    }
  }
}

fn find_dips(water: Water, ring: [Crossing], blocks: [Bounds]) -> List<Dip> {
  ends_under = water.covers(ring[ring.size - 1])
  var changes = List<Size>(), is_under = ends_under
  for number, bounds in blocks {
    if water.covers_all(bounds) == is_under { continue }
    for at in number * block_size..min((number + 1) * block_size, ring.size) {
      if water.covers(ring[at]) == is_under { continue }
      changes.push(at)
      is_under = not is_under
    }
  }

  if ends_under {
    if changes.is_empty() { return [Dip { first: 0, last: ring.size }] }
    changes.rotate_left(1)
  }

  changes.chunks(2).map(pair => Dip { first: pair[0], last: (pair[1] - 1).floor_mod(ring.size) })
}

// Returns the measures of the sides that come before each place that the dips need.
fn measure_up_to(dips: [List<Dip>], view: View, points: [Position]) -> Map<Size, Measures> {
  var places = List<Size>()
  for found in dips {
    for Dip { first, last } in found {
      places.extend([first, last])
      if last < first { places.push(points.size - 1) }
    }
  }

  places.sort()
  places.dedup()
  var up_to = Map<Size, Measures>(), so_far = Measures.zero(), done = 0
  for place in places {
    so_far.merge(Measures.along(view, points[done..place + 1]))
    up_to[place] = so_far
    done = place
  }

  up_to
}

// Measures the way from a dip's last point up to the surface, along that, and down to its first.
fn close_dip(dip: Dip, water: Water, view: View, ring: [Crossing], points: [Position]) -> Measures {
  (out, rise) = surface_between(dip.last, (dip.last + 1) % ring.size, water, ring, points)
  (back, fall) =
    surface_between(dip.first, (dip.first - 1).floor_mod(ring.size), water, ring, points)
  Measures.along(view, [points[dip.last], out, back, points[dip.first]]).with_girth([rise, fall])
}

// Returns where a side that starts under water reaches the surface, and how much of it is under.
fn surface_between(
  under: Size,
  over: Size,
  water: Water,
  ring: [Crossing],
  points: [Position],
) -> (Position, F64) {
  (depth, height) = (-water.height_at(ring[under]), water.height_at(ring[over]))
  (from, to, whole) = (points[under], points[over], depth + height)

  // It's measured from the nearer end, so an end that's on the surface is kept as it is.
  meeting = if depth < height {
    part_way(from, to, depth, whole)
  } else {
    part_way(to, from, height, whole)
  }

  (meeting, distance(from, to) * (depth / whole))
}

fn part_way(from: Position, to: Position, part: F64, whole: F64) -> Position {
  Position {
    x: from.x + (to.x - from.x) * part / whole,
    y: from.y + (to.y - from.y) * part / whole,
    z: from.z + (to.z - from.z) * part / whole,
  }
}
