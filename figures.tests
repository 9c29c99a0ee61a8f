// Examples of immersed figures.

import ./geometry { Plane, Point, Triangle }
import ./hull { Slicer, ZeroNormal, ZeroWaterNormal }
import ./measures { Immersed }
import ./shapes {
  flipped, mesh_with, moved, open_skiff, plane, point, quad, seamed_skiff, shown, skiff, slice,
  slice_any_way, tank, tee,
}

const dry = "0, none, 0"
const open = "no figures"

fn draft(z: Int) -> Plane { plane(0, 0, 1, z) }

fn immersed(mesh: [Triangle], at: Plane, waters: [Plane]) -> List<Immersed?> {
  slice_any_way(mesh, [at], waters).sections[0].immersed
}

fn under(mesh: [Triangle], at: Plane, waters: [Plane]) -> List<Text> {
  immersed(mesh, at, waters).map(found => shown(found))
}

test "an undecked hull has figures up to its rim, and its deck doesn't change them" {
  var slicer = Slicer.with_waters([plane(1, 0, 0, 150)], [0, 30, 60, 61].map(draft))
  expect under(open_skiff(), plane(1, 0, 0, 150), [0, 30, 60, 61].map(draft))
    == [dry, "1200, 150 0 20, 100", "3900, 150 0 37.6923, 163.2456", open]

  expect slicer.push(open_skiff()).is_empty() and slicer.curves()[0].size == 1
  before = slicer.report()[0].immersed
  expect slicer.push(skiff()[1..2]).map(outline => outline.area) == [3900.0]
  after = slicer.report()[0].immersed
  expect after[..3] == before[..3] and shown(after[3]) == "3900, 150 0 37.6923, 263.2456"
}

test "a heeled hull has figures until its rim goes under" {
  expect under(open_skiff(), plane(1, 0, 0, 150), [0, 10, 11].map(d => plane(0, 1, 1, d)))
    == ["225, 150 -28.3333 25, 65.8114", "728.5714, 150 -24.1737 26.7227, 88.7656", open]
}

test "a section that's parallel to the water is wholly dry or wholly under" {
  (waterline, waters) = (each(draft(30), plane(0, 0, -2, -60)), [29, 30, 31].map(draft))
  whole = "20000, 131.6667 0 30, 787.9216"
  expect under(skiff(), waterline, waters) == [dry, whole, whole]
  expect under(skiff()[..5], waterline, waters) == [dry, open, open]
}

test "a hollow that has been handed over counts with the open chain around it" {
  expect under(tank(), plane(1, 0, 0, 5), [draft(3)]) == ["26, 5 5.1538 1.3462, 22"]
}

test "a hull that's pushed twice has twice the area and the girth" {
  sliced = slice(skiff() + skiff(), [plane(1, 0, 0, 150)], waters: [draft(30)])
  expect sliced.outlines.map(outline => outline.area) == [3900.0, 3900.0]
  expect sliced.areas() == [7800.0] and sliced.sections[0].loose_ends.is_empty()
  expect shown(sliced.sections[0].immersed[0]) == "2400, 150 0 20, 200"
}

test "a hull that's inside out has a negative area, and the same centroid and girth" {
  sliced = slice(flipped(skiff()), [plane(1, 0, 0, 150)], waters: [draft(30)])
  expect sliced.areas() == [-3900.0]
  expect shown(sliced.sections[0].immersed[0]) == "-1200, 150 0 20, 100"
}

test "a sealed seam adds no girth" {
  expect under(seamed_skiff(), plane(each(1, -1), 0, 0, 0), [draft(30)]) == ["1200, 0 0 20, 100"]
}

test "nor does one between a waiting outline and an open chain" {
  // The stem has a notch in its end, whose triangle is missing. The water reaches y = 5.
  (a, b, c, d) = (point(3, 4, 2), point(6, 4, 2), point(6, 8, 2), point(3, 8, 2))
  (notch, whole) = (point(4, 7, 2), tee())
  mesh = whole[..whole.size - 2] + mesh_with([(a, b, notch), (b, c, notch), (d, a, notch)])
  expect under(mesh, draft(2), [plane(0, 1, 0, 5)]) == ["39, 4.5 2.1923 2, 25"]
}

test "an outline that waits is counted, and isn't counted again when it's handed over" {
  (mesh, patch) = shapes.waiting_barge()
  waters = [plane(1, 0, 0, 5), plane(1, 0, 0, 6)]
  expect under(mesh, draft(2), waters) == ["20, 2.5 2 2, 14", open]
  expect under(mesh + [patch], draft(2), waters) == ["20, 2.5 2 2, 14", "24, 3 2 2, 16"]
}

test "a graze adds no girth, even where it's open" {
  expect under(skiff(), draft(0), [draft(5), plane(1, 0, 0, 100)]) == [dry, dry]

  // The two sides of a plate have different diagonals, and its last triangle is above the water.
  (a, b, c, d) = (point(0, 0, 0), point(8, 0, 0), point(8, 0, 8), point(0, 0, 8))
  plate = quad(a, b, c, d) + quad(b, a, d, c)
  expect under(plate[..each(3, 4)], plane(1, 0, 0, 2), [plane(1, 0, 1, 3)]) == [dry]
}

test "a side that's along the surface, or a loose end that's on it, is found exactly" {
  expect immersed(open_skiff(), plane(1, 0, 0, 7), [plane(0, 3, 4, 0)])
    == [Immersed { area: 0.0, centroid: none, girth: 0.0 }]

  found = immersed(open_skiff(), plane(1, 0, 0, 13), [800, 801].map(d => plane(-1, 5, 20, d)))
  expect shown(found[0], 5).starts_with("2473.98625, ") and found[1] is none
  expect shown(found[0]).ends_with(", 13 -13.4282 30.4331, 149.2198")
}

const far = 2_000_000_000

test "a hull that's far from the origin has the same figures" {
  mesh = each(open_skiff(), skiff())
  near = immersed(mesh, plane(1, 0, 0, 150), [60, 61].map(draft))
  found = immersed(
    moved(mesh, p => point(p.x + far, p.y - far, p.z + far)),
    plane(1, 0, 0, 150 + far),
    [60 + far, 61 + far].map(draft),
  )

  for at, figures in near {
    expect found[at]?.area == figures?.area and found[at]?.girth == figures?.girth
    p = figures?.centroid else continue
    expect found[at]?.centroid is some(q)
      and q.x - F64(far) == p.x
      and q.y + F64(far) == p.y
      and (q.z - F64(far) - p.z).abs() < 1e-6
  }
}

test "a bottom that's under by less than its points are rounded has its girth" {
  // Its edges are on the surface, and its keel is a billionth of a unit lower at this plane.
  (port, starboard) = (point(0, -4, far), point(0, 4, far))
  (stern, keel) = (point(0, 0, far), point(far, 0, far - 2))
  mesh = mesh_with([
    (stern, keel, port),
    (stern, starboard, keel),
    (port, keel, point(far, -4, far)),
    (keel, starboard, point(far, 4, far)),
  ])

  expect immersed(mesh, plane(1, 0, 0, 1), [draft(far)])[0]?.girth is some(girth)
    and (girth - 8.0).abs() < 1e-9
}

test "a water's normal can't be zero" {
  (station, zero) = (plane(1, 0, 0, 0), plane(0, 0, 0, 1))
  expect Slicer.with_waters([station], [draft(1), zero]) fails ZeroWaterNormal { water: 1 }
  expect Slicer.with_waters([station, zero], [zero]) fails ZeroNormal { plane: 1 }
}
