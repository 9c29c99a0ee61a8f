// Plates that have no thickness, and sections that have next to none.

import ./figures { shown }
import ./geometry { Point, Triangle }
import ./measures { Immersed }
import ./shapes { box, flipped, mesh_with, open_skiff, plane, point, quad, slice }

const nothing = Immersed { area: 0.0, centroid: none, girth: 0.0 }

test "a flat plate is a graze at every waterline, and at a slope, however far out it is" {
  far = each(0, 2_000_000_000)
  (e, f) = (point(far, far, far), point(far + 100, far + 31, far))
  (g, h) = (point(far + 100, far + 31, far + 70), point(far, far, far + 70))
  planes = List.filled_by(69, n => plane(0, 0, 1, far + 1 + n)) + [plane(1, 2, 3, 6 * far + 150)]
  sliced = slice(quad(e, f, g, h) + quad(f, e, h, g), planes, waters: [plane(0, 0, 1, far + 100)])
  expect sliced.outlines.is_empty()
  for section in sliced.sections {
    expect section.loose_ends.is_empty() and section.area == 0.0 and section.immersed == [nothing]
  }
}

test "a section that's a ten-thousandth thick has its outline" {
  (o, x, y, z) = (point(0, 0, 0), point(100, 0, 0), point(0, 1, 0), point(0, 0, 10000))
  sliced = slice(mesh_with([(o, y, x), (o, x, z), (o, z, y), (x, y, z)]), [plane(0, 0, 1, 9999)])
  expect sliced.drawn() == ["0,0,9999 0.01,0,9999 0,0.0001,9999"]
  expect sliced.areas()[0] is some(area) and (area - 0.0000005).abs() < 1e-18
}

test "a bent sheet with two sides has an outline, and both sides count in its girth" {
  sheet = open_skiff() + flipped(open_skiff())
  sliced = slice(sheet, [plane(1, 0, 0, 150)], waters: [plane(0, 0, 1, 30)])
  expect sliced.outlines.map(outline => outline.area) == [0.0]
  expect shown(sliced.sections[0].immersed[0]) == "0, none, 200"
}
