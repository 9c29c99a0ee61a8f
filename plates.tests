// Plates that have no thickness, and sections that have next to none.

import random { Rng }
import ./geometry { Point, Triangle }
import ./measures { Immersed }
import ./shapes {
  flipped, mesh_with, open_skiff, pick, plane, plane_through, point, quad, shown, shuffled, signed,
  slice, without_dry,
}

const nothing = Immersed { area: 0.0, centroid: none, girth: 0.0 }

test "a flat plate is a graze at every waterline, and at a slope, however far out it is" {
  far = each(0, 2_000_000_000)
  (e, f) = (point(far, far, far), point(far + 100, far + 31, far))
  (g, h) = (point(far + 100, far + 31, far + 70), point(far, far, far + 70))
  planes = List.filled_by(69, n => plane(0, 0, 1, far + 1 + n)) + [plane(1, 2, 3, 6 * far + 150)]
  sliced = slice(quad(e, f, g, h) + quad(f, e, h, g), planes, waters: [plane(0, 0, 1, far + 100)])
  expect sliced.outlines.is_empty()
  for section in sliced.sections {
    expect section.loose_ends.is_empty() and section.area == 0.0 and section.immersed == [nothing]
  }
}

test "a flat plate isn't a graze in its own plane, from either side" {
  (e, f, g, h) = (point(0, 0, 0), point(100, 31, 0), point(100, 31, 70), point(0, 0, 70))
  planes = [plane(31, -100, 0, 0), plane(-31, 100, 0, 0)]
  sliced = slice(quad(e, f, g, h) + quad(f, e, h, g), planes, waters: [plane(0, 0, 1, 35)])
  expect sliced.outlines.map(outline => outline.plane) == [0, 1]
  expect sliced.drawn() == ["0,0,0 100,31,0 100,31,70 0,0,70", "0,0,0 0,0,70 100,31,70 100,31,0"]
  for section in sliced.sections {
    expect section.area is some(area) and area.round_to(4) == 7328.6356
    expect shown(section.immersed[0]) == "3664.3178, 50 15.5 17.5, 174.6948"
  }
}

test "a section that's a ten-thousandth thick has its outline" {
  (o, x, y, z) = (point(0, 0, 0), point(100, 0, 0), point(0, 1, 0), point(0, 0, 10000))
  sliced = slice(mesh_with([(o, y, x), (o, x, z), (o, z, y), (x, y, z)]), [plane(0, 0, 1, 9999)])
  expect sliced.drawn() == ["0,0,9999 0.01,0,9999 0,0.0001,9999"]
  expect sliced.areas()[0] is some(area) and (area - 0.0000005).abs() < 1e-18
}

test "a bent sheet with two sides has an outline, and both sides count in its girth" {
  sheet = open_skiff() + flipped(open_skiff())
  sliced = slice(sheet, [plane(1, 0, 0, 150)], waters: [plane(0, 0, 1, 30)])
  expect sliced.outlines.map(outline => outline.area) == [0.0]
  expect shown(sliced.sections[0].immersed[0]) == "0, none, 200"
}

// Returns a flat plate of any size, place and slope. Each side of each cell has either diagonal.
fn plate(edit rng: Rng) -> List<Triangle> {
  (place, size) = pick([(3, 2), (3, 10), (30, 2), (30, 14), (30, 27), (0, 28)], edit rng)
  origin = List.filled_by(3, _ => signed(place, edit rng))
  along = List.filled_by(3, _ => signed(size, edit rng))
  across = List.filled_by(3, _ => signed(pick([1, size], edit rng), edit rng))
  (columns, rows) = (1 + rng.below(3), 1 + rng.below(3))
  var mesh = List<Triangle>()
  for cell in 0..columns * rows {
    var corners = [(0, 0), (1, 0), (1, 1), (0, 1)].map(((i, j)) => {
      at = [0, 1, 2].map(
        k => origin[k] + (cell / rows + i) * along[k] + (cell % rows + j) * across[k]
      )
      point(at[0], at[1], at[2])
    })

    for _ in 0..2 {
      corners.rotate_left(rng.below(2))
      mesh.append(quad(corners[0], corners[1], corners[2], corners[3]))
      corners.reverse()
    }
  }

  shuffled(mesh, edit rng)
}

test "any flat plate is a graze to any plane that crosses it, even without what's dry" (seed: u64) {
  var rng = random.new(seed)
  mesh = plate(edit rng)
  planes = List
    .filled_by(8, _ => plane_through(mesh, edit rng))
    .filter(at => mesh.any(t => [t.a, t.b, t.c].any(p => at.height_of(p) != 0)))
  water = plane_through(mesh, edit rng)
  closed = slice(mesh, planes, waters: [water])
  expect closed.outlines.is_empty() and closed.areas().all(area => area == 0.0)
  expect closed.sections.all(section => section.immersed == [nothing])
  expect slice(mesh, planes).outlines.is_empty()

  open = slice(without_dry(mesh, water, edit rng), planes, waters: [water])
  expect open.outlines.is_empty() and open.sections.all(section => section.immersed == [nothing])
  open.expect_curves_at_tips()
}

test "a section that's over a hundred-thousandth thick is never a graze" (seed: u64) {
  var rng = random.new(seed)
  (x, y, z) = (signed(30, edit rng), signed(30, edit rng), signed(30, edit rng))
  (length, height) = (1 + rng.below(1 << pick([3, 20, 30], edit rng)), 2 + rng.below(70_000))
  (o, far, near) = (point(x, y, z), point(x + length, y, z), point(x, y + 1, z))
  top = point(x + signed(20, edit rng), y + signed(20, edit rng), z + height)
  spike = mesh_with([(o, near, far), (o, far, top), (o, top, near), (far, near, top)])
  expect slice(shuffled(spike, edit rng), [plane(0, 0, 1, top.z - 1)]).outlines.size == 1
}
