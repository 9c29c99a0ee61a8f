// Compares the slicer with plain models that keep the whole mesh. The meshes are on tiny grids, so
// that vertices, edges and faces land in the planes all the time.

import random { Rng }
import ./geometry { Point, Triangle }
import ./shapes { Sliced, box, moved, pick, plane, point, quad, shuffled, slice, whole }

// A segment as seen from above: the x and y of its start, and of its end.
type Side = ((Int, Int), (Int, Int))

fn sides(polygon: [(Int, Int)]) -> List<Side> {
  List.filled_by(polygon.size, at => (polygon[at], polygon[(at + 1) % polygon.size]))
}

fn sides_drawn(sliced: Sliced) -> List<Side> {
  sliced.outlines
    .flat_map(outline => sides(outline.points.map(p => (whole(p.x), whole(p.y)))))
    .sorted()
}

// An island is a square of hills on top of an upturned pyramid. Its heights are 0, 2, 4 or 6, and
// its cells are 12 wide, so that every contour's points are whole numbers.
const cells = 5

fn hills(edit rng: Rng, height_at: fn(Int, Int) -> Int) -> List<Triangle> {
  var mesh = List<Triangle>()
  for x in 0..cells {
    for y in 0..cells {
      var corners = [(x, y), (x + 1, y), (x + 1, y + 1), (x, y + 1)].map(((i, j)) => {
        is_shore = i == 0 or j == 0 or i == cells or j == cells
        point(12 * i, 12 * j, if is_shore { 0 } else { height_at(i, j) })
      })

      corners.rotate_left(rng.below(2))  // This chooses the cell's diagonal.
      mesh.append(quad(corners[0], corners[1], corners[2], corners[3]))
    }
  }

  mesh
}

fn island(land: [Triangle]) -> List<Triangle> {
  edges = land.flat_map(t => [(t.a, t.b), (t.b, t.c), (t.c, t.a)])
  shore = edges.filter(((a, b)) => not edges.has((b, a)))
  land + shore.map(((a, b)) => Triangle { a: b, b: a, c: point(30, 30, -9) })
}

// The model: clip each triangle to what's at or above the level, drop what has no area, and keep
// the sides that two of the pieces don't share.
fn contour(land: [Triangle], level: Int) -> List<Side> {
  var lines = List<Side>()
  for t in land {
    var piece = List<(Int, Int)>()
    for (a, b) in [(t.a, t.b), (t.b, t.c), (t.c, t.a)] {
      if a.z >= level { piece.push((a.x, a.y)) }
      if (a.z - level) * (b.z - level) < 0 {
        piece.push(
          (
            a.x + (b.x - a.x) * (level - a.z) / (b.z - a.z),
            a.y + (b.y - a.y) * (level - a.z) / (b.z - a.z),
          )
        )
      }
    }

    if piece.size >= 3 { lines.append(sides(piece)) }
  }

  lines.filter(((a, b)) => not lines.has((b, a))).sorted()
}

test "an island's outlines have just the model's segments, in any order of triangles" (seed: u64) {
  var rng = random.new(seed)
  steps = 2 + rng.below(3)
  heights = List.filled_by(cells * cells, _ => 2 * rng.below(steps))
  land = hills(edit rng, (x, y) => heights[x * cells + y])
  (dx, dy) = (rng.below(5) - 2, rng.below(5) - 2)
  mesh = moved(island(land), p => point(p.x, p.y, p.z + dx * p.x + dy * p.y))
  for level in 0..=6 {
    expected = contour(land, level)
    twice_shadow = expected.sum(((a, b)) => a.0 * b.1 - a.1 * b.0)
    expected_area = F64(twice_shadow) / 2.0 * F64(1 + dx * dx + dy * dy).sqrt()

    from_above = slice(mesh, [plane(-dx, -dy, 1, level)])
    expect sides_drawn(from_above) == expected
    expect from_above.sections[0].area is some(area) and (area - expected_area).abs() < 1e-9
    expect slice(shuffled(mesh, edit rng), [plane(-dx, -dy, 1, level)], 1 + rng.below(9))
      == from_above

    from_below = slice(shuffled(mesh, edit rng), [plane(dx, dy, -1, -level)])
    expect sides_drawn(from_below) == expected.map(((a, b)) => (b, a)).sorted()
    expect from_below.areas() == from_above.areas()
  }
}

test "a crater's rim in the plane isn't traced once from each side" {
  var rng = random.new(1)
  land =
    hills(edit rng, (x, y) => if 1 <= x <= 3 and 1 <= y <= 3 and (x, y) != (2, 2) { 2 } else { 0 })
  lines = sides_drawn(slice(island(land), [plane(0, 0, 1, 2)]))
  expect lines == contour(land, 2)
  expect lines.all(((a, b)) => not lines.has((b, a)))
}

// Returns land on the left of a row of points that are 2 high. Some of it is level, and the rest
// slopes down.
fn bank(row: [Point], y: Int, edit rng: Rng) -> List<Triangle> {
  tips = row.map(p => point(p.x, y, pick([0, 2, 2], edit rng)))
  var land = List<Triangle>()
  for at in 0..row.size - 1 {
    land.push(Triangle { a: row[at], b: row[at + 1], c: tips[at] })
    if at > 0 {
      land.push(Triangle { a: row[at], b: tips[at], c: tips[at - 1] })
    }
  }

  land
}

// Fills a crack of no width.
fn slivers(take rim: List<Point>, edit rng: Rng) -> List<Triangle> {
  var mesh = List<Triangle>()
  while rim.size > 2 {
    rim.rotate_left(rng.below(rim.size))
    mesh.push(Triangle { a: rim[2], b: rim[1], c: rim[0] })
    rim.remove(1)
  }

  mesh
}

// Divides the lines that are along y = 0 at each point of the grid.
fn in_steps(lines: [Side]) -> List<Side> {
  var steps = lines.filter(((a, b)) => a.1 != 0 or b.1 != 0)
  for (a, b) in lines.filter(((a, b)) => a.1 == 0 and b.1 == 0) {
    way = (b.0 - a.0).sign()
    for n in 0..(b.0 - a.0).abs() { steps.push(((a.0 + way * n, 0), (a.0 + way * (n + 1), 0))) }
  }

  steps.sorted()
}

test "two banks that a long seam of slivers joins are drawn as one piece of land" (seed: u64) {
  var rng = random.new(seed)
  (first, last) = (point(0, 0, 2), point(30, 0, 2))
  between = List.filled_by(29, x => point(x + 1, 0, 2)).filter(p => p.x == 15 or rng.below(2) == 0)
  north = between.filter(_ => rng.below(2) == 0)
  south = between.filter(p => not north.has(p)).reversed()
  land = bank([first] + north + [last], 5, edit rng) + bank([last] + south + [first], -5, edit rng)
  mesh = island(land + slivers([first] + north + [last] + south, edit rng))
  drawn = in_steps(contour(land, 2))

  sliced = slice(mesh, [plane(0, 0, 1, 2)])
  expect in_steps(sides_drawn(sliced)) == drawn.filter(((a, b)) => not drawn.has((b, a)))
  expect slice(shuffled(mesh, edit rng), [plane(0, 0, 1, 2)], 1 + rng.below(9)) == sliced
}

// Returns the skin of some cubes that are 2 wide. Cubes may touch along only an edge.
fn skin(cubes: [(Int, Int, Int)]) -> List<Triangle> {
  var mesh = List<Triangle>()
  for (x, y, z) in cubes {
    faces = box(point(2 * x, 2 * y, 2 * z), point(2 * x + 2, 2 * y + 2, 2 * z + 2))
    for face, (i, j, k) in [(-1, 0, 0), (1, 0, 0), (0, -1, 0), (0, 1, 0), (0, 0, -1), (0, 0, 1)] {
      if not cubes.has((x + i, y + j, z + k)) { mesh.extend(faces[2 * face..2 * face + 2]) }
    }
  }

  mesh
}

test "a heap of cubes has the area of those that the plane touches" (seed: u64) {
  var rng = random.new(seed)
  cubes = List.filled_by(27, n => (n % 3, n / 3 % 3, n / 9)).filter(_ => rng.below(2) == 0)
  planes = List.filled_by(9, n => plane(1, 0, 0, 7 - n))
  sliced = slice(shuffled(skin(cubes), edit rng), planes)
  for section in sliced.sections {
    x = planes[section.plane].offset
    touched = cubes.filter(cube => 2 * cube.0 <= x <= 2 * cube.0 + 2).map(cube => (cube.1, cube.2))
    expect section.area == F64(4 * Set.of(touched).size)
  }
}

test "any tetrahedron closes at any plane through a corner or near one" (
  corners: [Point; 4],
  normal: (i32, i32, i16),
  nudge: i8,
  seed: u64,
) {
  var rng = random.new(seed)
  [a, b, c, d] = corners
  (x, y, z) = (normal.0 / 2, normal.1 / 2, normal.2 | 1)
  planes = corners.map(p => plane(x, y, z, Int(x) * p.x + Int(y) * p.y + Int(z) * p.z + nudge))
  mesh = quad(a, b, c, d) + quad(b, a, d, c)
  sliced = slice(mesh, planes)
  expect sliced.areas().all(area => area is some(value) and value.is_finite())
  expect slice(shuffled(mesh, edit rng), planes).areas() == sliced.areas()
}

test "loose ends are on just the cut edges that lack a partner, however broken the mesh" (
  seed: u64,
) {
  var rng = random.new(seed)
  corners = List.filled_by(5, n => point(n, rng.below(3), rng.below(3) - 1))
  mesh = List.filled_by(rng.below(14), _ => {
    Triangle { a: corners[rng.below(5)], b: corners[rng.below(5)], c: corners[rng.below(5)] }
  })

  edges = mesh.flat_map(t => [(t.a, t.b), (t.b, t.c), (t.c, t.a)])
  sliced = slice(mesh, [plane(0, 0, 1, 0)])
  section = sliced.sections[0]
  sliced.expect_curves_at_tips()
  for upper in corners {
    for lower in corners {
      is_cut = (upper.z, lower.z) is (1, -1) | (0, -1) | (0, 0)
      unpaired = edges.count(e => e == (upper, lower)) - edges.count(e => e == (lower, upper))
      tips = section.loose_ends.filter(end => end.edge.upper == upper and end.edge.lower == lower)
      expect tips.size == if is_cut { unpaired.abs() } else { 0 }
      expect tips.all(end => (end.tip is :start) == (unpaired > 0))
    }
  }

  expect (section.area is none) == (section.loose_ends.size > 0)
  again = slice(shuffled(mesh, edit rng), [plane(0, 0, 1, 0)]).sections[0]
  expect again.loose_ends == section.loose_ends and again.area == section.area
}
