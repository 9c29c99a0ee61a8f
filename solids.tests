// Compares the slicer with a model that knows the solid, and not just its skin. Each solid is a
// heap of tetrahedra, so it has overhangs, tunnels and hollows, and the planes slope every way.

import random { Rng }
import ./clipped { expect_figures, expect_figures_unless_open, place_at }
import ./geometry { Plane, Point, Triangle }
import ./hull { Slicer }
import ./lines {
  Line, Vector, add_up_the_same, any_runs_back, facing, lines_along, lines_cut, lines_of, minus,
  turns_of,
}
import ./measures { Immersed }
import ./section { Outline }
import ./shapes { flipped, pick, plane, point, quad, shuffled, slice, without_dry }

// A cube is this wide, so that every point of a section is a whole number, even on an edge that
// spans the block.
const unit = 720_720

type Cell = [Vector; 4]

fn dot(a: Vector, b: Vector) -> Int { a[0] * b[0] + a[1] * b[1] + a[2] * b[2] }

// It's positive if the three run counterclockwise, as seen from where `toward` points.
fn turn(a: Vector, b: Vector, c: Vector, toward: Vector) -> Int { dot(facing(a, b, c), toward) }

// Returns the six tetrahedra of each cube in a block.
fn cells(width: Int) -> List<Cell> {
  var all = List<Cell>()
  for n in 0..width * width * width {
    for axes in [[0, 1, 2], [0, 2, 1], [1, 0, 2], [1, 2, 0], [2, 0, 1], [2, 1, 0]] {
      var cell = [[n % width * unit, n / width % width * unit, n / width / width * unit]; 4]
      for step, axis in axes {
        for later in step + 1..4 { cell[later][axis] += unit }
      }

      all.push(cell)
    }
  }

  all
}

fn faces(cell: Cell) -> List<Triangle> {
  [a, b, c, d] = cell.map(at => point(at[0], at[1], at[2])) else panic("a cell has four corners")
  mesh = quad(a, b, c, d) + quad(b, a, d, c)
  if turn(cell[0], cell[1], cell[2], minus(cell[3], cell[0])) < 0 { mesh } else { flipped(mesh) }
}

// Returns the faces that two cells don't share.
fn skin(solid: [Cell]) -> List<Triangle> {
  solid.flat_map(faces)
    .group_by(t => [t.a, t.b, t.c].sorted())
    .filter_map((_, same) => if same.size == 1 { some(same[0]) } else { none })
}

// Returns the sides of the polygon where a plane meets a cell, if that has any area.
fn cell_section(cell: Cell, normal: Vector, offset: Int) -> List<Line> {
  var corners = cell.filter(at => dot(at, normal) == offset)
  for a in cell {
    for b in cell {
      (up, down) = (dot(a, normal) - offset, offset - dot(b, normal))
      if up <= 0 or down <= 0 { continue }
      var between = a
      for k in 0..3 { between[k] = (a[k] * down + b[k] * up) / (up + down) }
      corners.push(between)
    }
  }

  if corners.size < 3 { return [] }
  corners
    .flat_map(a => corners.map(b => (a, b)))
    .filter(((a, b)) => a != b and corners.all(c => turn(a, b, c, normal) >= 0))
}

// The model: the sides that two cells' polygons don't share. A face between two cells counts once.
fn border(solid: [Cell], normal: Vector, offset: Int) -> List<Line> {
  lines = Set.of(solid.flat_map(cell => cell_section(cell, normal, offset)))
  lines.keys().filter(((a, b)) => not lines.has((b, a))).sorted()
}

fn triangles_along(mesh: [Triangle], a: Vector, b: Vector) -> Int {
  mesh.count(t => [a, b].all(end => [t.a, t.b, t.c].has(point(end[0], end[1], end[2]))))
}

// Two planes in three pass through a corner of the block's cubes.
fn any_planes(width: Int, edit rng: Rng) -> List<Plane> {
  List.filled_by(10, _ => {
    var normal = [rng.below(5) - 2, rng.below(3) - 1, pick([-2, -1, -1, 1, 1], edit rng)]
    rng.shuffle(edit normal)
    corner = [rng.below(width + 1), rng.below(width + 1), rng.below(width + 1)]
    plane(
      normal[0],
      normal[1],
      normal[2],
      unit * dot(normal, corner) + pick([0, 0, unit / 2], edit rng),
    )
  })
}

test "a solid's outlines have each side of its true section once, and no others" (seed: u64) {
  var rng = random.new(seed)
  density = 1 + rng.below(9)
  solid = cells(3).filter(_ => rng.below(10) < density)
  planes = any_planes(3, edit rng)
  mesh = shuffled(skin(solid), edit rng)
  sliced = slice(mesh, planes, 1 + rng.below(300))
  for lines in sliced.outlines.map(lines_of) { expect lines.all(((a, b)) => not lines.has((b, a))) }
  for index, Plane { normal, offset } in planes {
    found = sliced.outlines.filter(outline => outline.plane == index).flat_map(lines_of)

    // Two outlines may touch along an edge that more than two triangles share, as NOTES.md says.
    var outer = List<Line>()
    for (a, b) in found {
      if outer.find((b, a)) is some(at) and triangles_along(mesh, a, b) > 2 {
        outer.remove(at)
      } else {
        outer.push((a, b))
      }
    }

    expect outer.sorted() == border(solid, [normal.x, normal.y, normal.z], offset)
    expect sliced.sections[index].area is not none
  }
}

// Adds and removes cells at random, but never so that more than two faces share an edge.
fn sound_skin(edit rng: Rng) -> List<Triangle> {
  var solid = if rng.below(2) == 0 { cells(2) } else { [] }
  for _ in 0..30 {
    cell = pick(cells(2), edit rng)
    changed = if solid.has(cell) { solid.filter(other => other != cell) } else { solid + [cell] }
    sides = skin(changed).flat_map(t => [(t.a, t.b), (t.b, t.c), (t.c, t.a)])
    if Set.of(sides).size == sides.size { solid = changed }
  }

  skin(solid)
}

fn expect_any_order(mesh: [Triangle], planes: [Plane], edit rng: Rng) {
  waters = copy any_planes(3, edit rng)[..2]
  var slicer = Slicer.with_waters(planes, waters), handed = List<Outline>(), done = 0
  for batch in mesh.chunks(1 + mesh.size / 5) {
    handed.append(slicer.push(batch))
    done += batch.size
    again = slice(shuffled(mesh[..done], edit rng), planes, waters: waters)
    expect handed.sorted_by(outline => (outline.plane, outline.points)) == again.outlines
    expect slicer.report() == again.sections and slicer.curves() == again.curves
  }
}

test "each push hands over just the outlines that the triangles so far give in any other order" (
  seed: u64,
) {
  var rng = random.new(seed)
  (mesh, planes) = (shuffled(sound_skin(edit rng), edit rng), any_planes(2, edit rng))
  expect_any_order(mesh, planes, edit rng)
}

// Returns a heap of whole cubes, whose flat faces have all sorts of shapes. No two cubes touch
// along just an edge.
fn sound_heap(edit rng: Rng) -> List<Cell> {
  var is_filled = [rng.below(2) == 0; 27]
  for _ in 0..40 {
    n = rng.below(27)
    is_filled[n] = not is_filled[n]
    if has_pinched_edge(is_filled) { is_filled[n] = not is_filled[n] }
  }

  all = cells(3)
  List.filled_by(all.size, at => at).filter(at => is_filled[at / 6]).map(at => all[at])
}

fn has_pinched_edge(is_filled: [Bool; 27]) -> Bool {
  for n in 0..27 {
    for (i, j) in [(1, 3), (1, 9), (3, 9)] {
      if n / i % 3 == 2 or n / j % 3 == 2 { continue }
      around = (is_filled[n], is_filled[n + i], is_filled[n + i + j], is_filled[n + j])
      if around is (true, false, true, false) | (false, true, false, true) { return true }
    }
  }

  false
}

fn in_cubes(p: Point) -> Vector { [p.x / unit, p.y / unit, p.z / unit] }

// Returns the same surface in other triangles, many of them slivers. Each step swaps the edge that
// two triangles share for their other diagonal.
fn remeshed(surface: [Triangle], edit rng: Rng) -> List<Triangle> {
  var third = Map<(Point, Point), Point>()
  for t in surface { note_sides(edit third, t.a, t.b, t.c) }
  for _ in 0..4 * surface.size {
    (a, b) = copy third.key_at(rng.below(third.size))
    (c, d) = (third[(a, b)], third[(b, a)])
    if c == d or third.has((c, d)) or not keeps_surface([a, b, c, d].map(in_cubes)) { continue }
    third.swap_remove((a, b))
    third.swap_remove((b, a))
    note_sides(edit third, a, d, c)
    note_sides(edit third, b, c, d)
  }

  third.map(((a, b), c) => Triangle { a, b, c }).filter(t => t.a < t.b and t.a < t.c)
}

fn note_sides(edit third: Map<(Point, Point), Point>, a: Point, b: Point, c: Point) {
  third[(a, b)] = c
  third[(b, c)] = a
  third[(c, a)] = b
}

// Whether the four are in one plane, and neither diagonal folds a triangle back over the other.
fn keeps_surface(corners: [Vector]) -> Bool {
  [a, b, c, d] = corners else panic("two triangles have four corners")
  turn(a, b, c, minus(d, a)) == 0
    and turn(a, b, c, facing(b, a, d)) >= 0
    and turn(a, d, c, facing(b, c, d)) >= 0
}

// Most of these hold some of the cubes' faces.
fn heap_planes(edit rng: Rng) -> List<Plane> {
  var planes = copy any_planes(3, edit rng)[..3]
  for n in 0..12 {
    var normal = [0; 3]
    normal[n % 3] = pick([-1, 1], edit rng)
    planes.push(plane(normal[0], normal[1], normal[2], normal[n % 3] * (n / 3) * unit))
  }

  planes
}

test "a solid's outlines draw its true section once, however its skin is meshed" (seed: u64) {
  var rng = random.new(seed)
  (solid, planes) = (sound_heap(edit rng), heap_planes(edit rng))
  mesh = shuffled(remeshed(skin(solid), edit rng), edit rng)
  sliced = slice(mesh, planes, 1 + rng.below(300))
  for index, Plane { normal, offset } in planes {
    found = sliced.outlines.filter(outline => outline.plane == index)
    expect turns_of(found.flat_map(lines_of))
      == turns_of(border(solid, [normal.x, normal.y, normal.z], offset))
    expect sliced.sections[index].area is not none
    expect sliced.sections[index].outline_count == found.size
  }
}

test "slivers don't make a push's outlines depend on the order" (seed: u64) {
  var rng = random.new(seed)
  mesh = shuffled(remeshed(skin(sound_heap(edit rng)), edit rng), edit rng)
  planes = heap_planes(edit rng).filter(_ => rng.below(3) == 0)
  expect_any_order(mesh, planes, edit rng)
}

fn is_sliver(t: Triangle) -> Bool {
  facing(in_cubes(t.a), in_cubes(t.b), in_cubes(t.c)) == [0, 0, 0]
}

test "a holed solid's outlines and curves have all of its cut, and none of a sealed seam" (
  seed: u64,
) {
  var rng = random.new(seed)
  (odds, is_sealed) = (pick([2, 5, 30], edit rng), rng.below(3) > 0)
  mesh = shuffled(remeshed(skin(sound_heap(edit rng)), edit rng), edit rng)
    .filter(t => (is_sealed and is_sliver(t)) or rng.below(odds) > 0)
  planes = heap_planes(edit rng)
  sliced = slice(mesh, planes, 1 + rng.below(300))
  sliced.expect_curves_at_tips()
  for index, at in planes {
    drawn = sliced.outlines.filter(outline => outline.plane == index).flat_map(lines_of)
      + sliced.curves[index].flat_map(curve => lines_along(curve.points))

    expect add_up_the_same(drawn, lines_cut(mesh, at))
    expect not is_sealed or not any_runs_back(drawn)
  }
}

test "a solid has the figures of its true section, with or without what's above the water" (
  seed: u64,
) {
  var rng = random.new(seed)
  solid = sound_heap(edit rng)
  planes = heap_planes(edit rng).filter(_ => rng.below(3) == 0)
  waters = heap_planes(edit rng).filter(_ => rng.below(5) == 0)
  mesh = shuffled(remeshed(skin(solid), edit rng), edit rng)
  sliced = slice(mesh, planes, 1 + rng.below(300), waters)
  expect sliced.outlines == slice(mesh, planes).outlines
  for index, at in planes {
    lines = border(solid, [at.normal.x, at.normal.y, at.normal.z], at.offset)
      .map(((a, b)) => (place_at(a), place_at(b)))
    for number, water in waters {
      expect_figures(sliced.sections[index].immersed[number], lines, at, water, F64(3 * unit))
    }
  }

  for number, water in waters {
    for index, part in slice(without_dry(mesh, water, edit rng), planes, waters: waters).sections {
      expect_figures_unless_open(part, planes[index], waters)
      expect_near(part.immersed[number], sliced.sections[index].immersed[number])
    }
  }
}

// Sewing can divide a line at other points when some of its seam is missing, so they may round
// apart.
fn expect_near(found: Immersed?, expected: Immersed?) {
  (some(a), some(b)) = (found, expected) else panic("no loose end is under water")
  expect (a.area - b.area).abs() <= 1e-13 * b.area and (a.girth - b.girth).abs() <= 1e-13 * b.girth
  match (a.centroid, b.centroid) {
    (some(p), some(q)) => {
      expect (p.x - q.x).abs() + (p.y - q.y).abs() + (p.z - q.z).abs() < 1e-7
    }
    else => { expect a.centroid == b.centroid }
  }
}
