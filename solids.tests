// Compares the slicer with a model that knows the solid, and not just its skin. Each solid is a
// heap of tetrahedra, so it has overhangs, tunnels and hollows, and the planes slope every way.

import random { Rng }
import ./geometry { Plane, Point, Triangle }
import ./hull { Slicer }
import ./section { Outline }
import ./shapes { flipped, pick, plane, point, quad, shuffled, slice, whole }

// A cube is this wide, so that every point of a section is a whole number.
const unit = 120

type Vector = [Int; 3]
type Cell = [Vector; 4]
type Line = (Vector, Vector)

fn minus(a: Vector, b: Vector) -> Vector { [a[0] - b[0], a[1] - b[1], a[2] - b[2]] }
fn dot(a: Vector, b: Vector) -> Int { a[0] * b[0] + a[1] * b[1] + a[2] * b[2] }

// It's positive if the three run counterclockwise, as seen from where `toward` points.
fn turn(a: Vector, b: Vector, c: Vector, toward: Vector) -> Int {
  (u, v) = (minus(b, a), minus(c, a))
  dot([u[1] * v[2] - u[2] * v[1], u[2] * v[0] - u[0] * v[2], u[0] * v[1] - u[1] * v[0]], toward)
}

// Returns the six tetrahedra of each cube in a block.
fn cells(width: Int) -> List<Cell> {
  var all = List<Cell>()
  for n in 0..width * width * width {
    for axes in [[0, 1, 2], [0, 2, 1], [1, 0, 2], [1, 2, 0], [2, 0, 1], [2, 1, 0]] {
      var cell = [[n % width * unit, n / width % width * unit, n / width / width * unit]; 4]
      for step, axis in axes {
        for later in step + 1..4 { cell[later][axis] += unit }
      }

      all.push(cell)
    }
  }

  all
}

fn faces(cell: Cell) -> List<Triangle> {
  [a, b, c, d] = cell.map(at => point(at[0], at[1], at[2])) else panic("a cell has four corners")
  mesh = quad(a, b, c, d) + quad(b, a, d, c)
  if turn(cell[0], cell[1], cell[2], minus(cell[3], cell[0])) < 0 { mesh } else { flipped(mesh) }
}

// Returns the faces that two cells don't share.
fn skin(solid: [Cell]) -> List<Triangle> {
  solid.flat_map(faces)
    .group_by(t => [t.a, t.b, t.c].sorted())
    .filter_map((_, same) => if same.size == 1 { some(same[0]) } else { none })
}

// Returns the sides of the polygon where a plane meets a cell, if that has any area.
fn cell_section(cell: Cell, normal: Vector, offset: Int) -> List<Line> {
  var corners = cell.filter(at => dot(at, normal) == offset)
  for a in cell {
    for b in cell {
      (up, down) = (dot(a, normal) - offset, offset - dot(b, normal))
      if up <= 0 or down <= 0 { continue }
      var between = a
      for k in 0..3 { between[k] = (a[k] * down + b[k] * up) / (up + down) }
      corners.push(between)
    }
  }

  if corners.size < 3 { return [] }
  corners
    .flat_map(a => corners.map(b => (a, b)))
    .filter(((a, b)) => a != b and corners.all(c => turn(a, b, c, normal) >= 0))
}

// The model: the sides that two cells' polygons don't share. A face between two cells counts once.
fn border(solid: [Cell], normal: Vector, offset: Int) -> List<Line> {
  lines = Set.of(solid.flat_map(cell => cell_section(cell, normal, offset)))
  lines.keys().filter(((a, b)) => not lines.has((b, a))).sorted()
}

fn lines_of(outline: Outline) -> List<Line> {
  corners: List<Vector> = outline.points.map(p => [whole(p.x), whole(p.y), whole(p.z)])
  List.filled_by(corners.size, at => (corners[at], corners[(at + 1) % corners.size]))
}

fn triangles_along(mesh: [Triangle], a: Vector, b: Vector) -> Int {
  mesh.count(t => [a, b].all(end => [t.a, t.b, t.c].has(point(end[0], end[1], end[2]))))
}

// Two planes in three pass through a corner of the block's cubes.
fn any_planes(width: Int, edit rng: Rng) -> List<Plane> {
  List.filled_by(10, _ => {
    var normal = [rng.below(5) - 2, rng.below(3) - 1, pick([-2, -1, -1, 1, 1], edit rng)]
    rng.shuffle(edit normal)
    corner = [rng.below(width + 1), rng.below(width + 1), rng.below(width + 1)]
    plane(
      normal[0],
      normal[1],
      normal[2],
      unit * dot(normal, corner) + pick([0, 0, unit / 2], edit rng),
    )
  })
}

test "a solid's outlines have each side of its true section once, and no others" (seed: u64) {
  var rng = random.new(seed)
  density = 1 + rng.below(9)
  solid = cells(3).filter(_ => rng.below(10) < density)
  planes = any_planes(3, edit rng)
  mesh = shuffled(skin(solid), edit rng)
  sliced = slice(mesh, planes, 1 + rng.below(300))
  for index, Plane { normal, offset } in planes {
    found = sliced.outlines.filter(outline => outline.plane == index).flat_map(lines_of)

    // Two outlines may touch along an edge that more than two triangles share, as NOTES.md says.
    var outer = List<Line>()
    for (a, b) in found {
      if outer.find((b, a)) is some(at) and triangles_along(mesh, a, b) > 2 {
        outer.remove(at)
      } else {
        outer.push((a, b))
      }
    }

    expect outer.sorted() == border(solid, [normal.x, normal.y, normal.z], offset)
    expect sliced.sections[index].area is not none
  }
}

// Adds and removes cells at random, but never so that more than two faces share an edge.
fn sound_skin(edit rng: Rng) -> List<Triangle> {
  var solid = if rng.below(2) == 0 { cells(2) } else { [] }
  for _ in 0..30 {
    cell = pick(cells(2), edit rng)
    changed = if solid.has(cell) { solid.filter(other => other != cell) } else { solid + [cell] }
    sides = skin(changed).flat_map(t => [(t.a, t.b), (t.b, t.c), (t.c, t.a)])
    if Set.of(sides).size == sides.size { solid = changed }
  }

  skin(solid)
}

test "each push hands over just the outlines that the triangles so far give in any other order" (
  seed: u64,
) {
  var rng = random.new(seed)
  (mesh, planes) = (shuffled(sound_skin(edit rng), edit rng), any_planes(2, edit rng))
  var slicer = Slicer.new(planes), handed = List<Outline>(), done = 0
  for batch in mesh.chunks(1 + mesh.size / 5) {
    handed.append(slicer.push(batch))
    done += batch.size
    again = slice(shuffled(mesh[..done], edit rng), planes)
    expect handed.sorted_by(outline => (outline.plane, outline.points)) == again.outlines
    expect slicer.report() == again.sections
  }
}
