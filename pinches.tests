// Slices closed meshes that are pinched: more than two triangles share an edge in the plane.

import random { Rng }
import ./clipped { expect_figures, place_at }
import ./geometry { Point, Triangle }
import ./hull { Slicer }
import ./lines { Line, add_up_the_same, any_runs_back, lines_along, lines_cut, lines_of, vector_to }
import ./shapes { Sliced, pick, plane, point, quad, shuffled, slice, without_dry }

const waterline = plane(0, 0, 1, 1)

// Reads triangles such as "000 011 010, 021 011 121", which have a digit for each coordinate.
fn mesh_of(text: Str) -> List<Triangle> {
  text.split(',').map(triangle => {
    corners = triangle.words().map(word => point(word[0] - '0', word[1] - '0', word[2] - '0'))
    Triangle { a: corners[0], b: corners[1], c: corners[2] }
  })
}

// Slices it in the order given and then in many others.
fn in_many_orders(mesh: [Triangle]) -> List<Sliced> {
  var rng = random.new(1)
  planes = [waterline]
  [slice(mesh, planes)] + List.filled_by(300, _ => slice(shuffled(mesh, edit rng), planes))
}

const spiked = """
  000 011 010, 021 011 121, 022 122 011, 110 100 000, 121 111 122, 122 222 121, 100 211 111,
  000 100 111, 121 010 020, 011 111 112, 111 121 222, 110 111 211, 011 021 010, 012 011 122,
  111 222 122, 012 022 011, 111 000 010, 110 211 100, 020 010 021, 011 010 121, 110 000 111,
  021 121 020, 010 011 111, 122 111 011, 111 122 112, 011 000 111, 012 122 022, 011 112 122
  """

test "a pinched edge beside an outline doesn't give it a spike" {
  for sliced in in_many_orders(mesh_of(spiked)) {
    expect sliced.drawn() == ["0,1,1 1,2,1 0,2,1"] and sliced.areas() == [0.5]
  }
}

const tied = """
  111 011 000, 000 100 111, 122 022 012, 211 201 100, 211 111 100, 111 211 212, 011 021 122,
  011 111 121, 121 111 010, 222 211 111, 212 201 101, 110 111 211, 011 012 022, 022 021 011,
  100 101 211, 000 010 111, 101 201 202, 101 201 211, 010 011 121, 111 110 000, 110 100 000,
  111 212 222, 101 202 212, 011 010 000, 222 212 211, 122 012 011, 201 101 100, 212 202 201,
  021 022 122, 100 110 211
  """

test "a pinched edge between two outlines doesn't tie them together" {
  for sliced in in_many_orders(mesh_of(tied)) {
    expect sliced.drawn() == ["0,1,1 1,1,1 1,2,1", "1,0,1 2,0,1 2,1,1"]
    expect sliced.outlines.map(outline => outline.area) == [0.5, 0.5]
    expect sliced.areas() == [1.0] and sliced.sections[0].outline_count == 2
  }
}

test "a pinched outline is handed over at once, though another chain is open" {
  stray = Triangle { a: point(5, 5, 0), b: point(6, 5, 0), c: point(5, 5, 2) }
  var slicer = Slicer.new([waterline])
  expect slicer.push([stray] + mesh_of(tied)).size == 2 and slicer.report()[0].area is none
}

const slit = """
  101 201 212, 212 211 101, 101 102 112, 122 022 011, 212 112 102, 011 021 122, 111 100 000,
  211 201 101, 211 200 100, 100 200 201, 021 022 122, 100 111 211, 211 101 100, 000 100 101,
  211 201 200, 201 211 212, 212 102 101, 101 112 212, 022 021 011, 211 111 101, 000 101 111,
  100 201 211
  """

test "a pinched edge inside an outline doesn't slit it" {
  for sliced in in_many_orders(mesh_of(slit)) {
    expect sliced.drawn() == ["1,0,1 2,0,1 2,1,1 1,1,1"]
      or sliced.drawn() == ["1,0,1 2,0,1 2,1,1", "1,0,1 2,1,1 1,1,1"]
    expect sliced.areas() == [1.0]
  }
}

// Returns some tetrahedra that share their corners. They make a closed mesh, though they may
// overlap, be flat or be inside out. Given even numbers, it crosses the waterline at an odd x.
fn tangle(in_plane: [Point], edit rng: Rng) -> List<Triangle> {
  corners = in_plane + List.filled_by(2 + rng.below(3), n => {
    point(4 * rng.below(500) + n % 2 * 2, 2 * rng.below(1000), n % 2 * 2)
  })

  var mesh = List<Triangle>()
  for _ in 0..2 + rng.below(30) {
    (a, b) = (pick(in_plane, edit rng), pick(in_plane, edit rng))
    (c, d) = (pick(corners, edit rng), pick(corners, edit rng))
    mesh.append(quad(a, b, c, d) + quad(b, a, d, c))
  }

  mesh
}

fn corners_of(mesh: [Triangle]) -> Set<Point> { Set.of(mesh.flat_map(t => [t.a, t.b, t.c])) }

// Splits some sides that lie in the waterline, each at a new corner, and seals them with slivers.
fn with_slivers(surface: [Triangle], edit rng: Rng) -> List<Triangle> {
  var mesh = shuffled(surface, edit rng), corners = corners_of(surface)
  for _ in 0..pick([0, 10, 100], edit rng) {
    at = rng.below(mesh.size)
    Triangle { a, b, c } = mesh[at]
    steps = Int(b.x - a.x).abs().gcd(Int(b.y - a.y).abs())
    if a.z != 1 or b.z != 1 or a == b or c == a or c == b { continue }
    part = 2 * rng.below(steps / 2)
    between = point(a.x + (b.x - a.x) / steps * part, a.y + (b.y - a.y) / steps * part, 1)
    if corners.has(between) { continue }
    corners.add(between)
    mesh[at] = Triangle { a, b, c: between }
    mesh.extend([Triangle { a, b: between, c }, Triangle { a: between, b, c }])
  }

  shuffled(mesh, edit rng)
}

// Returns those of the lines that run along the mesh's edges.
fn along_edges(lines: [Line], mesh: [Triangle]) -> List<Line> {
  corners = Set.of(corners_of(mesh).map(vector_to))
  lines.filter(((a, b)) => corners.has(a) and corners.has(b))
}

fn has_any_both_ways(lines: [Line]) -> Bool { lines.any(((a, b)) => lines.has((b, a))) }

// The outlines have to add up to the triangles' own segments, and the section to its outlines.
fn expect_nothing_lost(sliced: Sliced, mesh: [Triangle]) {
  lines = lines_cut(mesh, waterline)
  area = F64(lines.sum(((a, b)) => a[0] * b[1] - a[1] * b[0])) / 2.0
  expect add_up_the_same(sliced.outlines.flat_map(lines_of), lines)
  expect sliced.areas() == [area] and sliced.outlines.sum(outline => outline.area) == area
  expect sliced.sections[0].outline_count == sliced.outlines.size
}

test "no outline runs back over any part of an edge, however it's shared or split" (seed: u64) {
  var rng = random.new(seed)

  // No three of these are in line, so edges only overlap where slivers join them.
  in_plane = List.filled_by(3 + rng.below(4), n => point(64 * n, 64 * n * n, 1))
  mesh = with_slivers(tangle(in_plane, edit rng), edit rng)
  sliced = slice(mesh, [waterline], 1 + rng.below(50))
  expect_nothing_lost(sliced, mesh)
  for outline in sliced.outlines {
    expect not any_runs_back(along_edges(lines_of(outline), mesh))
  }
}

test "no outline draws a line both ways, even where slivers are pinched or repeated" (seed: u64) {
  var rng = random.new(seed)
  in_plane = List.filled_by(4 + rng.below(5), n => point(8 * (n % 4), 8 * (n / 4), 1))
  mesh = with_slivers(tangle(in_plane, edit rng), edit rng)
  sliced = slice(mesh, [waterline], 1 + rng.below(50))
  expect_nothing_lost(sliced, mesh)
  for outline in sliced.outlines {
    expect not has_any_both_ways(along_edges(lines_of(outline), mesh))
  }
}

test "the outlines and curves of part of a tangle have all of its cut, once" (seed: u64) {
  var rng = random.new(seed)
  in_plane = List.filled_by(4 + rng.below(5), n => point(8 * (n % 4), 8 * (n / 4), 1))
  odds = pick([2, 10, 50], edit rng)
  mesh = with_slivers(tangle(in_plane, edit rng), edit rng).filter(_ => rng.below(odds) > 0)
  sliced = slice(mesh, [waterline], 1 + rng.below(50))
  sliced.expect_curves_at_tips()

  var drawn = sliced.outlines.flat_map(lines_of)
  for curve in sliced.curves[0] {
    lines = lines_along(curve.points)
    expect not has_any_both_ways(along_edges(lines, mesh))
    drawn.append(lines)
  }

  expect add_up_the_same(drawn, lines_cut(mesh, waterline))
}

test "a tangle's girth is what's drawn, and dry triangles don't change its area" (seed: u64) {
  var rng = random.new(seed)
  in_plane = List.filled_by(4 + rng.below(5), n => point(8 * (n % 4), 8 * (n / 4), 1))
  mesh = with_slivers(tangle(in_plane, edit rng), edit rng)
  water = plane(rng.below(3) - 1, pick([-1, 1], edit rng), 0, rng.below(20))
  sliced = slice(mesh, [waterline], 1 + rng.below(50), [water])
  drawn = sliced.outlines.flat_map(lines_of).map(((a, b)) => (place_at(a), place_at(b)))
  all = sliced.sections[0].immersed[0]
  expect_figures(all, drawn, waterline, water, 2000.0)

  part =
    slice(without_dry(mesh, water, edit rng), [waterline], waters: [water]).sections[0].immersed[0]
  expect part is some(a) and all is some(b) and (a.area - b.area).abs() < 1e-7
}
