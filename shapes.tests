// Meshes and helpers that the tests share.

import random { Rng }
import ./geometry { Normal, Plane, Point, Position, Triangle }
import ./hull { Slicer }
import ./measures { Immersed }
import ./section { Curve, Outline, Section }

pub fn point(x: Int, y: Int, z: Int) -> Point { Point { x: i32(x), y: i32(y), z: i32(z) } }

pub fn at(x: F64, y: F64, z: F64 = 0.0) -> Position { Position { x, y, z } }

pub fn plane(x: Int, y: Int, z: Int, offset: Int) -> Plane {
  Plane { normal: Normal { x: i32(x), y: i32(y), z: i32(z) }, offset }
}

pub fn pick<T: Copy>(choices: [T], edit rng: Rng) -> T { choices[rng.below(choices.size)] }

// Returns a number of up to this many bits, with either sign.
pub fn signed(bits: Int, edit rng: Rng) -> Int { rng.below(2 << bits) - (1 << bits) }

pub fn quad(a: Point, b: Point, c: Point, d: Point) -> List<Triangle> {
  [Triangle { a, b, c }, Triangle { a, b: c, c: d }]
}

pub fn flipped(mesh: [Triangle]) -> List<Triangle> {
  mesh.map(t => Triangle { ..t, b: t.c, c: t.b })
}

// Returns the triangles in another order, each starting at any of its corners.
pub fn shuffled(mesh: [Triangle], edit rng: Rng) -> List<Triangle> {
  var mixed = copy mesh
  rng.shuffle(edit mixed)
  for edit t in mixed {
    for _ in 0..rng.below(3) { t = Triangle { a: t.b, b: t.c, c: t.a } }
  }

  mixed
}

// Moves each triangle's corners.
pub fn moved(mesh: [Triangle], move: fn(Point) -> Point) -> List<Triangle> {
  mesh.map(t => Triangle { a: move(t.a), b: move(t.b), c: move(t.c) })
}

// Leaves out some of the triangles that are wholly above a water.
pub fn without_dry(mesh: [Triangle], water: Plane, edit rng: Rng) -> List<Triangle> {
  odds = pick([1, 2, 10], edit rng)
  mesh.filter(t => [t.a, t.b, t.c].any(p => water.height_of(p) <= 0) or rng.below(odds) > 0)
}

// Returns parallel planes of any slope. Each is through one of the mesh's corners, next to it or
// part way to another.
pub fn planes_through(mesh: [Triangle], count: Size, edit rng: Rng) -> List<Plane> {
  bits = pick([0, 1, 20, 30, 31], edit rng)
  var parts = List.filled_by(3, _ => rng.below(2) * signed(bits, edit rng))
  parts[rng.below(3)] |= 1
  normal = plane(parts[0], parts[1], parts[2], 0).normal
  List.filled_by(count, _ => {
    Triangle { a, b, .. } = pick(mesh, edit rng)
    (level, other) =
      (normal.level_of(a), normal.level_of(pick([b, pick(mesh, edit rng).b], edit rng)))
    offsets = [level, level, level + 1, level - 1, (level + other) / 2, (2 * level + other) / 3]
    Plane { normal, offset: Int(pick(offsets, edit rng).clamp(Int.min_value(), Int.max_value())) }
  })
}

pub fn plane_through(mesh: [Triangle], edit rng: Rng) -> Plane {
  planes_through(mesh, 1, edit rng)[0]
}

pub fn whole(x: F64) -> Int {
  expect x == x.floor()
  x.to_int() else panic("it's on a small grid")
}

// Two triangles for each face, in the order -x, +x, -y, +y, -z, +z.
pub fn box(low: Point, high: Point) -> List<Triangle> {
  (a, b, c, d) =
    (low, Point { ..low, x: high.x }, Point { ..high, z: low.z }, Point { ..low, y: high.y })
  (e, f, g, h) =
    (Point { ..a, z: high.z }, Point { ..b, z: high.z }, high, Point { ..d, z: high.z })
  quad(a, e, h, d)
    + quad(b, c, g, f)
    + quad(a, b, f, e)
    + quad(c, d, h, g)
    + quad(a, d, c, b)
    + quad(e, f, g, h)
}

// Two cones that share a ring, which runs counterclockwise as seen from the top one's tip.
pub fn spindle(ring: [Point], top: Point, bottom: Point) -> List<Triangle> {
  var mesh = List<Triangle>()
  for at, a in ring {
    b = ring[(at + 1) % ring.size]
    mesh.extend([Triangle { a, b, c: top }, Triangle { a: b, b: a, c: bottom }])
  }

  mesh
}

// A hull that's 2 deep, with upright sides. Its deck's triangles are given by places in the rim.
pub fn pontoon(rim: [(Int, Int)], deck: [(Int, Int, Int)]) -> List<Triangle> {
  (low, high) = (rim.map(((x, y)) => point(x, y, 0)), rim.map(((x, y)) => point(x, y, 2)))
  var mesh = List<Triangle>()
  for at in 0..rim.size {
    next = (at + 1) % rim.size
    mesh.append(quad(low[at], low[next], high[next], high[at]))
  }

  mesh
    + flipped(deck.map(((a, b, c)) => Triangle { a: low[a], b: low[b], c: low[c] }))
    + deck.map(((a, b, c)) => Triangle { a: high[a], b: high[b], c: high[c] })
}

// Two slivers lie along y = 4, where the stem meets the bar. The stem's deck comes last.
pub fn tee() -> List<Triangle> {
  pontoon(
    [(0, 0), (9, 0), (9, 4), (6, 4), (6, 8), (3, 8), (3, 4), (0, 4)],
    [(0, 1, 2), (0, 2, 7), (7, 2, 3), (7, 3, 6), (6, 3, 4), (6, 4, 5)],
  )
}

// The skiff in README.md: its transom, its deck, and two triangles for each side.
pub fn skiff() -> List<Triangle> {
  (o, a, b) = (point(0, 0, 0), point(0, -80, 60), point(0, 80, 60))
  (foot, bow) = (point(300, 0, 0), point(400, 0, 60))
  mesh_with([(o, a, b), (a, bow, b), (o, foot, a), (foot, bow, a), (o, b, foot), (foot, b, bow)])
}

pub fn open_skiff() -> List<Triangle> { skiff()[..1] + skiff()[2..] }

// The open skiff, with a T-junction up the middle of its transom, which a sliver seals.
pub fn seamed_skiff() -> List<Triangle> {
  (o, a, b) = (point(0, 0, 0), point(0, -80, 60), point(0, 80, 60))
  (m, p) = (point(0, 0, 20), point(0, 0, 40))
  mesh_with([(o, a, p), (a, b, p), (b, o, m), (b, m, p), (o, p, m)]) + skiff()[2..]
}

// A box that has no top, with a closed hollow in it.
pub fn tank() -> List<Triangle> {
  box(point(0, 0, 0), point(10, 10, 10))[..10] + flipped(box(point(2, 2, 2), point(8, 6, 4)))
}

// A barge whose side has a T-junction at the deck's edge, and the triangle that it lacks, which
// only touches the deck there.
pub fn waiting_barge() -> (List<Triangle>, Triangle) {
  barge = box(point(0, 0, 0), point(10, 4, 2))
  (Triangle { a, b, c }, middle) = (barge[5], point(5, 0, 2))
  (left, right, foot) = (point(3, 0, 1), point(7, 0, 1), point(10, 0, 0))
  top = [(b, c, middle), (a, left, c), (left, middle, c), (right, b, middle)]
  bottom = [(a, right, left), (a, foot, right), (foot, b, right)]
  (barge[..4] + barge[6..] + mesh_with(top[..] + bottom), Triangle { a: left, b: right, c: middle })
}

pub fn mesh_with(corners: [(Point, Point, Point)]) -> List<Triangle> {
  corners.map(((a, b, c)) => Triangle { a, b, c })
}

pub data Sliced { outlines: List<Outline>, sections: List<Section>, curves: List<List<Curve>> }

// Slices a whole mesh. The outlines are sorted, so that two results can be compared.
pub fn slice(
  mesh: [Triangle],
  planes: [Plane],
  batch_size: Int = 1000,
  waters: [Plane] = [],
) -> Sliced {
  var slicer = Slicer.with_waters(planes, waters), outlines = List<Outline>()
  for batch in mesh.chunks(batch_size) { outlines.append(slicer.push(batch)) }
  outlines.sort_by(outline => (outline.plane, outline.points))
  Sliced { outlines, sections: slicer.report(), curves: slicer.curves() }
}

pub fn Sliced.areas(self) -> List<F64?> { @sections.map(section => section.area) }

// Returns each outline's points as text.
pub fn Sliced.drawn(self) -> List<Text> { @outlines.map(outline => text_of(outline.points)) }

// The same for the first plane's curves.
pub fn Sliced.curves_drawn(self) -> List<Text> { @curves[0].map(curve => text_of(curve.points)) }

fn text_of(points: [Position]) -> Text { points.map(p => "{p.x},{p.y},{p.z}").join(" ") }

// Writes the area, the centroid and the girth, rounded to this many places.
pub fn shown(found: Immersed?, places: Int = 4) -> Text {
  Immersed { area, centroid, girth } = found else return "no figures"
  place = centroid.map(p => [p.x, p.y, p.z].map(part => "{part.round_to(places)}").join(" "))
  "{area.round_to(places)}, {place else "none"}, {girth.round_to(places)}"
}

// Each loose end has to be the tip of just one curve, and any other curve has to end where it
// starts.
pub fn Sliced.expect_curves_at_tips(self) {
  for section in @sections {
    starts = section.loose_ends.filter(end => end.tip is :start).map(end => end.position)
    ends = section.loose_ends.filter(end => end.tip is :end).map(end => end.position)
    drawn = @curves[section.plane].map(curve => curve.points)
    (open, waiting) = (drawn[..starts.size], drawn[starts.size..])
    expect open.map(points => points[0]) == starts
    expect open.map(points => points[points.size - 1]).sorted() == ends.sorted()
    expect waiting.all(points => points.size > 3 and points.first() == points.last())
    expect waiting.is_empty() or not open.is_empty()
    for points in drawn {
      for at in 1..points.size { expect points[at] != points[at - 1] }
    }
  }
}

// Slices a mesh in many orders, which have to agree.
pub fn slice_any_way(mesh: [Triangle], planes: [Plane], waters: [Plane] = []) -> Sliced {
  var rng = random.new(1)
  sliced = slice(mesh, planes, waters: waters)
  for _ in 0..50 {
    expect slice(shuffled(mesh, edit rng), planes, 1 + rng.below(9), waters) == sliced
  }

  sliced
}
