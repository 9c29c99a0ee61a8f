// Compares the slicer with the plain one, and a mirrored half with its whole hull, after every
// push.

import random { Rng }
import ./geometry { Plane, Point, Triangle }
import ./hull { HalfSlicer, NegativeY, Slicer }
import ./plain { PlainSlicer }
import ./shapes { box, flipped, moved, pick, plane, planes_through, point, signed }

fn expect_same(mesh: [Triangle], planes: [Plane], batch_size: Int) {
  var slicer = Slicer.new(planes), model = PlainSlicer.new(planes)
  var flat = Slicer.new(planes), coordinates = List<i32>()
  for batch in mesh.chunks(batch_size) {
    closed = model.push(batch)
    geometry.flatten(batch, edit coordinates)
    expect slicer.push(batch) == closed and flat.push_coordinates(coordinates) == closed

    // Only one of the two is asked, so this also shows that asking changes nothing.
    expect slicer.report() == model.report() and slicer.curves() == model.curves()
  }
}

// Returns a few families of parallel planes, in any order.
fn families_through(mesh: [Triangle], edit rng: Rng) -> List<Plane> {
  var planes = List<Plane>()
  for _ in 0..3 {
    planes.append(planes_through(mesh, pick([1, 2, 5], edit rng), edit rng))
  }

  rng.shuffle(edit planes)
  planes
}

fn middle(a: Point, b: Point) -> Point {
  point((Int(a.x) + b.x) / 2, (Int(a.y) + b.y) / 2, (Int(a.z) + b.z) / 2)
}

// Returns a box of any size, anywhere on the grid, whose triangles are quartered this many times.
fn fine_box(splits: Int, edit rng: Rng) -> List<Triangle> {
  (place, size) = pick([(3, 4), (30, 4), (26, 14), (0, 31)], edit rng)
  center = List.filled_by(3, _ => signed(place, edit rng) + 1)
  low = center.map(at => at - 1 - rng.below((1 << size) - 1))
  high = center.map(at => at + rng.below((1 << size) - 1))
  var mesh = box(point(low[0], low[1], low[2]), point(high[0], high[1], high[2]))
  for _ in 0..splits {
    mesh = mesh.flat_map(t => {
      (a, b, c) = (middle(t.b, t.c), middle(t.c, t.a), middle(t.a, t.b))
      [
        Triangle { a: t.a, b: c, c: b },
        Triangle { a: c, b: t.b, c: a },
        Triangle { a: b, b: a, c: t.c },
        Triangle { a, b, c },
      ]
    })
  }

  mesh
}

test "a box gives the plain answers, with triangles lost, flipped or repeated" (seed: u64) {
  var rng = random.new(seed)
  var mesh = fine_box(rng.below(3), edit rng)
  planes = families_through(mesh, edit rng)
  if rng.below(2) == 0 { rng.shuffle(edit mesh) }
  part = copy mesh[..rng.below(mesh.size)]
  match rng.below(5) {
    0 => mesh = part
    1 => mesh.append(flipped(part))
    2 => mesh.append(part + mesh)
    else => {}
  }

  if rng.below(2) == 0 { rng.shuffle(edit mesh) }
  expect_same(mesh, planes, 1 + mesh.size / (1 + rng.below(4)))
}

test "a jumble of triangles on a few corners gives the plain answers" (seed: u64) {
  var rng = random.new(seed)
  mesh = jumble(edit rng)
  expect_same(mesh, families_through(mesh, edit rng), 1 + rng.below(40))
}

test "curves through repeated slivers don't depend on how their ends are stored" {
  // Each word is a triangle, and each digit is one of the corners.
  corners = [point(0, 1, -1), point(0, 1, 0), point(0, 1, 1), point(1, 1, 1)]
  words = """
    211 130 033 022 000 000 201 230 301 030 310 212 123 213 331 232 001 233 233 033 310 001 223
    103 323 100 100 031 030 210 100 313 322 310 020 320 020 210 200 100 030 211 320 313 011 123
    203 300 323 202 123 320 110 021 030 022 330 310 132 032 233 220 010 302 212 203 331 333 033
    """

  mesh = words.words().map(word => {
    Triangle { a: corners[word[0] - '0'], b: corners[word[1] - '0'], c: corners[word[2] - '0'] }
  })

  planes = [0, -1, 1].map(x => plane(1, 0, 0, x)) + [0, 1].map(y => plane(0, 1, 0, y))
  expect_same(mesh, planes + [plane(0, 1, -217_599, 0)], 16)
}

// Returns any triangles at all on a few corners, so they seldom make a surface.
fn jumble(edit rng: Rng) -> List<Triangle> {
  bits = pick([0, 1, 15, 31], edit rng)
  corners = List.filled_by(4 + rng.below(4), _ => {
    point(
      signed(bits, edit rng),
      signed(bits, edit rng),
      signed(pick([0, bits], edit rng), edit rng),
    )
  })

  List.filled_by(1 + rng.below(80), _ => {
    Triangle { a: pick(corners, edit rng), b: pick(corners, edit rng), c: pick(corners, edit rng) }
  })
}

test "thousands of triangles at a time give the plain answers" {
  set_time_limit(120s)
  var rng = random.new(u64(each(0..4)))
  var mesh = fine_box(5, edit rng)
  if each(false, true) { rng.shuffle(edit mesh) }
  top = mesh.map(t => t.a.z).max() else panic("a box has triangles")
  deck = [plane(0, 0, 1, top), plane(0, 0, -1, -Int(top))]
  expect_same(mesh, families_through(mesh, edit rng) + deck, 5001)
}

test "faces in a sloping plane give the plain answers, however they overlap" (seed: u64) {
  var rng = random.new(seed)
  (a, b, c) = (signed(2, edit rng), signed(2, edit rng), signed(2, edit rng) | 1)
  origin = point(signed(30, edit rng), signed(30, edit rng), signed(30, edit rng))
  corners = List.filled_by(7, n => {
    (u, v, rise) = (signed(3, edit rng), signed(3, edit rng), if n < 2 { 1 - 2 * n } else { 0 })
    point(origin.x + c * u, origin.y + c * v, origin.z - a * u - b * v + rise)
  })

  mesh = List.filled_by(1 + rng.below(60), _ => {
    Triangle { a: pick(corners, edit rng), b: pick(corners, edit rng), c: pick(corners, edit rng) }
  })

  offset = a * origin.x + b * origin.y + c * origin.z
  expect_same(mesh, [plane(a, b, c, offset)], 1 + rng.below(20))
}

// Returns each triangle, and then its image in y = 0.
fn written_out(half: [Triangle]) -> List<Triangle> {
  half.flat_map(t => [t] + flipped(moved([t], p => point(p.x, -Int(p.y), p.z))))
}

// Moves what's below y = 0 onto it, which leaves faces, slivers and repeated corners there.
fn pressed(mesh: [Triangle]) -> List<Triangle> { moved(mesh, p => Point { ..p, y: max(p.y, 0) }) }

fn without_walls(half: [Triangle]) -> List<Triangle> {
  half.filter(t => [t.a, t.b, t.c].any(p => p.y > 0))
}

// Each batch is first pushed with some corners below y = 0. The whole hull never sees those pushes,
// or any wall.
fn expect_same_as_whole(half: [Triangle], batch_size: Int, edit rng: Rng) {
  mesh = written_out(half)
  planes = families_through(mesh, edit rng) + [plane(0, pick([1, -1], edit rng), 0, 0)]
  waters = copy families_through(mesh, edit rng)[..2]
  var slicer = HalfSlicer.new(planes, waters), whole = Slicer.with_waters(planes, waters)
  var coordinates = List<i32>()
  for batch in half.chunks(batch_size) {
    geometry.flatten(batch, edit coordinates)
    var spoiled = copy coordinates
    corners = List.filled_by(1 + rng.below(2), _ => rng.below(3 * batch.size)).sorted()
    for corner in corners {
      spoiled[3 * corner + 1] = pick([-1, i32.min_value()], edit rng)
    }

    var named: Int? = none
    _ = slicer.push_coordinates(spoiled) catch NegativeY { triangle } { named = triangle }
    expect named == corners[0] / 3

    expect slicer.push_coordinates(coordinates) == whole.push(written_out(without_walls(batch)))
    expect slicer.report() == whole.report() and slicer.curves() == whole.curves()
  }
}

test "a half gives its whole hull's answers, whatever is refused in between" (seed: u64) {
  var rng = random.new(seed)
  var half = pressed(fine_box(rng.below(3), edit rng))
  off_center = without_walls(half)
  if rng.below(2) == 0 and not off_center.is_empty() { half = off_center }
  if rng.below(2) == 0 { rng.shuffle(edit half) }
  if rng.below(3) == 0 { half.append(copy half[..rng.below(half.size)]) }
  expect_same_as_whole(half, 1 + half.size / (1 + rng.below(4)), edit rng)
}

test "a jumbled half gives its whole hull's answers" (seed: u64) {
  var rng = random.new(seed)
  half = pressed(jumble(edit rng))
  expect_same_as_whole(half, 1 + rng.below(40), edit rng)
}

test "thousands of a half's triangles at a time give its whole hull's answers" {
  set_time_limit(120s)
  var rng = random.new(u64(each(0..2)))
  var half = moved(fine_box(4, edit rng), p => point(p.x, Int(p.y).abs(), p.z))
  if each(false, true) { rng.shuffle(edit half) }
  expect_same_as_whole(half, each(2500, 3072), edit rng)
}
