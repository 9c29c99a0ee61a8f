import ./geometry { Point }
import ./shapes { box, flipped, moved, plane, point, pontoon, skiff, slice, spindle, tee }

fn barge() -> List<Triangle> { box(point(0, 0, 0), point(10, 4, 2)) }

test "sections come in the planes' order, whatever their normals and offsets" {
  planes = [plane(1, 0, 0, 7), plane(0, 0, 2, 1), plane(1, 0, 0, 11), plane(0, -1, 0, -1)]
  sliced = slice(barge(), planes + [planes[0]])
  expect sliced.areas() == [8.0, 40.0, 0.0, 20.0, 8.0]
  expect sliced.sections.map(section => section.outline_count) == [1, 1, 0, 1, 1]
  expect sliced.outlines.map(outline => outline.plane) == [0, 1, 3, 4]
}

test "an outline is handed over by the push that closes it, and only then" {
  var slicer = Slicer.new([plane(0, 0, 1, 1)])
  mesh = barge()
  expect slicer.push(mesh[..7]).is_empty() and slicer.report()[0].area is none
  expect slicer.push(mesh[7..8]).map(outline => outline.area) == [40.0]
  expect slicer.push(mesh[8..]).is_empty() and slicer.report()[0].area == 40.0
}

test "a face in the plane is the section, from either side" {
  side = each(1, -1)
  expect slice(barge(), [plane(0, 0, side, 0), plane(0, 0, side, 2 * side)]).areas() == [40.0, 40.0]
  expect slice(barge(), [plane(0, 0, 1, 0)]).drawn() == ["0,0,0 10,0,0 10,4,0 0,4,0"]
}

test "a ring of vertices in the plane gives each segment once" {
  ring = [point(1, 0, 0), point(0, 1, 0), point(-1, 0, 0), point(0, -1, 0)]
  sliced = slice(spindle(ring, point(0, 0, 1), point(0, 0, -1)), [plane(0, 0, 1, 0)])
  expect sliced.drawn() == ["-1,0,0 0,-1,0 1,0,0 0,1,0"] and sliced.areas() == [2.0]
}

test "a plane that grazes a corner or an edge finds nothing" {
  side = each(1, -1)
  sliced = slice(barge(), [plane(side, side, side, 0), plane(0, side, side, 0)])
  expect sliced.outlines.is_empty() and sliced.areas() == [0.0, 0.0]
}

test "a hollow is taken off the area" {
  tank = flipped(box(point(2, 1, 1), point(5, 3, 2)))
  sliced = slice(box(point(0, 0, 0), point(10, 4, 3)) + tank, [plane(1, 0, 0, 3)])
  expect sliced.outlines.map(outline => outline.area) == [12.0, -2.0] and sliced.areas() == [10.0]
}

test "parts that meet face to face are added up at the joint, and not beside it" {
  blocks = box(point(0, 0, 0), point(10, 10, 10)) + box(point(10, 0, 0), point(20, 10, 10))
  expect slice(blocks, [plane(1, 0, 0, 9), plane(1, 0, 0, 10)]).areas() == [100.0, 200.0]
}

test "parts that overlap are added up where they do" {
  blocks = box(point(0, 0, 0), point(10, 10, 10)) + box(point(6, 0, 0), point(16, 10, 10))
  planes = [plane(1, 0, 0, 5), plane(1, 0, 0, 8), plane(2, 0, 0, 21)]
  expect slice(blocks, planes).areas() == [100.0, 200.0, 100.0]
}

test "a hole that touches a plane at a corner opens the section only from below" {
  holed = skiff()[..4] + skiff()[5..]
  sliced = slice(holed, [plane(1, 0, 0, 300), plane(-1, 0, 0, -300)])
  expect sliced.areas() == [none, 1200.0] and sliced.sections[1].loose_ends.is_empty()
  expect sliced.sections[0].loose_ends.map(end => [end.position.x, end.position.y, end.position.z])
    == [[300.0, 0.0, 0.0], [300.0, 0.0, 0.0]]
  expect sliced.outlines.map(outline => (outline.plane, outline.area)) == [(1, 1200.0)]
  expect sliced.drawn() == ["300,-20,60 300,20,60 300,0,0"]
}

test "a hole takes the area from the sections that cut it, even if another outline closes" {
  holed = barge()[1..] + box(point(20, 0, 0), point(21, 1, 2))
  sliced = slice(holed, [plane(0, 0, 1, 1), plane(1, 0, 0, 5)])
  expect sliced.areas() == [none, 8.0] and sliced.sections[0].outline_count == 1
  expect sliced.sections[0].loose_ends.map(end => (end.position.y, end.edge.upper, end.tip))
    == [(0.0, point(0, 0, 2), :start), (2.0, point(0, 4, 2), :end)]
}

test "a flipped or repeated triangle leaves loose ends" {
  mesh = barge()
  expect slice(flipped(mesh[..1]) + mesh[1..], [plane(0, 0, 1, 1)]).sections[0].loose_ends.size == 4
  expect slice(mesh + mesh[..1], [plane(0, 0, 1, 1)]).sections[0].loose_ends.size == 2
}

test "a T-junction is a crack, which a triangle of no area can seal" {
  // The deck's first triangle is split at the middle of its side along y = 0.
  mesh = barge()
  Triangle { a, b, c } = mesh[10]
  middle = point(5, 0, 2)
  cracked = mesh[..10] + mesh[11..] + [Triangle { a, b: middle, c }, Triangle { a: middle, b, c }]
  planes = [plane(1, 0, 0, 3), plane(1, 0, 0, 5), plane(0, 0, 1, 2), plane(0, 1, 0, 0)]
  expect slice(cracked, planes).areas() == [none, none, none, none]

  sealed = slice(cracked + [Triangle { a, b, c: middle }], planes)
  expect sealed.areas() == [8.0, 8.0, 40.0, 20.0] and sealed.outlines.size == 4
}

test "a sliver in an L-shaped deck doesn't draw a spike into it" {
  mesh = pontoon(
    [(0, 0), (8, 0), (8, 4), (4, 4), (4, 8), (0, 8), (0, 4)],
    [(0, 1, 2), (0, 2, 6), (6, 2, 3), (6, 3, 4), (6, 4, 5)],
  )
  expect slice(mesh, [plane(0, 0, 1, 2)]).drawn() == ["0,0,2 8,0,2 8,4,2 4,4,2 4,8,2 0,8,2 0,4,2"]
}

test "a sound hull that touches itself without sharing an edge isn't welded" {
  // Two arms lie against each other along x = 4, and the east one is the longer.
  rim = [(0, 0), (8, 0), (8, 9), (4, 9), (4, 3), (2, 2), (4, 5), (4, 8), (0, 8)]
  deck = [(0, 1, 5), (1, 4, 5), (1, 2, 4), (2, 3, 4), (0, 5, 8), (5, 6, 8), (6, 7, 8)]
  expect slice(pontoon(rim, deck), [plane(0, 0, 1, 2)]).drawn()
    == ["0,0,2 8,0,2 8,9,2 4,9,2 4,3,2 2,2,2 4,5,2 4,8,2 0,8,2"]
}

test "slivers in a T-shaped deck don't cut it in two" {
  expect slice(tee(), [plane(0, 0, 1, 2)]).drawn()
    == ["0,0,2 9,0,2 9,4,2 6,4,2 6,8,2 3,8,2 3,4,2 0,4,2"]
}

test "an outline along a sliver waits for the other side of it, and then nothing is kept" {
  var slicer = Slicer.new([plane(0, 0, 1, 2)])
  mesh = tee()
  expect slicer.push(mesh[..mesh.size - 1]).is_empty() and slicer.report()[0].area is none
  expect slicer.push(mesh[mesh.size - 1..]).map(outline => outline.area) == [48.0]
  expect slicer.report()[0].area == 48.0 and slicer.builders[0].rings.seams.is_empty()
}

test "an outline that only touches a sliver's corner doesn't wait for a hole beside it" {
  // The bottom has a sliver from its first corner to a hole in its middle.
  (a, b, c) = (point(0, 0, 0), point(9, 0, 0), point(9, 9, 0))
  (near, far, beside) = (point(2, 2, 0), point(4, 4, 0), point(5, 2, 0))
  patch = [
    (a, far, near),
    (a, c, far),
    (a, near, b),
    (near, beside, b),
    (beside, far, b),
    (far, c, b),
  ]
  mesh = box(a, point(9, 9, 2)).filter(t => t != Triangle { a, b: c, c: b })
    + patch.map(((p, q, r)) => Triangle { a: p, b: q, c: r })
  sliced = slice(mesh, [plane(0, 0, each(1, -1), 0)])
  expect sliced.outlines.map(outline => outline.area) == [81.0]
  expect sliced.sections[0].loose_ends.size == 6
}

test "slivers are sewn in a sloping plane, across the whole grid" {
  mesh = moved(tee(), stretched)
  (side, level) = (each(1, -1), each(0, 2))
  sliced = slice(mesh, [plane(side, 0, 2 * side, 2 * side * level)])
  expect sliced.outlines.map(outline => outline.points.size) == [8]
}

fn stretched(p: Point) -> Point {
  x = 477_000_002 * Int(p.x) - (1 << 31)
  point(x, 536_000_000 * Int(p.y) + 7 * p.x - (1 << 31), p.z - x / 2)
}

test "an undecked hull is open at its rim, and closed below it" {
  expect slice(barge()[..10], [plane(0, 0, 1, 2), plane(0, 0, 1, 1)]).areas() == [none, 40.0]
}

test "a hull that's inside out has negative areas, and none at a face" {
  expect slice(flipped(barge()), [plane(0, 0, 1, 1), plane(0, 0, 1, 0)]).areas() == [-40.0, 0.0]
}

test "the whole grid can be used" {
  (low, high) = (-2_147_483_648, 2_147_483_647)
  planes = [plane(1, 0, 0, high), plane(0, low, 0, 1), plane(low, low, low, Int.min_value())]
  sliced = slice(box(point(low, low, low), point(high, high, high)), planes)
  width = F64(high - low)
  expect sliced.areas()[..2] == [width * width, width * width]

  // The third cuts off a corner, leaving a triangle with equal sides.
  leg = F64(3 * high - (1 << 32))
  expect sliced.sections[2].area is some(area)
    and (area / (leg * leg * 0.75.sqrt()) - 1.0).abs() < 1e-15
}

test "a normal can't be zero, but there may be no planes or no triangles" {
  expect Slicer.new([plane(1, 0, 0, 0), plane(0, 0, 0, 0)]) fails ZeroNormal { plane: 1 }
  expect slice(barge(), []).sections.is_empty()
  expect slice([], [plane(1, 0, 0, 0)]).areas() == [0.0]
}

test "an outline isn't taken for a graze because two of its points round to nearly the same" {
  // The plane passes a billionth of a unit under the corner with the least x. The crossings
  // beside that corner then differ only in z, which is the one coordinate that's near zero.
  far = 1_000_000_000
  ring = [point(far, far, 0), point(far + 9, far - 4, each(-1, -3)), point(far + 9, far + 4, -2)]
  mesh = spindle(ring, point(far + 5, far, 5), point(far + 1, far, -5))
  expect slice(mesh, [plane(1, 0, far, far - 1)]).sections[0].outline_count == 1
}

test "two corners that share a hash aren't taken for one" {
  (a, b) = (point(0, 0, 0), point(486_529, -1_547_834, -103_385))
  expect a.hash() == b.hash()

  // Their edges to any third corner then share a hash too.
  mesh = spindle([a, b, point(900_000, 0, 0)], point(400_000, 0, 1), point(400_000, 0, -200_000))
  sliced = slice(mesh, [plane(0, 0, 1, -50_000), plane(0, 0, 1, -150_000), plane(0, 1, 0, -9)])
  expect sliced.sections.all(section => section.area is not none and section.outline_count == 1)
}

test "a level fits for the longest short normal, and the shortest long one" {
  (low, high) = (-2_147_483_648, 2_147_483_647)
  mesh = box(point(low, low, low), point(high, high, high))
  section = slice(mesh, [plane(low, low + each(0, 1), 0, 0)]).sections[0]
  expect section.area is some(area)
    and (area / (F64(high - low).powi(2) * 2.0.sqrt()) - 1.0).abs() < 1e-9
}
