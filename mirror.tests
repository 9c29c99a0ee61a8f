// Examples of mirrored halves.

import random
import ./geometry { Crossing, Plane, Triangle }
import ./hull { HalfSlicer, NegativeY, ZeroNormal, ZeroWaterNormal }
import ./section { Outline }
import ./shapes { Sliced, box, mesh_with, moved, plane, point, shown, shuffled, slice }

// Its transom, its deck, and two triangles for its side.
fn half_skiff() -> List<Triangle> {
  (o, d, b) = (point(0, 0, 0), point(0, 0, 60), point(0, 80, 60))
  (foot, bow) = (point(300, 0, 0), point(400, 0, 60))
  mesh_with([(o, d, b), (d, bow, b), (o, b, foot), (foot, b, bow)])
}

// What closes that half along y = 0.
fn wall() -> List<Triangle> {
  (o, d, foot, bow) = (point(0, 0, 0), point(0, 0, 60), point(300, 0, 0), point(400, 0, 60))
  mesh_with([(o, foot, d), (foot, bow, d)])
}

fn HalfSlicer.push(edit self, triangles: [Triangle]) -> List<Outline> {
  var coordinates = List<i32>()
  geometry.flatten(triangles, edit coordinates)
  @push_coordinates(coordinates)
}

// The outlines are in the order that one push gives them.
fn slice_half(half: [Triangle], planes: [Plane], waters: [Plane] = []) -> Sliced {
  var slicer = HalfSlicer.new(planes, waters)
  outlines = slicer.push(half)
  Sliced { outlines, sections: slicer.report(), curves: slicer.curves() }
}

// Returns where each of the first section's loose ends is, and which tip it is.
fn tips(sliced: Sliced) -> List<Text> {
  sliced.sections[0].loose_ends.map(end => {
    "{end.tip.name} {end.position.x},{end.position.y},{end.position.z}"
  })
}

test "a half gives its whole hull's outline and figures, where alone it's open" {
  planes = [plane(1, 0, 0, 150)]
  sliced = slice_half(half_skiff(), planes, [plane(0, 0, 1, 30)])
  expect sliced.drawn() == ["150,-50,60 150,-40,30 150,0,0 150,40,30 150,50,60 150,0,60"]
  expect sliced.areas() == [3900.0] and sliced.curves == [[]]
  expect shown(sliced.sections[0].immersed[0]) == "1200, 150 0 20, 100"
  expect tips(slice(half_skiff(), planes)).sorted() == ["end 150,0,60", "start 150,0,0"]
}

test "planes can be on either side of a half, or between it and its image, in any order" {
  var rng = random.new(u64(each(0..50)))
  planes = [plane(1, 0, 0, 0), plane(0, 0, 1, 30)] + [0, 40, -40].map(y => plane(0, 1, 0, y))
  sliced = slice_half(shuffled(half_skiff(), edit rng), planes)
  expect sliced.areas() == [4800.0, 20000.0, 21000.0, 5250.0, 5250.0]
  expect sliced.outlines.map(outline => outline.plane).sorted() == [0, 1, 2, 3, 4]
}

test "an undecked half has one curve from rim to rim, and can heel either way" {
  waters = [plane(0, 1, 1, 10), plane(0, -1, 1, 10), plane(0, 1, 1, 11)]
  sliced = slice_half(half_skiff()[..1] + half_skiff()[2..], [plane(1, 0, 0, 150)], waters)
  expect sliced.curves_drawn() == ["150,-50,60 150,-40,30 150,0,0 150,40,30 150,50,60"]
  expect sliced.sections[0].loose_ends.filter(end => end.tip is :start).map(end => end.edge)
    == [Crossing { upper: point(400, 0, 60), lower: point(0, -80, 60) }]
  expect sliced.sections[0].immersed.map(found => shown(found)) == [
    "728.5714, 150 -24.1737 26.7227, 88.7656",
    "728.5714, 150 24.1737 26.7227, 88.7656",
    "no figures",
  ]
}

test "a hole in a half shows on both sides, and one triangle patches both" {
  var slicer = HalfSlicer.new([plane(0, 0, 1, 30)], [])
  outlines = slicer.push(half_skiff()[..3])
  open = Sliced { outlines, sections: slicer.report(), curves: slicer.curves() }
  expect outlines.is_empty() and open.areas() == [none]
  expect tips(open) == ["end 150,-40,30", "start 150,40,30"]
  expect open.sections[0].loose_ends[0].edge
    == Crossing { upper: point(0, -80, 60), lower: point(300, 0, 0) }
  expect slicer.push(half_skiff()[3..]).map(outline => outline.area) == [20000.0]
}

test "one hull of a catamaran gives its own outline and then its image's" {
  planes = [plane(1, 0, 0, 5)]
  sliced = slice_half(box(point(0, 2, 0), point(10, 6, 4)), planes, [plane(0, 1, 1, 2)])
  expect sliced.outlines.map(outline => (outline.points[0].y, outline.area))
    == [(2.0, 16.0), (-6.0, 16.0)]
  expect sliced.areas() == [32.0] and shown(sliced.sections[0].immersed[0]) == "16, 5 -4 2, 16"

  farthest = box(point(0, 2_147_483_643, 0), point(10, 2_147_483_647, 4))
  expect slice_half(farthest, planes).areas() == [32.0]
}

test "a half that stops short of its image isn't welded to it" {
  short = moved(half_skiff(), p => point(p.x, p.y + 1, p.z))
  sliced = slice_half(short, [plane(1, 0, 0, 150)])
  expect sliced.areas() == [none]
  expect tips(sliced).sorted()
    == ["end 150,-1,0", "end 150,1,60", "start 150,-1,60", "start 150,1,0"]
}

test "a half's wall in y = 0 is left out, whether it's whole or not" {
  var rng = random.new(u64(each(0..50)))
  half = shuffled(half_skiff() + wall()[..each(1, 2)], edit rng)
  sliced = slice_half(half, [plane(0, 1, 0, 0), plane(1, 0, 0, 150)], [plane(0, 0, 1, 30)])
  expect sliced.outlines.size == 2 and sliced.drawn()[0] == "0,0,0 0,0,60 400,0,60 300,0,0"
  expect sliced.areas() == [21000.0, 3900.0]
  expect sliced.sections.map(section => shown(section.immersed[0]))
    == ["9750, 162.8205 0 15.3846, 388.3095", "1200, 150 0 20, 100"]
}

test "a wall alone gives nothing, but has its place in a refused push" {
  planes = [plane(0, 1, 0, 0), plane(1, 0, 0, 150)]
  sliced = slice_half(wall(), planes)
  expect sliced.outlines.is_empty() and sliced.areas() == [0.0, 0.0]

  stray = mesh_with([(point(0, 0, 0), point(0, -1, 0), point(0, 0, 1))])
  expect slice_half(half_skiff() + wall() + stray, planes) fails NegativeY { triangle: 6 }
}

test "a closed box's face in y = 0 is a wall only if it's mirrored" {
  var rng = random.new(u64(each(0..50)))
  half = shuffled(box(point(0, 0, 0), point(10, 4, 2)), edit rng)
  sliced = slice_half(half, [plane(1, 0, 0, 5), plane(0, 1, 0, 0)], [plane(0, 0, 1, 1)])
  expect sliced.areas() == [16.0, 20.0] and sliced.sections[1].outline_count == 1
  expect sliced.sections.map(section => shown(section.immersed[0]))
    == ["8, 5 0 0.5, 10", "10, 5 0 0.5, 12"]
  expect slice(half, [plane(0, 1, 0, 0)]).areas() == [20.0]
}

test "a push with y below 0 is refused as a whole, and pushing can go on" {
  (a, b, c) = (point(0, each(-1, -2_147_483_648), 0), point(1, 0, 0), point(0, 0, 1))
  stray = mesh_with([each((a, b, c), (c, a, b), (b, c, a), (a, a, a))])
  planes = [plane(1, 0, 0, 150)]
  var slicer = HalfSlicer.new(planes, [])
  expect slicer.push(half_skiff() + stray) fails NegativeY { triangle: 4 }
  section = slicer.report()[0]
  expect section.area == 0.0 and section.outline_count == 0 and section.loose_ends.is_empty()

  expect slicer.push(half_skiff()) == slice_half(half_skiff(), planes).outlines
  expect slicer.push(stray + stray) fails NegativeY { triangle: 0 }
  expect slicer.report()[0].area == 3900.0
}

test "a plane that touches only an image is cut, among many triangles that none touches" {
  crowd = List.filled(each(0, 40, 3000), Triangle {
    a: point(90, 0, 0),
    b: point(91, 0, 0),
    c: point(90, 0, 1),
  })

  half = crowd + box(point(0, 2, 0), point(10, 6, 4)) + crowd
  planes = [
    plane(0, 1, 0, -3),
    plane(0, -2_147_483_648, 0, 6 << 31),
    plane(0, 1, 1, -4),
    plane(0, 1, 0, -7),
  ]
  expect slice_half(half, planes).areas() == [40.0, 40.0, 20.0 * 2.0.sqrt(), 0.0]
}

test "y below 0 is found at any corner of a push, and x or z below 0 is fine" {
  var coordinates = List.filled_by(9 * 37, at => i32(if at % 3 == 1 { 0 } else { -1 }))
  expect find_negative_y(coordinates) is none
  corner = each(0..3 * 37)
  coordinates[3 * corner + 1] = -1
  expect find_negative_y(coordinates) == corner / 3
}

test "a half's planes and waters can't have a zero normal either" {
  (station, zero) = (plane(1, 0, 0, 0), plane(0, 0, 0, 1))
  expect HalfSlicer.new([station], [station, zero]) fails ZeroWaterNormal { water: 1 }
  expect HalfSlicer.new([station, zero], [zero]) fails ZeroNormal { plane: 1 }
}
