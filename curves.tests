// Examples of the curves that open sections have.

import ./hull { Slicer }
import ./shapes {
  mesh_with, open_skiff, plane, point, seamed_skiff, skiff, slice, slice_any_way, tank, tee,
  waiting_barge,
}

test "an undecked hull has a curve from rim to rim, until its deck comes" {
  planes = [plane(1, 0, 0, 150)]
  expect slice_any_way(open_skiff(), planes).curves_drawn()
    == ["150,-50,60 150,-40,30 150,0,0 150,40,30 150,50,60"]

  var slicer = Slicer.new(planes)
  expect slicer.push(open_skiff()).is_empty() and slicer.curves()[0].size == 1
  expect slicer.push(skiff()[1..2]).map(outline => outline.area) == [3900.0]
  expect slicer.curves() == [[]]
}

test "an outline that has been handed over isn't a curve" {
  sliced = slice_any_way(tank(), [plane(1, 0, 0, 5)])
  expect sliced.outlines.map(outline => outline.area) == [-8.0] and sliced.areas() == [none]
  expect sliced.curves_drawn() == ["5,0,10 5,0,5 5,0,0 5,5,0 5,10,0 5,10,5 5,10,10"]
}

test "the free edge of a face that looks up is a curve of its own" {
  mesh = each(open_skiff(), seamed_skiff())
  expect slice_any_way(mesh, [plane(1, 0, 0, 0)]).curves_drawn() == ["0,-80,60 0,0,0 0,80,60"]
  expect slice_any_way(mesh, [plane(-1, 0, 0, 0)]).curves_drawn()
    == ["0,-80,60 0,80,60", "0,80,60 0,0,0 0,-80,60"]
}

test "a curve of no length is a single point" {
  spike = mesh_with([(point(1, 2, 0), point(0, 0, -5), point(4, 0, -5))])
  expect slice(spike, [plane(0, 0, 1, 0)]).curves_drawn() == ["1,2,0"]
}

test "each copy of a repeated triangle has a curve" {
  side = skiff()[2..3]
  expect slice(side + side + side, [plane(1, 0, 0, 150)]).curves_drawn()
    == List.filled(3, "150,-40,30 150,0,0")
}

test "a sealed seam between a waiting outline and an open chain isn't drawn" {
  mesh = tee()
  sliced = slice_any_way(mesh[..mesh.size - 1], [plane(0, 0, 1, 2)])
  expect sliced.outlines.is_empty()
  expect sliced.curves_drawn()
    == ["3,4,2 0,4,2 0,0,2 9,0,2 9,4,2 6,4,2 6,8,2", "3,8,2", "6,8,2 3,4,2"]
}

test "a waiting outline comes after the open chains, and is still handed over when it closes" {
  (mesh, patch) = waiting_barge()
  planes = [plane(0, 0, 1, 2)]
  expect slice_any_way(mesh, planes).curves_drawn() == ["5,0,2", "0,0,2 10,0,2 10,4,2 0,4,2 0,0,2"]

  var slicer = Slicer.new(planes)
  expect slicer.push(mesh).is_empty() and slicer.curves()[0].size == 2
  expect slicer.push([patch]).map(outline => outline.area) == [40.0]
  expect slicer.curves() == [[]]
}
