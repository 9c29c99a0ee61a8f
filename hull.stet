// Slices a stream of hull triangles at chosen planes, and stitches the pieces into closed outlines
// without keeping the mesh.

import ./geometry { Normal, Plane, Triangle }
import ./section { Outline, Section }
import ./stack { Stack }

// The plane at this index has a normal of (0, 0, 0), so it isn't a plane.
pub data ZeroNormal { plane: Size }

// The sections of one mesh, as far as it has been pushed.
pub type Slicer { stacks: List<Stack> }

// Makes a slicer for these planes, which can be in any order. Results name a plane by its index.
export fn Slicer.new(planes: [Plane]) -> Slicer fails ZeroNormal {
  var parallel = Map<Normal, List<(Int, Size)>>()
  for index, plane in planes {
    if plane.normal == Normal { x: 0, y: 0, z: 0 } { fail ZeroNormal { plane: index } }
    parallel.get_or_insert(plane.normal, []).push((plane.offset, index))
  }

  Slicer { stacks: parallel.map((normal, offsets) => Stack.new(normal, offsets)) }
}

// Takes any number of triangles, in any order, and returns the outlines that they close. The slicer
// keeps neither.
export fn Slicer.push(edit self, triangles: [Triangle]) -> List<Outline> {
  var closed = List<Outline>()
  for edit stack in @stacks {
    for triangle in triangles { stack.add(triangle, edit closed) }
  }

  closed
}

// Returns a section for each plane, in the planes' order. Call it after the last push. Before that,
// it describes the triangles so far as if they were the whole mesh, and pushing can go on.
export fn Slicer.report(self) -> List<Section> {
  var sections = @stacks.flat_map(stack => stack.builders.map(builder => builder.report()))
  sections.sort_by(section => section.plane)
  sections
}
