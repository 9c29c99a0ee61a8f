// Slices a stream of hull triangles at chosen planes, and stitches the pieces into closed outlines
// without keeping the mesh.

import ./geometry { Crossing, Normal, Plane, Triangle }
import ./rules { is_closed, loose_starts }
import ./section { Builder, Outline, Section }
import ./stack { Stack }

// The plane at this index has a normal of (0, 0, 0), so it isn't a plane.
pub data ZeroNormal { plane: Size }

// The sections of one mesh, as far as it has been pushed.
pub type Slicer {
  stacks: List<Stack>,
  // These are only for the claims, and aren't stored.
  planes: ProofOnly<List<Plane>>,
  mesh: ProofOnly<List<Triangle>> = proof_only([]),
}
  claim every stack in @stacks { is_current(stack, @planes, @mesh) }
  claim every index in 0..@planes.size {
    any stack in @stacks { stack.has_plane(index) }
  }

// Whether each of the stack's builders has one of these planes, and has taken just these triangles.
spec fn is_current(stack: Stack, planes: [Plane], mesh: [Triangle]) -> Bool {
  every builder in stack.builders {
    planes.get(builder.index) == builder.plane and every edge: Crossing {
      builder.surplus(edge) == loose_starts(mesh, builder.plane, edge)
    }
  }
}

// Makes a slicer for these planes, which can be in any order. Results name a plane by its index.
export fn Slicer.new(planes: [Plane]) -> Slicer fails ZeroNormal {
  claim fails == planes.any(plane => plane.normal == Normal { x: 0, y: 0, z: 0 })
  claim if succeeds { result.planes == planes and result.mesh.size == 0 }

  var parallel = Map<Normal, List<(Int, Size)>>()
  for index, plane in planes {
    invariant every normal, offsets in parallel {
      every (offset, at) in offsets { planes.get(at) == Plane { normal, offset } }
    }

    invariant every at in 0..index {
      parallel.get(planes[at].normal) is some(offsets) and offsets.has((planes[at].offset, at))
    }

    if plane.normal == Normal { x: 0, y: 0, z: 0 } { fail ZeroNormal { plane: index } }
    parallel.get_or_insert(plane.normal, []).push((plane.offset, index))
  }

  Slicer {
    stacks: parallel.map((normal, offsets) => Stack.new(normal, offsets)),
    planes: proof_only(planes),
  }
}

// Takes any number of triangles, in any order, and returns the outlines that they close. The slicer
// keeps neither.
export fn Slicer.push(edit self, triangles: [Triangle]) -> List<Outline> {
  claim @planes == old @planes and @mesh == old @mesh + triangles

  var closed = List<Outline>()
  for edit stack in @stacks {
    for at, triangle in triangles {
      invariant is_current(stack, @planes, @mesh + triangles[..at])

      stack.add(triangle, edit closed)
    }
  }

  @mesh = proof_only(@mesh + triangles)
  closed
}

// Returns a section for each plane, in the planes' order. Call it after the last push. Before that,
// it describes the triangles so far as if they were the whole mesh, and pushing can go on.
export fn Slicer.report(self) -> List<Section> {
  claim every index in 0..@planes.size {
    any section in result { section.plane == index }
  }

  // **No area for an open section,** and one for every other.
  claim every section in result { (section.area is none) == (section.loose_ends.size > 0) }

  // **Holes show.** The loose ends are on just the cut edges whose triangles don't pair off.
  claim every section in result {
    section.plane < @planes.size and shows_holes(section, @planes[section.plane], @mesh)
  }

  var sections = @stacks.flat_map(stack => stack.builders.map(builder => builder.report()))
  prove every section in sections {
    section.plane < @planes.size and shows_holes(section, @planes[section.plane], @mesh)
  }

  sections.sort_by(section => section.plane)
  sections
}

spec fn shows_holes(section: Section, plane: Plane, mesh: [Triangle]) -> Bool {
  (every end in section.loose_ends { end.tip.agrees_with(loose_starts(mesh, plane, end.edge)) })
    and every edge: Crossing {
      loose_starts(mesh, plane, edge) == 0 or any end in section.loose_ends { end.edge == edge }
    }
}

// **No false alarm.** A closed surface has no loose ends, whatever lies in the plane.
pub proof fn closed_is_never_loose(section: Section, plane: Plane, mesh: [Triangle]) {
  require is_closed(mesh), shows_holes(section, plane, mesh)

  claim section.loose_ends.is_empty()
}
