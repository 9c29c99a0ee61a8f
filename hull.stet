// Slices a stream of hull triangles at chosen planes, and stitches the pieces into closed outlines
// without keeping the mesh.

import ./geometry { Crossing, Normal, Plane, Triangle }
import ./rules { is_closed, loose_starts }
import ./section { Builder, Outline, Section }
import ./sieve { Sieve }
import ./stack { Stack }
import ./stages { Stages }

// The plane at this index has a normal of (0, 0, 0), so it isn't a plane.
pub data ZeroNormal { plane: Size }

// The sections of one mesh, as far as it has been pushed.
pub type Slicer {
  // A builder for each plane, in the caller's order.
  builders: List<Builder>,
  // A stack and a sieve for each normal.
  stacks: List<Stack>,
  sieves: List<Sieve>,
  // For each plane, the first that has its normal. A push's outlines are sorted by that.
  ranks: List<Size>,
  stages: Stages = Stages.new(),
  // This is only for the claims, and isn't stored.
  planes: ProofOnly<List<Plane>>,
}
  claim @builders.size == @planes.size

// Makes a slicer for these planes, which can be in any order. Results name a plane by its index.
export fn Slicer.new(planes: [Plane]) -> Slicer fails ZeroNormal {
  claim fails == planes.any(plane => plane.normal == Normal { x: 0, y: 0, z: 0 })
  claim if succeeds { result.planes == planes }

  var parallel = Map<Normal, List<(Int, Size)>>()
  for index, plane in planes {
    if plane.normal == Normal { x: 0, y: 0, z: 0 } { fail ZeroNormal { plane: index } }
    parallel.get_or_insert(plane.normal, []).push((plane.offset, index))
  }

  all: ProofOnly<List<Plane>> = proof_only(planes)
  stacks = parallel.map((normal, offsets) => Stack.new(normal, offsets, all))
  Slicer {
    builders: List.filled_by(planes.size, index => Builder.new(index, planes[index])),
    sieves: stacks.map(stack => stack.sieve()),
    stacks,
    ranks: planes.map(plane => (parallel.get(plane.normal) else panic("it was added"))[0].1),
    planes: all,
  }
}

// Takes any number of triangles, in any order, and returns the outlines that they close. The slicer
// keeps neither.
export fn Slicer.push(edit self, triangles: [Triangle]) -> List<Outline> {
  claim @planes == old @planes

  var closed = List<Outline>(), coordinates = List<i32>()
  for batch in triangles.chunks(4096) {
    geometry.flatten(batch, edit coordinates)
    @add(coordinates, edit closed)
  }

  closed.sorted_by(outline => @ranks[outline.plane])
}

// The same as push, for triangles that are given as nine coordinates each. That's how a list of
// them lies in C, and this reads it in place, where push has to copy it.
export fn Slicer.push_coordinates(edit self, coordinates: [i32]) -> List<Outline> {
  require coordinates.size % 9 == 0

  var closed = List<Outline>()
  @add(coordinates, edit closed)
  closed.sorted_by(outline => @ranks[outline.plane])
}

fn Slicer.add(edit self, coordinates: [i32], edit closed: List<Outline>) {
  @stages.run(coordinates, @sieves, @stacks, edit @builders, edit closed, @planes)
}

// Returns a section for each plane, in the planes' order. Call it after the last push. Before that,
// it describes the triangles so far as if they were the whole mesh, and pushing can go on.
export fn Slicer.report(self) -> List<Section> {
  claim every index in 0..@planes.size {
    any section in result { section.plane == index }
  }

  // **No area for an open section,** and one for every other.
  claim every section in result { (section.area is none) == (section.loose_ends.size > 0) }

  @builders.map(builder => builder.report())
}

// Whether the loose ends are on just the cut edges whose triangles don't pair off. That report's
// sections do this is only tested, in model.tests.
spec fn shows_holes(section: Section, plane: Plane, mesh: [Triangle]) -> Bool {
  (every end in section.loose_ends { end.tip.count_in(loose_starts(mesh, plane, end.edge)) > 0 })
    and every edge: Crossing {
      loose_starts(mesh, plane, edge) == 0 or any end in section.loose_ends { end.edge == edge }
    }
}

// **No false alarm.** A closed surface has no loose ends, whatever lies in the plane.
pub proof fn closed_is_never_loose(section: Section, plane: Plane, mesh: [Triangle]) {
  require is_closed(mesh), shows_holes(section, plane, mesh)

  claim section.loose_ends.is_empty()
}
