// Slices a stream of hull triangles at chosen planes, and stitches the pieces into closed outlines
// without keeping the mesh.

part half, laws, proofs/laws

import ./builder { Builder, finished_builder_keeps_nothing, open_segment_leads_to_an_end }
import ./cut { Segment, Sliver, Tally, along, is_chain, is_ring, segments_of }
import ./ends { Tip }
import ./geometry { Crossing, Normal, Plane, Triangle }
import ./mirror
import ./outline { traces }
import ./report { curves_of, section_of }
import ./rings {
  Ring, corners_rounded, double_back, meet_sliver, need_sewing, times_sewn, times_to_sew,
}
import ./rules {
  are_cut, is_closed, is_cut, repeats_no_side, repeats_no_side_in, real_sides_along, loose_starts,
  image_of, is_in_half, is_wall, triangles_in, unpaired, with_images,
}
import ./seams
import ./section { Curve, Outline, Section }
import ./sieve { Sieve }
import ./stack { Stack, lists_parallel }
import ./stages { Stages, are_for, are_set_up, have_handed, mesh_tally }

// The plane at this index has a normal of (0, 0, 0), so it isn't a plane.
pub data ZeroNormal { plane: Size }

// The same, for the water at this index.
pub data ZeroWaterNormal { water: Size }

// The sections of one mesh, as far as it has been pushed.
pub type Slicer {
  // A builder for each plane, in the caller's order.
  builders: List<Builder>,
  // A stack and a sieve for each normal.
  stacks: List<Stack>,
  sieves: List<Sieve>,
  // For each plane, the first that has its normal. A push's outlines are sorted by that.
  ranks: List<Size>,
  stages: Stages = Stages.new(),
  // These are only for the claims, and aren't stored. The mesh is all that has been pushed.
  planes: ProofOnly<List<Plane>>,
  waters: ProofOnly<List<Plane>>,
  mesh: ProofOnly<List<Triangle>> = proof_only([]),
}
  claim are_for(@builders, @planes) and are_set_up(@sieves, @stacks, @planes)
  claim every builder in @builders { builder.rings.finished.waters == @waters }
  claim every builder in @builders {
    every what: Tally {
      builder.tally(what) == mesh_tally(@mesh, builder.plane, what)
    }
  }

// Makes a slicer for these planes, which can be in any order. Results name a plane by its index.
export fn Slicer.new(planes: [Plane]) -> Slicer fails ZeroNormal {
  claim fails == planes.any(plane => plane.normal == Normal { x: 0, y: 0, z: 0 })
  claim if succeeds { result.planes == planes and result.mesh.is_empty() }
  claim if succeeds { result.waters.is_empty() }

  Slicer.make(planes, [])
}

// The same, for a slicer whose report also gives what's under each water. A water's normal points
// up, into the air.
export fn Slicer.with_waters(planes: [Plane], waters: [Plane]) -> Slicer
    fails ZeroNormal | ZeroWaterNormal {
  claim fails == (planes + waters).any(plane => plane.normal == Normal { x: 0, y: 0, z: 0 })
  claim if succeeds {
    result.planes == planes and result.waters == waters and result.mesh.is_empty()
  }

  slicer = Slicer.make(planes, waters)
  if waters.find_where(water => water.normal == Normal { x: 0, y: 0, z: 0 }) is some(water) {
    fail ZeroWaterNormal { water }
  }

  slicer
}

fn Slicer.make(planes: [Plane], waters: [Plane]) -> Slicer {
  claim fails == planes.any(plane => plane.normal == Normal { x: 0, y: 0, z: 0 })
  claim if succeeds {
    result.planes == planes and result.waters == waters and result.mesh.is_empty()
  }

  var parallel = Map<Normal, List<(Int, Size)>>()
  for index, plane in planes {
    invariant every earlier in planes[..index] {
      not earlier.normal.is_zero() and parallel.has(earlier.normal)
    }

    invariant every normal, members in parallel { lists_parallel(members, normal, planes[..index]) }

    if plane.normal == Normal { x: 0, y: 0, z: 0 } { fail ZeroNormal { plane: index } }
    parallel.get_or_insert(plane.normal, []).push((plane.offset, index))
  }

  all: ProofOnly<List<Plane>> = proof_only(planes)
  stacks = parallel.map((normal, offsets) => Stack.new(normal, offsets, all))
  prove every plane in planes { stacks.count(stack => stack.normal == plane.normal) == 1 } by {
    prove parallel.has(plane.normal)
    normal_has_one_stack(stacks, plane.normal)
  }

  Slicer {
    builders: List.filled_by(planes.size, index => Builder.new(index, planes[index], waters)),
    sieves: stacks.map(stack => stack.sieve()),
    stacks,
    ranks: planes.map(plane => (parallel.get(plane.normal) else panic("it was added"))[0].1),
    planes: all,
    waters: proof_only(waters),
  }
}

proof fn normal_has_one_stack(stacks: [Stack], normal: Normal) {
  require every j in 0..stacks.size {
    every i in 0..j { stacks[i].normal != stacks[j].normal }
  }

  claim stacks.count(stack => stack.normal == normal)
    == Int(any stack in stacks { stack.normal == normal })

  if not stacks.is_empty() { normal_has_one_stack(stacks[..stacks.size - 1], normal) }
}

// Takes any number of triangles, in any order, and returns the outlines that they close. The slicer
// keeps neither.
export fn Slicer.push(edit self, triangles: [Triangle]) -> List<Outline> {
  claim @planes == old @planes and @mesh == old @mesh + triangles
  claim @waters == old @waters

  // It returns the outline of each ring that it closes, once, and nothing else. But for rings
  // that meet a sliver or double back, it returns what seams.stet makes of them.
  claim have_handed(@builders, old @builders, result, [])

  var closed = List<Outline>(), coordinates = List<i32>(), done: Size = 0
  while done < triangles.size {
    batch = triangles[done..].first_items(4096)
    geometry.flatten(batch, edit coordinates)
    @add(coordinates, edit closed)
    done += batch.size
  }

  closed.sorted_by(outline => @ranks[outline.plane])
}

// The same as push, for triangles that are given as nine coordinates each. That's how a list of
// them lies in C, and this reads it in place, where push has to copy it.
export fn Slicer.push_coordinates(edit self, coordinates: [i32]) -> List<Outline> {
  require coordinates.size % 9 == 0
  claim @planes == old @planes and @mesh == old @mesh + triangles_in(coordinates)
  claim @waters == old @waters
  claim have_handed(@builders, old @builders, result, [])

  var closed = List<Outline>()
  @add(coordinates, edit closed)
  closed.sorted_by(outline => @ranks[outline.plane])
}

fn Slicer.add(edit self, coordinates: [i32], edit closed: List<Outline>) {
  proved require coordinates.size % 9 == 0
  claim @mesh == old @mesh + triangles_in(coordinates)
  claim have_handed(@builders, old @builders, closed, old closed)

  @stages.run(coordinates, @sieves, @stacks, edit @builders, edit closed, @planes)
  @mesh = proof_only(@mesh + triangles_in(coordinates))
}

// Returns a section for each plane, in the planes' order. Call it after the last push. Before that,
// it describes the triangles so far as if they were the whole mesh, and pushing can go on.
//
// From C, make this call with a heap of its own, and free that when you've read the result. With
// the slicer's heap, running out of memory loses the slicer, and returning may leave it less room.
export fn Slicer.report(self) -> List<Section> {
  claim result.size == @planes.size and every at, section in result { section.plane == at }

  // **No area for an open section,** and one for every other.
  claim every section in result { (section.area is none) == (section.loose_ends.size > 0) }

  // **Holes show.** The loose ends are on just the cut edges whose triangles don't pair off.
  claim every at, section in result { shows_holes(section, @planes[at], @mesh) }

  // **Figures for each water,** exactly when no loose end is under it.
  claim every at, section in result { section.has_figures_for(@waters, @planes[at]) }

  prove every plane in @planes {
    every edge: Crossing {
      mesh_tally(@mesh, plane, :surplus(edge)) == loose_starts(@mesh, plane, edge)
    }
  } by {
    stages.tally_is_unpaired(@mesh, plane, edge)
  }

  @builders.map(builder => section_of(builder))
}

// Returns each plane's curves, in the planes' order. A curve runs from each loose start, in their
// order, to a loose end, and any outlines that are waiting come after those. It can be called at
// any time, and pushing can go on. From C, give it a heap of its own, as for report.
export fn Slicer.curves(self) -> List<List<Curve>> {
  claim result.size == @planes.size
  claim every at, builder in @builders {
    if builder.keeps_nothing() { result[at].is_empty() }
  }

  @builders.map(builder => curves_of(builder))
}

// Whether each cut edge has a loose end for each triangle that lacks a partner there, and no other
// edge has any.
spec fn shows_holes(section: Section, plane: Plane, mesh: [Triangle]) -> Bool {
  every edge: Crossing {
    section.tips_at(edge, :start) == max(loose_starts(mesh, plane, edge), 0)
      and section.tips_at(edge, :end) == max(-loose_starts(mesh, plane, edge), 0)
  }
}
