// Lemmas for laws.stet.

part of hull

spec fn Slicer.has_cut(self, plane: Size, segments: [Segment]) -> Bool {
  plane < @planes.size and every segment in segments { @times_cut(plane, segment) > 0 }
}

proof fn builder_has_the_mesh(slicer: Slicer, plane: Size) {
  require plane < slicer.planes.size
  claim every segment: Segment {
    slicer.builders[plane].copies(segment) == slicer.times_cut(plane, segment)
  } by {
    prove slicer.builders[plane].tally(:copies(segment))
      == mesh_tally(slicer.mesh, slicer.planes[plane], :copies(segment))
    prove every triangle in slicer.mesh {
      stages.triangle_tally(triangle, slicer.planes[plane], :copies(segment))
        == segments_of(triangle, slicer.planes[plane]).count_of(segment)
    }
  }

  claim every edge: Crossing {
    slicer.builders[plane].surplus(edge) == loose_starts(slicer.mesh, slicer.planes[plane], edge)
  } by {
    stages.tally_is_unpaired(slicer.mesh, slicer.planes[plane], edge)
    prove slicer.builders[plane].tally(:surplus(edge))
      == mesh_tally(slicer.mesh, slicer.planes[plane], :surplus(edge))
  }
}

proof fn ring_was_cut(slicer: Slicer, plane: Size, number: Int) {
  spec segments = slicer.rings_at(plane)[number].segments

  require plane < slicer.planes.size, 0 <= number < slicer.rings_at(plane).size

  claim is_ring(segments) and slicer.has_cut(plane, segments)

  prove every segment in segments { slicer.times_cut(plane, segment) > 0 } by {
    each_segment_is_used_once(slicer, plane, segment)
  }
}

// Each segment that starts at an edge takes a side of its own that runs down that edge.
proof fn segments_need_sides(slicer: Slicer, plane: Size, a: Segment, b: Segment) {
  spec sides = slicer.mesh.sum(triangle => real_sides_along(triangle, a.from.upper, a.from.lower))

  require plane < slicer.planes.size, a.from == b.from

  claim slicer.times_cut(plane, a) <= if is_cut(slicer.planes[plane], a.from) { sides } else { 0 }
  claim a == b or slicer.times_cut(plane, a) + slicer.times_cut(plane, b) <= sides

  prove every triangle in slicer.mesh {
    cut.take_own_sides(triangle, slicer.planes[plane], a, b)
  } by {
    cut.segments_take_own_sides(triangle, slicer.planes[plane], a, b)
  }
}

spec fn never_fork(a: [Segment], b: [Segment]) -> Bool {
  every one in a {
    every other in b { one.from != other.from or one == other }
  }
}

proof fn chains_never_fork(slicer: Slicer, plane: Size, a: [Segment], b: [Segment]) {
  require repeats_no_side(slicer.mesh), slicer.has_cut(plane, a), slicer.has_cut(plane, b)
  claim never_fork(a, b) and never_fork(b, a)

  prove every one in a {
    every other in b { one.from != other.from or one == other }
  } by {
    if one.from == other.from { segments_need_sides(slicer, plane, one, other) }
  }
}

// A chain that meets a ring, and can't fork from it, stays in it from there on.
proof fn chain_stays_in_ring(chain: [Segment], ring: [Segment], from: Int, to: Int) {
  require is_chain(chain),
    is_ring(ring),
    never_fork(chain, ring),
    0 <= from <= to < chain.size,
    ring.has(chain[from])
  decreases to - from
  claim ring.has(chain[to]) and any next in ring { next.from == chain[to].to }

  if from < to { chain_stays_in_ring(chain, ring, from, to - 1) }
}

proof fn ring_stays_in_ring(a: [Segment], b: [Segment], shared: Segment) {
  require is_ring(a), is_ring(b), never_fork(a, b), a.has(shared), b.has(shared)
  claim every segment in a { b.has(segment) }

  chain_stays_in_ring(a, b, a.find(shared) else 0, a.size - 1)
}

// An open chain that had a ring's segment would end on the ring, where no end can be loose.
proof fn ring_is_not_open(slicer: Slicer, plane: Size, ring: [Segment], segment: Segment) {
  require repeats_no_side(slicer.mesh),
    slicer.has_cut(plane, ring),
    is_ring(ring),
    ring.has(segment)
  claim slicer.times_in_rings(plane, segment) == 1

  builder = slicer.builders[plane]
  builder_has_the_mesh(slicer, plane)
  segments_need_sides(slicer, plane, segment, segment)
  open_segment_leads_to_an_end(builder, segment)
  if builder.copies(segment) == builder.rings.copies(segment) { return }

  chain = builder.open_chain_with(segment)
  chains_never_fork(slicer, plane, chain, ring)
  chain_stays_in_ring(chain, ring, chain.find(segment) else 0, chain.size - 1)
  end = chain[chain.size - 1].to
  no_end_is_loose_before(slicer, plane, ring.first_where(next => next.from == end) else segment)
}

proof fn no_end_is_loose_before(slicer: Slicer, plane: Size, segment: Segment) {
  require plane < slicer.planes.size,
    repeats_no_side(slicer.mesh),
    slicer.times_cut(plane, segment) > 0
  claim loose_starts(slicer.mesh, slicer.planes[plane], segment.from) >= 0

  segments_need_sides(slicer, plane, segment, segment)
  Crossing { upper, lower } = segment.from
  down = slicer.mesh.sum(triangle => real_sides_along(triangle, upper, lower))
  up = slicer.mesh.sum(triangle => real_sides_along(triangle, lower, upper))
  prove rules.unpaired(slicer.mesh, segment.from) == down - up
}

// Where only one segment starts at each end of an edge, the two along it follow each other.
proof fn only_pinches_double_back(slicer: Slicer, plane: Size, number: Int) {
  spec ring = slicer.rings_at(plane)[number].segments

  require plane < slicer.planes.size, 0 <= number < slicer.rings_at(plane).size
  require repeats_no_side_in(slicer.mesh, slicer.planes[plane])

  claim not double_back(ring)

  ring_was_cut(slicer, plane, number)
  prove every edge: Crossing {
    not (ring.size > 2 and ring.has(along(edge)) and ring.has(along(edge.reversed())))
  } by {
    if ring.size > 2 and ring.has(along(edge)) and ring.has(along(edge.reversed())) {
      (there, back) = (along(edge), along(edge.reversed()))
      segments_need_sides(slicer, plane, there, there)
      segments_need_sides(slicer, plane, back, back)
      prove every one in ring {
        one == there or one == back or (one.from != there.from and one.from != back.from)
      } by {
        if one.from == there.from { segments_need_sides(slicer, plane, there, one) }
        if one.from == back.from { segments_need_sides(slicer, plane, back, one) }
      }

      ring_stays_in_ring(ring, [there, back], there)
      prove ring[0] == ring[2]
      prove ring.count_of(ring[0]) >= 2
      each_segment_is_used_once(slicer, plane, ring[0])
    }
  }
}

// The rings have all that was cut, and each sliver was cut into three.
proof fn closed_section_rounds_each_corner(slicer: Slicer, plane: Size, sliver: Sliver) {
  require plane < slicer.planes.size, slicer.cuts_no_hole(plane)
  claim corners_rounded(slicer.rings_at(plane), sliver, slicer.planes[plane]) % 3 == 0

  own = slicer.planes[plane]
  in_rings = slicer.rings_at(plane).flat_map(ring => ring.segments)
  all_cut = slicer.mesh.flat_map(triangle => segments_of(triangle, own))
  rings_in_one_list(slicer.rings_at(plane), own, sliver)
  cuts_in_one_list(slicer.mesh, own, sliver)
  prove every segment: Segment { in_rings.count_of(segment) == all_cut.count_of(segment) } by {
    each_segment_is_used_once(slicer, plane, segment)
  }

  prove is_permutation(in_rings, all_cut)
}

proof fn rings_in_one_list(all: [Ring], plane: Plane, sliver: Sliver) {
  spec listed = all.flat_map(ring => ring.segments)

  claim every one: Segment {
    listed.count_of(one) == all.sum(ring => ring.segments.count_of(one))
  }

  claim listed.count(one => one.rounds(sliver, plane)) == corners_rounded(all, sliver, plane)

  if not all.is_empty() { rings_in_one_list(all[..all.size - 1], plane, sliver) }
}

proof fn cuts_in_one_list(mesh: [Triangle], plane: Plane, sliver: Sliver) {
  spec listed = mesh.flat_map(triangle => segments_of(triangle, plane))

  claim every one: Segment {
    listed.count_of(one) == mesh.sum(triangle => segments_of(triangle, plane).count_of(one))
  }

  claim listed.count(one => one.rounds(sliver, plane)) % 3 == 0

  last = mesh.last() else return
  cuts_in_one_list(mesh[..mesh.size - 1], plane, sliver)
  cut.corners_come_in_threes(last, plane, sliver)
}

proof fn dropping_loses_nothing(slicer: Slicer, half: [Triangle], is_kept: [Bool]) {
  require sieve.are_marked(is_kept, slicer.sieves, half)
  claim every plane in slicer.planes {
    every what: Tally {
      mesh_tally(mirror.kept_pairs(half, is_kept, half.size), plane, what)
        == mesh_tally(with_images(half), plane, what)
    }
  } by {
    own = slicer.stacks.find_where(stack => stack.normal == plane.normal) else 0
    prove every triangle: Triangle {
      if rules.touches(triangle, plane) { slicer.sieves[own].must_keep(triangle) }
    }

    untouched_adds_nothing(half, is_kept, half.size, plane, what)
  }
}

proof fn untouched_adds_nothing(
  half: [Triangle],
  is_kept: [Bool],
  count: Int,
  plane: Plane,
  what: Tally,
) {
  require 0 <= count <= half.size <= is_kept.size
  require every at, triangle in half {
    if rules.touches(triangle, plane) or rules.touches(image_of(triangle), plane) { is_kept[at] }
  }

  claim mesh_tally(mirror.kept_pairs(half, is_kept, count), plane, what)
    == mesh_tally(with_images(half[..count]), plane, what)

  if count > 0 {
    untouched_adds_nothing(half, is_kept, count - 1, plane, what)
  }
}

proof fn walls_add_nothing(half: [Triangle]) {
  claim with_images(half) == with_images(half.filter(one => not is_wall(one)))

  if not half.is_empty() { walls_add_nothing(half[..half.size - 1]) }
}

proof fn holes_are_mirrored(half: [Triangle], edge: Crossing) {
  claim unpaired(with_images(half), edge)
    == unpaired(half, edge) - unpaired(half, mirrored_edge(edge))

  if half.last() is some(last) {
    holes_are_mirrored(half[..half.size - 1], edge)
    prove rules.net_sides(image_of(last), edge) == -rules.net_sides(last, mirrored_edge(edge))
  }
}
