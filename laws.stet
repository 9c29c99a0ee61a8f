// What's true of every slicer, after any pushes.

part of hull

// How many times the rule for cutting gives a segment, over all that has been pushed.
spec fn Slicer.times_cut(self, plane: Size, segment: Segment) -> Int {
  require plane < @planes.size

  @mesh.sum(triangle => segments_of(triangle, @planes[plane]).count_of(segment))
}

// The chains that have closed at a plane. A push claims that it returns just their new outlines,
// and any that it has sewn.
spec fn Slicer.rings_at(self, plane: Size) -> [Ring] {
  require plane < @planes.size

  @builders[plane].rings.all
}

spec fn Slicer.times_in_rings(self, plane: Size, segment: Segment) -> Int {
  require plane < @planes.size

  @rings_at(plane).sum(ring => ring.segments.count_of(segment))
}

spec fn Slicer.cuts_no_hole(self, plane: Size) -> Bool {
  require plane < @planes.size

  every edge: Crossing { loose_starts(@mesh, @planes[plane], edge) == 0 }
}

// **No false alarm.** A closed surface has an area at every plane, whatever lies in the plane.
pub proof fn closed_is_never_loose(slicer: Slicer) {
  require is_closed(slicer.mesh)

  claim if slicer.report() returns sections {
    every section in sections { section.loose_ends.is_empty() and section.area is not none }
  }

  prove every section: Section {
    if section.loose_ends.first() is some(end) { section.tips_at(end.edge, end.tip) > 0 }
  }
}

// The order of the triangles doesn't change where the loose ends are, even in a broken mesh.
pub proof fn order_is_ignored(a: Slicer, b: Slicer, plane: Size, edge: Crossing, tip: Tip) {
  require a.planes == b.planes, plane < a.planes.size, is_permutation(a.mesh, b.mesh)

  claim if a.report() returns first and b.report() returns second {
    first[plane].tips_at(edge, tip) == second[plane].tips_at(edge, tip)
  }
}

// **Never doubled, never missing.** The rings have no segment more often than it was cut, and where
// the plane cuts no hole, they have them all.
pub proof fn each_segment_is_used_once(slicer: Slicer, plane: Size, segment: Segment) {
  require plane < slicer.planes.size

  claim slicer.times_in_rings(plane, segment) <= slicer.times_cut(plane, segment)
  claim if slicer.cuts_no_hole(plane) {
    slicer.times_in_rings(plane, segment) == slicer.times_cut(plane, segment)
  }

  builder_has_the_mesh(slicer, plane)
  open_segment_leads_to_an_end(slicer.builders[plane], segment)
}

// An outline goes through the crossings of its ring, in order.
pub proof fn outline_follows_its_ring(slicer: Slicer, plane: Size, number: Size) {
  spec ring = slicer.rings_at(plane)[number]

  require plane < slicer.planes.size, number < slicer.rings_at(plane).size

  claim is_ring(ring.segments)
  claim if ring.outline is some(given) {
    given.plane == plane
      and traces(given.points, slicer.planes[plane], ring.segments.map(segment => segment.from))
  }

  ring_was_cut(slicer, plane, number)
  prove every segment in ring.segments { is_cut(slicer.planes[plane], segment.from) } by {
    segments_need_sides(slicer, plane, segment, segment)
  }
}

// A ring that runs along an edge and back is never handed over as it is.
pub proof fn doubled_ring_is_sewn(slicer: Slicer, plane: Size) {
  require plane < slicer.planes.size

  claim every ring in slicer.rings_at(plane) {
    if double_back(ring.segments) { ring.outline is none }
  }
}

// Unless a sliver lies in the plane, no ring waits to be sewn.
pub proof fn only_slivers_make_rings_wait(slicer: Slicer, plane: Size) {
  require plane < slicer.planes.size
  require every triangle in slicer.mesh { not cut.is_sliver_in(triangle, slicer.planes[plane]) }

  claim every ring in slicer.rings_at(plane) {
    not meet_sliver(ring.segments, slicer.planes[plane])
  }

  claim slicer.builders[plane].rings.seams.is_empty()

  prove every segment: Segment {
    if segment.is_of_sliver(slicer.planes[plane]) { slicer.times_in_rings(plane, segment) == 0 }
  } by {
    each_segment_is_used_once(slicer, plane, segment)
    prove every triangle in slicer.mesh {
      if segment.is_of_sliver(slicer.planes[plane]) {
        segments_of(triangle, slicer.planes[plane]).count_of(segment) == 0
      }
    } by {
      cut.segment_tells_its_sliver(triangle, slicer.planes[plane], segment)
    }
  }

  prove every ring in slicer.rings_at(plane) {
    not meet_sliver(ring.segments, slicer.planes[plane])
  }

  seams.finished_seams_keep_nothing(slicer.builders[plane].rings.seams)
}

// Unless a sliver or a pinched edge lies in the plane, each outline is a ring's own.
pub proof fn only_slivers_and_pinches_need_sewing(slicer: Slicer, plane: Size) {
  require plane < slicer.planes.size, repeats_no_side_in(slicer.mesh, slicer.planes[plane])
  require every triangle in slicer.mesh { not cut.is_sliver_in(triangle, slicer.planes[plane]) }

  claim every ring in slicer.rings_at(plane) {
    not need_sewing(ring.segments, slicer.planes[plane])
  }

  claim slicer.builders[plane].rings.sewn.is_empty()

  only_slivers_make_rings_wait(slicer, plane)
  prove every number, ring in slicer.rings_at(plane) { not double_back(ring.segments) } by {
    only_pinches_double_back(slicer, plane, number)
  }
}

// **Once, and at once.** In a sound mesh, or any part of one, as soon as the segments of a ring
// have all been cut, just one closed chain has them, and it has no others.
pub proof fn ring_closes_at_once(slicer: Slicer, plane: Size, segments: [Segment]) {
  require plane < slicer.planes.size, repeats_no_side(slicer.mesh), is_ring(segments)
  require every segment in segments { slicer.times_cut(plane, segment) > 0 }

  claim every segment in segments { slicer.times_in_rings(plane, segment) == 1 }
  claim any ring in slicer.rings_at(plane) { have_same_segments(ring.segments, segments) }

  prove every segment in segments { slicer.times_in_rings(plane, segment) == 1 } by {
    ring_is_not_open(slicer, plane, segments, segment)
  }

  number = slicer.rings_at(plane).find_where(ring => ring.segments.has(segments[0])) else 0
  found = slicer.rings_at(plane)[number].segments
  ring_was_cut(slicer, plane, number)
  chains_never_fork(slicer, plane, found, segments)

  // Two rings that share a segment and can't fork each stay in the other.
  ring_stays_in_ring(found, segments, segments[0])
  ring_stays_in_ring(segments, found, segments[0])  // This is the other direction.
}

spec fn have_same_segments(a: [Segment], b: [Segment]) -> Bool {
  (every segment in a { b.has(segment) }) and every segment in b { a.has(segment) }
}

// **Any order.** A sound mesh, or any part of one, gives the same rings however it's pushed.
pub proof fn rings_ignore_order(a: Slicer, b: Slicer, plane: Size, number: Size) {
  require a.planes == b.planes, is_permutation(a.mesh, b.mesh), repeats_no_side(b.mesh)
  require plane < a.planes.size, number < a.rings_at(plane).size

  claim any ring in b.rings_at(plane) {
    have_same_segments(ring.segments, a.rings_at(plane)[number].segments)
  }

  ring_was_cut(a, plane, number)
  ring_closes_at_once(b, plane, a.rings_at(plane)[number].segments)
}

// **The mesh isn't kept** for a plane whose chains have all closed, and no ring waits in its seams.
pub proof fn closed_section_keeps_nothing(slicer: Slicer, plane: Size) {
  require plane < slicer.planes.size, slicer.cuts_no_hole(plane)

  claim slicer.builders[plane].keeps_nothing()

  builder_has_the_mesh(slicer, plane)
  prove every sliver: Sliver { slicer.builders[plane].rings.seams.counted(sliver) == 0 } by {
    closed_section_rounds_each_corner(slicer, plane, sliver)
  }

  seams.finished_seams_keep_nothing(slicer.builders[plane].rings.seams)
  finished_builder_keeps_nothing(slicer.builders[plane])
}

// **All is handed over** at such a plane. Whatever went to be sewn has come back in just one ring,
// and a push has returned that ring's outline unless it's a graze.
pub proof fn closed_section_has_sewn_everything(slicer: Slicer, plane: Size, crossing: Crossing) {
  require plane < slicer.planes.size, slicer.cuts_no_hole(plane)

  claim times_sewn(slicer.builders[plane].rings.sewn, crossing)
    == times_to_sew(slicer.rings_at(plane), crossing, slicer.planes[plane])

  closed_section_keeps_nothing(slicer, plane)
}

// Such a plane has no curves, and has figures for every water.
pub proof fn closed_section_has_figures_and_no_curves(slicer: Slicer, plane: Size) {
  require plane < slicer.planes.size, slicer.cuts_no_hole(plane)

  claim if slicer.curves() returns curves { curves[plane].is_empty() }
  claim if slicer.report() returns sections {
    every figures in sections[plane].immersed { figures is not none }
  }

  closed_section_keeps_nothing(slicer, plane)
  prove every section: Section {
    if section.loose_ends.first() is some(end) { section.tips_at(end.edge, end.tip) > 0 }
  }
}

// **No false alarm down the middle.** A half that's open only along y = 0 has an area at every
// plane.
pub proof fn sound_half_is_never_loose(slicer: HalfSlicer) {
  require every edge: Crossing {
    unpaired(slicer.half, edge) == 0 or (edge.upper.y == 0 and edge.lower.y == 0)
  }

  claim if slicer.report() returns sections {
    every section in sections { section.loose_ends.is_empty() and section.area is not none }
  }

  prove every edge: Crossing { unpaired(with_images(slicer.half), edge) == 0 } by {
    holes_are_mirrored(slicer.half, edge)
  }

  closed_is_never_loose(slicer.whole)
}

// **A wall changes nothing.** Halves that differ only in what lies in y = 0 have one whole hull.
pub proof fn walls_are_ignored(a: HalfSlicer, b: HalfSlicer) {
  require a.half.filter(one => not is_wall(one)) == b.half.filter(one => not is_wall(one))

  claim a.whole.mesh == b.whole.mesh

  walls_add_nothing(a.half)
  walls_add_nothing(b.half)
}

// **The mirror hides no hole,** and makes none. Off y = 0, each of the half's edges lacks just the
// partners that it did, and so does its image, which runs the other way.
pub proof fn mirror_keeps_holes(slicer: HalfSlicer, edge: Crossing) {
  require edge.upper.y >= 0, edge.lower.y >= 0, edge.upper.y > 0 or edge.lower.y > 0

  claim unpaired(slicer.whole.mesh, edge) == unpaired(slicer.half, edge)
  claim unpaired(slicer.whole.mesh, mirrored_edge(edge)) == -unpaired(slicer.half, edge)

  holes_are_mirrored(slicer.half, edge)
  holes_are_mirrored(slicer.half, mirrored_edge(edge))
}

spec fn mirrored_edge(edge: Crossing) -> Crossing {
  Crossing { upper: rules.mirrored(edge.upper), lower: rules.mirrored(edge.lower) }
}
