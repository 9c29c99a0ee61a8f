// What each stage's list will add to a plane's builder. Each stage keeps that the same.

part of stages

spec fn tally_at(mesh: [Triangle], number: Int, plane: Plane, what: Tally) -> Int {
  if mesh.get(number) is some(triangle) { triangle_tally(triangle, plane, what) } else { 0 }
}

spec fn candidates_tally(
  candidates: [Candidate],
  stacks: [Stack],
  mesh: [Triangle],
  plane: Plane,
  what: Tally,
) -> Int {
  candidates.sum(one => {
    if stacks.get(one.sieve) is some(stack) and stack.normal == plane.normal {
      tally_at(mesh, one.triangle, plane, what)
    } else {
      0
    }
  })
}

spec fn cuts_tally(cuts: [Cut], mesh: [Triangle], at: Int, plane: Plane, what: Tally) -> Int {
  cuts.sum(one => if one.plane == at { tally_at(mesh, one.triangle, plane, what) } else { 0 })
}

spec fn pieces_tally(pieces: [(Size, Piece)], at: Int, what: Tally) -> Int {
  pieces.sum(one => if one.0 == at { one.1.segment().tally(what) } else { 0 })
}

spec fn faces_tally(faces: [Face], mesh: [Triangle], at: Int, what: Tally) -> Int {
  faces.sum(face => {
    if face.plane == at and mesh.get(face.triangle) is some(triangle) {
      sides_of(triangle).sum(side => side.tally(what))
    } else {
      0
    }
  })
}

spec fn have_their_patterns(cuts: [Cut], mesh: [Triangle], planes: [Plane]) -> Bool {
  every one in cuts {
    one.plane < planes.size
      and one.triangle < mesh.size
      and one.pattern == pattern_at(mesh[one.triangle], planes[one.plane])
  }
}

spec fn can_join(pieces: [(Size, Piece)], planes: [Plane]) -> Bool {
  every (at, piece) in pieces {
    at < planes.size
      and piece.is_valid()
      and is_cut(planes[at], piece.from)
      and is_cut(planes[at], piece.to)
  }
}

spec fn lie_in_planes(faces: [Face], mesh: [Triangle], planes: [Plane]) -> Bool {
  every face in faces {
    face.plane < planes.size
      and face.triangle < mesh.size
      and is_face_in(mesh[face.triangle], planes[face.plane])
  }
}

spec fn are_cuts_of(
  cuts: [Cut],
  candidates: [Candidate],
  stacks: [Stack],
  mesh: [Triangle],
  planes: [Plane],
) -> Bool {
  have_their_patterns(cuts, mesh, planes) and every at, plane in planes {
    every what: Tally {
      cuts_tally(cuts, mesh, at, plane, what)
        == candidates_tally(candidates, stacks, mesh, plane, what)
    }
  }
}

spec fn are_made_from(
  pieces: [(Size, Piece)],
  faces: [Face],
  cuts: [Cut],
  mesh: [Triangle],
  planes: [Plane],
) -> Bool {
  can_join(pieces, planes) and lie_in_planes(faces, mesh, planes) and every at, plane in planes {
    every what: Tally {
      pieces_tally(pieces, at, what) + faces_tally(faces, mesh, at, what)
        == cuts_tally(cuts, mesh, at, plane, what)
    }
  }
}

spec fn has_added(
  after: [(Size, Piece)],
  before: [(Size, Piece)],
  plane: Int,
  segments: [Segment],
) -> Bool {
  every at: Int {
    every what: Tally {
      pieces_tally(after, at, what) - pieces_tally(before, at, what)
        == if at == plane { segments.sum(segment => segment.tally(what)) } else { 0 }
    }
  }
}

proof fn one_cut_each(cuts: [Cut], triangle: Int, mesh: [Triangle], planes: [Plane]) {
  require every one in cuts { one.triangle == triangle }
  claim every at, plane in planes {
    every what: Tally {
      (count, tally) = (cuts.count(one => one.plane == at), cuts_tally(cuts, mesh, at, plane, what))
      (count != 0 or tally == 0) and (count != 1 or tally == tally_at(mesh, triangle, plane, what))
    }
  }

  if not cuts.is_empty() { one_cut_each(cuts[..cuts.size - 1], triangle, mesh, planes) }
}

proof fn sifting_loses_nothing(
  found: [Candidate],
  sieves: [Sieve],
  stacks: [Stack],
  mesh: [Triangle],
  count: Size,
  planes: [Plane],
) {
  require are_set_up(sieves, stacks, planes),
    count <= mesh.size,
    are_sifted(found, sieves, mesh, count),
    stacks.size <= 1 << 48
  claim every plane in planes {
    every what: Tally {
      candidates_tally(found, stacks, mesh, plane, what) == mesh_tally(mesh[..count], plane, what)
    }
  } by {
    own = stacks.find_where(stack => stack.normal == plane.normal) else 0
    is_the_only_one(stacks, plane, own)
    prove every one in found { found.count_of(one) > 0 and one.triangle < count }
    prove every number in 0..count {
      tally_at(mesh, number, plane, what) == 0
        or found.count_of(Candidate { sieve: own, triangle: number }) == 1
    }

    each_counts_once(found, own, mesh, count, plane, what)
  }
}

proof fn is_the_only_one(stacks: [Stack], plane: Plane, own: Int) {
  require 0 <= own < stacks.size,
    stacks[own].normal == plane.normal,
    stacks.count(stack => stack.normal == plane.normal) == 1
  claim every at, stack in stacks { (stack.normal == plane.normal) == (at == own) }
}

// What one sieve's candidates add up to, among this many of the first triangles.
spec fn tally_before(
  found: [Candidate],
  own: Int,
  mesh: [Triangle],
  count: Int,
  plane: Plane,
  what: Tally,
) -> Int {
  found.sum(one => if one.sieve == own and one.triangle < count {
    tally_at(mesh, one.triangle, plane, what)
  } else {
    0
  })
}

proof fn each_counts_once(
  found: [Candidate],
  own: Size,
  mesh: [Triangle],
  count: Size,
  plane: Plane,
  what: Tally,
) {
  require count <= mesh.size
  require every number in 0..count {
    tally_at(mesh, number, plane, what) == 0
      or found.count_of(Candidate { sieve: own, triangle: number }) == 1
  }

  claim tally_before(found, own, mesh, count, plane, what) == mesh_tally(mesh[..count], plane, what)

  if count > 0 {
    each_counts_once(found, own, mesh, count - 1, plane, what)
    one_more_triangle(found, Candidate { sieve: own, triangle: count - 1 }, mesh, plane, what)
  }
}

proof fn one_more_triangle(
  found: [Candidate],
  next: Candidate,
  mesh: [Triangle],
  plane: Plane,
  what: Tally,
) {
  claim tally_before(found, next.sieve, mesh, next.triangle + 1, plane, what)
    == tally_before(found, next.sieve, mesh, next.triangle, plane, what)
      + found.count_of(next) * tally_at(mesh, next.triangle, plane, what)

  if not found.is_empty() {
    one_more_triangle(found[..found.size - 1], next, mesh, plane, what)
  }
}
