// Takes triangles to their planes' builders in stages: sift them, find their cuts, make those into
// segments, and join them. Each stage is a short loop over about a hundred items, so that their
// waits for memory can overlap.

part proofs/stages

import ./builder { Builder }
import ./chains { Piece }
import ./cut { Segment, Tally, is_face_in, segments_of, sides_of, deck_gives_its_sides }
import ./geometry { Crossing, Plane, Triangle, point_at, triangle_at }
import ./routes { Pattern, Route, pattern_at }
import ./rules { has_three_corners, is_cut, lift, touches, triangles_in }
import ./section { Outline }
import ./sieve { Candidate, Sieve, are_sifted }
import ./stack { Cut, Stack }

const stage_size = 128

// What each stage hands to the next. The lists are only kept so that a push needn't allocate.
pub type Stages {
  candidates: List<Candidate> = [],
  cuts: List<Cut> = [],
  pieces: List<(Size, Piece)> = [],
  faces: List<Face> = [],
}

// A triangle that lies in a plane and looks up, and how many of the pieces come before it.
type Face { plane: Size, triangle: Size, after: Size }

pub fn Stages.new() -> Stages { Stages {} }

// Whether each plane is in just one stack, whose sieve has it too.
pub spec fn are_set_up(sieves: [Sieve], stacks: [Stack], planes: [Plane]) -> Bool {
  sieves.size == stacks.size
    and (every at, stack in stacks { stack.planes == planes and stack.is_served_by(sieves[at]) })
    and every plane in planes { stacks.count(stack => stack.normal == plane.normal) == 1 }
}

pub spec fn are_for(builders: [Builder], planes: [Plane]) -> Bool {
  builders.size == planes.size and every at, builder in builders {
    builder.rings.finished.index == at and builder.plane == planes[at]
  }
}

// How many times the builders have handed an outline over.
pub spec fn handed(builders: [Builder], given: Outline) -> Int {
  if builders.get(given.plane) is some(builder) { builder.rings.handed(given) } else { 0 }
}

pub spec fn have_handed(
  builders: [Builder],
  before: [Builder],
  closed: [Outline],
  earlier: [Outline],
) -> Bool {
  every given: Outline {
    closed.count_of(given) - earlier.count_of(given)
      == handed(builders, given) - handed(before, given)
  }
}

pub spec fn triangle_tally(triangle: Triangle, plane: Plane, what: Tally) -> Int {
  opaque

  claim result == 0 or (touches(triangle, plane) and has_three_corners(triangle))

  segments_of(triangle, plane).sum(segment => segment.tally(what))
}

pub spec fn mesh_tally(mesh: [Triangle], plane: Plane, what: Tally) -> Int {
  mesh.sum(triangle => triangle_tally(triangle, plane, what))
}

pub proof fn tally_is_unpaired(mesh: [Triangle], plane: Plane, edge: Crossing) {
  claim mesh_tally(mesh, plane, :surplus(edge)) == rules.loose_starts(mesh, plane, edge)

  prove every triangle in mesh {
    triangle_tally(triangle, plane, :surplus(edge)) == rules.net_starts(triangle, plane, edge)
  } by {
    cut.segments_follow_the_sides(triangle, plane, edge)
  }
}

// Adds triangles of nine coordinates each, and appends the outlines that they close. Each builder
// gets its segments in the triangles' order.
pub fn Stages.run(
  edit self,
  coordinates: [i32],
  sieves: [Sieve],
  stacks: [Stack],
  edit builders: [Builder],
  edit closed: List<Outline>,
  planes: ProofOnly<List<Plane>>,
) {
  spec mesh = triangles_in(coordinates)

  proved require coordinates.size % 9 == 0
    and are_set_up(sieves, stacks, planes)
    and are_for(builders, planes)
  claim are_for(builders, planes) and have_handed(builders, old builders, closed, old closed)
  claim every at, builder in builders {
    every what: Tally {
      builder.tally(what) == (old builders)[at].tally(what) + mesh_tally(mesh, planes[at], what)
    }
  }

  var done: Size = 0
  while 9 * done < coordinates.size {
    invariant done <= mesh.size
    invariant every at, builder in builders {
      every what: Tally {
        builder.tally(what)
          == (old builders)[at].tally(what) + mesh_tally(mesh[..done], planes[at], what)
      }
    }

    proof rules.triangles_in_part(coordinates, done, mesh.size)
    done += @run_some(coordinates[9 * done..], sieves, stacks, edit builders, edit closed, planes)
  }
}

// Adds as many of the triangles as give a stage's worth of candidates, and returns how many.
inline fn Stages.run_some(
  edit self,
  coordinates: [i32],
  sieves: [Sieve],
  stacks: [Stack],
  edit builders: [Builder],
  edit closed: List<Outline>,
  planes: ProofOnly<List<Plane>>,
) -> Size {
  spec mesh = triangles_in(coordinates)

  proved require coordinates.size % 9 == 0
    and are_set_up(sieves, stacks, planes)
    and are_for(builders, planes)
  claim result <= mesh.size
  claim are_for(builders, planes) and have_handed(builders, old builders, closed, old closed)
  claim every at, builder in builders {
    every what: Tally {
      builder.tally(what)
        == (old builders)[at].tally(what) + mesh_tally(mesh[..result], planes[at], what)
    }
  }

  @candidates.clear()
  count = sieve.sift(sieves, coordinates, stage_size, edit @candidates)
  proof sifting_loses_nothing(@candidates, sieves, stacks, mesh, count, planes)
  var done: Size = 0
  while done < @candidates.size {
    invariant every at, builder in builders {
      every what: Tally {
        builder.tally(what)
          == (old builders)[at].tally(what)
            + candidates_tally(@candidates[..done], stacks, mesh, planes[at], what)
      }
    }

    done += find_cuts(@candidates[done..], coordinates, sieves, stacks, edit @cuts, planes)
    make_pieces(@cuts, coordinates, builders, edit @pieces, edit @faces, planes)
    prefetch_pieces(@pieces, builders)
    join(@pieces, @faces, coordinates, edit builders, edit closed, planes)
  }

  count
}

// Finds exactly which planes touch the candidates, and returns how many it went through. It stops
// early if each touches many.
fn find_cuts(
  candidates: [Candidate],
  coordinates: [i32],
  sieves: [Sieve],
  stacks: [Stack],
  edit cuts: List<Cut>,
  planes: ProofOnly<List<Plane>>,
) -> Size {
  spec mesh = triangles_in(coordinates)

  proved require every stack in stacks { stack.planes == planes }
  claim result <= candidates.size and are_cuts_of(cuts, candidates[..result], stacks, mesh, planes)

  cuts.clear()
  for done, Candidate { sieve: number, triangle } in candidates {
    invariant are_cuts_of(cuts, candidates[..done], stacks, mesh, planes)

    if cuts.size >= 2 * stage_size { return done }
    spec before = cuts
    corners = corners_of(coordinates, triangle)
    stacks[number].cut(corners, triangle, sieves[number], edit cuts)
    proof one_cut_each(cuts[before.size..], triangle, mesh, planes)
  }

  candidates.size
}

inline fn corners_of(coordinates: [i32], triangle: Size) -> [i32] {
  claim result.size == 9 and triangles_in(coordinates).get(triangle) == triangle_at(result, 0)

  coordinates.chunk(triangle, 9)
}

// Makes the cuts' segments, each with its plane, and sets aside the faces that look up.
fn make_pieces(
  cuts: [Cut],
  coordinates: [i32],
  builders: [Builder],
  edit pieces: List<(Size, Piece)>,
  edit faces: List<Face>,
  planes: ProofOnly<List<Plane>>,
) {
  spec mesh = triangles_in(coordinates)

  proved require are_for(builders, planes) and have_their_patterns(cuts, mesh, planes)
  claim are_made_from(pieces, faces, cuts, mesh, planes)

  pieces.clear()
  faces.clear()
  for done, Cut { plane, triangle, pattern } in cuts {
    invariant are_made_from(pieces, faces, cuts[..done], mesh, planes)

    corners = corners_of(coordinates, triangle)
    is_in_plane = pattern == routes.face_up
    proof if is_in_plane {
      geometry.shadow_shows_facing(planes[plane], builders[plane].view, mesh[triangle])
    }

    if is_in_plane and builders[plane].view.is_counterclockwise(corners) {
      proof deck_gives_its_sides(mesh[triangle], planes[plane])
      faces.push(Face { plane, triangle, after: pieces.size })
    } else {
      follow_routes(
        corners,
        if is_in_plane { routes.face_down } else { pattern },
        plane,
        edit pieces,
        planes,
      )
    }
  }
}

// Appends one triangle's segments in one plane.
inline fn follow_routes(
  corners: [i32],
  pattern: Pattern,
  plane: Size,
  edit pieces: List<(Size, Piece)>,
  planes: ProofOnly<List<Plane>>,
) {
  spec triangle = triangle_at(corners, 0)

  proved require corners.size == 9 and plane < planes.size and can_join(pieces, planes)
  proved require pattern == routes.pattern_to_follow(triangle, planes[plane])
  claim has_added(pieces, old pieces, plane, segments_of(triangle, planes[plane]))
    and can_join(pieces, planes)

  hashes = [point_at(corners, 0).hash(), point_at(corners, 1).hash(), point_at(corners, 2).hash()]
  may_repeat = hashes[0] == hashes[1] or hashes[1] == hashes[2] or hashes[2] == hashes[0]
  if may_repeat and repeats_a_corner(corners) { return }

  proof routes.table_follows_the_rule(triangle, planes[plane], pattern)
  spec segments = segments_of(triangle, planes[plane])
  for done, route in routes.by_pattern[pattern] {
    invariant has_added(pieces, old pieces, plane, segments[..done]) and can_join(pieces, planes)

    piece = piece_along(route, corners, hashes)
    prove piece.segment() == segments[done] and piece.is_valid()
    pieces.push((plane, piece))
  }
}

inline fn piece_along(route: Route, corners: [i32], hashes: [u64; 3]) -> Piece {
  proved require corners.size == 9 and every k in 0..3 { hashes[k] == point_at(corners, k).hash() }
  claim result.segment() == route.across(triangle_at(corners, 0)) and result.turn == route.turn
  claim result.from_hash == result.from.hash() and result.to_hash == result.to.hash()

  Piece {
    from: edge_of(corners, route.from_upper, route.from_lower),
    to: edge_of(corners, route.to_upper, route.to_lower),
    from_hash: hashes[route.from_upper] +% hashes[route.from_lower],
    to_hash: hashes[route.to_upper] +% hashes[route.to_lower],
    turn: route.turn,
  }
}

inline fn edge_of(corners: [i32], upper: Size, lower: Size) -> Crossing {
  Crossing { upper: point_at(corners, upper), lower: point_at(corners, lower) }
}

fn repeats_a_corner(corners: [i32]) -> Bool {
  Triangle { a, b, c } = triangle_at(corners, 0)
  a == b or b == c or c == a
}

// Where triangles are scattered, adding a segment misses the cache three times in a row. This takes
// all of the segments through each miss together.
fn prefetch_pieces(pieces: [(Size, Piece)], builders: [Builder]) {
  if pieces.all(((plane, _)) => builders[plane].chains.ends.are_few()) { return }

  for (plane, piece) in pieces {
    builders[plane].chains.prefetch_slots(piece.from_hash, piece.to_hash)
  }

  for (plane, piece) in pieces {
    builders[plane].chains.prefetch_partners(piece.from_hash, piece.to_hash)
  }

  for (plane, piece) in pieces {
    builders[plane].chains.prefetch_join(piece.from_hash, piece.to_hash)
  }
}

inline fn prefetch_faces(faces: [Face], coordinates: [i32], builders: [Builder]) {
  for face in faces {
    builders[face.plane].prefetch_face(corners_of(coordinates, face.triangle))
  }
}

fn join(
  pieces: [(Size, Piece)],
  faces: [Face],
  coordinates: [i32],
  edit builders: [Builder],
  edit closed: List<Outline>,
  planes: ProofOnly<List<Plane>>,
) {
  spec mesh = triangles_in(coordinates)

  proved require are_for(builders, planes)
    and can_join(pieces, planes)
    and lie_in_planes(faces, mesh, planes)
  claim are_for(builders, planes) and have_handed(builders, old builders, closed, old closed)
  claim every at, builder in builders {
    every what: Tally {
      builder.tally(what)
        == (old builders)[at].tally(what)
          + pieces_tally(pieces, at, what)
          + faces_tally(faces, mesh, at, what)
    }
  }

  var done: Size = 0
  for number, face in faces {
    invariant done <= pieces.size and have_handed(builders, old builders, closed, old closed)
    invariant every at, builder in builders {
      every what: Tally {
        builder.tally(what)
          == (old builders)[at].tally(what)
            + pieces_tally(pieces[..done], at, what)
            + faces_tally(faces[..number], mesh, at, what)
      }
    }

    if number % 32 == 0 {
      prefetch_faces(faces[number..].first_items(32), coordinates, builders)
    }

    join_pieces(pieces[done..face.after], edit builders, edit closed, planes)
    builders[face.plane].add_face(corners_of(coordinates, face.triangle), edit closed)
    done = face.after
  }

  join_pieces(pieces[done..], edit builders, edit closed, planes)
}

inline fn join_pieces(
  pieces: [(Size, Piece)],
  edit builders: [Builder],
  edit closed: List<Outline>,
  planes: ProofOnly<List<Plane>>,
) {
  proved require are_for(builders, planes) and can_join(pieces, planes)
  claim are_for(builders, planes) and have_handed(builders, old builders, closed, old closed)
  claim every at, builder in builders {
    every what: Tally {
      builder.tally(what) == (old builders)[at].tally(what) + pieces_tally(pieces, at, what)
    }
  }

  for done, (plane, piece) in pieces {
    invariant every at, builder in builders {
      every what: Tally {
        builder.tally(what)
          == (old builders)[at].tally(what) + pieces_tally(pieces[..done], at, what)
      }
    }

    builders[plane].add(piece, edit closed)
  }
}
