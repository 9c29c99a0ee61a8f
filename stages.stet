// Takes triangles to their planes' builders in stages: sift them, find their cuts, make those into
// segments, and join them. Each stage is a short loop over about a hundred items, so that their
// waits for memory can overlap.

import ./chains { Piece }
import ./geometry { Crossing, Triangle, point_at }
import ./routes
import ./section { Builder, Outline }
import ./sieve { Candidate, Sieve }
import ./stack { Cut, Stack }

const stage_size = 128

// What each stage hands to the next. The lists are only kept so that a push needn't allocate.
pub type Stages {
  candidates: List<Candidate> = [],
  cuts: List<Cut> = [],
  pieces: List<(Size, Piece)> = [],
  faces: List<Face> = [],
}

// A triangle that lies in a plane and looks up, and how many of the pieces come before it.
type Face { plane: Size, triangle: Size, after: Size }

pub fn Stages.new() -> Stages { Stages {} }

// Adds triangles of nine coordinates each, and appends the outlines that they close. Each builder
// gets its segments in the triangles' order.
pub fn Stages.run(
  edit self,
  coordinates: [i32],
  sieves: [Sieve],
  stacks: [Stack],
  edit builders: [Builder],
  edit closed: List<Outline>,
) {
  var rest = coordinates
  while not rest.is_empty() {
    @candidates.clear()
    count = sieve.sift(sieves, rest, stage_size, edit @candidates)
    var done: Size = 0
    while done < @candidates.size {
      done += find_cuts(@candidates[done..], rest, sieves, stacks, edit @cuts)
      make_pieces(@cuts, rest, builders, edit @pieces, edit @faces)
      prefetch_pieces(@pieces, builders)
      join(@pieces, @faces, rest, edit builders, edit closed)
    }

    rest = rest[9 * count..]
  }
}

// Finds exactly which planes touch the candidates, and returns how many it went through. It stops
// early if each touches many.
fn find_cuts(
  candidates: [Candidate],
  coordinates: [i32],
  sieves: [Sieve],
  stacks: [Stack],
  edit cuts: List<Cut>,
) -> Size {
  cuts.clear()
  for done, Candidate { sieve: number, triangle } in candidates {
    if cuts.size >= 2 * stage_size { return done }
    stacks[number].cut(coordinates.chunk(triangle, 9), triangle, sieves[number], edit cuts)
  }

  candidates.size
}

// Makes the cuts' segments, each with its plane, and sets aside the faces that look up.
fn make_pieces(
  cuts: [Cut],
  coordinates: [i32],
  builders: [Builder],
  edit pieces: List<(Size, Piece)>,
  edit faces: List<Face>,
) {
  pieces.clear()
  faces.clear()
  for Cut { plane, triangle, pattern } in cuts {
    corners = coordinates.chunk(triangle, 9)
    is_flat = pattern == routes.face_up
    if is_flat and builders[plane].view.is_counterclockwise(corners) {
      faces.push(Face { plane, triangle, after: pieces.size })
      continue
    }

    hashes = [point_at(corners, 0).hash(), point_at(corners, 1).hash(), point_at(corners, 2).hash()]
    may_repeat = hashes[0] == hashes[1] or hashes[1] == hashes[2] or hashes[2] == hashes[0]
    if may_repeat and repeats_a_corner(corners) { continue }

    for route in routes.by_pattern[if is_flat { routes.face_down } else { pattern }] {
      piece = Piece {
        from: edge_of(corners, route.from_upper, route.from_lower),
        to: edge_of(corners, route.to_upper, route.to_lower),
        from_hash: hashes[route.from_upper] +% hashes[route.from_lower],
        to_hash: hashes[route.to_upper] +% hashes[route.to_lower],
        turn: route.turn,
      }

      pieces.push((plane, piece))
    }
  }
}

inline fn edge_of(corners: [i32], upper: Size, lower: Size) -> Crossing {
  Crossing { upper: point_at(corners, upper), lower: point_at(corners, lower) }
}

fn repeats_a_corner(corners: [i32]) -> Bool {
  Triangle { a, b, c } = geometry.triangle_at(corners, 0)
  a == b or b == c or c == a
}

// Where triangles are scattered, adding a segment misses the cache three times in a row. This takes
// all of the segments through each miss together.
fn prefetch_pieces(pieces: [(Size, Piece)], builders: [Builder]) {
  if pieces.all(((plane, _)) => builders[plane].chains.ends.are_few()) { return }

  for (plane, piece) in pieces {
    builders[plane].chains.prefetch_slots(piece.from_hash, piece.to_hash)
  }

  for (plane, piece) in pieces {
    builders[plane].chains.prefetch_partners(piece.from_hash, piece.to_hash)
  }

  for (plane, piece) in pieces {
    builders[plane].chains.prefetch_join(piece.from_hash, piece.to_hash)
  }
}

fn join(
  pieces: [(Size, Piece)],
  faces: [Face],
  coordinates: [i32],
  edit builders: [Builder],
  edit closed: List<Outline>,
) {
  var done: Size = 0
  for group in faces.chunks(32) {
    for face in group {
      builders[face.plane].prefetch_face(coordinates.chunk(face.triangle, 9))
    }

    for face in group {
      for (plane, piece) in pieces[done..face.after] { builders[plane].add(piece, edit closed) }
      builders[face.plane].add_face(coordinates.chunk(face.triangle, 9), edit closed)
      done = face.after
    }
  }

  for (plane, piece) in pieces[done..] { builders[plane].add(piece, edit closed) }
}
