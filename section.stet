// Builds the section at one plane, a triangle at a time.

import hint
import ./chains { Chains, Piece, Ring }
import ./ends { Tip }
import ./geometry { Crossing, Plane, Position, Triangle, point_at }
import ./outline { Area, Tracer }
import ./routes { Pattern, Route }

// A closed outline. Seen from above its plane, it runs counterclockwise around the hull, and
// clockwise around a hollow in it.
pub data Outline {
  // The index of its plane, in the list that the slicer was made with.
  plane: Size,
  // They start at the least by x, then y, then z. The last joins the first, which isn't repeated.
  points: List<Position>,
  // In square grid units. It's negative around a hollow.
  area: F64,
}

// A place where a chain starts or stops, because no triangle carries it on across that edge.
pub data LooseEnd { position: Position, edge: Crossing, tip: Tip }

// What has been found at one plane.
pub data Section {
  // The index of its plane, in the list that the slicer was made with.
  plane: Size,
  // The sum of its outlines' areas, or none if it has any loose ends.
  area: F64?,
  // How many closed outlines have been handed over.
  outline_count: Int,
  // Two for each open chain, sorted by their edges.
  loose_ends: List<LooseEnd>,
}

// A triangle, and a plane that it touches. Both are given by index.
pub data Cut { plane: Size, triangle: Size, pattern: Pattern }

pub type Builder { chains: Chains, plane: Plane, closed_area: Area, outline_count: Int = 0 }

pub fn Builder.new(plane: Plane) -> Builder {
  Builder { chains: Chains.new(), plane, closed_area: Area.zero(plane.normal) }
}

// Appends the cuts' segments, each with its plane.
pub fn pieces_of(cuts: [Cut], coordinates: [i32], edit pieces: List<(Size, Piece)>) {
  hint.no_inline()
  for cut in cuts {
    corners = coordinates.chunk(cut.triangle, 9)
    hashes = [point_at(corners, 0).hash(), point_at(corners, 1).hash(), point_at(corners, 2).hash()]
    if (hashes[0] == hashes[1] or hashes[1] == hashes[2] or hashes[2] == hashes[0])
        and repeats_a_corner(corners) {
      continue
    }

    for route in routes.by_pattern[cut.pattern] {
      piece = Piece {
        from: Crossing {
          upper: point_at(corners, route.from_upper),
          lower: point_at(corners, route.from_lower),
        },
        to: Crossing {
          upper: point_at(corners, route.to_upper),
          lower: point_at(corners, route.to_lower),
        },
        from_hash: hashes[route.from_upper] +% hashes[route.from_lower],
        to_hash: hashes[route.to_upper] +% hashes[route.to_lower],
        turn: route.turn,
      }

      pieces.push((cut.plane, piece))
    }
  }
}

fn repeats_a_corner(corners: [i32]) -> Bool {
  hint.no_inline()
  Triangle { a, b, c } = geometry.triangle_at(corners, 0)
  a == b or b == c or c == a
}

// Gives each segment to its plane's builder, and appends any outlines that they close.
pub fn add_pieces(edit builders: [Builder], pieces: [(Size, Piece)], edit closed: List<Outline>) {
  hint.no_inline()
  prefetch(builders, pieces)
  for (plane, piece) in pieces {
    if builders[plane].chains.add(piece) is some(ring) {
      builders[plane].close(plane, ring, edit closed)
    }
  }
}

// Where triangles are scattered, adding a segment misses the cache three times in a row. This takes
// all of the segments through each miss together.
fn prefetch(builders: [Builder], pieces: [(Size, Piece)]) {
  hint.no_inline()
  if pieces.all(((plane, _)) => builders[plane].chains.ends.are_few()) { return }

  for (plane, piece) in pieces {
    builders[plane].chains.prefetch_buckets(piece.from_hash, piece.to_hash)
  }

  for (plane, piece) in pieces {
    builders[plane].chains.prefetch_partners(piece.from_hash, piece.to_hash)
  }

  for (plane, piece) in pieces {
    builders[plane].chains.prefetch_join(piece.from_hash, piece.to_hash)
  }
}

fn Builder.close(edit self, index: Size, ring: Ring, edit closed: List<Outline>) {
  hint.no_inline()
  var tracer = Tracer.new(@plane, ring.start, @chains.least_ring_size())
  @chains.remove(ring, crossing => tracer.add(crossing))
  var points = tracer.finish()
  if outline.is_graze(@plane.normal, points) { return }

  points.shrink_to_fit()
  area = Area.inside(@plane.normal, points)
  @closed_area.add(area)
  @outline_count += 1
  closed.push(Outline { plane: index, points, area: area.value() })
}

pub fn Builder.report(self, index: Size) -> Section {
  claim result.plane == index
  claim (result.area is none) == (result.loose_ends.size > 0)

  loose_ends = @chains.ends.list()
    .map(((edge, tip)) => { LooseEnd { position: @plane.position_of(edge), edge, tip } })

  area = if loose_ends.is_empty() { some(@closed_area.value()) } else { none }
  Section { plane: index, area, outline_count: @outline_count, loose_ends }
}
