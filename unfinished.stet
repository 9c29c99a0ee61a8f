// What one plane hasn't handed over yet, sewn as far as the slivers so far allow.

import ./cut { rounds_sliver }
import ./geometry { Crossing, Plane, Point }
import ./graze
import ./outline
import ./seams { Loop, Seams, drawn_both_ways }

// An open chain, by all of its crossings from its loose start to its loose end.
pub type Chain = List<Crossing>

pub data Unfinished {
  // They're in the order of their loose starts.
  open: List<Chain>,
  // The rings that are waiting for those, but for any grazes.
  waiting: List<Loop>,
}

// Takes all of a plane's open chains, and a copy of its seams. Each chain goes through those as a
// ring that has a gap in it. That brings every sliver's last corner, so nothing is left waiting.
pub fn Unfinished.new(plane: Plane, take chains: List<Chain>, take seams: Seams) -> Unfinished {
  claim if (old chains).is_empty() { result.open.is_empty() and result.waiting.is_empty() }

  // Where a sliver is repeated, the order of the chains decides which are sewn together.
  chains.sort()
  gap = gap_in(plane)
  var open = List<Chain>(), waiting = List<Loop>()
  for chain in take chains {
    if not needs_sewing(plane, chain) {
      open.push(chain)
      continue
    }

    var sewn = seams.add(plane, chain + [gap])
    for edit ring in sewn {
      if ring.find(gap) is some(at) {
        ring.rotate_left(at)
        for part in ring[1..].split_where(crossing => crossing == gap) { open.push(copy part) }
      } else if not graze.is_graze(plane, ring, outline.points_of(plane, ring)) {
        waiting.push(ring)
      }
    }
  }

  if not seams.is_empty() { panic("a seam only waits for a chain that's open") }
  open.sort()
  Unfinished { open, waiting }
}

// This stands between a loose end and a loose start. No edge has both ends at one point, and that
// point is off the plane, so sewing never takes it for part of a sliver or of a line.
fn gap_in(plane: Plane) -> Crossing {
  point = if plane.offset == 0 {
    Point { x: plane.normal.x, y: plane.normal.y, z: plane.normal.z }
  } else {
    Point { x: 0, y: 0, z: 0 }
  }

  Crossing { upper: point, lower: point }
}

// Returns whether a chain meets a sliver, or runs both ways along an edge.
fn needs_sewing(plane: Plane, chain: [Crossing]) -> Bool {
  var edges = List<Crossing>()
  for at in 1..chain.size {
    (from, to) = (chain[at - 1], chain[at])
    if rounds_sliver(plane, from, to) { return true }
    if to == from.reversed() { edges.push(from) }
  }

  edges.size > 1 and not drawn_both_ways(edges).is_empty()
}
