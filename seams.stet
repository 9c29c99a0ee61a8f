// Sews up the rings that slivers leave apart.
//
// A sliver is a triangle whose corners are in line, and a seam is some slivers in the plane that
// share edges. The triangles on a seam's two sides touch without sharing an edge, so both can give
// a segment along it. A ring that runs along a seam therefore waits here until every ring around
// that seam has closed, and then what's drawn both ways is taken out.

import ./cut { rounds_sliver }
import ./geometry { Crossing, Plane, Point }

// A ring, by the crossings where its segments start.
pub type Loop = List<Crossing>

pub type Seams {
  groups: Map<Int, Group> = Map(),
  group_of: Map<Sliver, Int> = Map(),
  groups_made: Int = 0,
}

// Its corners, sorted.
type Sliver = [Point; 3]

// Some rings, and what they wait for. A sliver has a segment around each of its three corners, and
// this counts those that are in a ring so far.
type Group { rings: List<Loop> = [], unfinished: Map<Sliver, Int> = Map() }

fn Group.size(self) -> Int { @rings.size + @unfinished.size }

pub fn Seams.new() -> Seams { Seams {} }

pub fn Seams.is_empty(self) -> Bool { @groups.is_empty() }

// Takes a ring that has closed, and returns those that are now finished.
pub fn Seams.add(edit self, plane: Plane, take ring: Loop) -> List<Loop> {
  var finished = List<Loop>(), run = List<Sliver>(), awaited = List<Sliver>()

  // Slivers that come one after another are in one seam, so this begins where it won't split a run.
  var start = 0
  while start < ring.size and sliver_at(plane, ring, start) is not none { start += 1 }
  for at in start + 1..=start + ring.size {
    if sliver_at(plane, ring, at) is some(sliver) {
      run.push(sliver)
    } else if runs_along_seam(plane, ring, at) {
      awaited.append(run.take())
    } else if not run.is_empty() {
      finished.append(sew(plane, @meet(run.take(), [])))
    }
  }

  // A ring that has nothing but slivers is all one run.
  awaited.append(run)
  finished + sew(plane, @meet(awaited, [ring]))
}

// Counts a corner of each of the slivers, and puts them in one group with these rings. Returns the
// group's rings if they have nothing more to wait for.
fn Seams.meet(edit self, slivers: [Sliver], take rings: List<Loop>) -> List<Loop> {
  var met: List<(Int, Group)> = [(@groups_made, Group { rings })]
  @groups_made += 1
  for sliver in slivers {
    known = @group_of.get(sliver) else continue
    if @groups.swap_remove(known) is some(found) { met.push((known, found)) }
  }

  // The largest takes in the others, so that a long seam isn't moved again for each ring.
  met.sort_by(((_, found)) => found.size())
  var (id, group) = met.pop() else panic("it has the new group")
  for (_, smaller) in take met {
    for sliver, count in smaller.unfinished {
      group.unfinished[sliver] = count
      @group_of[sliver] = id
    }

    group.rings.append(take smaller.rings)
  }

  for sliver in slivers {
    group.unfinished.increment(sliver)
    @group_of[sliver] = id
    if group.unfinished[sliver] == 3 {
      group.unfinished.swap_remove(sliver)
      @group_of.swap_remove(sliver)
    }
  }

  if not group.unfinished.is_empty() {
    @groups[id] = group
    return []
  }

  // A plane that the stream has moved past then holds no memory.
  if @is_empty() { self = Seams.new() }
  group.rings
}

// Both of these count on past the end of the ring.
fn sliver_at(plane: Plane, ring: [Crossing], at: Int) -> Sliver? {
  (from, to) = (ring[at % ring.size], ring[(at + 1) % ring.size])
  if not rounds_sliver(plane, from, to) { return none }

  var corners = [from.upper, from.lower, to.lower]
  corners.sort()
  corners
}

fn runs_along_seam(plane: Plane, ring: [Crossing], at: Int) -> Bool {
  ring[(at + 1) % ring.size] == ring[at % ring.size].reversed()
    and sliver_at(plane, ring, at + ring.size - 1) is not none
}

// Takes out what the rings draw both ways along their seams, which may join or divide them.
fn sew(plane: Plane, take rings: List<Loop>) -> List<Loop> {
  var crossings = List<Crossing>(), next = List<Size>(), lines = Map<Line, List<Size>>()
  for ring in take rings {
    first = crossings.size
    for at, crossing in ring {
      crossings.push(crossing)
      next.push(first + (at + 1) % ring.size)
      if runs_along_seam(plane, ring, at) {
        lines.get_or_insert(line_of(crossing), []).push(first + at)
      }
    }
  }

  for _, segments in lines { cancel_overlaps(segments, crossings, edit next) }
  loops_of(crossings, next)
}

// Where a segment from a to b overlaps one that runs back from c to d, the two trade their ends.
// From a to d and from c to b is then just what they didn't share. The segments are all on one
// line, and each is given by the place of its start in `crossings`.
fn cancel_overlaps(segments: [Size], crossings: [Crossing], edit next: [Size]) {
  // Points on a line sort in their order along it. The crossing breaks a tie, so that it doesn't
  // matter which ring closed first.
  sorted = segments.sorted_by(at => (min(crossings[at].upper, crossings[at].lower), crossings[at]))
  var furthest = sorted[0]
  for at in sorted[1..] {
    (a, b) = (crossings[furthest].upper, crossings[next[furthest]].upper)
    (c, d) = (crossings[at].upper, crossings[at].lower)
    overlaps = (a < b) != (c < d) and min(c, d) < max(a, b)
    if overlaps { next.swap(furthest, at) }

    // After a trade, the one that ran backward has what's left at the far end.
    if not overlaps or d < c { furthest = at }
  }
}

// It's the same for all the edges that are on one line: their direction in lowest terms, and its
// cross product with any of their points.
type Line { direction: [Int; 3], moment: [i128; 3] }

fn line_of(edge: Crossing) -> Line {
  (low, high) = (min(edge.upper, edge.lower), max(edge.upper, edge.lower))
  (dx, dy, dz) = (Int(high.x) - low.x, Int(high.y) - low.y, Int(high.z) - low.z)
  steps = dx.gcd(dy.abs()).gcd(dz.abs())
  (x, y, z) = (dx / steps, dy / steps, dz / steps)
  (u, v, w) = (i128(low.x), i128(low.y), i128(low.z))
  Line { direction: [x, y, z], moment: [v * z - w * y, w * x - u * z, u * y - v * x] }
}

// Returns the rings that are made by following `next`.
fn loops_of(crossings: [Crossing], next: [Size]) -> List<Loop> {
  var rings = List<Loop>(), is_used = List.filled(next.size, false)
  for first in 0..next.size {
    var ring = List<Crossing>(), at = first
    while not is_used[at] {
      is_used[at] = true
      ring.push(crossings[at])
      at = next[at]
    }

    if not ring.is_empty() { rings.push(ring) }
  }

  rings
}
