// Takes out the lines that rings draw both ways, along slivers and pinches.
//
// A sliver is a triangle whose corners are in line, and a seam is some slivers in the plane that
// share edges. The triangles on a seam's two sides touch without sharing an edge, so both can give
// a segment along it. A ring that runs along a seam therefore waits here until every ring around
// that seam has closed, and then what's drawn both ways is taken out.
//
// A pinch is an edge in the plane that more than two triangles share, so that one ring can run both
// ways along it. That ring has nothing to wait for.

part proofs/seams

import ./cut { Segment, Sliver, rounds_sliver, sliver_of }
import ./geometry { Crossing, Plane, Point }
import ./room

// A ring, by the crossings where its segments start.
pub type Loop = List<Crossing>

pub type Seams {
  groups: Map<Int, Group> = Map(),
  group_of: Map<Sliver, Int> = Map(),
  groups_made: Int = 0,
  // How many crossings have gone by since the Maps' spare room was freed.
  untrimmed: Int = 0,
}
  // Every group waits for a sliver of its own.
  claim every id, group in @groups {
    id < @groups_made and not group.unfinished.is_empty() and group.is_listed(id, @group_of)
  }
  // With no group, it's a new one. Claims can't see a Map's spare room, so the count stands for it.
  claim if @groups.is_empty() { @group_of.is_empty() and @groups_made == 0 }

// Some rings, and what they wait for. A sliver has a segment around each of its three corners, and
// this counts those that are in a ring so far.
type Group { rings: List<Loop> = [], unfinished: Map<Sliver, Int> = Map() }

fn Group.size(self) -> Int { @rings.size + @unfinished.size }

spec fn Group.is_listed(self, id: Int, group_of: Map<Sliver, Int>) -> Bool {
  every sliver, count in @unfinished { 0 < count < 3 and group_of.get(sliver) == id }
}

// How many of an unfinished sliver's corners it has counted. It's 0 for any other.
pub spec fn Seams.counted(self, sliver: Sliver) -> Int {
  id = @group_of.get(sliver) else return 0
  group = @groups.get(id) else return 0
  group.unfinished.get(sliver) else 0
}

// How many times a crossing is in the rings that are waiting.
pub spec fn Seams.held(self, crossing: Crossing) -> Int { times_in_groups(@groups, crossing) }

spec fn times_in_groups(groups: Map<Int, Group>, crossing: Crossing) -> Int {
  groups.values().sum(group => times_in(group.rings, crossing))
}

pub spec fn times_in(rings: [Loop], crossing: Crossing) -> Int {
  rings.sum(ring => ring.count_of(crossing))
}

pub spec fn Seams.keeps_nothing(self) -> Bool {
  @groups.is_empty() and @group_of.is_empty() and @groups_made == 0
}

pub proof fn finished_seams_keep_nothing(seams: Seams) {
  require every sliver: Sliver { seams.counted(sliver) == 0 }
  claim seams.keeps_nothing()
}

pub fn Seams.new() -> Seams {
  claim result.keeps_nothing()

  Seams {}
}

pub fn Seams.is_empty(self) -> Bool { @groups.is_empty() }

// Takes a ring that has closed, and returns those that are now finished.
pub fn Seams.add(edit self, plane: Plane, take ring: Loop) -> List<Loop> {
  claim every sliver: Sliver {
    @counted(sliver)
      == ((old self).counted(sliver) + corners_in(plane, old ring, 0, (old ring).size, sliver)) % 3
  }

  claim every one: Crossing {
    @held(one) + times_in(result, one) == (old self).held(one) + (old ring).count_of(one)
  }

  var finished = List<Loop>(), run = List<Sliver>(), awaited = List<Sliver>()

  // Slivers that come one after another are in one seam, so this begins where it won't split a run.
  var start = 0
  while start < ring.size and sliver_at(plane, ring, start) is not none { start += 1 }
  for at in start + 1..start + 1 + ring.size {
    invariant every sliver: Sliver {
      (@counted(sliver) + run.count_of(sliver) + awaited.count_of(sliver)) % 3
        == ((old self).counted(sliver) + corners_in(plane, ring, start + 1, at, sliver)) % 3
    }

    invariant every one: Crossing { @held(one) + times_in(finished, one) == (old self).held(one) }

    if sliver_at(plane, ring, at) is some(sliver) {
      run.push(sliver)
    } else if runs_along_seam(plane, ring, at) {
      awaited.append(run.take())
    } else if not run.is_empty() {
      finished.append(sew(plane, @meet(run.take(), [])))
    }
  }

  // A ring that has nothing but slivers is all one run.
  awaited.append(run)
  proof any_lap_counts_the_same(plane, ring, start + 1)
  size = ring.size
  finished.append(sew(plane, @meet(awaited, [ring])))
  if not @is_empty() { @trim(size) }
  finished
}

// Frees the room that finished slivers had, if there may be enough of that. It takes the size of
// the ring that has just gone by.
fn Seams.trim(edit self, ring_size: Size) {
  claim every sliver: Sliver { @counted(sliver) == (old self).counted(sliver) }
  claim every one: Crossing { @held(one) == (old self).held(one) }

  @untrimmed += ring_size
  if not room.seams_should_shrink(@untrimmed, @group_of.size) { return }

  @untrimmed = 0
  @group_of.shrink_to_fit()
  @groups.shrink_to_fit()
  for id in @groups.keys() {
    invariant every sliver: Sliver { @counted(sliver) == (old self).counted(sliver) }
    invariant every one: Crossing { @held(one) == (old self).held(one) }

    @groups[id].unfinished.shrink_to_fit()
  }
}

// Counts a corner of each of the slivers, and puts them in one group with these rings. Returns the
// group's rings if they have nothing more to wait for.
fn Seams.meet(edit self, slivers: [Sliver], take rings: List<Loop>) -> List<Loop> {
  claim every sliver: Sliver {
    @counted(sliver) == ((old self).counted(sliver) + slivers.count_of(sliver)) % 3
  }

  claim every one: Crossing {
    @held(one) + times_in(result, one) == (old self).held(one) + times_in(old rings, one)
  }

  var met: List<(Int, Group)> = [(@groups_made, Group { rings })]
  @groups_made += 1
  for done, sliver in slivers {
    invariant every id, group in @groups { identical((old @groups).get(id), some(group)) }
    invariant every (id, group) in met {
      id < @groups_made and not @groups.has(id) and was_taken(group, old self, @groups)
    }

    invariant every other: Sliver {
      if has_left(other, old self, @groups) {
        any (_, group) in met { group.unfinished.has(other) }
      }
    }

    invariant every other in slivers[..done] { not is_still_in(other, old self, @groups) }
    invariant every one: Crossing {
      times_in_groups(@groups, one) + times_met(met, one)
        == (old self).held(one) + times_in(old rings, one)
    }

    known = @group_of.get(sliver) else continue
    if @groups.swap_remove(known) is some(found) { met.push((known, found)) }
  }

  var (id, group) = merge(met, edit @group_of)
  for done, sliver in slivers {
    invariant group.is_listed(id, @group_of)
    invariant every number, kept in @groups { kept.is_listed(number, @group_of) }
    invariant every other: Sliver {
      is_still_in(other, old self, @groups)
        or (group.unfinished.get(other) else 0)
          == ((old self).counted(other) + slivers[..done].count_of(other)) % 3
    }

    group.unfinished.increment(sliver)
    @group_of[sliver] = id
    if group.unfinished[sliver] == 3 {
      group.unfinished.swap_remove(sliver)
      @group_of.swap_remove(sliver)
    }
  }

  if not group.unfinished.is_empty() {
    @groups[id] = group
    return []
  }

  // A plane that the stream has moved past then holds no memory.
  if @groups.is_empty() { self = Seams.new() }
  group.rings
}

// The largest takes in the others, so that a long seam isn't moved again for each ring.
fn merge(take met: List<(Int, Group)>, edit group_of: Map<Sliver, Int>) -> (Int, Group) {
  proved require every (id, group) in met { group.is_listed(id, group_of) }
  claim result.1.is_listed(result.0, group_of) and any (id, _) in old met { id == result.0 }
  claim every sliver: Sliver {
    if result.1.unfinished.get(sliver) is some(count) {
      any (_, group) in old met { group.unfinished.get(sliver) == count }
    } else {
      group_of.get(sliver) == (old group_of).get(sliver)
        and every (_, group) in old met { not group.unfinished.has(sliver) }
    }
  }

  claim every one: Crossing { times_in(result.1.rings, one) == times_met(old met, one) }

  met.sort_by(((_, found)) => found.size())
  spec sorted = met
  var (id, group) = met.pop() else panic("it has the new group")
  for done, (_, smaller) in take met {
    invariant is_merged(group, sorted, done, group_of, old group_of)
    invariant every one: Crossing {
      times_in(group.rings, one)
        == times_in(sorted[sorted.size - 1].1.rings, one) + times_met(sorted[..done], one)
    }

    for sliver, count in smaller.unfinished {
      invariant group.is_listed(id, group_of)
      invariant is_merged(group, sorted, done, group_of, old group_of)
      invariant every other, _ in smaller.unfinished {
        _rest.has(other) or group.unfinished.has(other)
      }

      group.unfinished[sliver] = count
      group_of[sliver] = id
    }

    group.rings.append(take smaller.rings)
  }

  (id, group)
}

// How many of the segments in part of a ring go around a sliver's corners.
pub spec fn corners_in(plane: Plane, ring: [Crossing], from: Int, to: Int, sliver: Sliver) -> Int {
  range_list(from, to).count(at => rounds_at(plane, ring, at, sliver))
}

spec fn rounds_at(plane: Plane, ring: [Crossing], at: Int, sliver: Sliver) -> Bool {
  opaque

  at >= 0
    and ring.size > 0
    and Segment { from: ring[at % ring.size], to: ring[(at + 1) % ring.size] }.rounds(sliver, plane)
}

// Both of these count on past the end of the ring.
fn sliver_at(plane: Plane, ring: [Crossing], at: Size) -> Sliver? {
  claim every sliver: Sliver { (result == sliver) == rounds_at(plane, ring, at, sliver) }

  (from, to) = (ring[at % ring.size], ring[(at + 1) % ring.size])
  if not rounds_sliver(plane, from, to) { return none }
  sliver_of(from.upper, from.lower, to.lower)
}

fn runs_along_seam(plane: Plane, ring: [Crossing], at: Int) -> Bool {
  ring[(at + 1) % ring.size] == ring[at % ring.size].reversed()
    and sliver_at(plane, ring, at + ring.size - 1) is not none
}

// Takes out what the rings draw both ways on the line of a sliver or a pinch, which may join or
// divide them.
fn sew(plane: Plane, take rings: List<Loop>) -> List<Loop> {
  claim every one: Crossing { times_in(result, one) == times_in(old rings, one) }

  if rings.is_empty() { return [] }

  var crossings = List<Crossing>(), next = List<Size>(), along = List<Size>()
  var lines = Map<Line, List<Size>>()
  for done, ring in take rings {
    invariant every one: Crossing {
      crossings.count_of(one) == times_in((old rings)[..done], one)
    }

    first = crossings.size
    var was_sliver = false
    for at, crossing in ring {
      after = (at + 1) % ring.size
      crossings.push(crossing)
      next.push(first + after)
      if ring[after] == crossing.reversed() { along.push(first + at) }

      // Slivers that come one after another are on one line.
      is_sliver = rounds_sliver(plane, crossing, ring[after])
      if is_sliver and not was_sliver { lines[line_of(crossing)] = [] }
      was_sliver = is_sliver
    }
  }

  for edge in drawn_both_ways(along.map(at => crossings[at])) { lines[line_of(edge)] = [] }
  for at in along {
    if edit lines.get(line_of(crossings[at])) is some(segments) { segments.push(at) }
  }

  for _, segments in lines { cancel_overlaps(segments, crossings, edit next) }
  loops_of(crossings, next)
}

// Given where some segments start that run along edges, returns the edges that have one each way.
pub fn drawn_both_ways(starts: [Crossing]) -> List<Crossing> {
  claim every edge: Crossing {
    result.has(edge)
      == (edge.upper != edge.lower and starts.has(edge) and starts.has(edge.reversed()))
  }

  // Hardly any ring has one, so a mark for each direction of each hash rules most edges out.
  var marks = List.filled(8 * starts.size, [false; 2])
  for done, edge in starts {
    invariant every earlier in starts[..done] {
      marks[slot_of(earlier, 8 * starts.size)][way_of(earlier)]
    }

    marks[slot_of(edge, marks.size)][way_of(edge)] = true
  }

  suspects = starts.filter(edge => marks[slot_of(edge, marks.size)] is [true, true])
  drawn = Set.of(suspects)
  prove every edge: Crossing { drawn.has(edge) == suspects.has(edge) }
  prove every edge in suspects { starts.has(edge) }
  prove every edge in starts {
    if edge.upper != edge.lower and starts.has(edge.reversed()) { suspects.has(edge) }
  }

  suspects.filter(edge => edge.upper != edge.lower and drawn.has(edge.reversed()))
}

inline fn slot_of(edge: Crossing, count: Size) -> Size {
  Int.wrap(edge.hash().mul_high(u64(count)))
}

inline fn way_of(edge: Crossing) -> Size { Int(edge.upper < edge.lower) }

// One end of a segment on a line. These sort in their order along it, and at each point, the
// segments that reach no further come first. The crossing breaks a tie, so that it doesn't matter
// which ring closed first.
type End { point: Point, reaches_on: Bool, crossing: Crossing, is_start: Bool, at: Size }

End is Ordered

// Pairs the segments' starts and finishes afresh, as if they were brackets, which leaves just what
// the two directions didn't share. The segments are all on one line, and each is given by the place
// of its start in `crossings`.
fn cancel_overlaps(segments: [Size], crossings: [Crossing], edit next: [Size]) {
  var ends = List<End>(), open = List<End>()
  for start in segments {
    for (at, is_start) in [(start, true), (next[start], false)] {
      crossing = crossings[at]
      reaches_on = crossing.upper < crossing.lower
      ends.push(End { point: crossing.upper, reaches_on, crossing, is_start, at })
    }
  }

  ends.sort()
  for end in ends {
    if open.last() is some(other) and other.is_start != end.is_start {
      if end.is_start { next[end.at] = other.at } else { next[other.at] = end.at }
      _ = open.pop()
    } else {
      open.push(end)
    }
  }
}

// It's the same for all the edges that are on one line: their direction in lowest terms, and its
// cross product with any of their points.
type Line { direction: [Int; 3], moment: [i128; 3] }

fn line_of(edge: Crossing) -> Line {
  (low, high) = (min(edge.upper, edge.lower), max(edge.upper, edge.lower))
  (dx, dy, dz) = (Int(high.x) - low.x, Int(high.y) - low.y, Int(high.z) - low.z)
  steps = dx.gcd(dy.abs()).gcd(dz.abs())
  (x, y, z) = (dx / steps, dy / steps, dz / steps)
  (u, v, w) = (i128(low.x), i128(low.y), i128(low.z))
  Line { direction: [x, y, z], moment: [v * z - w * y, w * x - u * z, u * y - v * x] }
}

// Returns the rings that are made by following `next`.
fn loops_of(crossings: [Crossing], next: [Size]) -> List<Loop> {
  proved require next.size == crossings.size
  claim every one: Crossing { times_in(result, one) == crossings.count_of(one) }

  var rings = List<Loop>(), is_used = List.filled(next.size, false)
  for first in 0..next.size {
    var ring = List<Crossing>(), at = first
    while not is_used[at] {
      invariant is_used.size == next.size and every earlier in 0..first { is_used[earlier] }
      invariant at == first or is_used[first]
      invariant every one: Crossing {
        times_in(rings, one) + ring.count_of(one) == times_used(crossings, is_used, one)
      }

      proof one_more_used(crossings, is_used, at)
      is_used[at] = true
      ring.push(crossings[at])
      at = next[at]
    }

    if not ring.is_empty() { rings.push(ring) }
  }

  rings
}
