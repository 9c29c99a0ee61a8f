// Turns one plane's chains into outlines as they close, sewing those that need it.

import ./chains { Chains }
import ./cut { Segment, Sliver, along, is_ring, rounds_sliver }
import ./finished { Finished }
import ./geometry { Crossing, Plane, Position }
import ./graze { lie_in_line, lie_on_plate }
import ./outline { Tracer, traces }
import ./rules { are_cut }
import ./seams { Loop, Seams, drawn_both_ways }
import ./section { Outline }
import ./steps { Walk }

pub type Rings {
  pub readonly plane: Plane,
  pub readonly finished: Finished,
  pub readonly seams: Seams = Seams.new(),
  pub readonly all: ProofOnly<List<Ring>> = proof_only([]),
  // What `seams` has made of the rings that went to it.
  pub readonly sewn: ProofOnly<List<Sewn>> = proof_only([]),
}
  claim every ring in @all { ring.is_right(@finished.index, @plane) }
  claim @finished.outline_count
    == @all.count(ring => ring.outline is not none) + @sewn.count(ring => ring.outline is not none)
  claim every ring in @sewn {
    is_drawn(ring.crossings, ring.points, ring.outline, @finished.index, @plane)
  }
  claim every one: Crossing {
    @seams.held(one) + times_sewn(@sewn, one) == times_to_sew(@all, one, @plane)
  }
  claim @sewn.is_empty() or any ring in @all { need_sewing(ring.segments, @plane) }
  claim every sliver: Sliver {
    @seams.counted(sliver) == corners_rounded(@all, sliver, @plane) % 3
  }

// A chain that has closed, and the outline that was handed over for it.
pub spec data Ring { segments: List<Segment>, points: List<Position>?, outline: Outline? }

// Whether it's a ring, and its outline goes through its crossings in order. It has none only if
// it's a graze, just goes along an edge and back, or goes to be sewn.
pub spec fn Ring.is_right(self, index: Int, plane: Plane) -> Bool {
  opaque

  claim if result { is_ring(@segments) }

  if not is_ring(@segments) { return false }
  points = @points
    else return @outline is none
      and (@segments == there_and_back(@segments[0].from) or need_sewing(@segments, plane))

  not need_sewing(@segments, plane)
    and is_drawn(@segments.map(segment => segment.from), points, @outline, index, plane)
}

// A ring that has come back from the seams, and the outline that was handed over for it.
pub spec data Sewn { crossings: List<Crossing>, points: List<Position>, outline: Outline? }

// Whether the points are those of the crossings, and either they're the outline's or they're a
// graze.
spec fn is_drawn(
  crossings: [Crossing],
  points: [Position],
  made: Outline?,
  index: Int,
  plane: Plane,
) -> Bool {
  (not are_cut(plane, crossings) or traces(points, plane, crossings)) and match made {
    some(given) => given.plane == index and identical(given.points, points)
    none => lie_on_plate(crossings, plane) or lie_in_line(points, plane)
  }
}

pub spec fn need_sewing(segments: [Segment], plane: Plane) -> Bool {
  meet_sliver(segments, plane) or double_back(segments)
}

// Whether a ring runs both ways along an edge, and goes somewhere else as well.
pub spec fn double_back(segments: [Segment]) -> Bool {
  opaque

  segments.size > 2 and any edge: Crossing {
    edge.upper != edge.lower and segments.has(along(edge)) and segments.has(along(edge.reversed()))
  }
}

// How many of the rings' segments go around a corner of a sliver.
pub spec fn corners_rounded(all: [Ring], sliver: Sliver, plane: Plane) -> Int {
  all.sum(ring => ring.segments.count(segment => segment.rounds(sliver, plane)))
}

// How many times a crossing is in the rings that need sewing.
pub spec fn times_to_sew(all: [Ring], crossing: Crossing, plane: Plane) -> Int {
  all.sum(ring => if need_sewing(ring.segments, plane) {
    ring.segments.map(segment => segment.from).count_of(crossing)
  } else {
    0
  })
}

pub spec fn times_sewn(sewn: [Sewn], crossing: Crossing) -> Int {
  sewn.sum(ring => ring.crossings.count_of(crossing))
}

pub spec fn meet_sliver(segments: [Segment], plane: Plane) -> Bool {
  any segment in segments { segment.is_of_sliver(plane) }
}

spec fn there_and_back(start: Crossing) -> [Segment] { [along(start), along(start.reversed())] }

pub spec fn Rings.copies(self, segment: Segment) -> Int {
  @all.sum(ring => ring.segments.count_of(segment))
}

// How many times an outline has been handed over.
pub spec fn Rings.handed(self, given: Outline) -> Int {
  claim result == 0 or given.plane == @finished.index

  @all.count(ring => ring.outline is some(own) and identical(own, given))
    + @sewn.count(ring => ring.outline is some(own) and identical(own, given))
}

pub fn Rings.new(index: Size, plane: Plane, waters: [Plane]) -> Rings {
  claim result.finished.index == index and result.plane == plane and result.all.is_empty()
  claim result.finished.waters == waters

  Rings { plane, finished: Finished.new(index, plane, waters) }
}

// Takes out the chain that has just closed, and appends its outline unless it's a graze. One that
// meets a sliver may have to wait, or may finish others, and one that doubles back may be divided.
pub fn Rings.close(edit self, edit chains: Chains, start: Walk, edit closed: List<Outline>) {
  spec segments = (old chains).steps.chain(start.first)

  proved require chains.has_closed(start)
  claim @finished.index == old @finished.index and @plane == old @plane and chains.closing is none
  claim every edge: Crossing { chains.ends.surplus(edge) == (old chains).ends.surplus(edge) }
  claim every segment: Segment {
    @copies(segment) + chains.steps.copies(segment)
      == (old self).copies(segment) + (old chains).steps.copies(segment)
  }

  claim every given: Outline {
    closed.count_of(given) - @handed(given)
      == (old closed).count_of(given) - (old self).handed(given)
  }

  var walk = start
  (points, is_to_sew) = trace_ring(chains, edit walk, @plane)
  if is_to_sew {
    ring = chains.steps.list(start)
    chains.remove(walk)
    @sew(ring, proof_only(segments), edit closed)
    return
  }

  // Listing the crossings takes time and memory, and most rings can do without.
  needs_crossings = @finished.needs_crossings(@plane, points)
  crossings = if needs_crossings { some(chains.steps.list(start)) } else { none }
  chains.remove(walk)
  spec traced = points
  made = @finished.hand_over(@plane, points, crossings, edit closed)
  @all = proof_only(@all + [Ring { segments, points: traced, outline: made }])
}

// Gives the seams a ring, and appends the outlines that this finishes.
fn Rings.sew(
  edit self,
  take ring: Loop,
  segments: ProofOnly<List<Segment>>,
  edit closed: List<Outline>,
) {
  proved require is_ring(segments) and need_sewing(segments, @plane)
  proved require ring == segments.map(segment => segment.from)
  claim @finished.index == old @finished.index and @plane == old @plane
  claim every segment: Segment {
    @copies(segment) == (old self).copies(segment) + segments.count_of(segment)
  }

  claim every given: Outline {
    closed.count_of(given) - @handed(given)
      == (old closed).count_of(given) - (old self).handed(given)
  }

  proof seams.corners_are_the_rings(@plane, ring, segments)
  @all = proof_only(@all + [Ring { segments, points: none, outline: none }])
  loops = @seams.add(@plane, ring)
  for done, crossings in loops {
    invariant every one: Crossing {
      times_sewn(@sewn, one) == times_sewn(old @sewn, one) + seams.times_in(loops[..done], one)
    }

    points = outline.points_of(@plane, crossings)
    spec traced = points
    made = @finished.hand_over(@plane, points, crossings, edit closed)
    @sewn = proof_only(@sewn + [Sewn { crossings, points: traced, outline: made }])
  }
}

// Notes that two faces' segments have canceled in the sheet, which makes a ring of no width.
pub inline fn Rings.note_canceled(edit self, start: ProofOnly<Crossing>) {
  proved require start.upper != start.lower
  claim @finished.index == old @finished.index and @plane == old @plane
  claim every given: Outline { @handed(given) == (old self).handed(given) }
  claim every segment: Segment {
    @copies(segment) - (old self).copies(segment)
      == Int(segment == along(start)) + Int(segment == along(start.reversed()))
  }

  @all = proof_only(@all + [Ring { segments: there_and_back(start), points: none, outline: none }])
}

// Returns a ring's points, and whether it has to be sewn.
inline fn trace_ring(chains: Chains, edit walk: Walk, plane: Plane) -> (List<Position>, Bool) {
  spec segments = chains.steps.chain((old walk).first)
  spec crossings = segments.map(segment => segment.from)

  proved require chains.steps.is_on(walk) and walk.passed == 0 and is_ring(segments)
  claim chains.steps.is_on(walk) and walk.first == (old walk).first and walk.at == walk.last
  claim if are_cut(plane, crossings) { traces(result.0, plane, crossings) }
  claim result.1 == need_sewing(segments, plane)

  first = walk.crossing
  var tracer = Tracer.new(plane, first, chains.least_ring_size()), has_sliver = false
  var edges = List<Crossing>()
  chains.prefetch_ring()
  while walk.at != walk.last {
    invariant tracer.plane == plane and tracer.crossings == crossings[..walk.passed + 1]
    invariant has_sliver == meet_sliver(segments[..walk.passed], plane)
    invariant every edge: Crossing { edges.has(edge) == segments[..walk.passed].has(along(edge)) }

    from = walk.crossing
    chains.steps.advance(edit walk)
    tracer.add(walk.crossing)
    if rounds_sliver(plane, from, walk.crossing) { has_sliver = true }
    if walk.crossing == from.reversed() { edges.push(from) }
  }

  if first == walk.crossing.reversed() { edges.push(walk.crossing) }
  is_pinched = has_pinch(edges, walk.passed + 1, proof_only(segments))
  (tracer.finish(), has_sliver or rounds_sliver(plane, walk.crossing, first) or is_pinched)
}

// Takes the edges that a ring runs along, and how many segments it has.
inline fn has_pinch(edges: [Crossing], size: Int, segments: ProofOnly<List<Segment>>) -> Bool {
  proved require size == segments.size
  proved require every edge: Crossing { edges.has(edge) == segments.has(along(edge)) }
  claim result == double_back(segments)

  // A ring of two segments is only a graze, and sound meshes have plenty of those.
  size > 2 and edges.size > 1 and not drawn_both_ways(edges).is_empty()
}
