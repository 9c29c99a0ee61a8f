// The segments of one plane's open chains, as linked lists. A segment's two edges share a corner,
// so given where it starts, one more corner says where it ends.

import ./cut { Segment, Turn, is_chain }
import ./geometry { Crossing, Point }

pub type Steps {
  links: Links = Links {},
  // The steps that closed chains have left unused are linked from `first_free`.
  first_free: Size = 0,
  free_count: Size = 0,
  // For each step that begins a chain, these have the chain's segments and its steps. For any other
  // they're empty.
  chains: ProofOnly<List<List<Segment>>> = proof_only([]),
  paths: ProofOnly<List<List<Size>>> = proof_only([]),
  free: ProofOnly<List<Size>> = proof_only([]),
}
  claim @paths.size == @links.steps.size and @chains.size == @paths.size
  claim every first, path in @paths {
    (path.is_empty() or path[0] == first)
      and @links.lead_along(path)
      and @links.spell(path, @chains[first])
  }
  claim every chain in @chains { is_chain(chain) }
  claim @links.steps.size == @free_count + @chains.sum(chain => chain.size)
  claim @free.size == @free_count
    and (@free.is_empty() or @free[0] == @first_free)
    and @links.lead_along(@free)
  // No step is in two places.
  claim has_no_repeats(@free)
    and every path in @paths { has_no_repeats(path) and are_apart(path, @free) }
  claim every a, path in @paths {
    every b, other in @paths { a == b or are_apart(path, other) }
  }

spec fn has_no_repeats(path: [Size]) -> Bool {
  every j in 0..path.size {
    every i in 0..j { path[i] != path[j] }
  }
}

spec fn are_apart(path: [Size], other: [Size]) -> Bool {
  every a in path {
    every b in other { a != b }
  }
}

// The segments of the chain that begins with a step, if one does.
pub spec fn Steps.chain(self, first: Int) -> [Segment] {
  claim is_chain(result)

  if 0 <= first < @chains.size { @chains[first] } else { [] }
}

pub spec fn Steps.last_of(self, first: Int) -> Int {
  if 0 <= first < @paths.size and @paths[first].last() is some(last) { last } else { -1 }
}

// How many times a segment is in the chains.
pub spec fn Steps.copies(self, segment: Segment) -> Int {
  @chains.sum(chain => chain.count_of(segment))
}

pub spec fn Steps.segment_count(self) -> Int { @chains.sum(chain => chain.size) }

pub proof fn copy_is_in_a_chain(steps: Steps, segment: Segment) {
  claim steps.copies(segment) >= 0
  claim steps.copies(segment) == 0
    or any first in 0..steps.size() { steps.chain(first).has(segment) }
}

// Whether all the chains but these two are as they were.
pub spec fn Steps.keeps_others(self, before: Steps, a: Int, b: Int) -> Bool {
  every first: Int {
    first == a
      or first == b
      or (@chain(first) == before.chain(first) and @last_of(first) == before.last_of(first))
  }
}

// A place in a chain that's being followed, and how many of its segments come before that.
pub data Walk { crossing: Crossing, at: Size, first: Size, last: Size, passed: Size = 0 }

pub spec fn Steps.is_on(self, walk: Walk) -> Bool {
  claim if result {
    (walk.at == walk.last) == (walk.passed + 1 == @chain(walk.first).size)
  }

  walk.passed < @chain(walk.first).size
    and walk.crossing == @chain(walk.first)[walk.passed].from
    and walk.at == @paths[walk.first][walk.passed]
    and walk.last == @last_of(walk.first)
}

// It has room for this many steps.
pub fn Steps.new(room: Size = 0) -> Steps {
  claim every first: Int { result.chain(first).is_empty() }
  claim every segment: Segment { result.copies(segment) == 0 }
  claim result.size() == 0

  var steps = Steps {}
  steps.links.steps.reserve_exact(room)
  steps
}

// Returns how many steps it has memory for, whether they're in use or free.
pub fn Steps.size(self) -> Size { @links.steps.size }

pub inline fn Steps.unused_count(self) -> Size {
  claim result == @size() - @segment_count()

  @free_count
}

pub fn Steps.in_use(self) -> Size {
  claim result == @segment_count()

  @size() - @free_count
}

// Begins a chain with one segment, and returns the number of its step.
pub inline fn Steps.add(edit self, segment: Segment, turn: Turn) -> Size {
  proved require turn.joins(segment.from, segment.to)
  claim (old self).chain(result).is_empty()
    and @chain(result) == [segment]
    and @last_of(result) == result
  claim @keeps_others(old self, result, result)
  claim every other: Segment {
    @copies(other) == (old self).copies(other) + Int(other == segment)
  }

  corner = if turn is :new_upper { segment.to.upper } else { segment.to.lower }
  step = Step { corner, link: i32(Int(turn)) }
  prove step.from(segment.from) == segment.to
  if @free_count == 0 {
    @links.steps.push(step)
    @chains = proof_only(@chains + [[segment]])
    @paths = proof_only(@paths + [[@links.steps.size - 1]])
    return @links.steps.size - 1
  }

  at = @first_free
  @first_free = @links.next(at)
  @free_count -= 1
  @links.steps[at] = step
  @chains = proof_only(@chains.with_item_at(at, [segment]))
  @paths = proof_only(@paths.with_item_at(at, [at]))
  @free = proof_only(@free[1..])
  at
}

// Puts the chain that begins with `next` on the end of the one from `first` to `last`.
pub inline fn Steps.join(edit self, first: ProofOnly<Size>, last: Size, next: Size) {
  spec front = (old self).chain(first)
  spec back = (old self).chain(next)

  proved require first != next and last == @last_of(first)
  proved require front.size > 0 and back.size > 0 and front[front.size - 1].to == back[0].from
  claim @chain(first) == front + back and @last_of(first) == (old self).last_of(next)
  claim @chain(next).is_empty() and @keeps_others(old self, first, next)
  claim every segment: Segment { @copies(segment) == (old self).copies(segment) }

  @links.link(last, next)
  @chains = proof_only(@chains.with_item_at(first, front + back).with_item_at(next, []))
  @paths =
    proof_only(@paths.with_item_at(first, @paths[first] + @paths[next]).with_item_at(next, []))
}

// Moves on to the start of the next segment.
pub inline fn Steps.advance(self, edit walk: Walk) {
  proved require @is_on(walk) and walk.at != walk.last
  claim @is_on(walk) and walk.first == (old walk).first and walk.passed == (old walk).passed + 1

  walk.crossing = @links.steps[walk.at].from(walk.crossing)
  walk.at = @links.next(walk.at)
  walk.passed += 1
}

// Returns the crossings where a chain's segments start.
pub fn Steps.list(self, start: Walk) -> List<Crossing> {
  spec crossings = @chain(start.first).map(segment => segment.from)

  proved require @is_on(start) and start.passed == 0
  claim result == crossings

  var walk = start, passed: List<Crossing> = [start.crossing]
  while walk.at != walk.last {
    @advance(edit walk)
    passed.push(walk.crossing)
  }

  passed
}

// Frees a chain that has been followed to its last step.
pub inline fn Steps.remove(edit self, walk: Walk) {
  spec removed = (old self).chain(walk.first)

  proved require @is_on(walk) and walk.at == walk.last
  claim @chain(walk.first).is_empty() and @keeps_others(old self, walk.first, walk.first)
  claim every segment: Segment {
    @copies(segment) == (old self).copies(segment) - removed.count_of(segment)
  }

  @links.link(walk.last, @first_free)
  @first_free = walk.first
  @free_count += walk.passed + 1
  @free = proof_only(@paths[walk.first] + @free)
  @chains = proof_only(@chains.with_item_at(walk.first, []))
  @paths = proof_only(@paths.with_item_at(walk.first, []))
}

// Moves a chain here from other steps, and returns its first step and its last.
pub fn Steps.move_from(edit self, edit other: Steps, start: Walk) -> (Size, Size) {
  spec moved = (old other).chain(start.first)

  proved require other.is_on(start) and start.passed == 0 and @size() == @segment_count()
  claim (old self).chain(result.0).is_empty() and @keeps_others(old self, result.0, result.0)
  claim @chain(result.0) == moved and @last_of(result.0) == result.1
  claim other.chain(start.first).is_empty()
    and other.keeps_others(old other, start.first, start.first)
  claim @size() == @segment_count()
  claim every segment: Segment {
    @copies(segment) + other.copies(segment)
      == (old self).copies(segment) + (old other).copies(segment)
  }

  var walk = start
  first = @copy_step(other, walk)
  var last = first
  while walk.at != walk.last {
    invariant other.is_on(walk) and walk.first == start.first and @size() == @segment_count()
    invariant @chain(first) == moved[..walk.passed + 1] and @last_of(first) == last
    invariant every segment: Segment {
      @copies(segment) == (old self).copies(segment) + moved[..walk.passed + 1].count_of(segment)
    }

    other.advance(edit walk)
    next = @copy_step(other, walk)
    @join(proof_only(first), last, next)
    last = next
  }

  other.remove(walk)
  (first, last)
}

// Begins a chain with the segment that a walk has come to in other steps.
inline fn Steps.copy_step(edit self, other: Steps, walk: Walk) -> Size {
  spec segment = other.chain(walk.first)[walk.passed]

  proved require other.is_on(walk) and @size() == @segment_count()
  claim (old self).chain(result).is_empty() and @keeps_others(old self, result, result)
  claim @chain(result) == [segment] and @last_of(result) == result and @size() == @segment_count()
  claim every one: Segment { @copies(one) == (old self).copies(one) + Int(one == segment) }

  step = other.links.steps[walk.at]
  @add(Segment { from: walk.crossing, to: step.from(walk.crossing) }, step.turn())
}

pub inline fn Steps.prefetch(self, at: Size) { @links.steps.prefetch(at) }

type Links {
  steps: List<Step> = [],
  // The links that are too long to fit in a step.
  far_links: Map<Size, Size> = Map(),
}

// The low two bits of `link` are the turn. The rest are how far away the next step is, or `far`.
type Step { corner: Point, link: i32 }

const far = -(1 << 29)

inline fn Step.turn(self) -> Turn {
  match @link & 3 {
    0 => :new_upper
    1 => :new_lower
    else => :along
  }
}

// Returns where the step's segment ends, given where it starts.
inline fn Step.from(self, start: Crossing) -> Crossing { @turn().from(start, @corner) }

spec fn Links.after(self, at: Int) -> Int {
  step = @steps.get(at) else return -1
  if step.link >> 2 == far { @far_links.get(at) else 0 } else { at + (step.link >> 2) }
}

spec fn Links.lead_along(self, path: [Size]) -> Bool {
  every i, at in path { at < @steps.size and (i == 0 or @after(path[i - 1]) == at) }
}

// Whether these steps stand for these segments.
spec fn Links.spell(self, path: [Size], chain: [Segment]) -> Bool {
  path.size == chain.size and every i, at in path {
    at < @steps.size and @steps[at].from(chain[i].from) == chain[i].to
  }
}

inline fn Links.link(edit self, from: Size, to: Size) {
  claim @steps.size == old @steps.size
  claim every at in 0..@steps.size {
    @after(at) == if at == from { to } else { (old self).after(at) }
  }

  claim every at, step in @steps {
    step.corner == (old @steps)[at].corner and step.link & 3 == (old @steps)[at].link & 3
  }

  var distance = to - from
  if distance.abs() >= -far {
    @far_links[from] = to
    distance = far
  }

  @steps[from].link = i32(4 * distance) | (@steps[from].link & 3)
}

inline fn Links.next(self, at: Size) -> Size {
  claim result == @after(at)

  distance = @steps[at].link >> 2
  if distance == far { @far_links.get(at) else panic("link stored it") } else { at + distance }
}
