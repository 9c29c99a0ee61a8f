// Joins one plane's segments, in any order, into chains, and gives a chain up as soon as it closes.
// A chain is a linked list, so joining two takes the same time however long they are.

import ./cut { Segment, Turn, is_ring }
import ./ends { End, Ends, other_end }
import ./geometry { Crossing }
import ./room
import ./steps { Steps, Walk, copy_is_in_a_chain }

pub type Chains {
  pub readonly ends: Ends = Ends.new(),
  pub readonly steps: Steps = Steps.new(),
  // The number of each open chain's start, by its first step.
  starts: ProofOnly<SpecMap<Size, Size>> = proof_only(SpecMap<Size, Size>()),
  // The first step of a chain that has closed, until it's removed.
  pub readonly closing: ProofOnly<Size?> = proof_only(none),
}
  // A chain's two ends wait together.
  claim every start: Int {
    if start % 2 == 0 { @ends.waits(start) == @ends.waits(start + 1) }
  }
  claim every start: Size {
    if start % 2 == 0 and @ends.waits(start) {
      (head, tail) = (@ends.ends[start], @ends.ends[start + 1])
      @starts.get(head.step) == start and @closing != head.step and are_ends_of(@steps, head, tail)
    }
  }
  claim every first: Size {
    @steps.chain(first).is_empty()
      or @closing == first
      or (@starts.get(first) is some(start)
        and start % 2 == 0
        and @ends.waits(start)
        and @ends.ends[start].step == first)
  }
  // Each end is in use or ready to be used again, and with no chain open there's no room for any.
  claim every number: Int { not @ends.is_spare(number) }
  claim if @closing is none and @ends.is_empty() { @ends.keeps_nothing() and @steps.size() == 0 }

spec fn are_ends_of(steps: Steps, head: End, tail: End) -> Bool {
  chain = steps.chain(head.step)
  chain.size > 0
    and chain[0].from == head.crossing
    and chain[chain.size - 1].to == tail.crossing
    and steps.last_of(head.step) == tail.step
}

// Whether its room goes with the chains that are open now. That's counted in steps, and an end
// takes as much as two. A list's spare capacity isn't seen.
pub spec fn Chains.is_trim(self) -> Bool {
  open_ends = @ends.ends.size - 2 * @ends.free.size
  @steps.size() + 2 * @ends.ends.size <= 2 * (@steps.segment_count() + 2 * open_ends) + 32
}

// The first step of a chain that has this segment, if any does.
pub spec fn Chains.first_with(self, segment: Segment) -> Int {
  range_list(0, @steps.size()).find_where(first => @steps.chain(first).has(segment)) else 0
}

pub proof fn open_segment_leads_to_an_end(chains: Chains, segment: Segment) {
  spec chain = chains.steps.chain(chains.first_with(segment))

  require chains.closing is none, chains.steps.copies(segment) != 0

  claim chain.has(segment) and chains.ends.surplus(chain[chain.size - 1].to) < 0
  claim every other in chain { chains.steps.copies(other) > 0 }

  copy_is_in_a_chain(chains.steps, segment)
  prove chain.has(segment)
  ends.waiting_end_shows(chains.ends, (chains.starts.get(chains.first_with(segment)) else 0) + 1)
}

// A segment, with its crossings' hashes.
pub data Piece { from: Crossing, to: Crossing, from_hash: u64, to_hash: u64, turn: Turn }

pub spec fn Piece.is_valid(self) -> Bool {
  @from_hash == @from.hash() and @to_hash == @to.hash() and @turn.joins(@from, @to)
}

pub inline fn Piece.segment(self) -> Segment { Segment { from: @from, to: @to } }

// Whether a walk is at the start of a chain that has just closed.
pub spec fn Chains.has_closed(self, walk: Walk) -> Bool {
  @closing == walk.first
    and walk.passed == 0
    and @steps.is_on(walk)
    and is_ring(@steps.chain(walk.first))
}

pub fn Chains.new() -> Chains {
  claim result.closing is none and every segment: Segment { result.steps.copies(segment) == 0 }
  claim every crossing: Crossing { result.ends.surplus(crossing) == 0 }

  Chains {}
}

// Adds a segment. If that closes a chain, it returns its start. The chain is then to be followed to
// its last step, and removed.
pub fn Chains.add(edit self, piece: Piece) -> Walk? {
  proved require piece.is_valid() and @closing is none
  claim every crossing: Crossing {
    @ends.surplus(crossing) == (old @ends).surplus(crossing) + piece.segment().net_starts(crossing)
  }

  claim every segment: Segment {
    @steps.copies(segment) == (old @steps).copies(segment) + Int(segment == piece.segment())
  }

  claim if result is some(walk) { @has_closed(walk) } else { @closing is none }

  step = @steps.add(piece.segment(), piece.turn)
  behind = @ends.meet(piece.from, piece.from_hash, :start)
  if piece.from_hash == piece.to_hash and piece.from == piece.to and behind is not :partner(_) {
    @closing = proof_only(step)

    // It meets its own start.
    return Walk { crossing: piece.from, at: step, first: step, last: step }
  }

  ahead = @ends.meet(piece.to, piece.to_hash, :end)
  match (behind, ahead) {
    (:partner(before), :partner(after)) => {
      spec head = @ends.ends[before - 1].step
      @steps.join(proof_only(head), @ends.get(before).step, step)
      first = @ends.get(after).step
      if before == other_end(after) {
        @ends.free_pair(after)
        @closing = proof_only(first)
        return Walk { crossing: piece.to, at: first, first, last: step }
      }

      @steps.join(proof_only(head), step, first)
      @ends.renumber(other_end(after), before)
      @ends.free_pair(after)
    }
    (:partner(before), _) => {
      @steps.join(proof_only(@ends.ends[before - 1].step), @ends.get(before).step, step)
      @ends.wait(before, piece.to, step, piece.to_hash, ahead)
    }
    (_, :partner(after)) => {
      @steps.join(proof_only(step), step, @ends.get(after).step)
      @ends.wait(after, piece.from, step, piece.from_hash, behind)
      @starts = proof_only(@starts.with_entry(step, after))
    }
    else => {
      number = @ends.new_pair()
      @ends.wait(number, piece.from, step, piece.from_hash, behind)
      @ends.wait(other_end(number), piece.to, step, piece.to_hash, ahead)
      @starts = proof_only(@starts.with_entry(step, number))
    }
  }

  none
}

// Returns each open chain's crossings, from its loose start to its loose end.
pub fn Chains.list(self) -> List<List<Crossing>> {
  claim if @ends.keeps_nothing() { result.is_empty() }

  var all = List<List<Crossing>>()
  for start in @ends.starts() {
    all.push(@steps.list(walk_from(@ends, start)) + [@ends.get(other_end(start)).crossing])
  }

  all
}

inline fn walk_from(ends: Ends, start: Size) -> Walk {
  (head, tail) = (ends.get(start), ends.get(other_end(start)))
  Walk { crossing: head.crossing, at: head.step, first: head.step, last: tail.step }
}

// Returns how many segments a chain that has just closed is sure to have.
pub fn Chains.least_ring_size(self) -> Size {
  if @ends.is_empty() { @steps.in_use() } else { 1 }
}

// Fetching a closed chain's steps in order is much faster than following their links through
// memory.
pub inline fn Chains.prefetch_ring(self) {
  for at in 0..@least_ring_size() by 4 { @steps.prefetch(at) }
}

// Frees the chain that has closed.
pub inline fn Chains.remove(edit self, walk: Walk) {
  spec ring = (old @steps).chain(walk.first)

  proved require @closing == walk.first and @steps.is_on(walk) and walk.at == walk.last
  claim @closing is none
  claim every crossing: Crossing { @ends.surplus(crossing) == (old @ends).surplus(crossing) }
  claim every segment: Segment {
    @steps.copies(segment) == (old @steps).copies(segment) - ring.count_of(segment)
  }

  @steps.remove(walk)
  @closing = proof_only(none)

  // A plane that the stream has moved past then holds no memory.
  if @ends.is_empty() {
    prove every segment: Segment { @steps.copies(segment) == 0 } by {
      copy_is_in_a_chain(@steps, segment)
    }

    self = Chains.new()
  } else if room.ring_pays_for_packing(walk.passed, @steps.in_use()) {
    @pack()
  }
}

// Frees its spare room, if there's enough of that.
pub inline fn Chains.trim(edit self) {
  proved require @closing is none
  claim @is_trim() and @has_the_same(old self)

  spare = @steps.unused_count() + 2 * @ends.unused_count()
  used = @steps.size() + 2 * @ends.ends.size - spare
  if room.chains_should_pack(spare, used) { @pack() }
}

spec fn Chains.has_the_same(self, before: Chains) -> Bool {
  @closing is none
    and (every crossing: Crossing { @ends.surplus(crossing) == before.ends.surplus(crossing) })
    and every segment: Segment { @steps.copies(segment) == before.steps.copies(segment) }
}

// Moves the open chains to just the room that they need.
fn Chains.pack(edit self) {
  proved require @closing is none
  claim @is_trim() and @has_the_same(old self)

  order = @ends.pack()
  var steps = Steps.new(@steps.in_use())
  @starts = proof_only(SpecMap<Size, Size>())
  for pair in 0..@ends.ends.size / 2 {
    invariant every crossing: Crossing { @ends.surplus(crossing) == (old @ends).surplus(crossing) }
    invariant steps.size() == steps.segment_count()
    invariant every segment: Segment {
      steps.copies(segment) + @steps.copies(segment) == (old @steps).copies(segment)
    }

    // The chains that have moved are in `steps`, and nothing else is.
    invariant every done in 0..pair {
      (head, tail) = (@ends.ends[2 * done], @ends.ends[2 * done + 1])
      @starts.get(head.step) == 2 * done and are_ends_of(steps, head, tail)
    }

    invariant every step: Size {
      steps.chain(step).is_empty()
        or (@starts.get(step) is some(start)
          and start % 2 == 0
          and start < 2 * pair
          and @ends.ends[start].step == step)
    }

    // The rest are where they were, and nothing else is.
    invariant every later in pair..order.size {
      (head, tail) = (@ends.ends[2 * later], @ends.ends[2 * later + 1])
      (old @starts).get(head.step) == order[later] and are_ends_of(@steps, head, tail)
    }

    invariant every step: Size {
      @steps.chain(step).is_empty()
        or any later in pair..order.size { @ends.ends[2 * later].step == step }
    }

    (first, last) = steps.move_from(edit @steps, walk_from(@ends, 2 * pair))
    @ends.set_step(2 * pair, first)
    @ends.set_step(2 * pair + 1, last)
    @starts = proof_only(@starts.with_entry(first, 2 * pair))
  }

  prove every segment: Segment { @steps.copies(segment) == 0 } by {
    copy_is_in_a_chain(@steps, segment)
  }

  @steps = steps
}

// These three start to fetch what adding a segment will need, given its hashes. Each reads what the
// one before it fetched.
pub inline fn Chains.prefetch_slots(self, from: u64, to: u64) {
  @ends.prefetch_slot(from)
  @ends.prefetch_slot(to)
}

pub inline fn Chains.prefetch_partners(self, from: u64, to: u64) {
  if @ends.guess(from) is some(before) {
    @ends.prefetch_pair(before)
  } else {
    @ends.prefetch_free()
  }

  if @ends.guess(to) is some(after) { @ends.prefetch_pair(after) }
  @steps.prefetch(@steps.size())
}

pub inline fn Chains.prefetch_join(self, from: u64, to: u64) {
  before = @ends.guess(from) else return
  @steps.prefetch(@ends.get(before).step)
  after = @ends.guess(to) else return
  @ends.prefetch_slot(@ends.get(other_end(after)).crossing.hash())
}
