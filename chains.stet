// Joins one plane's segments, in any order, into chains, and gives a chain up as soon as it closes.
// A chain is a linked list, so joining two takes the same time however long they are.

import ./cut { Segment, Turn }
import ./ends { End, Ends, other_end }
import ./geometry { Crossing }
import ./steps { Steps }

pub type Chains { pub readonly ends: Ends = Ends.new(), steps: Steps = Steps.new() }
  // A chain's two ends wait together.
  claim every start: Int {
    if start % 2 == 0 { @ends.waits(start) == @ends.waits(start + 1) }
  }

// A segment, with its crossings' hashes.
pub data Piece { from: Crossing, to: Crossing, from_hash: u64, to_hash: u64, turn: Turn }

pub spec fn Piece.is_valid(self) -> Bool {
  @from_hash == @from.hash() and @to_hash == @to.hash() and @turn.joins(@from, @to)
}

pub spec fn Piece.segment(self) -> Segment { Segment { from: @from, to: @to } }

// A chain that has closed, and its first and last steps.
pub type Ring { pub readonly start: Crossing, first: Size, last: Size }

pub fn Chains.new() -> Chains {
  claim every crossing: Crossing { result.ends.surplus(crossing) == 0 }

  Chains {}
}

// Adds a segment. If that closes a chain, it returns the chain, which is then to be removed.
pub fn Chains.add(edit self, piece: Piece) -> Ring? {
  proved require piece.is_valid()
  claim every crossing: Crossing {
    @ends.surplus(crossing) == (old @ends).surplus(crossing) + piece.segment().net_starts(crossing)
  }

  step =
    @steps.add(piece.turn, if piece.turn is :new_upper { piece.to.upper } else { piece.to.lower })
  behind = @ends.meet(piece.from, piece.from_hash, :start)
  if piece.from_hash == piece.to_hash and piece.from == piece.to and behind is not :partner(_) {
    return Ring { start: piece.from, first: step, last: step }  // It meets its own start.
  }

  ahead = @ends.meet(piece.to, piece.to_hash, :end)
  match (behind, ahead) {
    (:partner(before), :partner(after)) => {
      @steps.link(@ends.get(before).step, step)
      first = @ends.get(after).step
      if before == other_end(after) {
        @ends.free_pair(after)
        return Ring { start: piece.to, first, last: step }
      }

      @steps.link(step, first)
      @ends.renumber(other_end(after), before)
      @ends.free_pair(after)
    }
    (:partner(before), _) => {
      @steps.link(@ends.get(before).step, step)
      @ends.wait(before, piece.to, step, piece.to_hash, ahead)
    }
    (_, :partner(after)) => {
      @steps.link(step, @ends.get(after).step)
      @ends.wait(after, piece.from, step, piece.from_hash, behind)
    }
    else => {
      number = @ends.new_pair()
      @ends.wait(number, piece.from, step, piece.from_hash, behind)
      @ends.wait(other_end(number), piece.to, step, piece.to_hash, ahead)
    }
  }

  none
}

// Returns how many segments a chain that has just closed is sure to have.
pub fn Chains.least_ring_size(self) -> Size {
  if @ends.is_empty() { @steps.in_use() } else { 1 }
}

// Frees a closed chain, and visits its crossings after the start, in order.
pub inline fn Chains.remove(edit self, ring: Ring, visit: fn(Crossing)) {
  claim every crossing: Crossing { @ends.surplus(crossing) == (old @ends).surplus(crossing) }

  // Fetching the steps in order is much faster than following their links through memory.
  for at in 0..@least_ring_size() by 4 { @steps.prefetch(at) }
  @steps.remove(ring.start, ring.first, ring.last, visit)

  // A plane that the stream has moved past then holds no memory.
  if @ends.is_empty() { self = Chains {} }
}

// These three start to fetch what adding a segment will need, given its hashes. Each reads what the
// one before it fetched.
pub inline fn Chains.prefetch_slots(self, from: u64, to: u64) {
  @ends.prefetch_slot(from)
  @ends.prefetch_slot(to)
}

pub inline fn Chains.prefetch_partners(self, from: u64, to: u64) {
  if @ends.guess(from) is some(before) {
    @ends.prefetch_pair(before)
  } else {
    @ends.prefetch_free()
  }

  if @ends.guess(to) is some(after) { @ends.prefetch_pair(after) }
  @steps.prefetch(@steps.size())
}

pub inline fn Chains.prefetch_join(self, from: u64, to: u64) {
  before = @ends.guess(from) else return
  @steps.prefetch(@ends.get(before).step)
  after = @ends.guess(to) else return
  @ends.prefetch_slot(@ends.get(other_end(after)).crossing.hash())
}
