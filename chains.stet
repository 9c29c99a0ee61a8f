// Joins one plane's segments, in any order, into chains, and gives a chain up as soon as it closes.
// A chain is a linked list, so joining two takes the same time however long they are.

import hint
import ./cut { Turn }
import ./ends { End, Ends, other_end }
import ./geometry { Crossing }
import ./steps { Steps }

pub type Chains { pub readonly ends: Ends = Ends.new(), steps: Steps = Steps.new() }

// A segment, with its crossings' hashes.
pub data Piece { from: Crossing, to: Crossing, from_hash: u64, to_hash: u64, turn: Turn }

pub fn Chains.new() -> Chains { Chains {} }

// Adds a segment. If that closes a chain, it returns the chain's crossings, in order.
pub fn Chains.add(edit self, piece: Piece) -> List<Crossing>? {
  hint.no_inline()
  step =
    @steps.add(piece.turn, if piece.turn is :new_upper { piece.to.upper } else { piece.to.lower })
  behind = @ends.meet(piece.from, piece.from_hash, :start)
  if piece.from_hash == piece.to_hash and piece.from == piece.to and behind is not :partner(_) {
    // It meets its own start.
    return @remove_chain(@ends.new_pair(End { crossing: piece.from, step }), step)
  }

  ahead = @ends.meet(piece.to, piece.to_hash, :end)
  match (behind, ahead) {
    (:partner(before), :partner(after)) => {
      @steps.link(@ends.get(before).step, step)
      if before == other_end(after) { return @remove_chain(after, step) }
      @steps.link(step, @ends.get(after).step)
      @ends.renumber(other_end(after), before)
      @ends.free_pair(after)
    }
    (:partner(before), _) => {
      @steps.link(@ends.get(before).step, step)
      @ends.wait(before, piece.to, step, piece.to_hash, ahead)
    }
    (_, :partner(after)) => {
      @steps.link(step, @ends.get(after).step)
      @ends.wait(after, piece.from, step, piece.from_hash, behind)
    }
    else => {
      number = @ends.new_pair(End { crossing: piece.from, step })
      @ends.wait(number, piece.from, step, piece.from_hash, behind)
      @ends.wait(other_end(number), piece.to, step, piece.to_hash, ahead)
    }
  }

  none
}

// Frees a closed chain, and returns its crossings.
fn Chains.remove_chain(edit self, start: Size, last_step: Size) -> List<Crossing> {
  hint.no_inline()
  var crossings = List<Crossing>()
  End { crossing, step } = @ends.get(start)
  @steps.remove(crossing, step, last_step, found => crossings.push(found))
  @ends.free_pair(start)

  // A plane that the stream has moved past holds no memory.
  if @ends.is_empty() { self = Chains {} }
  crossings
}

// These three start to fetch what adding a segment will need, given its hashes. Each reads what the
// one before it fetched.
pub inline fn Chains.prefetch_buckets(self, from: u64, to: u64) {
  @ends.prefetch_bucket(from)
  @ends.prefetch_bucket(to)
}

pub inline fn Chains.prefetch_partners(self, from: u64, to: u64) {
  if @ends.guess(from) is some(before) {
    @ends.prefetch_pair(before)
  } else {
    @ends.prefetch_free()
  }

  if @ends.guess(to) is some(after) { @ends.prefetch_pair(after) }
  @steps.prefetch(@steps.size())
}

pub inline fn Chains.prefetch_join(self, from: u64, to: u64) {
  before = @ends.guess(from) else return
  @steps.prefetch(@ends.get(before).step)
  after = @ends.guess(to) else return
  @ends.prefetch_bucket(@ends.get(other_end(after)).crossing.hash())
}
