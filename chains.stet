// Joins one plane's segments, in any order, into chains, and gives a chain up as soon as it closes.
// A chain is a linked list, so joining two takes the same time however long they are.

import ./cut { Turn }
import ./ends { End, Ends, other_end }
import ./geometry { Crossing, Point }
import ./steps { Steps }

pub type Chains { pub readonly ends: Ends = Ends.new(), steps: Steps = Steps.new() }

// A segment, with its crossings' hashes. The turn and the corner lead from the one to the other.
pub data Piece {
  from: Crossing,
  to: Crossing,
  from_hash: u64,
  to_hash: u64,
  corner: Point,
  turn: Turn,
}

pub fn Chains.new() -> Chains { Chains {} }

// Adds a segment. If that closes a chain, it returns the chain's crossings, in order.
pub inline fn Chains.add(edit self, piece: Piece) -> List<Crossing>? {
  step = @steps.add(piece.turn, piece.corner)
  (start, end) = (End { crossing: piece.from, step }, End { crossing: piece.to, step })
  behind = @ends.meet(piece.from, piece.from_hash, :start)
  if piece.from_hash == piece.to_hash and piece.from == piece.to and behind is not :partner(_) {
    return @remove_chain(@ends.new_pair(start), step)  // It meets its own start.
  }

  ahead = @ends.meet(piece.to, piece.to_hash, :end)
  match (behind, ahead) {
    (:partner(before), :partner(after)) => {
      @steps.link(@ends.get(before).step, step)
      if before == other_end(after) { return @remove_chain(after, step) }
      @steps.link(step, @ends.get(after).step)
      @ends.renumber(other_end(after), before)
      @ends.free_pair(after)
    }
    (:partner(before), _) => {
      @steps.link(@ends.get(before).step, step)
      @ends.wait(before, end, piece.to_hash, ahead)
    }
    (_, :partner(after)) => {
      @steps.link(step, @ends.get(after).step)
      @ends.wait(after, start, piece.from_hash, behind)
    }
    else => {
      number = @ends.new_pair(start)
      @ends.wait(number, start, piece.from_hash, behind)
      @ends.wait(other_end(number), end, piece.to_hash, ahead)
    }
  }

  none
}

// Frees a closed chain, and returns its crossings.
fn Chains.remove_chain(edit self, start: Size, last_step: Size) -> List<Crossing> {
  var crossings = List<Crossing>()
  End { crossing, step } = @ends.get(start)
  @steps.remove(crossing, step, last_step, found => crossings.push(found))
  @ends.free_pair(start)

  // A plane that the stream has moved past holds no memory.
  if @ends.is_empty() { self = Chains {} }
  crossings
}
