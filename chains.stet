// Joins one plane's segments, in any order, into chains, and gives a chain up as soon as it closes.
// A chain is a linked list, so joining two takes the same time however long they are.

import ./cut { Segment }
import ./ends { Ends }
import ./geometry { Crossing }

pub type Chains {
  pub readonly ends: Ends = Ends.new(),
  links: List<Link> = [],
  // The first of the links that closed chains have left unused, which are listed by `next`.
  free: Size? = none,
}

// One segment of a chain.
type Link {
  from: Crossing,
  next: Size?,
  // In a chain's first link, this is its last, and the other way around. Elsewhere it's stale.
  other_end: Size,
}

pub fn Chains.new() -> Chains { Chains {} }

// Adds a segment. If that closes a chain, it returns the chain's crossings, in order.
pub fn Chains.add(edit self, segment: Segment) -> List<Crossing>? {
  claim every crossing: Crossing {
    @ends.surplus(crossing)
      == (old self).ends.surplus(crossing)
        + Int(segment.from == crossing)
        - Int(segment.to == crossing)
  }

  link = @new_link(segment.from)
  var first = link, last = link
  if @ends.meet(segment.from, :start, link) is some(before) {
    @link(before).next = link
    first = @link(before).other_end
  }

  if @ends.meet(segment.to, :end, link) is some(after) {
    if after == first { return @remove_chain(first, link) }
    @link(link).next = after
    last = @link(after).other_end
  }

  @link(first).other_end = last
  @link(last).other_end = first
  none
}

fn Chains.link(self, at: Size) -> edit Link {
  @links.get(at) else panic("a link's number comes from new_link")
}

fn Chains.new_link(edit self, from: Crossing) -> Size {
  if @free is some(at) {
    @free = @link(at).next
    @link(at) = Link { from, next: none, other_end: at }
    return at
  }

  at = @links.size
  @links.push(Link { from, next: none, other_end: at })
  at
}

// Frees a chain's links, and returns its crossings.
fn Chains.remove_chain(edit self, first: Size, last: Size) -> List<Crossing> {
  var crossings = List<Crossing>(), next: Size? = first
  while next is some(at) {
    crossings.push(@link(at).from)
    next = @link(at).next
  }

  if @ends.is_empty() {
    self = Chains {}  // A plane that the stream has moved past then holds no memory.
  } else {
    @link(last).next = @free
    @free = first
  }

  crossings
}
