// The ends of open chains, each waiting at its crossing for the segment that continues it.

import ./geometry { Crossing }

// Which end of a chain this is, going in the outline's direction.
pub type Tip = start | end

// Returns what a tip adds to its crossing's surplus.
pub fn Tip.weight(self) -> Int {
  if self is :start { 1 } else { -1 }
}

// Each tip is stored with a number that its chain is found by. A start and an end never wait at the
// same crossing, since they would have been joined.
pub type Ends {
  waiting: Map<Crossing, Waiting> = Map(),
  // More tips at the same crossing, which only happens if more than two triangles share its edge.
  others: Map<Crossing, List<Size>> = Map(),
}

type Waiting { surplus: Int, link: Size }

pub fn Ends.new() -> Ends { Ends {} }

// Takes away an opposite tip that's waiting at the crossing, and returns its link. If there's none,
// the new tip waits there.
pub fn Ends.meet(edit self, crossing: Crossing, tip: Tip, link: Size) -> Size? {
  edit waiting = @waiting.get_or_insert(crossing, Waiting { surplus: 0, link })
  before = waiting.surplus
  waiting.surplus += tip.weight()
  if before == 0 { return none }

  if waiting.surplus == 0 {
    partner = waiting.link
    @waiting.swap_remove(crossing)
    return partner
  }

  edit others = @others.get_or_insert(crossing, [])
  if before.sign() == tip.weight() {
    others.push(link)
    return none
  }

  partner = others.pop() else panic("each tip after the first is in `others`")
  if others.is_empty() { @others.swap_remove(crossing) }
  partner
}

pub fn Ends.is_empty(self) -> Bool { @waiting.is_empty() }

// Returns every waiting tip, in the order of their crossings.
pub fn Ends.list(self) -> List<(Crossing, Tip)> {
  var tips = List<(Crossing, Tip)>()
  for crossing, waiting in @waiting {
    tip: Tip = if waiting.surplus > 0 { :start } else { :end }
    for _ in 0..waiting.surplus.abs() { tips.push((crossing, tip)) }
  }

  tips.sort_by(((crossing, _)) => crossing)
  tips
}
