// The ends of open chains, each waiting at its crossing for the segment that continues it.

import ./geometry { Crossing }

// Which end of a chain this is, going in the outline's direction.
pub type Tip = start | end

pub spec fn Tip.agrees_with(self, surplus: Int) -> Bool {
  if self is :start { surplus > 0 } else { surplus < 0 }
}

// Returns what a tip adds to its crossing's surplus.
fn Tip.weight(self) -> Int {
  if self is :start { 1 } else { -1 }
}

// Each tip is stored with a number that its chain is found by. A start and an end never wait at the
// same crossing, since they would have been joined.
pub type Ends {
  waiting: Map<Crossing, Waiting> = Map(),
  // More tips at the same crossing, which only happens if more than two triangles share its edge.
  others: Map<Crossing, List<Size>> = Map(),
}
  claim every _, tips in @waiting { tips.surplus != 0 }

type Waiting { surplus: Int, link: Size }

// How many starts wait at a crossing, or minus how many ends do.
pub spec fn Ends.surplus(self, crossing: Crossing) -> Int {
  if @waiting.get(crossing) is some(tips) { tips.surplus } else { 0 }
}

pub fn Ends.new() -> Ends {
  claim every crossing: Crossing { result.surplus(crossing) == 0 }

  Ends {}
}

// Takes away an opposite tip that's waiting at the crossing, and returns its link. If there's none,
// the new tip waits there.
pub fn Ends.meet(edit self, crossing: Crossing, tip: Tip, link: Size) -> Size? {
  claim every other: Crossing {
    @surplus(other) == (old self).surplus(other) + if other == crossing { tip.weight() } else { 0 }
  }

  edit waiting = @waiting.get_or_insert(crossing, Waiting { surplus: 0, link })
  before = waiting.surplus
  waiting.surplus += tip.weight()
  if before == 0 { return none }

  if waiting.surplus == 0 {
    partner = waiting.link
    @waiting.swap_remove(crossing)
    return partner
  }

  edit others = @others.get_or_insert(crossing, [])
  if before.sign() == tip.weight() {
    others.push(link)
    return none
  }

  partner = others.pop() else panic("each tip after the first is in `others`")
  if others.is_empty() { @others.swap_remove(crossing) }
  partner
}

pub fn Ends.is_empty(self) -> Bool {
  claim result == every crossing: Crossing { @surplus(crossing) == 0 }

  @waiting.is_empty()
}

// Returns every waiting tip, in the order of their crossings.
pub fn Ends.list(self) -> List<(Crossing, Tip)> {
  claim every (crossing, tip) in result { tip.agrees_with(@surplus(crossing)) }
  claim every crossing: Crossing {
    if @surplus(crossing) != 0 {
      any found in result { found.0 == crossing }
    }
  }

  var tips = List<(Crossing, Tip)>()
  for crossing, waiting in @waiting {
    tip: Tip = if waiting.surplus > 0 { :start } else { :end }
    for _ in 0..waiting.surplus.abs() { tips.push((crossing, tip)) }
  }

  tips.sort_by(((crossing, _)) => crossing)
  tips
}
