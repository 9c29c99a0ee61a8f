// The segments of one plane's open chains, as linked lists. A segment's two edges share a corner,
// so given where it starts, one more corner says where it ends.

import ./cut { Turn }
import ./geometry { Crossing, Point }

pub type Steps {
  steps: List<Step> = [],
  // The links that are too long to fit in a step.
  far_links: Map<Size, Size> = Map(),
  // The steps that closed chains have left unused are linked from `first_free`.
  first_free: Size = 0,
  free_count: Size = 0,
}

// The low two bits of `link` are the turn. The rest are how far away the next step is, or `far`.
type Step { corner: Point, link: i32 }

const far = -(1 << 29)

pub fn Steps.new() -> Steps { Steps {} }

// Returns how many steps it has memory for, whether they're in use or free.
pub fn Steps.size(self) -> Size { @steps.size }

pub fn Steps.in_use(self) -> Size { @steps.size - @free_count }

// Returns the number of a new step, which leads nowhere yet.
pub inline fn Steps.add(edit self, turn: Turn, corner: Point) -> Size {
  step = Step { corner, link: i32(Int(turn)) }
  if @free_count == 0 {
    @steps.push(step)
    return @steps.size - 1
  }

  at = @first_free
  @first_free = @next(at)
  @free_count -= 1
  @steps[at] = step
  at
}

pub inline fn Steps.link(edit self, from: Size, to: Size) {
  var distance = to - from
  if distance.abs() >= -far {
    @far_links[from] = to
    distance = far
  }

  @steps[from].link = i32(4 * distance) | (@steps[from].link & 3)
}

inline fn Steps.next(self, at: Size) -> Size {
  distance = @steps[at].link >> 2
  if distance == far { @far_links.get(at) else panic("link stored it") } else { at + distance }
}

// Frees the steps from `first` to `last`, and visits the crossings between them.
pub inline fn Steps.remove(
  edit self,
  start: Crossing,
  first: Size,
  last: Size,
  visit: fn(Crossing),
) {
  var crossing = start, at = first
  while at != last {
    crossing = Turn.all[@steps[at].link & 3].from(crossing, @steps[at].corner)
    at = @next(at)
    @free_count += 1
    visit(crossing)
  }

  @free_count += 1
  @link(last, @first_free)
  @first_free = first
}

pub inline fn Steps.prefetch(self, at: Size) { @steps.prefetch(at) }
