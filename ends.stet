// The ends of open chains, each waiting at its crossing for the segment that continues it.

import ./slots { Table }
import ./geometry { Crossing, Point }

// Which end of a chain this is, going in the outline's direction.
pub type Tip = start | end

pub spec fn Tip.agrees_with(self, surplus: Int) -> Bool {
  if self is :start { surplus > 0 } else { surplus < 0 }
}

// Where a chain stops, and its step that's there.
pub data End { crossing: Crossing, step: Size }

const origin = Point { x: 0, y: 0, z: 0 }
const unused = End { crossing: Crossing { upper: origin, lower: origin }, step: 0 }

// A chain's start has an even number, and its end has the next. A start and an end never wait at
// the same crossing, since they would have been joined.
pub type Ends {
  ends: List<End> = [],
  // The first of the unused pairs of ends, each of whose starts has the next as its `step`.
  first_free: Size = 0,
  // The latest end to arrive at each crossing.
  waiting: Table<Entry> = Table.new(u64.max_value()),
  // Earlier ones are piled up under it, which only happens if more than two triangles share the
  // edge. `depths` says where each of those is in its pile.
  piles: Map<Crossing, List<Size>> = Map(),
  depths: Map<Size, Size> = Map(),
}

// An end's number, under the high bits of its crossing's hash. Memory runs out before the numbers
// do, since one plane's ends would take 35 terabytes.
type Entry = u64

const number_mask: u64 = (1 << 40) - 1

inline fn entry_of(hash: u64, number: Size) -> Entry {
  require number < number_mask

  short_hash(hash) | u64(number)
}

inline fn short_hash(hash: u64) -> u64 { hash & ~number_mask }
inline fn number_in(entry: Entry) -> Size { Int(entry & number_mask) }

// What a tip finds at its crossing: an opposite one, one like itself, or none.
pub type Meeting = partner(Size) | twin | nobody

pub fn Ends.new() -> Ends { Ends {} }

pub inline fn Ends.get(self, number: Size) -> End { @ends[number] }

pub inline fn other_end(number: Size) -> Size { number ^ 1 }

inline fn tip_of(number: Size) -> Tip {
  if number % 2 == 0 { :start } else { :end }
}

// Returns the number of a new chain's start. Both of its ends are then to be put in place by
// `wait`.
pub inline fn Ends.new_pair(edit self) -> Size {
  number = @first_free
  if number == @ends.size {
    @ends.grow_by(2, unused)
    @first_free = @ends.size
  } else {
    @first_free = @ends[number].step
  }

  number
}

// Gives up the numbers of a chain whose ends are no longer waiting.
pub inline fn Ends.free_pair(edit self, start: Size) {
  @ends[start].step = @first_free
  @first_free = start
}

// Brings a tip to a crossing. If it finds a partner, that stops waiting.
pub inline fn Ends.meet(edit self, crossing: Crossing, hash: u64, tip: Tip) -> Meeting {
  slot = @slot_at(crossing, hash) else return :nobody
  number = number_in(@waiting.item(slot))
  if tip_of(number) == tip { return :twin }

  if not @piles.is_empty() and @dig_up(crossing) is some(earlier) {
    @waiting.item(slot) = entry_of(hash, earlier)
  } else {
    @waiting.remove(slot, short_hash)
  }

  :partner(number)
}

inline fn Ends.slot_at(self, crossing: Crossing, hash: u64) -> Size? {
  @waiting.find(short_hash(hash), entry => {
    short_hash(entry) == short_hash(hash) and @ends[number_in(entry)].crossing == crossing
  })
}

// Leaves an end waiting at its crossing, given what it met there.
pub inline fn Ends.wait(
  edit self,
  number: Size,
  crossing: Crossing,
  step: Size,
  hash: u64,
  met: Meeting,
) {
  @ends[number].crossing = crossing
  @ends[number].step = step
  if met is :twin {
    @bury_twin(number)
  } else {
    @waiting.add(short_hash(hash), entry_of(hash, number), short_hash)
  }
}

// Gives a waiting end the number of one that isn't waiting.
pub inline fn Ends.renumber(edit self, from: Size, to: Size) {
  @ends[to] = @ends[from]
  hash = @ends[from].crossing.hash()
  if @waiting.find(short_hash(hash), entry => number_in(entry) == from) is some(slot) {
    @waiting.item(slot) = entry_of(hash, to)
  } else {
    @renumber_buried(from, to)
  }
}

fn Ends.bury_twin(edit self, number: Size) {
  crossing = @ends[number].crossing
  slot = @slot_at(crossing, crossing.hash()) else panic("meet found it")
  twin = number_in(replace(edit @waiting.item(slot), entry_of(crossing.hash(), number)))
  edit pile = @piles.get_or_insert(crossing, [])
  @depths[twin] = pile.size
  pile.push(twin)
}

fn Ends.dig_up(edit self, crossing: Crossing) -> Size? {
  edit pile = try @piles.get(crossing)
  number = pile.pop() else panic("an empty pile is removed")
  if pile.is_empty() { @piles.swap_remove(crossing) }
  @depths.swap_remove(number)
  number
}

fn Ends.renumber_buried(edit self, from: Size, to: Size) {
  depth = @depths.swap_remove(from) else panic("a waiting end is in the table or a pile")
  edit pile = @piles.get(@ends[from].crossing) else panic("it has a depth")
  pile[depth] = to
  @depths[to] = depth
}

pub fn Ends.is_empty(self) -> Bool { @waiting.size == 0 }

// Returns every waiting tip, in the order of their crossings.
pub fn Ends.list(self) -> List<(Crossing, Tip)> {
  (@waiting.items().map(number_in) + @depths.keys())
    .map(number => (@ends[number].crossing, tip_of(number)))
    .sorted_by(((crossing, _)) => crossing)
}

// Returns whether so few are waiting that they're likely to be in the cache.
pub inline fn Ends.are_few(self) -> Bool { @waiting.size < 32 }

// Returns the end that most likely waits at a crossing with this hash.
pub inline fn Ends.guess(self, hash: u64) -> Size? {
  slot = try @waiting.find(short_hash(hash), entry => short_hash(entry) == short_hash(hash))
  number_in(@waiting.item(slot))
}

pub inline fn Ends.prefetch_slot(self, hash: u64) { @waiting.prefetch(hash) }

pub inline fn Ends.prefetch_pair(self, number: Size) {
  @ends.prefetch(number & ~1)
  @ends.prefetch(number | 1)
}

pub inline fn Ends.prefetch_free(self) { @prefetch_pair(@first_free) }
