// The ends of open chains, each waiting at its crossing for the segment that continues it.

import ./slots { Hashed, Table }
import ./geometry { Crossing, Point }

// Which end of a chain this is, going in the outline's direction.
pub type Tip = start | end

// How many tips like this one are at a crossing that has this many more starts than ends.
pub spec fn Tip.count_in(self, surplus: Int) -> Int {
  max(if self is :start { surplus } else { -surplus }, 0)
}

// What a tip adds to its crossing's surplus.
pub spec fn Tip.weight(self) -> Int {
  if self is :start { 1 } else { -1 }
}

// Where a chain stops, and its step that's there.
pub data End { crossing: Crossing, step: Size }

const origin = Point { x: 0, y: 0, z: 0 }
const unused = End { crossing: Crossing { upper: origin, lower: origin }, step: 0 }

// A chain's start has an even number, and its end has the next. A start and an end never wait at
// the same crossing, since they would have been joined.
pub type Ends {
  pub readonly ends: List<End> = [],
  // The first of the unused pairs of ends, each of whose starts has the next as its `step`.
  first_free: Size = 0,
  free_count: Size = 0,
  // The latest end to arrive at each crossing.
  waiting: Table<Entry> = Table.new(no_entry),
  // Earlier ones are piled up under it, which only happens if more than two triangles share the
  // edge. `depths` says where each of those is in its pile.
  piles: Map<Crossing, List<Size>> = Map(),
  depths: Map<Size, Size> = Map(),
  // What `waiting` and `first_free` stand for. The last of `free` is the next to be used.
  latest: ProofOnly<SpecMap<Crossing, Entry>> = proof_only(SpecMap<Crossing, Entry>()),
  pub readonly free: ProofOnly<List<Size>> = proof_only([]),
}
  claim @waiting.vacant == no_entry
  claim every crossing, entry in @latest {
    number_in(entry) < @ends.size
      and @ends[number_in(entry)].crossing == crossing
      and entry.hash() == short_hash(crossing.hash())
  }
  claim every entry: Entry {
    @waiting.count(entry) == Int(
      number_in(entry) < @ends.size and @latest.get(@ends[number_in(entry)].crossing) == entry
    )
  }
  claim every crossing, pile in @piles {
    @latest.get(crossing) is some(top) and every depth, number in pile {
      number < @ends.size
        and @ends[number].crossing == crossing
        and @depths.get(number) == depth
        and number != number_in(top)
        and number % 2 == number_in(top) % 2
    }
  }
  claim every number, depth in @depths {
    number < @ends.size
      and @piles.get(@ends[number].crossing) is some(pile)
      and depth < pile.size
      and pile[depth] == number
  }
  claim @ends.size % 2 == 0 and @first_free == (@free.last() else @ends.size)
  claim @free_count == @free.size
  claim every at, start in @free {
    start < @ends.size
      and start % 2 == 0
      and @ends[start].step == if at == 0 { @ends.size } else { @free[at - 1] }
  }
  claim every j in 0..@free.size {
    every i in 0..j { @free[i] != @free[j] }
  }
  claim every start in @free { not @waits(start) and not @waits(start + 1) }

pub spec fn Ends.waits(self, number: Int) -> Bool {
  0 <= number < @ends.size
    and (@depths.has(number)
      or (@latest.get(@ends[number].crossing) is some(top) and number_in(top) == number))
}

// Whether a number has been given out, and isn't waiting.
pub spec fn Ends.is_spare(self, number: Int) -> Bool {
  0 <= number < @ends.size and not @waits(number) and not @free.has(number - number % 2)
}

// How many starts wait at a crossing, or minus how many ends do.
pub spec fn Ends.surplus(self, crossing: Crossing) -> Int {
  opaque

  top = @latest.get(crossing) else return 0
  count = 1 + (@piles.get(crossing)?.size else 0)
  if number_in(top) % 2 == 0 { count } else { -count }
}

pub proof fn waiting_end_shows(ends: Ends, number: Size) {
  require ends.waits(number)
  claim tip_of(number).count_in(ends.surplus(ends.ends[number].crossing)) > 0
}

// Whether the same ends are waiting, in the same places.
pub spec fn Ends.waits_as(self, before: Ends) -> Bool {
  (every number: Int {
    @waits(number) == before.waits(number)
      and (not @waits(number) or @ends[number] == before.ends[number])
  }) and every crossing: Crossing { @surplus(crossing) == before.surplus(crossing) }
}

// Whether the only change to what's waiting is that this end has joined it.
pub spec fn Ends.has_added(self, before: Ends, number: Int) -> Bool {
  @waits(number)
    and not before.waits(number)
    and (every other: Int { other == number or @waits(other) == before.waits(other) })
    and every crossing: Crossing {
      @surplus(crossing) - before.surplus(crossing)
        == if crossing == @ends[number].crossing { tip_of(number).weight() } else { 0 }
    }
}

// An end's number, under the high bits of its crossing's hash. Memory runs out before the numbers
// do, since one plane's ends would take 35 terabytes.
type Entry { bits: u64 }

Entry is Hashed {
  inline fn hash(self) -> u64 { short_hash(@bits) }
}

const no_entry = Entry { bits: u64.max_value() }

const number_mask: u64 = (1 << 40) - 1

inline fn entry_of(hash: u64, number: Size) -> Entry {
  require number < number_mask
  claim number_in(result) == number and result.hash() == short_hash(hash) and result != no_entry

  Entry { bits: short_hash(hash) | u64(number) }
}

inline fn short_hash(hash: u64) -> u64 { hash & ~number_mask }
inline fn number_in(entry: Entry) -> Size { Int(entry.bits & number_mask) }

// What a tip finds at its crossing: an opposite one, one like itself, or none.
pub type Meeting = partner(Size) | twin | nobody

// Whether a tip would find no partner at a crossing, but this.
pub spec fn Ends.would_meet(self, crossing: Crossing, tip: Tip, met: Meeting) -> Bool {
  if met is :twin { tip.count_in(@surplus(crossing)) > 0 } else { @surplus(crossing) == 0 }
}

pub spec fn Ends.keeps_nothing(self) -> Bool {
  @ends.is_empty() and @waiting.slots.is_empty() and @piles.is_empty() and @depths.is_empty()
}

pub fn Ends.new() -> Ends {
  claim result.keeps_nothing() and every crossing: Crossing { result.surplus(crossing) == 0 }

  Ends {}
}

pub inline fn Ends.get(self, number: Size) -> End { @ends[number] }

// Returns how many ends it has memory for, but isn't using.
pub inline fn Ends.unused_count(self) -> Int {
  claim result == 2 * @free.size

  2 * @free_count
}

pub inline fn other_end(number: Size) -> Size {
  claim result == if number % 2 == 0 { number + 1 } else { number - 1 }

  number ^ 1
}

pub inline fn tip_of(number: Size) -> Tip {
  if number % 2 == 0 { :start } else { :end }
}

// Returns the number of a new chain's start. Both of its ends are then to be put in place by
// `wait`.
pub inline fn Ends.new_pair(edit self) -> Size {
  claim result % 2 == 0 and @is_spare(result) and @is_spare(result + 1)
  claim @waits_as(old self)
  claim @ends.size == old @ends.size + if (old @free).is_empty() { 2 } else { 0 }
  claim every other: Int {
    if @is_spare(other) { other / 2 == result / 2 or (old self).is_spare(other) }
  }

  number = @first_free
  if number == @ends.size {
    @ends.grow_by(2, unused)
    @first_free = @ends.size
  } else {
    @first_free = @ends[number].step
    @free_count -= 1
    @free = proof_only(@free[..@free.size - 1])
  }

  number
}

// Gives up the numbers of a chain whose ends are no longer waiting.
pub inline fn Ends.free_pair(edit self, start: Size) {
  proved require start % 2 == 0 and @is_spare(start) and @is_spare(start + 1)
  claim @waits_as(old self) and @ends.size == old @ends.size and @free == old @free + [start]

  @ends[start].step = @first_free
  @first_free = start
  @free_count += 1
  @free = proof_only(@free + [start])
}

// Brings a tip to a crossing. If it finds a partner, that stops waiting.
pub inline fn Ends.meet(edit self, crossing: Crossing, hash: u64, tip: Tip) -> Meeting {
  proved require hash == crossing.hash()
  claim @ends == old @ends and @free == old @free
  claim if result is :partner(found) {
    (old self).has_added(self, found) and @ends[found].crossing == crossing and tip_of(found) != tip
  } else {
    identical(self, old self) and @would_meet(crossing, tip, result)
  }

  slot = @slot_at(crossing, hash) else return :nobody
  number = number_in(@waiting.slots[slot])
  if tip_of(number) == tip { return :twin }

  if not @piles.is_empty() and @dig_up(crossing) is some(earlier) {
    @waiting.replace(slot, entry_of(hash, earlier))
    @latest = proof_only(@latest.with_entry(crossing, entry_of(hash, earlier)))
  } else {
    @waiting.remove(slot)
    @latest = proof_only(@latest.without(crossing))
  }

  :partner(number)
}

inline fn Ends.slot_at(self, crossing: Crossing, hash: u64) -> Size? {
  proved require hash == crossing.hash()
  claim if result is some(slot) {
    @waiting.is_filled(slot) and @latest.get(crossing) == @waiting.slots[slot]
  } else {
    not @latest.has(crossing)
  }

  prove if @latest.get(crossing) is some(entry) { @waiting.count(entry) > 0 }
  @waiting.find(short_hash(hash), entry => {
    entry.hash() == short_hash(hash) and @ends[number_in(entry)].crossing == crossing
  })
}

// Leaves an end waiting at its crossing, given what it met there.
pub inline fn Ends.wait(
  edit self,
  number: Size,
  crossing: Crossing,
  step: Size,
  hash: u64,
  met: Meeting,
) {
  proved require hash == crossing.hash() and @is_spare(number)
  proved require @would_meet(crossing, tip_of(number), met)
  claim @ends == (old @ends).with_item_at(number, End { crossing, step }) and @free == old @free
  claim @has_added(old self, number)

  @ends[number].crossing = crossing
  @ends[number].step = step
  if met is :twin {
    @bury_twin(number)
  } else {
    @waiting.add(short_hash(hash), entry_of(hash, number))
    @latest = proof_only(@latest.with_entry(crossing, entry_of(hash, number)))
  }
}

pub spec fn Ends.has_renumbered(self, before: Ends, from: Int, to: Int) -> Bool {
  (every number: Int {
    @waits(number) == (number == to or (number != from and before.waits(number)))
  }) and every crossing: Crossing { @surplus(crossing) == before.surplus(crossing) }
}

// Gives a waiting end the number of one that isn't waiting.
pub inline fn Ends.renumber(edit self, from: Size, to: Size) {
  proved require @waits(from) and @is_spare(to) and from % 2 == to % 2
  claim @ends == (old @ends).with_item_at(to, (old @ends)[from]) and @free == old @free
  claim @has_renumbered(old self, from, to)

  @ends[to] = @ends[from]
  hash = @ends[from].crossing.hash()
  if @waiting.find(short_hash(hash), entry => number_in(entry) == from) is some(slot) {
    @waiting.replace(slot, entry_of(hash, to))
    @latest = proof_only(@latest.with_entry(@ends[from].crossing, entry_of(hash, to)))
  } else {
    @renumber_buried(from, to)
  }
}

// Says which step a waiting end is at, once that has moved.
pub fn Ends.set_step(edit self, number: Size, step: Size) {
  proved require @waits(number)
  claim @ends == (old @ends).with_item_at(number, End { ..(old @ends)[number], step })
  claim @free == old @free and @has_renumbered(old self, number, number)

  @ends[number].step = step
}

// Numbers the chains that are open from 0, and frees the room that the others had. Returns the
// number that each one's start had before.
pub fn Ends.pack(edit self) -> ProofOnly<List<Size>> {
  proved require every start: Int {
    if start % 2 == 0 { @waits(start) == @waits(start + 1) }
  }

  claim @ends.size == 2 * result.size and @free.is_empty()
  claim @has_packed(old self, result, (old @ends).size)

  var is_open = List.filled(@ends.size / 2, false), kept: Size = 0
  starts = @starts()
  for done, start in starts {
    invariant every pair, stays in is_open { stays == starts[..done].has(2 * pair) }

    is_open[start / 2] = true
  }

  prove every pair, stays in is_open { stays == @waits(2 * pair) }
  @forget_free()
  var order: ProofOnly<List<Size>> = proof_only([])
  for pair, stays in is_open {
    invariant kept == 2 * order.size <= 2 * pair
      and @ends.size == (old @ends).size
      and @free.is_empty()
    invariant @has_packed(old self, order, 2 * pair)
    invariant every number in kept..2 * pair { not @waits(number) }
    invariant every number in 2 * pair..@ends.size {
      @waits(number) == (old self).waits(number) and @ends[number] == (old @ends)[number]
    }

    if not stays { continue }
    if kept < 2 * pair {
      @renumber(2 * pair, kept)
      @renumber(2 * pair + 1, kept + 1)
    }

    kept += 2
    order = proof_only(order + [2 * pair])
  }

  @cut_off(kept)
  order
}

// Whether the chains whose starts had numbers below `done` now have the lowest, in the same order.
pub spec fn Ends.has_packed(self, before: Ends, order: [Size], done: Int) -> Bool {
  (every number in 0..2 * order.size { @waits(number) })
    and (every pair, start in order {
      start % 2 == 0
        and start < done
        and before.waits(start)
        and @ends.get(2 * pair) == before.ends.get(start)
        and @ends.get(2 * pair + 1) == before.ends.get(start + 1)
    })
    and (every j in 0..order.size {
      every i in 0..j { order[i] < order[j] }
    })
    and (every start in 0..done {
      if start % 2 == 0 and before.waits(start) { order.has(start) }
    })
    and every crossing: Crossing { @surplus(crossing) == before.surplus(crossing) }
}

// Empties the list of unused pairs, which leaves their numbers spare.
fn Ends.forget_free(edit self) {
  claim @waits_as(old self) and @ends == old @ends and @free.is_empty()

  (@first_free, @free_count) = (@ends.size, 0)
  @free = proof_only([])
}

// Frees the numbers from `size` on, and any spare capacity.
fn Ends.cut_off(edit self, size: Size) {
  proved require size % 2 == 0 and size <= @ends.size and @free.is_empty()
  proved require every number in size..@ends.size { not @waits(number) }
  claim @waits_as(old self) and @ends == (old @ends)[..size] and @free.is_empty()

  @ends.truncate(size)
  @first_free = size
  @ends.shrink_to_fit()
  @depths.shrink_to_fit()
  @piles.shrink_to_fit()
  for _, edit pile in @piles { pile.shrink_to_fit() }
}

fn Ends.bury_twin(edit self, number: Size) {
  proved require @is_spare(number) and @would_meet(@ends[number].crossing, tip_of(number), :twin)
  claim @ends == old @ends and @free == old @free and @has_added(old self, number)

  crossing = @ends[number].crossing
  slot = @slot_at(crossing, crossing.hash()) else panic("meet found it")
  twin = number_in(@waiting.slots[slot])
  prove not @depths.has(twin) and twin != number and twin % 2 == number % 2
  prove every _, others in @piles {
    every other in others { other != twin and other != number }
  }

  @waiting.replace(slot, entry_of(crossing.hash(), number))
  @latest = proof_only(@latest.with_entry(crossing, entry_of(crossing.hash(), number)))
  edit pile = @piles.get_or_insert(crossing, [])
  @depths[twin] = pile.size
  pile.push(twin)
}

fn Ends.dig_up(edit self, crossing: Crossing) -> Size? {
  claim if result is some(found) {
    (old self).has_added(self, found)
      and @ends[found].crossing == crossing
      and @latest.get(crossing) is some(top)
      and found % 2 == number_in(top) % 2
  } else {
    identical(self, old self) and not @piles.has(crossing)
  }

  edit pile = try @piles.get(crossing)
  number = pile.pop() else panic("an empty pile is removed")
  if pile.is_empty() { @piles.swap_remove(crossing) }
  @depths.swap_remove(number)
  number
}

fn Ends.renumber_buried(edit self, from: Size, to: Size) {
  proved require @waits(from) and @is_spare(to) and from % 2 == to % 2 and @ends[to] == @ends[from]
  claim @ends == old @ends and @free == old @free and @has_renumbered(old self, from, to)

  depth = @depths.swap_remove(from) else panic("a waiting end is in the table or a pile")
  edit pile = @piles.get(@ends[from].crossing) else panic("it has a depth")
  pile[depth] = to
  @depths[to] = depth
}

pub fn Ends.is_empty(self) -> Bool {
  claim result == every number: Int { not @waits(number) }
  claim if result {
    every crossing: Crossing { @surplus(crossing) == 0 }
  }

  prove every entry in @waiting.slots {
    entry == no_entry or (@waiting.count(entry) > 0 and @waits(number_in(entry)))
  }

  prove every _, entry in @latest { @waiting.count(entry) > 0 }
  @waiting.size == 0
}

// Returns every waiting tip, in no order.
pub fn Ends.list(self) -> List<(Crossing, Tip)> {
  claim every crossing: Crossing {
    every tip: Tip {
      result.count_of((crossing, tip)) == tip.count_in(@surplus(crossing))
    }
  }

  var tips = List<(Crossing, Tip)>()
  entries = @waiting.items()
  for done, entry in entries {
    invariant every crossing: Crossing {
      every tip: Tip {
        tips.count_of((crossing, tip))
          == if @latest.get(crossing) is some(top) and entries[..done].count_of(top) > 0 {
            tip.count_in(@surplus(crossing))
          } else {
            0
          }
      }
    }

    prove entries.count_of(entry) == 1 and entries[..done].count_of(entry) == 0
    crossing = @ends[number_in(entry)].crossing
    tips.grow_by(1 + (@piles.get(crossing)?.size else 0), (crossing, tip_of(number_in(entry))))
  }

  tips
}

// Returns the number of each open chain's start.
pub fn Ends.starts(self) -> List<Size> {
  claim every number in result { number % 2 == 0 and @waits(number) }
  claim every number: Size {
    if number % 2 == 0 and @waits(number) { result.has(number) }
  }

  entries = @waiting.items()
  prove every _, entry in @latest { entries.count_of(entry) > 0 }
  numbers = entries.map(number_in) + @depths.keys()
  prove every number: Size {
    if @waits(number) { numbers.has(number) }
  }

  numbers.filter(number => number % 2 == 0)
}

// Returns whether so few are waiting that they're likely to be in the cache.
pub inline fn Ends.are_few(self) -> Bool { @waiting.size < 32 }

// Returns the end that most likely waits at a crossing with this hash.
pub inline fn Ends.guess(self, hash: u64) -> Size? {
  claim if result is none {
    every crossing: Crossing { crossing.hash() != hash or @surplus(crossing) == 0 }
  }

  prove every _, entry in @latest { @waiting.count(entry) > 0 }
  slot = try @waiting.find(short_hash(hash), entry => entry.hash() == short_hash(hash))
  number_in(@waiting.slots[slot])
}

pub inline fn Ends.prefetch_slot(self, hash: u64) { @waiting.prefetch(hash) }

pub inline fn Ends.prefetch_pair(self, number: Size) {
  @ends.prefetch(number & ~1)
  @ends.prefetch(number | 1)
}

pub inline fn Ends.prefetch_free(self) { @prefetch_pair(@first_free) }
