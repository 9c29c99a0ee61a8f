// A hash table whose user does the hashing and comparing, so that an item can be as small as an
// index, and its slot can be fetched from memory before it's needed. It probes linearly, so a
// search seldom leaves its first cache line.

import ./room

pub trait Hashed { hash(self) -> u64 }

pub type Table<T: Plain + Equal + Hashed> {
  pub readonly slots: List<T>,
  pub readonly size: Size,
  // What an empty slot holds, which no item may be.
  pub readonly vacant: T,
}
  claim @size == @slots.size - @slots.count_of(@vacant)
  claim @slots.size % 2 == 0 and 2 * @size <= @slots.size
  claim can_find_all(@slots, @vacant)
  // Its room goes with the items that it has now.
  claim @slots.size <= max(32, 8 * @size)

// How many times the table holds an item.
pub spec fn Table.count(self, item: T) -> Int {
  claim result >= 0

  if item == @vacant { 0 } else { @slots.count_of(item) }
}

pub spec fn Table.some_item(self) -> T {
  opaque

  claim @size == 0 or @count(result) > 0

  @slots.first_where(item => item != @vacant) else @vacant
}

pub spec fn Table.is_filled(self, slot: Int) -> Bool {
  0 <= slot < @slots.size and @slots[slot] != @vacant
}

// Whether a search that starts at `from` passes over `at` before it gets to `to`.
spec fn passes(from: Int, at: Int, to: Int) -> Bool {
  if from <= to { from <= at < to } else { from <= at or at < to }
}

// Whether no empty slot cuts an item off from its home.
spec fn can_find_all<T: Plain + Equal + Hashed>(slots: [T], vacant: T) -> Bool {
  every at in 0..slots.size {
    every gap in 0..slots.size {
      if slots[at] != vacant and slots[gap] == vacant {
        not passes(home_of(slots[at], slots.size), gap, at)
      }
    }
  }
}

spec fn home_of<T: Plain + Equal + Hashed>(item: T, slot_count: Int) -> Int {
  opaque

  claim 0 <= result and (result < slot_count or result == 0)

  if 0 <= slot_count <= 1 << 56 { home(item.hash(), slot_count) } else { 0 }
}

pub fn Table.new(vacant: T) -> Table<T> {
  claim result.vacant == vacant and result.size == 0 and result.slots.is_empty()

  Table { slots: [], size: 0, vacant }
}

// Returns an item's slot, which is good until the table next changes.
pub inline fn Table.find(self, hash: u64, is_wanted: fn(T) -> Bool) -> Size? {
  claim if result is some(slot) {
    @is_filled(slot) and @count(@slots[slot]) > 0 and is_wanted(@slots[slot])
  } else {
    every item: T {
      if @count(item) > 0 and item.hash() == hash { not is_wanted(item) }
    }
  }

  if @size == 0 { return none }

  var at = home(hash, @slots.size)
  spec first = at
  prove every item: T {
    if item.hash() == hash { home_of(item, @slots.size) == first }
  }

  while @slots[at] != @vacant {
    invariant at < @slots.size
    invariant every i in 0..@slots.size {
      if passes(first, i, at) { @slots[i] != @vacant and not is_wanted(@slots[i]) }
    }

    if is_wanted(@slots[at]) { return at }
    at = after(at, @slots.size)
  }

  none
}

// Puts an item in place of one that has the same hash.
pub inline fn Table.replace(edit self, slot: Size, item: T) {
  proved require @is_filled(slot) and item != @vacant and item.hash() == @slots[slot].hash()
  claim @vacant == old @vacant and @size == old @size
  claim every other: T {
    @count(other) == (old self).count(other) + Int(other == item) - Int(other == (old @slots)[slot])
  }

  prove home_of(item, @slots.size) == home_of(@slots[slot], @slots.size)
  @slots[slot] = item
}

// Adds an item, without looking for an equal one.
pub inline fn Table.add(edit self, hash: u64, item: T) {
  proved require item != @vacant and hash == item.hash()
  claim @vacant == old @vacant and @size == old @size + 1
  claim every other: T {
    @count(other) == (old self).count(other) + Int(other == item)
  }

  if 2 * @size >= @slots.size { @slots = resized(@slots, @vacant, @size) }
  insert(edit @slots, @vacant, hash, item)
  @size += 1
}

pub inline fn Table.remove(edit self, slot: Size) {
  proved require @is_filled(slot)
  claim @vacant == old @vacant and @size == old @size - 1
  claim every other: T {
    @count(other) == (old self).count(other) - Int(other == (old @slots)[slot])
  }

  close_gap(edit @slots, @vacant, slot)
  @size -= 1
  if room.table_should_shrink(@slots.size, @size) { @slots = resized(@slots, @vacant, @size) }
}

pub fn Table.items(self) -> List<T> {
  claim result.size == @size and every item: T { result.count_of(item) == @count(item) }

  @slots.filter(item => item != @vacant)
}

// Starts to fetch the slots that a search will most likely read.
pub inline fn Table.prefetch(self, hash: u64) {
  @slots.prefetch(home(hash, @slots.size))
  @slots.prefetch(home(hash, @slots.size) + 3)
}

// Returns the same items in as many slots as they should have now.
fn resized<T: Plain + Equal + Hashed>(slots: [T], vacant: T, size: Size) -> List<T> {
  proved require size == slots.size - slots.count_of(vacant)
  claim result.size == max(32, 4 * size) and size == result.size - result.count_of(vacant)
  claim can_find_all(result, vacant)
  claim every item: T {
    item == vacant or result.count_of(item) == slots.count_of(item)
  }

  var fresh = List.filled(room.table_slots(size), vacant)
  for at, item in slots {
    invariant fresh.size - fresh.count_of(vacant) == at - slots[..at].count_of(vacant)

    if item != vacant { insert(edit fresh, vacant, item.hash(), item) }
  }

  fresh
}

inline fn insert<T: Plain + Equal + Hashed>(edit slots: [T], vacant: T, hash: u64, item: T) {
  proved require can_find_all(slots, vacant) and item != vacant and hash == item.hash()
  claim can_find_all(slots, vacant)
  claim every other: T {
    slots.count_of(other) == (old slots).count_of(other) + Int(other == item) - Int(other == vacant)
  }

  var at = home(hash, slots.size)
  spec first = at
  prove first == home_of(item, slots.size)
  while slots[at] != vacant {
    invariant every i in 0..slots.size {
      if passes(first, i, at) { slots[i] != vacant }
    }

    at = after(at, slots.size)
  }

  slots[at] = item
}

// Empties a slot. Each later item that would be cut off from its home moves back into the gap.
inline fn close_gap<T: Plain + Equal + Hashed>(edit slots: [T], vacant: T, slot: Size) {
  proved require can_find_all(slots, vacant) and slots.has(vacant)
  proved require slot < slots.size and slots[slot] != vacant
  claim can_find_all(slots, vacant)
  claim every other: T {
    slots.count_of(other)
      == (old slots).count_of(other) + Int(other == vacant) - Int(other == (old slots)[slot])
  }

  // An empty slot keeps the loop from going all the way around.
  spec stop = slots.find(vacant) else 0
  var gap = slot, at = after(slot, slots.size)
  while slots[at] != vacant {
    invariant slots[stop] == vacant
    invariant every i in 0..slots.size {
      if passes(gap, i, at) { slots[i] != vacant }
    }

    invariant every i in 0..slots.size {
      every empty in 0..slots.size {
        if i != gap and slots[i] != vacant and slots[empty] == vacant {
          not passes(home_of(slots[i], slots.size), empty, i)
        }
      }
    }

    invariant every i in 0..slots.size {
      if passes(gap, i, at) { not passes(home_of(slots[i], slots.size), gap, i) }
    }

    // The gap holds a stale copy, in place of the item that's being removed.
    invariant every other: T {
      slots.count_of(other)
        == (old slots).count_of(other) + Int(other == slots[gap]) - Int(other == (old slots)[slot])
    }

    first = home(slots[at].hash(), slots.size)
    prove first == home_of(slots[at], slots.size)
    stays = ((gap < first) != (first <= at)) == (at < gap)
    prove stays == not passes(first, gap, at)  // That's the same test, without a branch.
    slots[gap] = slots[at]
    gap = if stays { gap } else { at }
    at = after(at, slots.size)
  }

  slots[gap] = vacant
}

// Only a hash's high bits matter.
inline fn home(hash: u64, slot_count: Size) -> Size {
  claim result < slot_count or result == 0

  Int.wrap(hash.mul_high(u64(slot_count)))
}

inline fn after(at: Size, slot_count: Size) -> Size {
  if at + 1 >= slot_count { 0 } else { at + 1 }
}
