// A hash table whose user does the hashing and comparing, so that an item can be as small as an
// index, and its slot can be fetched from memory before it's needed. It probes linearly, so a
// search seldom leaves its first cache line.

pub type Table<T: Plain + Equal> {
  slots: List<T>,
  pub readonly size: Size,
  // What an empty slot holds, which no item may be.
  vacant: T,
}

pub fn Table.new(vacant: T) -> Table<T> { Table { slots: [], size: 0, vacant } }

// Returns an item's slot, which is good until the table next changes.
pub inline fn Table.find(self, hash: u64, is_wanted: fn(T) -> Bool) -> Size? {
  if @size == 0 { return none }

  var at = @home(hash)
  while @slots[at] != @vacant {
    if is_wanted(@slots[at]) { return at }
    at = @after(at)
  }

  none
}

pub inline fn Table.item(self, slot: Size) -> edit T { @slots[slot] }

// Adds an item, without looking for an equal one.
pub inline fn Table.add(edit self, hash: u64, item: T, hash_of: fn(T) -> u64) {
  if 2 * @size >= @slots.size { @grow(hash_of) }
  @insert(hash, item)
  @size += 1
}

pub inline fn Table.remove(edit self, slot: Size, hash_of: fn(T) -> u64) {
  // Each later item that would be cut off from its home moves back into the gap.
  var gap = slot, at = @after(slot)
  while @slots[at] != @vacant {
    home = @home(hash_of(@slots[at]))
    stays = ((gap < home) != (home <= at)) == (at < gap)
    @slots[gap] = @slots[at]
    gap = if stays { gap } else { at }
    at = @after(at)
  }

  @slots[gap] = @vacant
  @size -= 1
}

pub fn Table.items(self) -> List<T> { @slots.filter(item => item != @vacant) }

// Starts to fetch the slots that a search will most likely read.
pub inline fn Table.prefetch(self, hash: u64) {
  @slots.prefetch(@home(hash))
  @slots.prefetch(@home(hash) + 3)
}

inline fn Table.insert(edit self, hash: u64, item: T) {
  var at = @home(hash)
  while @slots[at] != @vacant { at = @after(at) }
  @slots[at] = item
}

fn Table.grow(edit self, hash_of: fn(T) -> u64) {
  before = replace(edit @slots, List.filled(max(32, 2 * @slots.size), @vacant))
  for item in before {
    if item != @vacant { @insert(hash_of(item), item) }
  }
}

// Only a hash's high bits matter.
inline fn Table.home(self, hash: u64) -> Size { Int.wrap(hash.mul_high(u64(@slots.size))) }

inline fn Table.after(self, at: Size) -> Size {
  if at + 1 >= @slots.size { 0 } else { at + 1 }
}
