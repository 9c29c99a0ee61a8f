// A hash table whose user does the hashing and comparing, so that an item can be as small as an
// index, and its bucket can be fetched from memory before it's needed.

import hint

const slots = 7

// The lowest bit and the highest of each slot's tag.
const low_bits: u64 = 0x01_0101_0101_0101
const high_bits: u64 = low_bits << 7

const one_overflow: u64 = 1 << 56

type Bucket<T: Plain> {
  // A byte for each slot, which is zero if it's empty. The top byte counts the items that found
  // this bucket full and went on to the next. If it reaches 255 it stays there, which only costs
  // time.
  tags: u64,
  items: [T; slots],
}

pub type Table<T: Plain> { buckets: List<Bucket<T>>, pub readonly size: Size }

// Where an item is, until the next one is added.
pub type Place { bucket: Size, slot: Int where 0 <= it < slots }

pub fn Table.new() -> Table<T> { Table { buckets: [], size: 0 } }

pub inline fn Table.find(self, hash: u64, is_wanted: fn(T) -> Bool) -> Place? {
  var at = @home(hash)
  for _ in 0..@buckets.size {
    tags = @buckets[at].tags
    var matches = matching(tags, hash)
    while matches != 0 {
      slot = matches.trailing_zeros() / 8
      if is_wanted(@buckets[at].items[slot]) { return Place { bucket: at, slot } }
      matches &= matches - 1
    }

    if tags < one_overflow { break }
    at = @after(at)
  }

  none
}

pub inline fn Table.item(self, place: Place) -> edit T { @buckets[place.bucket].items[place.slot] }

// Adds an item, without looking for an equal one.
pub inline fn Table.add(edit self, hash: u64, item: T, hash_of: fn(T) -> u64) {
  if @size >= 4 * @buckets.size { @grow(item, hash_of) }
  @insert(hash, item)
  @size += 1
}

pub inline fn Table.remove(edit self, hash: u64, place: Place) {
  @buckets[place.bucket].tags &= ~(u64(0xff) << (8 * place.slot))
  @size -= 1
  var at = @home(hash)
  while at != place.bucket {
    if @buckets[at].tags < 255 * one_overflow { @buckets[at].tags -= one_overflow }
    at = @after(at)
  }
}

pub fn Table.items(self) -> List<T> {
  var items = List<T>()
  each_item(@buckets, item => items.push(item))
  items
}

pub inline fn Table.prefetch(self, hash: u64) { @buckets.prefetch(@home(hash)) }

// Returns the item that most likely has this hash, without comparing any.
pub inline fn Table.guess(self, hash: u64) -> T? {
  bucket = try @buckets.get(@home(hash))
  matches = matching(bucket.tags, hash)
  if matches != 0 { return bucket.items[matches.trailing_zeros() / 8] }
  if bucket.tags >= one_overflow { @buckets.prefetch(@home(hash) + 1) }
  none
}

inline fn Table.insert(edit self, hash: u64, item: T) {
  var at = @home(hash)
  for _ in 0..@buckets.size {
    edit bucket = @buckets[at]
    slot = (~bucket.tags & high_bits).trailing_zeros() / 8
    if slot < slots {
      bucket.tags |= tag_of(hash) << (8 * slot)
      bucket.items[slot] = item
      return
    }

    if bucket.tags < 255 * one_overflow { bucket.tags += one_overflow }
    at = @after(at)
  }

  panic("a table grows before it's full")
}

fn Table.grow(edit self, filler: T, hash_of: fn(T) -> u64) {
  hint.no_inline()
  empty = Bucket { tags: 0, items: [filler; slots] }
  before = replace(edit @buckets, List.filled(max(1, 2 * @buckets.size), empty))
  each_item(before, item => @insert(hash_of(item), item))
}

inline fn each_item<T: Plain>(buckets: [Bucket<T>], visit: fn(T)) {
  for bucket in buckets {
    var used = bucket.tags & high_bits
    while used != 0 {
      visit(bucket.items[used.trailing_zeros() / 8])
      used &= used - 1
    }
  }
}

inline fn Table.home(self, hash: u64) -> Int { Int.wrap(hash.mul_high(u64(@buckets.size))) }

inline fn Table.after(self, at: Int) -> Int {
  if at + 1 == @buckets.size { 0 } else { at + 1 }
}

inline fn tag_of(hash: u64) -> u64 { (hash & 0x7f) | 0x80 }

// Returns a bit in each slot that has the hash's tag, and rarely in another that's in use.
inline fn matching(tags: u64, hash: u64) -> u64 {
  differences = tags ^ (tag_of(hash) * low_bits)
  (differences -% low_bits) & ~differences & high_bits
}
