// The faces that lie in a plane and look up, such as a deck's. Each gives a segment along each of
// its edges, and two neighbors' segments only make a loop of no width. So a segment waits here, in
// far less room than a chain takes, until its neighbor cancels it or something else needs its edge.

import ./geometry { Crossing, Plane }
import ./slots { Hashed, Table }

pub type Sheet {
  // The segments are shared out by hash, so that only a few are copied when a table grows.
  tables: List<Table<Edge>> = [],
  size: Size = 0,
}

// A segment, by its ends as their plane's view packs them.
pub data Edge { from: u64, to: u64 }

pub Edge is Hashed {
  // It's the same in both directions.
  inline fn hash(self) -> u64 { geometry.mix(@from) +% geometry.mix(@to) }
}

// What waits along an edge: a segment that runs the same way, one that runs against it, or neither.
pub type Waiting = same | opposite | nothing

const table_count = 32

pub fn Sheet.new() -> Sheet { Sheet {} }

pub inline fn Sheet.is_empty(self) -> Bool { @size == 0 }

// Returns whether so few segments are waiting that they're likely to be in the cache.
pub inline fn Sheet.is_small(self) -> Bool { @size < 4096 }

// Takes away the segment that waits along an edge, if there is one.
pub inline fn Sheet.remove(edit self, edge: Edge, hash: u64) -> Waiting {
  if @size == 0 { return :nothing }

  edit held = @tables[Int(hash % table_count)]
  found = held.find(hash, other => {
    (other.from ^ other.to) == (edge.from ^ edge.to)
      and (other.from == edge.to or other.from == edge.from)
  })

  slot = found else return :nothing
  is_same_way = held.slots[slot].from == edge.from
  held.remove(slot)
  @size -= 1
  if @size == 0 { @release() }
  if is_same_way { :same } else { :opposite }
}

// Adds a segment along an edge that has none.
pub inline fn Sheet.add(edit self, edge: Edge, hash: u64) {
  if @size == 0 { @make_tables() }
  @tables[Int(hash % table_count)].add(hash, edge)
  @size += 1
}

fn Sheet.make_tables(edit self) {
  @tables = List.filled(table_count, Table.new(Edge { from: 0, to: 0 }))
}

fn Sheet.release(edit self) { @tables = [] }

pub inline fn Sheet.prefetch(self, hash: u64) { @tables[Int(hash % table_count)].prefetch(hash) }

// Returns the crossing that each waiting segment starts at.
pub fn Sheet.starts(self, plane: Plane) -> List<Crossing> {
  @tables.flat_map(held => held.items()).map(edge => {
    Crossing { upper: plane.unpack(edge.from), lower: plane.unpack(edge.to) }
  })
}
