// The faces that lie in a plane and look up, such as a deck's. Each gives a segment along each of
// its edges, and two neighbors' segments only make a loop of no width. So a segment waits here, in
// far less room than a chain takes, until its neighbor cancels it or something else needs its edge.

import ./geometry
import ./slots { Hashed, Table }

pub type Sheet {
  // The segments are shared out by hash, so that only a few are copied when a table grows.
  pub readonly tables: List<Table<Edge>> = [],
  size: Size = 0,
}
  // A finished deck holds no memory.
  claim @tables.size == if @size == 0 { 0 } else { table_count }
  claim @size == @tables.sum(held => held.size)
  claim every held in @tables { held.vacant == no_edge }
  claim every at, held in @tables {
    every edge: Edge { held.count(edge) == 0 or at == table_of(edge) }
  }

// How many segments run along an edge, in its direction.
pub spec fn Sheet.count(self, edge: Edge) -> Int {
  opaque

  claim result >= 0

  if @tables.get(table_of(edge)) is some(held) { held.count(edge) } else { 0 }
}

spec fn table_of(edge: Edge) -> Int { Int(edge.hash() % table_count) }

// A segment, by its ends as their plane's view packs them.
pub data Edge { from: u64, to: u64 }

pub Edge is Hashed {
  // It's the same in both directions.
  inline fn hash(self) -> u64 { geometry.mix(@from) +% geometry.mix(@to) }
}

pub spec fn Edge.reversed(self) -> Edge {
  claim result.hash() == @hash()

  Edge { from: @to, to: @from }
}

inline fn Edge.is_along(self, other: Edge) -> Bool {
  claim result == (self == other or self == other.reversed())

  (@from ^ @to) == (other.from ^ other.to) and (@from == other.to or @from == other.from)
}

// What waits along an edge: a segment that runs the same way, one that runs against it, or neither.
pub type Waiting = same | opposite | nothing

const table_count = 32
const no_edge = Edge { from: 0, to: 0 }

pub fn Sheet.new() -> Sheet {
  claim every edge: Edge { result.count(edge) == 0 }

  Sheet {}
}

pub inline fn Sheet.is_empty(self) -> Bool {
  claim result == every edge: Edge { @count(edge) == 0 }

  prove every held in @tables { held.size == 0 or @count(held.some_item()) > 0 }
  @size == 0
}

// Returns whether so few segments are waiting that they're likely to be in the cache.
pub inline fn Sheet.is_small(self) -> Bool { @size < 4096 }

// Takes away the segment that waits along an edge, if there is one.
pub inline fn Sheet.remove(edit self, edge: Edge, hash: u64) -> Waiting {
  proved require hash == edge.hash()
  claim if result is :nothing { @count(edge) == 0 and @count(edge.reversed()) == 0 }
  claim every other: Edge {
    (old self).count(other) - @count(other) == Int(
      (result is :same and other == edge) or (result is :opposite and other == edge.reversed())
    )
  }

  if @size == 0 { return :nothing }

  edit held = @tables[Int(hash % table_count)]
  slot = held.find(hash, other => other.is_along(edge)) else return :nothing
  is_same_way = held.slots[slot].from == edge.from
  held.remove(slot)
  @size -= 1
  if @size == 0 {
    prove every emptied in @tables { emptied.size == 0 }
    prove every emptied in @tables {
      every other: Edge { emptied.count(other) == 0 }
    }

    release(edit @tables)
  }

  if is_same_way { :same } else { :opposite }
}

// Adds a segment along an edge that has none.
pub inline fn Sheet.add(edit self, edge: Edge, hash: u64) {
  proved require hash == edge.hash() and edge.from != edge.to
  claim every other: Edge {
    @count(other) == (old self).count(other) + Int(other == edge)
  }

  if @size == 0 { make_tables(edit @tables) }
  @tables[Int(hash % table_count)].add(hash, edge)
  @size += 1
}

fn make_tables(edit tables: List<Table<Edge>>) {
  tables = List.filled(table_count, Table.new(no_edge))
}

fn release(edit tables: List<Table<Edge>>) { tables = [] }

pub inline fn Sheet.prefetch(self, hash: u64) { @tables[Int(hash % table_count)].prefetch(hash) }

pub fn Sheet.list(self) -> List<Edge> {
  claim every edge: Edge { result.count_of(edge) == @count(edge) }

  var edges = List<Edge>()
  for at, held in @tables {
    invariant every edge: Edge {
      edges.count_of(edge) == if table_of(edge) < at { @count(edge) } else { 0 }
    }

    edges.append(held.items())
  }

  edges
}
