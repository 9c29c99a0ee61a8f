// The faces that lie in a plane and look up, such as a deck's. Each gives a segment along each of
// its edges, and two neighbors' segments only make a loop of no width. So a segment waits here, in
// far less room than a chain takes, until its neighbor cancels it or something else needs its edge.

import ./geometry
import ./room
import ./slots { Hashed, Table }

pub type Sheet {
  // The segments are shared out by hash, so that only a few are copied when a table grows.
  pub readonly tables: List<Table<Edge>> = [],
  size: Size = 0,
}
  // A finished deck holds no memory, and a few segments hold only a few tables.
  claim if @size == 0 {
    @tables.size == 0
  } else {
    @tables.size == few_tables or (@tables.size == many_tables and @size >= 128)
  }
  claim @size == @tables.sum(held => held.size)
  claim are_shared_out(@tables)

// Whether each segment is in the table that its hash chooses.
spec fn are_shared_out(tables: [Table<Edge>]) -> Bool {
  tables.size <= many_tables and every at, held in tables {
    held.vacant == no_edge and every edge: Edge {
      held.count(edge) == 0 or at == table_of(edge.hash(), tables.size)
    }
  }
}

// How many segments run along an edge, in its direction.
pub spec fn Sheet.count(self, edge: Edge) -> Int {
  opaque

  claim result >= 0

  count_in(@tables, edge)
}

spec fn count_in(tables: [Table<Edge>], edge: Edge) -> Int {
  if tables.size > many_tables { return 0 }
  if tables.get(table_of(edge.hash(), tables.size)) is some(held) { held.count(edge) } else { 0 }
}

inline fn table_of(hash: u64, tables: Size) -> Size {
  if tables == many_tables { Int(hash % many_tables) } else { Int(hash % few_tables) }
}

// A segment, by its ends as their plane's view packs them.
pub data Edge { from: u64, to: u64 }

pub Edge is Hashed {
  // It's the same in both directions.
  inline fn hash(self) -> u64 { geometry.mix(@from) +% geometry.mix(@to) }
}

pub spec fn Edge.reversed(self) -> Edge {
  claim result.hash() == @hash()

  Edge { from: @to, to: @from }
}

inline fn Edge.is_along(self, other: Edge) -> Bool {
  claim result == (self == other or self == other.reversed())

  (@from ^ @to) == (other.from ^ other.to) and (@from == other.to or @from == other.from)
}

// What waits along an edge: a segment that runs the same way, one that runs against it, or neither.
pub type Waiting = same | opposite | nothing

// Each table has a least size, so a sheet with few segments has few tables. One alone would be
// fuller, and slower to search.
const few_tables = 4
const many_tables = 32

const no_edge = Edge { from: 0, to: 0 }

pub fn Sheet.new() -> Sheet {
  claim every edge: Edge { result.count(edge) == 0 }

  Sheet {}
}

pub inline fn Sheet.is_empty(self) -> Bool {
  claim result == every edge: Edge { @count(edge) == 0 }

  prove every held in @tables { held.size == 0 or @count(held.some_item()) > 0 }
  @size == 0
}

// Returns whether so few segments are waiting that they're likely to be in the cache.
pub inline fn Sheet.is_small(self) -> Bool { @size < 4096 }

// Takes away the segment that waits along an edge, if there is one.
pub inline fn Sheet.remove(edit self, edge: Edge, hash: u64) -> Waiting {
  proved require hash == edge.hash()
  claim if result is :nothing { @count(edge) == 0 and @count(edge.reversed()) == 0 }
  claim every other: Edge {
    (old self).count(other) - @count(other) == Int(
      (result is :same and other == edge) or (result is :opposite and other == edge.reversed())
    )
  }

  if @size == 0 { return :nothing }

  edit held = @tables[table_of(hash, @tables.size)]
  slot = held.find(hash, other => other.is_along(edge)) else return :nothing
  is_same_way = held.slots[slot].from == edge.from
  held.remove(slot)
  @size -= 1
  if @size == 0 {
    prove every emptied in @tables { emptied.size == 0 }
    prove every emptied in @tables {
      every other: Edge { emptied.count(other) == 0 }
    }

    @tables = []
  } else if room.sheet_should_gather(@size) and @tables.size == many_tables {
    @tables = shared_out(@tables, few_tables)
  }

  if is_same_way { :same } else { :opposite }
}

// Adds a segment along an edge that has none.
pub inline fn Sheet.add(edit self, edge: Edge, hash: u64) {
  proved require hash == edge.hash() and edge.from != edge.to
  claim every other: Edge {
    @count(other) == (old self).count(other) + Int(other == edge)
  }

  if @size == 0 { @tables = shared_out(@tables, few_tables) }
  if room.sheet_should_spread(@size) and @tables.size == few_tables {
    @tables = shared_out(@tables, many_tables)
  }

  @tables[table_of(hash, @tables.size)].add(hash, edge)
  @size += 1
}

// Returns the same segments in this many tables.
fn shared_out(tables: [Table<Edge>], count: Size) -> List<Table<Edge>> {
  proved require are_shared_out(tables) and (count == few_tables or count == many_tables)
  claim result.size == count and are_shared_out(result)
  claim result.sum(held => held.size) == tables.sum(held => held.size)
  claim every edge: Edge { count_in(result, edge) == count_in(tables, edge) }

  var fresh = List.filled(count, Table.new(no_edge))
  edges = edges_in(tables)
  for done, edge in edges {
    invariant fresh.size == count and are_shared_out(fresh) and fresh.sum(held => held.size) == done
    invariant every other: Edge { count_in(fresh, other) == edges[..done].count_of(other) }

    prove edges.count_of(edge) > 0
    fresh[table_of(edge.hash(), count)].add(edge.hash(), edge)
  }

  fresh
}

fn edges_in(tables: [Table<Edge>]) -> List<Edge> {
  proved require are_shared_out(tables)
  claim result.size == tables.sum(held => held.size)
  claim every edge: Edge { result.count_of(edge) == count_in(tables, edge) }

  var edges = List<Edge>()
  for at, held in tables {
    invariant every edge: Edge {
      edges.count_of(edge)
        == if table_of(edge.hash(), tables.size) < at { count_in(tables, edge) } else { 0 }
    }

    edges.append(held.items())
  }

  edges
}

pub inline fn Sheet.prefetch(self, hash: u64) {
  @tables[table_of(hash, @tables.size)].prefetch(hash)
}

pub fn Sheet.list(self) -> List<Edge> {
  claim every edge: Edge { result.count_of(edge) == @count(edge) }

  edges_in(@tables)
}
