fn Sheet.cancel(edit self, from: u64, to: u64) -> Waiting {
  edge = Edge { from, to }
  @remove(edge, edge.hash())
}

test "a sheet gives up its tables with its last segment, and can be used again" {
  var sheet = Sheet.new()
  for _ in 0..2 {
    for n in 0..1000 {
      edge = Edge { from: u64(n), to: u64(n + 1) }
      sheet.add(edge, edge.hash())
    }

    expect sheet.cancel(0, 2) is :nothing and sheet.cancel(0, 1) is :same
    for n in 1..1000 { expect sheet.cancel(u64(n + 1), u64(n)) is :opposite }
    expect sheet.is_empty() and sheet.tables.is_empty()
  }
}

test "a sheet's room goes with the segments that it has left, and it loses none of those" {
  var sheet = Sheet.new()
  edges = List.filled_by(3000, n => Edge { from: u64(n), to: u64(n + 1) })
  for edge in edges { sheet.add(edge, edge.hash()) }
  expect sheet.tables.size == many_tables
  for done, edge in edges[..edges.size - 1] {
    expect sheet.cancel(edge.to, edge.from) is :opposite
    left = edges.size - done - 1
    expect sheet.tables.sum(held => held.slots.size) <= 128 + 16 * left
  }

  expect sheet.list() == edges[edges.size - 1..]
}
