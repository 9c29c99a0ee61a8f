fn Sheet.cancel(edit self, from: u64, to: u64) -> Waiting {
  edge = Edge { from, to }
  @remove(edge, edge.hash())
}

test "a sheet gives up its tables with its last segment, and can be used again" {
  var sheet = Sheet.new()
  for _ in 0..2 {
    for n in 0..1000 {
      edge = Edge { from: u64(n), to: u64(n + 1) }
      sheet.add(edge, edge.hash())
    }

    expect sheet.cancel(0, 2) is :nothing and sheet.cancel(0, 1) is :same
    for n in 1..1000 { expect sheet.cancel(u64(n + 1), u64(n)) is :opposite }
    expect sheet.is_empty() and sheet.tables.is_empty()
  }
}
