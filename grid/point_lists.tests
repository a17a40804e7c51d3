test "points in the same cell are merged as they arrive, and lose no weight" {
  var lists = PointLists.new(57)
  for n in 0..5000 {
    lists.add(7, 7 + n % 50, n % 50)
    expect lists.entry_count == lists.columns[7].entries.size and lists.entry_count <= 100
  }

  // Row 7 has no weight, so it takes no room.
  expected = List.filled_by(49, n => Entry { row: 56 - n, weight: 100 * (49 - n) })
  expect lists.into_columns()[7] == expected
}

test "merging reads at most two entries for each point, however many rows are in use" {
  row_count = each(1, 15, 16, 17, 300, 2000)
  var column = Column {}, row_weights = List<Weight>.filled(row_count, 0), merged_count = 0
  for n in 0..2000 {
    if column.entries.size + 1 >= column.merge_at { merged_count += column.entries.size + 1 }
    _ = column.add(Entry { row: n % row_count, weight: 1 }, edit row_weights)
    expect merged_count <= 2 * (n + 1)
  }
}
