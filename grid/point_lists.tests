test "points in the same cell are merged as they arrive, and lose no weight" {
  var lists = PointLists.new(57)
  for n in 0..5000 {
    lists.add(7, 7 + n % 50, n % 50)
    expect lists.entry_count == lists.columns[7].entries.size and lists.entry_count <= 100
  }

  // Row 7 has no weight, so it takes no room.
  expected = List.filled_by(49, n => Entry { value: 56 - n, weight: 100 * (49 - n) })
  expect lists.into_columns()[7] == expected
}
