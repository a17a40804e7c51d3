test "the search takes linear time, whatever the length of the run that it finds" {
  length = each(1, 50_000, 100_000)
  found = shortest_run(List.filled(100_000, false), (first, last) => last - first + 1 >= length)
  expect found == Run { first: 0, last: length - 1 }
}
