const side = 4

type Coordinate = Int where 0 <= it < side
data Point { x: Coordinate, y: Coordinate, weight: u32 }

test "every rectangle's total is that of the points inside it" (points: List<Point>) {
  var builder = GridBuilder.new(side)
  for point in points { builder.add(point.x, point.y, point.weight) }
  grid = builder.build()

  for (x_start, x_end) in all_ranges() {
    for (y_start, y_end) in all_ranges() {
      inside = points.filter(point => x_start <= point.x < x_end and y_start <= point.y < y_end)
      expect grid.total(x_start, x_end, y_start, y_end) == inside.sum(point => Int(point.weight))
    }
  }
}

fn all_ranges() -> List<(Int, Int)> {
  var ranges = List<(Int, Int)>()
  for end in 0..=side {
    for start in 0..=end { ranges.push((start, end)) }
  }

  ranges
}

test "points in the same cell are merged as they arrive, and lose no weight" {
  var builder = GridBuilder.new(50)
  for n in 0..5000 {
    builder.add(7, n % 50, n % 50)
    expect builder.columns[7].entries.size <= 100
  }

  grid = builder.build()
  for y in 0..50 { expect grid.total(7, 8, y, y + 1) == 100 * y }
  expect grid.column_starts[50] == 49  // Row 0 has no weight, so it takes no room.
}

expect GridBuilder.new(0).build().total(0, 0, 0, 0) == 0
