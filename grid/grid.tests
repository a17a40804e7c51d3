const side = 4

type Coordinate = Int where 0 <= it < side
data Point { x: Coordinate, y: Coordinate, weight: u32 }

test "every rectangle's total is that of the points inside it" (drawn: List<Point>) {
  points = drawn.map(point => Point { ..point, x: min(point.x, point.y), y: max(point.x, point.y) })
  var counted = Tally.new(side)
  for point in points { counted.add(point.x, point.y, point.weight) }
  grid = Grid.new(counted)

  for (x_start, x_end) in all_ranges() {
    for (y_start, y_end) in all_ranges() {
      inside = points.filter(point => x_start <= point.x < x_end and y_start <= point.y < y_end)
      expect grid.total(x_start, x_end, y_start, y_end) == inside.sum(point => Int(point.weight))
    }
  }
}

fn all_ranges() -> List<(Int, Int)> {
  var ranges = List<(Int, Int)>()
  for end in 0..=side {
    for start in 0..=end { ranges.push((start, end)) }
  }

  ranges
}

expect Grid.new(Tally.new(0)).total(0, 0, 0, 0) == 0
