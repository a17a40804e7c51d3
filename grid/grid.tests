import random

const side = 4

type Coordinate = Int where 0 <= it < side
data DrawnPoint { x: Coordinate, y: Coordinate, weight: u32 }

test "every rectangle's total is that of the points inside it" (drawn: List<DrawnPoint>) {
  points =
    drawn.map(point => DrawnPoint { ..point, x: min(point.x, point.y), y: max(point.x, point.y) })
  var counted = Tally.new(side)
  for point in points { counted.add(point.x, point.y, point.weight) }
  grid = Grid.new(counted)

  for (x_start, x_end) in all_ranges() {
    for (y_start, y_end) in all_ranges() {
      inside = points.filter(point => x_start <= point.x < x_end and y_start <= point.y < y_end)
      expect grid.total(x_start, x_end, y_start, y_end) == inside.sum(point => Int(point.weight))
    }
  }
}

fn all_ranges() -> List<(Int, Int)> {
  var ranges = List<(Int, Int)>()
  for end in 0..=side {
    for start in 0..=end { ranges.push((start, end)) }
  }

  ranges
}

expect Grid.new(Tally.new(0)).total(0, 0, 0, 0) == 0

test "a fuller grid has shorter bands, and totals the same rectangles" {
  (point_count, band_bits) = each((100, 12), (2000, 8), (30_000, 4))
  var rng = random.new(1), counted = Tally.new(600), points = List<(Int, Int, Int)>()
  for _ in 0..point_count {
    y = rng.below(600)
    point = (rng.below(y + 1), y, 1 + rng.below(1 << rng.below(40)))
    counted.add(point.0, point.1, point.2)
    points.push(point)
  }

  grid = Grid.new(counted)
  expect grid.band_bits == band_bits

  edges = [0, 1, 15, 16, 17, 255, 256, 257, 400, 512, 592, 599, 600]
  for _ in 0..60 {
    xs = rng.sample(edges, 2).sorted()
    ys = rng.sample(edges, 2).sorted()
    expect grid.total(xs[0], xs[1], ys[0], ys[1])
      == points.sum(((x, y, weight)) => if xs[0] <= x < xs[1] and ys[0] <= y < ys[1] {
        weight
      } else {
        0
      })
  }
}
