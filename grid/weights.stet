// Weighted points and entries, and the plain sums that the claims in this folder are stated in.

pub type Weight = Int where it >= 0

pub const max_total = Int.max_value()

// A weight in column x and row y. Only proofs keep these.
pub spec data Point { x: Int, y: Int, weight: Weight }

// A weight whose column is known from where it's kept.
pub data Entry { row: Size, weight: Weight }

pub spec fn total_weight(entries: [Entry]) -> Int {
  claim result >= 0

  entries.sum(entry => entry.weight)
}

pub spec fn weight_at(entries: [Entry], row: Int) -> Int {
  claim 0 <= result <= total_weight(entries)

  entries.sum(entry => if entry.row == row { entry.weight } else { 0 })
}

pub spec fn weight_up_to(entries: [Entry], limit: Int) -> Int {
  claim 0 <= result <= total_weight(entries)

  entries.sum(entry => if entry.row <= limit { entry.weight } else { 0 })
}

pub spec fn grid_weight(points: [Point]) -> Int {
  claim result >= 0

  points.sum(point => point.weight)
}

pub spec fn cell_weight(points: [Point], x: Int, y: Int) -> Int {
  claim 0 <= result <= grid_weight(points)

  points.sum(point => if point.x == x and point.y == y { point.weight } else { 0 })
}

// The weight of row y, in column x and those after it.
pub spec fn row_weight(points: [Point], x: Int, y: Int) -> Int {
  claim cell_weight(points, x, y) <= result

  points.sum(point => if point.x >= x and point.y == y { point.weight } else { 0 })
}

// The weight of column x and those after it, in the rows up to and including y.
pub spec fn corner_weight(points: [Point], x: Int, y: Int) -> Int {
  claim 0 <= result <= grid_weight(points)

  points.sum(point => if point.x >= x and point.y <= y { point.weight } else { 0 })
}

pub spec fn rectangle_weight(
  points: [Point],
  x_start: Int,
  x_end: Int,
  y_start: Int,
  y_end: Int,
) -> Int {
  claim 0 <= result <= grid_weight(points)

  points.sum(point => if x_start <= point.x < x_end and y_start <= point.y < y_end {
    point.weight
  } else {
    0
  })
}

// No point's column is after its row, and their total fits in an Int.
pub spec fn are_in_grid(points: [Point], side: Int) -> Bool {
  grid_weight(points) <= max_total and every point in points { 0 <= point.x <= point.y < side }
}

pub spec fn has_rows_in(entries: [Entry], start: Int, end: Int) -> Bool {
  every entry in entries { start <= entry.row < end }
}
