import random

// Takes the rows `step` at a time, and returns the weight of each cell (x, y) that has any.
fn weights_of(take tally: Tally, step: Size) -> Map<(Int, Int), Int> {
  side = tally.side
  var cells = tally.finish(), rows = Rows {}, weights = Map<(Int, Int), Int>()
  for start in 0..side by step {
    end = min(start + step, side)
    cells.take_rows(end, edit rows)
    expect rows.columns.size == end
    for x, column in rows.columns {
      expect column.weight == rows.entries[..column.end].sum(entry => entry.weight)
      for entry in rows.entries[(rows.columns.get(x + 1)?.end else 0)..column.end] {
        expect start <= entry.row < end
        weights.get_or_insert((x, entry.row), 0) += entry.weight
      }
    }
  }

  weights
}

test "each cell gets its points' weight, on both sides of a counter's limit" (seed: u64) {
  var rng = random.new(seed)
  side = 1 + rng.below(1 << rng.below(8))
  var tally = Tally.new(side), expected = Map<(Int, Int), Int>()
  for _ in 0..rng.below(300) {
    y = rng.below(side)
    x = rng.below(y + 1)
    weight = [1, 1 << 31, 1 << 32, 1 << 50][rng.below(4)] + rng.between(-1, 1)
    tally.add(x, y, weight)
    if weight > 0 { expected.get_or_insert((x, y), 0) += weight }
  }

  expect weights_of(tally, 1 + rng.below(20)) == expected
}

test "a cell has only the entries that its total needs, however its points arrived" (seed: u64) {
  var rng = random.new(seed)
  (side, max_weight) = (1 + rng.below(1 << rng.below(8)), [3, 1 << 32, 1 << 34][rng.below(3)])
  var tally = Tally.new(side), totals = Map<(Int, Int), Int>()
  for _ in 0..rng.below(300) {
    y = rng.below(side)
    (x, weight) = (rng.below(y + 1), rng.below(max_weight))
    tally.add(x, y, weight)
    totals.get_or_insert((x, y), 0) += weight
  }

  var cells = tally.finish(), rows = Rows {}
  cells.take_rows(side, edit rows)
  expect rows.entries.size == totals.values().sum(total => total.ceil_div(cells.max_weight))
  expect rows.entries.size == cells.entry_count and rows.entries.size <= totals.size * 5 / 4
}

test "a table is made only once the points pay for it" {
  var small = Tally.new(365), large = Tally.new(max_small_side + 1)
  for n in 0..200_000 {
    if n == 100 { expect small.counters.is_empty() }
    small.add(0, n % 365, 1)
    large.add(0, n % 365, 1)
  }

  expect not small.counters.is_empty() and large.counters.is_empty()
}

test "a large table is never made for a few cells, however many points they get" {
  var tally = Tally.new(max_small_side + 1)
  tally.listed_count = 1 << 40  // As if it had taken this many already
  for n in 0..1000 { tally.add(0, n % 365, 1) }
  expect tally.counters.is_empty()
}

test "a heavy cell is cut into pieces only if they're few beside the other cells" {
  (weight, piece_count) =
    each((max_piece, 1), (3 * max_piece, 3), (3 * max_piece + 1, 4), (1 << 62, 1))
  var tally = Tally.new(21), rows = Rows {}
  for y in 0..20 { tally.add(0, y, 1) }
  tally.add(20, 20, weight)

  var cells = tally.finish()
  cells.take_rows(21, edit rows)
  expect rows.columns[20].end == piece_count and rows.entries.size == cells.entry_count
  expect rows.entries[..piece_count].sum(piece => piece.weight) == weight
}
