// The points of a grid, in a list for each column. Its memory grows with the cells in use, and not
// with the points or the grid's area.

must only panic explicitly

import ./weights { Entry, Weight, has_rows_in, max_total, weight_at }

pub type PointLists {
  columns: List<Column>,
  pub readonly entry_count: i128 = 0,

  // Points are filed a batch at a time, so that their cache misses overlap.
  unfiled: List<(Size, Entry)> = [],

  // Scratch space for merging a column.
  row_weights: List<Weight>,
}
  claim @row_weights.size == @columns.size and every weight in @row_weights { weight == 0 }
  claim every x, column in @columns { has_rows_in(column.entries, x, @columns.size) }
  claim every point in @unfiled { point.0 <= point.1.row < @columns.size }
  claim every x, column in @columns {
    every y in 0..@columns.size {
      weight_at(column.entries, y) + unfiled_weight(@unfiled, x, y) <= max_total
    }
  }

// A point is only appended, which is much cheaper than finding its cell. Points that share a cell
// are merged whenever the column has doubled, so each costs constant time on average.
type Column { entries: List<Entry> = [], merge_at: Int = min_merge_size }

const min_merge_size = 16
const batch_size = 32

pub spec fn PointLists.side(self) -> Int { @columns.size }

// The weight that the lists hold for a cell.
pub spec fn PointLists.held(self, x: Int, y: Int) -> Int {
  require 0 <= x < @side()
  claim result >= 0

  weight_at(@columns[x].entries, y) + unfiled_weight(@unfiled, x, y)
}

spec fn unfiled_weight(unfiled: [(Size, Entry)], x: Int, y: Int) -> Int {
  opaque

  claim result >= 0

  unfiled.sum(point => if point.0 == x and point.1.row == y { point.1.weight } else { 0 })
}

pub spec fn is_highest_first(entries: [Entry]) -> Bool {
  every later in 0..entries.size {
    every earlier in 0..later { entries[earlier].row >= entries[later].row }
  }
}

pub fn PointLists.new(side: Size) -> PointLists {
  claim result.side() == side
  claim every x in 0..side {
    every y in 0..side { result.held(x, y) == 0 }
  }

  PointLists { columns: List.filled(side, Column {}), row_weights: List<Weight>.filled(side, 0) }
}

pub fn PointLists.add(edit self, x: Size, y: Size, weight: Weight) {
  proved require x <= y < @side(), @held(x, y) + weight <= max_total

  claim @side() == (old self).side()
  claim every column in 0..@side() {
    every row in 0..@side() {
      @held(column, row)
        == (old self).held(column, row) + if column == x and row == y { weight } else { 0 }
    }
  }

  @columns.prefetch(x)
  @unfiled.push((x, Entry { row: y, weight }))
  if @unfiled.size >= batch_size { @file_batch() }
}

fn PointLists.file_batch(edit self) {
  claim @side() == (old self).side() and @unfiled.is_empty()
  claim every x in 0..@side() {
    every y in 0..@side() { @held(x, y) == (old self).held(x, y) }
  }

  for (x, _) in @unfiled { @columns[x].entries.prefetch(@columns[x].entries.size) }

  spec side = @columns.size
  for done, (x, entry) in @unfiled {
    invariant @columns.size == side and @row_weights.size == side
    invariant every weight in @row_weights { weight == 0 }
    invariant every at in 0..side { has_rows_in(@columns[at].entries, at, side) }
    invariant every at in 0..side {
      every y in 0..side {
        weight_at(@columns[at].entries, y) + unfiled_weight(@unfiled[done..], at, y)
          == (old self).held(at, y)
      }
    }

    proof point_is_filed(@unfiled, done, side)
    growth = @columns[x].add(entry, edit @row_weights)
    @entry_count += growth
  }

  @unfiled.clear()
}

// Returns each column's cells, highest row first.
pub fn PointLists.into_columns(take self) -> List<List<Entry>> {
  claim result.size == @side()
  claim every x, column in result { has_rows_in(column, x, @side()) and is_highest_first(column) }
  claim every x, column in result {
    every y in 0..@side() { weight_at(column, y) == @held(x, y) }
  }

  @file_batch()
  spec side = @columns.size

  var merged = List<List<Entry>>()
  merged.reserve(@columns.size)
  for done, column in take @columns.take() {
    invariant merged.size == done and @row_weights.size == side
    invariant every weight in @row_weights { weight == 0 }

    merged.push(column.into_cells(edit @row_weights))
  }

  merged
}

spec fn can_merge(entries: [Entry], row_weights: [Weight]) -> Bool {
  has_rows_in(entries, 0, row_weights.size)
    and every y, weight in row_weights { weight == 0 and weight_at(entries, y) <= max_total }
}

// Each row has the weight that it had, and no new row has an entry.
spec fn is_merge_of(merged: [Entry], entries: [Entry], side: Int) -> Bool {
  (every y in 0..side { weight_at(merged, y) == weight_at(entries, y) }) and every cell in merged {
    any entry in entries { entry.row == cell.row }
  }
}

// Returns how many more entries the column has now, which is negative if a merge dropped some.
inline fn Column.add(edit self, entry: Entry, edit row_weights: [Weight]) -> Int {
  proved require can_merge(@entries + [entry], row_weights)

  claim is_merge_of(@entries, old @entries + [entry], row_weights.size)
  claim every y in 0..row_weights.size {
    weight_at(@entries, y)
      == weight_at(old @entries, y) + if y == entry.row { entry.weight } else { 0 }
  }

  claim every weight in row_weights { weight == 0 }

  @entries.push(entry)
  if @entries.size >= @merge_at { 1 - @merge(edit row_weights) } else { 1 }
}

inline fn Column.into_cells(take self, edit row_weights: [Weight]) -> List<Entry> {
  proved require can_merge(@entries, row_weights)

  claim is_merge_of(result, @entries, row_weights.size) and is_highest_first(result)
  claim every weight in row_weights { weight == 0 }

  if not @entries.is_empty() {
    _ = @merge(edit row_weights)
    @entries.sort_by_int(entry => -entry.row)
  }

  @entries
}

// Leaves one entry for each row that has any weight, and returns how many entries were dropped.
fn Column.merge(edit self, edit row_weights: [Weight]) -> Size {
  proved require can_merge(@entries, row_weights)

  claim is_merge_of(@entries, old @entries, row_weights.size)
  claim every weight in row_weights { weight == 0 }

  spec given = @entries
  for done, entry in @entries {
    invariant every y, weight in row_weights { weight == weight_at(given[..done], y) }

    row_weights[entry.row] += entry.weight
  }

  // A row's first entry takes all of its weight, and so its later ones are dropped.
  var kept = 0
  for position in 0..@entries.size {
    invariant every at in position..given.size { @entries[at] == given[at] }
    invariant every at in 0..kept {
      any entry in given { entry.row == @entries[at].row }
    }

    invariant every y, left in row_weights {
      weight_at(@entries[..kept], y) + left == weight_at(given, y)
    }

    invariant every y, left in row_weights { left <= weight_at(given[position..], y) }

    row = @entries[position].row
    weight = replace(edit row_weights[row], 0)
    @entries[kept] = Entry { row, weight }
    kept += Int(weight != 0)
  }

  dropped = @entries.size - kept
  @entries.truncate(kept)
  @merge_at = max(2 * kept, min_merge_size)
  dropped
}

proof fn point_is_filed(unfiled: [(Size, Entry)], done: Int, side: Int) {
  spec (column, entry) = (unfiled[done].0, unfiled[done].1)

  require 0 <= done < unfiled.size

  claim every x in 0..side {
    every y in 0..side {
      unfiled_weight(unfiled[done..], x, y)
        == unfiled_weight(unfiled[done + 1..], x, y)
          + if x == column and y == entry.row { entry.weight } else { 0 }
    }
  }
}
