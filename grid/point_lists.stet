// The points of a grid, in a list for each column. Its memory grows with the cells in use, and not
// with the points or the grid's area.

import ./level { Entry }

pub type PointLists {
  columns: List<Column>,
  pub readonly entry_count: Size = 0,

  // Points are filed a batch at a time, so that their cache misses overlap.
  unfiled: List<(Size, Entry)> = [],

  // Scratch space for merging a column. It's all zeros between calls.
  row_weights: List<Int>,
}

// A point is only appended, which is much cheaper than finding its cell. Points that share a cell
// are merged whenever the column has doubled, so each costs constant time on average.
type Column { entries: List<Entry> = [], merge_at: Int = min_merge_size }

const min_merge_size = 16
const batch_size = 32

pub fn PointLists.new(side: Size) -> PointLists {
  PointLists { columns: List.filled(side, Column {}), row_weights: List.filled(side, 0) }
}

pub fn PointLists.add(edit self, x: Size, y: Size, weight: Int) {
  @columns.prefetch(x)
  @unfiled.push((x, Entry { value: y, weight }))
  if @unfiled.size >= batch_size { @file_batch() }
}

fn PointLists.file_batch(edit self) {
  for (x, _) in @unfiled { @columns[x].entries.prefetch(@columns[x].entries.size) }

  for (x, entry) in @unfiled {
    edit column = @columns[x]
    column.entries.push(entry)
    @entry_count += 1
    if column.entries.size >= column.merge_at { @entry_count -= column.merge(edit @row_weights) }
  }

  @unfiled.clear()
}

// Returns each column's cells, highest row first.
pub fn PointLists.into_columns(take self) -> List<List<Entry>> {
  @file_batch()

  var merged = List<List<Entry>>()
  merged.reserve(@columns.size)
  for edit column in @columns {
    if not column.entries.is_empty() {
      _ = column.merge(edit @row_weights)
      column.entries.sort_by_int(entry => -entry.value)
    }

    merged.push(column.entries.take())
  }

  merged
}

// Leaves one entry for each row that has any weight, and returns how many entries were dropped.
fn Column.merge(edit self, edit row_weights: [Int]) -> Int {
  for entry in @entries { row_weights[entry.value] += entry.weight }

  // A row's first entry takes all of its weight, and so its later ones are dropped.
  var kept = 0
  for position in 0..@entries.size {
    row = @entries[position].value
    weight = replace(edit row_weights[row], 0)
    @entries[kept] = Entry { value: row, weight }
    kept += Int(weight != 0)
  }

  dropped = @entries.size - kept
  @entries.truncate(kept)
  @merge_at = max(2 * kept, min_merge_size)
  dropped
}
