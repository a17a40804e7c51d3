// A square grid of weights that totals any rectangle in time proportional to the log of its side.
//
// The cells that have any weight are listed column by column. That makes a range of columns one
// range of the list, and a wavelet over the cells' rows does the rest.

import ./wavelet { Entry, Wavelet }

// Column x has the wavelet's positions column_starts[x]..column_starts[x + 1].
pub type Grid { column_starts: List<Size>, cells: Wavelet }

// Totals the columns x_start..x_end, in the rows y_start..y_end. Both ends are exclusive.
pub fn Grid.total(self, x_start: Size, x_end: Size, y_start: Size, y_end: Size) -> Int {
  start = @column_starts[x_start]
  end = @column_starts[x_end]
  @cells.weight_below(start, end, y_end) - @cells.weight_below(start, end, y_start)
}

pub fn Grid.memory_bytes(self) -> Int { 8 * @column_starts.size + @cells.memory_bytes() }

// Collects points in any order. Its memory grows with the cells in use, and not with the points.
pub type GridBuilder {
  columns: List<Column>,

  // Scratch space for merging a column. It's all zeros between calls.
  row_weights: List<Int>,
}

// A point is only appended, which is much cheaper than finding its cell. Points that share a cell
// are merged whenever the column has doubled, so each costs constant time on average.
type Column { entries: List<Entry> = [], merge_at: Int = min_merge_size }

const min_merge_size = 16

pub fn GridBuilder.new(side: Size) -> GridBuilder {
  GridBuilder { columns: List.filled(side, Column {}), row_weights: List.filled(side, 0) }
}

// The total of all the weights has to fit in an Int.
pub fn GridBuilder.add(edit self, x: Size, y: Size, weight: Int) {
  require weight >= 0

  edit column = @columns[x]
  column.entries.push(Entry { value: y, weight })
  if column.entries.size >= column.merge_at { column.merge(edit @row_weights) }
}

pub fn GridBuilder.build(take self) -> Grid {
  var column_starts: List<Size> = [0], cell_count: Size = 0
  for edit column in @columns {
    column.merge(edit @row_weights)
    cell_count += column.entries.size
    column_starts.push(cell_count)
  }

  var cells = List<Entry>()
  cells.reserve(cell_count)
  for column in take @columns { cells.extend(column.entries) }

  column_starts.shrink_to_fit()
  Grid { column_starts, cells: Wavelet.new(cells, @row_weights.size) }
}

// Leaves one entry for each row that has any weight.
fn Column.merge(edit self, edit row_weights: [Int]) {
  for entry in @entries { row_weights[entry.value] += entry.weight }

  // A row's first entry takes all of its weight, and so its later ones are dropped.
  var kept = 0
  for position in 0..@entries.size {
    row = @entries[position].value
    weight = replace(edit row_weights[row], 0)
    @entries[kept] = Entry { value: row, weight }
    kept += Int(weight != 0)
  }

  @entries.truncate(kept)
  @merge_at = max(2 * kept, min_merge_size)
}
