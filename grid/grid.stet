// A grid of weights that totals any rectangle in time proportional to the log of its side. No point
// has a column x that's greater than its row y.
//
// The cells that have any weight are listed column by column. That makes a range of columns one
// range of the list, and a wavelet over the cells' rows does the rest.

import ./tally { Rows, Tally }
import ./wavelet { Wavelet }

// Column x has the wavelet's positions column_ends[x + 1]..column_ends[x].
pub type Grid { column_ends: List<Size>, cells: Wavelet }

pub fn Grid.new(take points: Tally) -> Grid {
  side = points.side
  var cells = points.finish(), rows = Rows {}
  cells.take_rows(side, edit rows)
  Grid { column_ends: rows.ends + [0], cells: Wavelet.new(rows.entries, side) }
}

// Totals the columns x_start..x_end, in the rows y_start..y_end. Both ends are exclusive.
pub fn Grid.total(self, x_start: Size, x_end: Size, y_start: Size, y_end: Size) -> Int {
  start = @column_ends[x_end]
  end = @column_ends[x_start]
  @cells.weight_below(start, end, y_end) - @cells.weight_below(start, end, y_start)
}

pub fn Grid.memory_bytes(self) -> Int { 8 * @column_ends.size + @cells.memory_bytes() }
