// Hands over a finished tally's cells, a band of rows at a time.

part of tally

// The cells that have any weight. Each gets one entry, or several if it's over max_weight.
pub type Cells {
  pub readonly entry_count: Size,
  max_weight: Int where it > 0,
  columns: List<List<Entry>>,
  row_starts: List<Size>,
  counters: List<u32>,
  pub readonly rows_taken: Size = 0,
  pub readonly points: ProofOnly<List<Point>>,
}
  claim are_in_grid(@points, @columns.size) and is_table(@row_starts, @counters.size, @columns.size)
  claim every x, column in @columns {
    is_rest_of_column(
      column,
      @row_starts,
      @counters,
      @points,
      x,
      max(x, @rows_taken),
      @columns.size,
    )
  }

pub spec fn Cells.side(self) -> Int { @columns.size }

// In the rows start..end, the column has whatever weight the counters lack, and it has no others.
spec fn is_rest_of_column(
  column: [Entry],
  row_starts: [Size],
  counters: [u32],
  points: [Point],
  x: Int,
  start: Int,
  end: Int,
) -> Bool {
  opaque

  has_rows_in(column, start, end) and is_highest_first(column) and every y in start..end {
    weight_at(column, y) + counter_at(row_starts, counters, x, y) == cell_weight(points, x, y)
  }
}

spec fn counter_at(row_starts: [Size], counters: [u32], x: Int, y: Int) -> Int {
  claim result >= 0

  if 0 <= x <= y < row_starts.size and row_starts[y] + x < counters.size {
    Int(counters[row_starts[y] + x])
  } else {
    0
  }
}

const max_piece = (1 << 32) - 1

fn Cells.new(
  take columns: List<List<Entry>>,
  take row_starts: List<Size>,
  take counters: List<u32>,
  points: ProofOnly<List<Point>>,
) -> Cells {
  proved require are_in_grid(points, columns.size),
    is_table(row_starts, counters.size, columns.size)
  proved require every x, column in columns {
    is_rest_of_column(column, row_starts, counters, points, x, x, columns.size)
  }

  claim result.points == points and result.side() == columns.size and result.rows_taken == 0

  if not counters.is_empty() {
    absorb_counters(edit columns, row_starts, edit counters, points)
  }

  var whole_count = i128(count_used(counters)), extra_pieces = i128(0)
  for column in columns {
    whole_count += column.size
    for entry in column {
      cuts = (entry.weight - 1) / max_piece
      extra_pieces += cuts
    }
  }

  // The wavelet is smaller and faster if every weight fits in 32 bits, so heavy cells are cut into
  // pieces unless there would be too many.
  is_cut = extra_pieces <= whole_count / 4
  Cells {
    entry_count: in_memory(in_memory(whole_count) + if is_cut { extra_pieces } else { 0 }),
    max_weight: if is_cut { max_piece } else { Int.max_value() },
    columns,
    row_starts,
    counters,
    points,
  }
}

// Moves each listed cell's counter into its entry, so that no cell is stored twice.
fn absorb_counters(
  edit columns: [List<Entry>],
  row_starts: [Size],
  edit counters: [u32],
  points: ProofOnly<List<Point>>,
) {
  spec side = columns.size
  proved require are_in_grid(points, side),
    is_table(row_starts, counters.size, side),
    counters.size > 0
  proved require every x, column in columns {
    is_rest_of_column(column, row_starts, counters, points, x, x, side)
  }

  claim every x, column in columns {
    is_rest_of_column(column, row_starts, counters, points, x, x, side)
  }

  for x in 0..columns.size {
    invariant every at, column in columns {
      is_rest_of_column(column, row_starts, counters, points, at, at, side)
    }

    absorb_column(edit columns[x], x, row_starts, edit counters)
  }
}

inline fn absorb_column(edit column: [Entry], x: Size, row_starts: [Size], edit counters: [u32]) {
  proved require is_table(row_starts, counters.size, row_starts.size),
    has_rows_in(column, x, row_starts.size)
  proved require every y in x..row_starts.size {
    weight_at(column, y) + counters[row_starts[y] + x] <= max_total
  }

  claim every at, entry in column { entry.row == (old column)[at].row }
  claim every y, start in row_starts {
    every other in 0..=y {
      (old counters)[start + other] - counters[start + other]
        == if other == x { weight_at(column, y) - weight_at(old column, y) } else { 0 }
    }
  }

  for edit entry in column {
    // A page of the table takes no memory until it's written to, so an unused counter is left
    // alone.
    edit counter = counters[row_starts[entry.row] + x]
    if counter != 0 { entry.weight += replace(edit counter, 0) }
  }
}

fn in_memory(entry_count: i128) -> Size {
  Size.of(entry_count) else panic("no memory can hold 2^56 entries")
}

simd fn count_used(counters: [u32]) -> Int { counters.count(weight => weight != 0) }

// Some rows' entries, from the last column to the first.
pub data Rows { entries: List<Entry> = [], columns: List<ColumnEnd> = [] }

// The entries of a column and those after it are entries[..end], and have this weight.
pub data ColumnEnd { end: Size, weight: Int }

pub spec fn is_column_end(
  column: ColumnEnd,
  entries: [Entry],
  points: [Point],
  x: Int,
  start: Int,
  end: Int,
) -> Bool {
  column.end <= entries.size
    and column.weight == total_weight(entries[..column.end])
    and is_band(entries[..column.end], points, x, start, end)
}

// The entries weigh what the points do in the rows start..end, from column x on.
pub spec fn is_band(entries: [Entry], points: [Point], x: Int, start: Int, end: Int) -> Bool {
  opaque

  earlier = corner_weight(points, x, start - 1)
  has_rows_in(entries, start, end)
    and earlier + total_weight(entries) == corner_weight(points, x, end - 1)
    and every y in start..end {
      earlier + weight_up_to(entries, y) == corner_weight(points, x, y)
    }
}

// The same, said of one row at a time.
spec fn has_same_rows(entries: [Entry], points: [Point], x: Int, start: Int, end: Int) -> Bool {
  opaque

  has_rows_in(entries, start, end)
    and every y in start..end { weight_at(entries, y) == row_weight(points, x, y) }
}

const counters_per_cache_line = 16

// Moves the remaining cells of the rows before `end` into `rows`, in place of what it held.
pub fn Cells.take_rows(edit self, end: Size, edit rows: Rows) {
  proved require @rows_taken < end <= @side(), rows.columns.size <= end

  claim @points == old @points and @side() == (old self).side() and @rows_taken == end
  claim rows.columns.size == end and rows.columns[0].end == rows.entries.size
  claim every x, column in rows.columns {
    is_column_end(column, rows.entries, @points, x, old @rows_taken, end)
  }

  spec side = @columns.size
  starts = @row_starts.slice(@rows_taken, end) else []
  rows.columns.grow_to(end, ColumnEnd { end: 0, weight: 0 })

  var count: Size = 0, total = 0
  for x in reverse 0..end {
    invariant total == total_weight(rows.entries[..count])
      and (x == end or rows.columns[x].end == count)

    // The entries so far are the band's cells in the columns that are done.
    invariant has_same_rows(rows.entries[..count], @points, x, @rows_taken, end)

    // The processor doesn't fetch ahead by itself in this many rows at once.
    if x % counters_per_cache_line == 0 {
      for start in starts { @counters.prefetch(start + x - 3 * counters_per_cache_line) }
    }

    spec later = rows.entries[..count]
    spec whole = @columns[x]
    spec first_row = max(x, @rows_taken)
    proof column_fits(whole, @points, x, first_row, side)

    (counted_end, counted_weight) =
      copy_counted(@counters, @row_starts, x, @rows_taken, end, edit rows.entries, count)
    spec counted = rows.entries[count..counted_end]

    (listed_end, listed_weight) =
      move_listed(edit @columns[x], end, @max_weight, edit rows.entries, counted_end)
    spec listed = rows.entries[counted_end..listed_end]

    prove rows.entries[..listed_end] == later + counted + listed
    proof column_is_taken(
      whole,
      @columns[x],
      counted,
      listed,
      @row_starts,
      @counters,
      @points,
      x,
      @rows_taken,
      end,
      side,
    )
    proof column_is_added(later, counted, listed, @points, x, @rows_taken, end)
    proof rows_make_band(later + counted + listed, @points, x, @rows_taken, end)

    count = listed_end
    total += counted_weight + listed_weight
    rows.columns[x] = ColumnEnd { end: count, weight: total }
  }

  rows.entries.truncate(count)
  @rows_taken = end
}

// Whether the first `count` entries were left alone, and those from there to the end have this
// weight.
spec fn was_appended(entries: [Entry], before: [Entry], count: Int, end: Int, weight: Int) -> Bool {
  0 <= count <= before.size
    and count <= end <= entries.size
    and entries[..count] == before[..count]
    and weight == total_weight(entries[count..end])
}

// Writes column x's counters in the rows start..end after the first `count` entries. Returns where
// they end, and their weight.
inline fn copy_counted(
  counters: [u32],
  row_starts: [Size],
  x: Size,
  start: Size,
  end: Size,
  edit entries: List<Entry>,
  count: Size,
) -> (Size, Int) {
  proved require x < end, start < end, count <= entries.size
  proved require is_table(row_starts, counters.size, row_starts.size),
    row_starts.is_empty() or end <= row_starts.size

  claim was_appended(entries, old entries, count, result.0, result.1)
  claim has_rows_in(entries[count..result.0], start, end)
  claim every y in start..end {
    weight_at(entries[count..result.0], y) == counter_at(row_starts, counters, x, y)
  }

  // Nearer the diagonal, a column has cells in only the later rows.
  first_row = max(start, x)
  starts = row_starts.slice(first_row, end) else return (count, 0)
  make_room(edit entries, count + starts.size)
  (used, weight) = copy_used(counters[x..], starts, first_row, edit entries[count..])
  (count + used, weight)
}

// Makes an entry of the counter at each start that isn't 0, and returns their number and weight.
// Which ones those are is too random to predict, so it writes them all, and keeps only some.
inline fn copy_used(
  counters: [u32],
  starts: [Size],
  first_row: Size,
  edit entries: [Entry],
) -> (Size, Int) {
  require starts.size <= entries.size, first_row + starts.size <= max_table_side
  proved require every start in starts { start < counters.size }

  claim result.0 <= starts.size and result.1 == total_weight(entries[..result.0])
  claim has_rows_in(entries[..result.0], first_row, first_row + starts.size)
  claim every y in first_row..first_row + starts.size {
    weight_at(entries[..result.0], y) == counters[starts[y - first_row]]
  }

  var used: Size = 0, total = 0
  for k, start in starts {
    invariant every y in first_row..first_row + starts.size {
      weight_at(entries[..used], y)
        == if y < first_row + k { Int(counters[starts[y - first_row]]) } else { 0 }
    }

    weight = counters[start]
    entries[used] = Entry { row: first_row + k, weight }
    used += Int(weight != 0)
    total += weight
  }

  (used, total)
}

// Moves the column's cells in the rows before `end` to after the first `count` entries. Returns
// where they end, and their weight.
inline fn move_listed(
  edit column: List<Entry>,
  end: Size,
  max_weight: Int,
  edit entries: List<Entry>,
  count: Size,
) -> (Size, Int) {
  proved require is_highest_first(column), total_weight(column) <= max_total
  proved require max_weight > 0, count <= entries.size

  claim was_appended(entries, old entries, count, result.0, result.1)
  claim is_split(old column, column, entries[count..result.0], end)
  claim every left in column { left.row >= end }

  var at = count, total = 0
  while column.last() is some(cell) and cell.row < end {
    invariant was_appended(entries, old entries, count, at, total)
    invariant total + total_weight(column) == total_weight(old column)
    invariant is_split(old column, column, entries[count..at], end)

    spec (moved, from, rest) = (entries[count..at], at, column[..column.size - 1])
    prove column == rest + [cell]
    at = write_pieces(cell, max_weight, edit entries, at)
    prove entries[count..at] == moved + entries[from..at]
    proof cell_is_moved(old column, rest, cell, moved, entries[from..at], end)
    total += cell.weight
    column.pop()
  }

  (at, total)
}

// Each row's weight is either left at the start of the column, or has moved and is before `end`.
spec fn is_split(column: [Entry], left: [Entry], moved: [Entry], end: Int) -> Bool {
  left.is_prefix_of(column)
    and (every entry in moved {
      entry.row < end and any cell in column { cell.row == entry.row }
    })
    and every y: Int {
      weight_at(left, y) + weight_at(moved, y) == weight_at(column, y)
    }
}

// Writes the cell in pieces after the first `count` entries, and returns where they end.
inline fn write_pieces(
  cell: Entry,
  max_weight: Int,
  edit entries: List<Entry>,
  count: Size,
) -> Size {
  proved require max_weight > 0, count <= entries.size

  claim was_appended(entries, old entries, count, result, cell.weight)
  claim every piece in entries[count..result] { piece.row == cell.row }

  var at = count, left = cell.weight
  while left > 0 {
    decreases left
    invariant left >= 0 and was_appended(entries, old entries, count, at, cell.weight - left)

    weight = min(left, max_weight)
    make_room(edit entries, at + 1)
    entries[at] = Entry { ..cell, weight }
    at += 1
    left -= weight
  }

  at
}

inline fn make_room(edit entries: List<Entry>, size: Size) {
  claim entries.size >= max(size, old entries.size) and entries[..old entries.size] == old entries

  if entries.size < size { entries.grow_to(size + 256, Entry { row: 0, weight: 0 }) }
}
