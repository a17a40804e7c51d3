// Adds up the points that share a cell of the grid, and then hands the cells over row by row.
//
// Points go into lists at first. Once there are enough of them to pay for it, they go into a table
// with a 32-bit counter for every cell, and the lists get only what doesn't fit in a counter.

import ./point_lists { PointLists }
import ./weights { Entry }

// A large table doesn't fit in the processor's cache, so a point waits in a queue while its counter
// is fetched. A slot that isn't in use yet adds 0 to the first counter.
const queue_size = 64

type Slot = Int where 0 <= it < queue_size

pub type Tally {
  pub readonly side: Size,
  lists: PointLists,
  listed_count: Int = 0,

  // These are empty until there's a table. Cell (x, y) is then counters[row_starts[y] + x].
  row_starts: List<Size> = [],
  counters: List<u32> = [],

  queued_cells: [Int; queue_size] = [0; queue_size],
  queued_weights: [u32; queue_size] = [0; queue_size],
  oldest: Slot = 0,
}
  claim @row_starts.size <= @side

pub fn Tally.new(side: Size) -> Tally { Tally { side, lists: PointLists.new(side) } }

// The total of all the weights has to fit in an Int.
pub fn Tally.add(edit self, x: Size, y: Size, weight: Int) {
  require x <= y < @side, weight >= 0

  increment = @increment_for(x, y, weight) catch _ { return @add_to_lists(x, y, weight) }
  @count(increment)
}

fn Tally.add_to_lists(edit self, x: Size, y: Size, weight: Int) {
  @lists.add(x, y, weight)
  @listed_count += 1
  if @counters.is_empty() and @is_table_worthwhile() { @make_table() }
}

// What a point adds to the table.
pub type Increment { cell: Int, weight: u32 }

// No counter can take the weight. The compiler takes a failure to be rare, and keeps its path out
// of the caller's loop, so adding is about a fifth faster with this than with an optional.
pub type NoCounter {}

// With count, this is the usual case of add, for a caller that has checks of its own to make.
pub inline fn Tally.increment_for(self, x: Int, y: Int, weight: Int) -> Increment fails NoCounter {
  if not (0 <= x <= y < @row_starts.size) { fail NoCounter {} }

  small = u32.of(weight) else fail NoCounter {}
  Increment { cell: @row_starts[y] + x, weight: small }
}

pub inline fn Tally.count(edit self, increment: Increment) {
  Increment { cell, weight } = increment
  @counters.prefetch(cell)

  slot = @oldest
  @oldest = (slot + 1) % queue_size
  @raise(replace(edit @queued_cells[slot], cell), replace(edit @queued_weights[slot], weight))
}

inline fn Tally.raise(edit self, cell: Int, weight: u32) {
  @counters[cell] = raised(@counters[cell], weight) catch _ {
    spill(edit @lists, @row_starts, cell, @counters[cell])
    weight
  }
}

inline fn raised(counter: u32, weight: u32) -> u32 fails NoCounter {
  counter.checked_add(weight) else fail NoCounter {}
}

// This is simd only to keep it from being inlined.
simd fn spill(edit lists: PointLists, row_starts: [Size], cell: Int, weight: u32) {
  y = row_starts.partition_point(start => start <= cell) - 1
  lists.add(cell - row_starts[y], y, weight)
}

// A table for up to this many rows takes at most 72 MB.
const max_small_side = 6000

// A small table is made as soon as it's likely to save time. A large one waits until the lists take
// about as much memory as it will.
fn Tally.is_table_worthwhile(self) -> Bool {
  if @side <= max_small_side {
    @listed_count > @side * @side / 256
  } else {
    i128(@lists.entry_count) * 16 > i128(@side) * @side
  }
}

fn Tally.make_table(edit self) {
  @row_starts = List<Size>.filled_by(@side, y => cells_in_rows(y))
  @counters = List.filled(cells_in_rows(@side), u32(0))
}

fn cells_in_rows(row_count: Size) -> Int { row_count * (row_count + 1) / 2 }

pub fn Tally.finish(take self) -> Cells {
  if not @counters.is_empty() {
    for slot in 0..queue_size { @raise(@queued_cells[slot], @queued_weights[slot]) }
  }

  columns = @lists.into_columns()
  whole_count = count_used(@counters) + columns.sum(column => column.size)
  extra_pieces = columns.sum(column => column.sum(entry => (entry.weight - 1) / max_piece))

  // The wavelet is smaller and faster if every weight fits in 32 bits, so heavy cells are cut into
  // pieces unless there would be too many.
  is_cut = extra_pieces <= whole_count / 4
  Cells {
    entry_count: whole_count + if is_cut { extra_pieces } else { 0 },
    max_weight: if is_cut { max_piece } else { Int.max_value() },
    columns,
    row_starts: @row_starts,
    counters: @counters,
  }
}

const max_piece = (1 << 32) - 1

simd fn count_used(counters: [u32]) -> Int { counters.count(weight => weight != 0) }

// The cells that have any weight. A cell's weight may be spread over several entries.
pub type Cells {
  pub readonly entry_count: Size,
  max_weight: Int where it > 0,
  columns: List<List<Entry>>,
  row_starts: List<Size>,
  counters: List<u32>,
  rows_taken: Size = 0,
}

// Some rows' entries, from the last column to the first, with each one's row as its value.
pub data Rows { entries: List<Entry> = [], columns: List<ColumnEnd> = [] }

// The entries of a column and those after it are entries[..end], and have this weight.
pub data ColumnEnd { end: Size, weight: Int }

const counters_per_cache_line = 16

// Moves the remaining cells of the rows before `end` into `rows`, in place of what it held.
pub fn Cells.take_rows(edit self, end: Size, edit rows: Rows) {
  starts = @row_starts.slice(@rows_taken, end) else []
  rows.columns.grow_to(end, ColumnEnd { end: 0, weight: 0 })

  var count: Size = 0, total = 0
  for x in reverse 0..end {
    // The processor doesn't fetch ahead by itself in this many rows at once.
    if x % counters_per_cache_line == 0 {
      for start in starts { @counters.prefetch(start + x - 3 * counters_per_cache_line) }
    }

    // Nearer the diagonal, a column has cells in only the later rows.
    own_starts = starts.last_items(end - x)
    rows.make_room(count + own_starts.size)
    (used, weight) = copy_used(
      @counters[min(x, @counters.size)..],
      own_starts,
      end - own_starts.size,
      edit rows.entries[count..],
    )
    count += used
    total += weight

    edit column = @columns[x]
    while column.last() is some(cell) and cell.value < end {
      for done in 0..cell.weight by @max_weight {
        rows.make_room(count + 1)
        rows.entries[count] = Entry { ..cell, weight: min(cell.weight - done, @max_weight) }
        count += 1
      }

      total += cell.weight
      column.pop()
    }

    rows.columns[x] = ColumnEnd { end: count, weight: total }
  }

  rows.entries.truncate(count)
  @rows_taken = end
}

inline fn Rows.make_room(edit self, size: Int) {
  if @entries.size < size { @entries.grow_to(size + 256, Entry { value: 0, weight: 0 }) }
}

// Makes an entry of the counter at each start that isn't 0, and returns their number and weight.
// Which ones those are is too random to predict, so it writes them all, and keeps only some.
inline fn copy_used(
  counters: [u32],
  starts: [Size],
  first_row: Size,
  edit entries: [Entry],
) -> (Size, Int) {
  require starts.size <= entries.size, first_row + starts.size <= 1 << 56

  var used: Size = 0, total = 0
  for k, start in starts {
    weight = counters[start]
    entries[used] = Entry { value: first_row + k, weight }
    used += Int(weight != 0)
    total += weight
  }

  (used, total)
}
