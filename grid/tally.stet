// Adds up the points that share a cell of the grid, and then hands the cells over row by row.
//
// Points go into lists at first. Once there are enough of them to pay for it, they go into a table
// with a 32-bit counter for every cell, and the lists get only what doesn't fit in a counter.

must only panic explicitly

part cells, proofs/tally

import ./point_lists { PointLists, is_highest_first }
import ./weights {
  Entry, Point, Weight, are_in_grid, cell_weight, corner_weight, grid_weight, has_rows_in,
  max_total, row_weight, total_weight, weight_at, weight_up_to,
}

// A large table doesn't fit in the processor's cache, so a point waits in a queue while its counter
// is fetched. A slot that isn't in use yet adds 0 to the first counter.
const queue_size = 64

type Slot = Int where 0 <= it < queue_size

pub type Tally {
  pub readonly side: Size,
  lists: PointLists,
  listed_count: Int = 0,

  // These are empty until there's a table. Cell (x, y) is then counters[row_starts[y] + x].
  row_starts: List<Size> = [],
  counters: List<u32> = [],

  queued_cells: [Int; queue_size] = [0; queue_size],
  queued_weights: [u32; queue_size] = [0; queue_size],
  oldest: Slot = 0,

  pub readonly added: ProofOnly<List<Point>> = proof_only([]),
}
  claim @lists.side() == @side and are_in_grid(@added, @side)
  claim is_table(@row_starts, @counters.size, @side)
  claim every slot in 0..queue_size {
    if @counters.is_empty() {
      @queued_cells[slot] == 0 and @queued_weights[slot] == 0
    } else {
      0 <= @queued_cells[slot] < @counters.size
    }
  }
  // All of a cell's weight is in the lists, in its counter or in the queue, and none is in two.
  claim every y in 0..@side {
    every x in 0..=y {
      cell_weight(@added, x, y)
        == @lists.held(x, y)
          + if @row_starts.is_empty() {
            0
          } else {
            cell = @row_starts[y] + x
            @counters[cell] + queued_for(@queued_cells, @queued_weights, 0, cell)
          }
    }
  }

// Either there's no table, or each row's counters come straight after those of the row before.
spec fn is_table(row_starts: [Size], counter_count: Int, side: Int) -> Bool {
  (if row_starts.is_empty() {
    counter_count == 0
  } else {
    row_starts.size == side and side <= max_table_side and row_starts[0] == 0
  })
    and (every y, start in row_starts {
      start + y < counter_count and start + y + 1 == (row_starts.get(y + 1) else counter_count)
    })
    and every later in 0..row_starts.size {
      every y in 0..later { row_starts[y] + y < row_starts[later] }
    }
}

// The weight that waits for a counter, in the slots from the first one on.
spec fn queued_for(cells: [Int], weights: [u32], first: Int, cell: Int) -> Int {
  require 0 <= first <= cells.size, weights.size == cells.size
  decreases cells.size - first
  claim result >= 0
  claim every slot in first..cells.size { cells[slot] != cell or result >= weights[slot] }
  claim result == 0 or any slot in first..cells.size { weights[slot] != 0 }

  if first == cells.size { return 0 }
  queued_for(cells, weights, first + 1, cell)
    + if cells[first] == cell { Int(weights[first]) } else { 0 }
}

pub fn Tally.new(side: Size) -> Tally { Tally { side, lists: PointLists.new(side) } }

pub fn Tally.add(edit self, x: Size, y: Size, weight: Weight) {
  proved require x <= y < @side, grid_weight(@added) + weight <= max_total

  claim @side == old @side and @added == old @added + [Point { x, y, weight }]

  increment = @increment_for(x, y, weight) catch _ { return @add_to_lists(x, y, weight) }
  @count(increment)
}

fn Tally.add_to_lists(edit self, x: Size, y: Size, weight: Weight) {
  proved require x <= y < @side, grid_weight(@added) + weight <= max_total

  claim @side == old @side and @added == old @added + [Point { x, y, weight }]

  @lists.add(x, y, weight)
  @added = proof_only(@added + [Point { x, y, weight }])
  @listed_count += 1
  if @counters.is_empty() and @is_table_worthwhile() { @make_table() }
}

// What a point adds to the table.
pub type Increment { cell: Int, weight: u32, pub readonly point: ProofOnly<Point> }

// Whether the increment adds its point's weight to its point's counter.
pub spec fn Tally.can_count(self, increment: Increment) -> Bool {
  Point { x, y, weight } = increment.point
  0 <= x <= y < @row_starts.size
    and increment.cell == @row_starts[y] + x
    and increment.weight == weight
}

// The table has no counter for the cell, or none that's wide enough for the weight. The compiler
// takes a failure to be rare, and keeps its path out of the caller's loop, so adding is about a
// fifth faster with this than with an optional.
pub type NoCounter {}

// With count, this is the usual case of add, for a caller that has checks of its own to make.
pub inline fn Tally.increment_for(self, x: Int, y: Int, weight: Int) -> Increment fails NoCounter {
  claim if succeeds {
    0 <= x <= y < @side
      and weight >= 0
      and result.point == Point { x, y, weight }
      and @can_count(result)
  }

  if not (0 <= x <= y < @row_starts.size) { fail NoCounter {} }

  small = u32.of(weight) else fail NoCounter {}
  Increment { cell: @row_starts[y] + x, weight: small, point: proof_only(Point { x, y, weight }) }
}

pub inline fn Tally.count(edit self, increment: Increment) {
  proved require @can_count(increment), grid_weight(@added) + increment.point.weight <= max_total

  claim @side == old @side and @added == old @added + [increment.point]

  Increment { cell, weight, .. } = increment
  @counters.prefetch(cell)

  slot = @oldest
  @oldest = (slot + 1) % queue_size
  due_cell = replace(edit @queued_cells[slot], cell)
  due_weight = replace(edit @queued_weights[slot], weight)
  prove every other in 0..@counters.size {
    queued_for(@queued_cells, @queued_weights, 0, other)
        - (if other == cell { Int(weight) } else { 0 })
      == queued_for(old @queued_cells, old @queued_weights, 0, other)
        - (if other == due_cell { Int(due_weight) } else { 0 })
  } by {
    slot_is_replaced(
      old @queued_cells,
      old @queued_weights,
      @queued_cells,
      @queued_weights,
      slot,
      0,
      other,
    )
  }

  raise(edit @counters, edit @lists, @row_starts, due_cell, due_weight)
  @added = proof_only(@added + [increment.point])
}

// Adds the weight to a counter. If it doesn't fit, what the counter had moves to the lists.
inline fn raise(
  edit counters: List<u32>,
  edit lists: PointLists,
  row_starts: [Size],
  cell: Int,
  weight: u32,
) {
  proved require is_table(row_starts, counters.size, lists.side()), 0 <= cell < counters.size
  proved require every y, start in row_starts {
    every x in 0..=y {
      if start + x == cell { lists.held(x, y) + counters[cell] + weight <= max_total }
    }
  }

  claim counters.size == old counters.size and lists.side() == (old lists).side()
  claim every y, start in row_starts {
    every x in 0..=y {
      lists.held(x, y) + counters[start + x]
        == (old lists).held(x, y)
          + (old counters)[start + x]
          + if start + x == cell { Int(weight) } else { 0 }
    }
  }

  counters[cell] = raised(counters[cell], weight) catch _ {
    spill(edit lists, row_starts, counters, cell)
    weight
  }
}

// Like NoCounter, this is a failure for the sake of speed.
type CounterFull {}

inline fn raised(counter: u32, weight: u32) -> u32 fails CounterFull {
  counter.checked_add(weight) else fail CounterFull {}
}

// This is simd only to keep it from being inlined.
simd fn spill(edit lists: PointLists, row_starts: [Size], counters: [u32], cell: Int) {
  proved require is_table(row_starts, counters.size, lists.side()), 0 <= cell < counters.size
  proved require every y, start in row_starts {
    every x in 0..=y {
      if start + x == cell { lists.held(x, y) + counters[cell] <= max_total }
    }
  }

  claim lists.side() == (old lists).side()
  claim every y, start in row_starts {
    every x in 0..=y {
      lists.held(x, y)
        == (old lists).held(x, y) + if start + x == cell { Int(counters[cell]) } else { 0 }
    }
  }

  row = row_starts.partition_point(start => start <= cell) - 1
  lists.add(cell - row_starts[row], row, counters[cell])
}

// A table for up to this many rows takes at most 72 MB.
const max_small_side = 6000

// A table for this many rows would take 512 TiB, and one for twice as many wouldn't fit in a list.
const max_table_side = 1 << 24

// A small table is made as soon as it's likely to save time. A large one waits until the lists take
// about as much memory as it will.
fn Tally.is_table_worthwhile(self) -> Bool {
  claim if result { @side <= max_table_side }

  if @side <= max_small_side {
    @listed_count > @side * @side / 256
  } else {
    @side <= max_table_side and @lists.entry_count > @side * @side / 16
  }
}

fn Tally.make_table(edit self) {
  proved require @counters.is_empty(), @side <= max_table_side

  claim @side == old @side and @added == old @added

  @row_starts = List<Size>.filled_by(@side, y => cells_in_rows(y))
  @counters = List.filled(cells_in_rows(@side), u32(0))
}

fn cells_in_rows(row_count: Size) -> Size {
  require row_count <= max_table_side

  row_count * (row_count + 1) / 2
}

pub fn Tally.finish(take self) -> Cells {
  claim result.points == @added and result.side() == @side and result.rows_taken == 0

  if not @counters.is_empty() {
    for slot in 0..queue_size {
      invariant @lists.side() == @side and @counters.size == old @counters.size
      invariant every y in 0..@side {
        every x in 0..=y {
          cell = @row_starts[y] + x
          cell_weight(@added, x, y)
            == @lists.held(x, y)
              + @counters[cell]
              + queued_for(@queued_cells, @queued_weights, slot, cell)
        }
      }

      raise(edit @counters, edit @lists, @row_starts, @queued_cells[slot], @queued_weights[slot])
    }
  }

  Cells.new(@lists.into_columns(), @row_starts, @counters, @added)
}
