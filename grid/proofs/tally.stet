part of tally

proof fn slot_is_replaced(
  cells: [Int],
  weights: [u32],
  new_cells: [Int],
  new_weights: [u32],
  slot: Int,
  first: Int,
  cell: Int,
) {
  require 0 <= first <= cells.size, 0 <= slot < cells.size
  require weights.size == cells.size, new_cells.size == cells.size, new_weights.size == cells.size
  require every other in 0..cells.size {
    other == slot or (new_cells[other] == cells[other] and new_weights[other] == weights[other])
  }

  decreases cells.size - first

  claim queued_for(new_cells, new_weights, first, cell)
      - (if first <= slot and new_cells[slot] == cell { Int(new_weights[slot]) } else { 0 })
    == queued_for(cells, weights, first, cell)
      - (if first <= slot and cells[slot] == cell { Int(weights[slot]) } else { 0 })

  if first < cells.size {
    slot_is_replaced(cells, weights, new_cells, new_weights, slot, first + 1, cell)
  }
}

// Row by row, entries that have no more than the points' weight add up to no more than a corner.
proof fn rows_add_up(entries: [Entry], points: [Point], x: Int, start: Int, last: Int) {
  require start - 1 <= last, every entry in entries { entry.row >= start }
  require every y in start..last + 1 { weight_at(entries, y) <= row_weight(points, x, y) }
  decreases last - start + 1

  claim weight_up_to(entries, last)
    <= corner_weight(points, x, last) - corner_weight(points, x, start - 1)
  claim if every y in start..last + 1 { weight_at(entries, y) == row_weight(points, x, y) } {
    weight_up_to(entries, last)
      == corner_weight(points, x, last) - corner_weight(points, x, start - 1)
  }

  if last >= start {
    rows_add_up(entries, points, x, start, last - 1)
    prove weight_up_to(entries, last) == weight_up_to(entries, last - 1) + weight_at(entries, last)
  }
}

proof fn rows_make_band(entries: [Entry], points: [Point], x: Int, start: Int, end: Int) {
  require start <= end, has_same_rows(entries, points, x, start, end)

  claim is_band(entries, points, x, start, end) and total_weight(entries) <= grid_weight(points)

  prove every y in start - 1..end {
    weight_up_to(entries, y) == corner_weight(points, x, y) - corner_weight(points, x, start - 1)
  } by {
    rows_add_up(entries, points, x, start, y)
  }
}

proof fn column_fits(column: [Entry], points: [Point], x: Int, start: Int, end: Int) {
  require start <= end, has_rows_in(column, start, end)
  require every y in start..end { weight_at(column, y) <= cell_weight(points, x, y) }

  claim total_weight(column) <= grid_weight(points)

  rows_add_up(column, points, x, start, end - 1)
}

proof fn column_is_added(
  later: [Entry],
  counted: [Entry],
  listed: [Entry],
  points: [Point],
  x: Int,
  start: Int,
  end: Int,
) {
  require has_same_rows(later, points, x + 1, start, end)
  require has_rows_in(counted, start, end), has_rows_in(listed, start, end)
  require every y in start..end {
    weight_at(counted, y) + weight_at(listed, y) == cell_weight(points, x, y)
  }

  claim has_same_rows(later + counted + listed, points, x, start, end)
  claim total_weight(later + counted + listed)
    == total_weight(later) + total_weight(counted) + total_weight(listed)

  prove every y in start..end {
    row_weight(points, x, y) == row_weight(points, x + 1, y) + cell_weight(points, x, y)
  }
}

proof fn cell_is_moved(
  column: [Entry],
  left: [Entry],
  cell: Entry,
  moved: [Entry],
  pieces: [Entry],
  end: Int,
) {
  require is_split(column, left + [cell], moved, end), cell.row < end
  require total_weight(pieces) == cell.weight, every piece in pieces { piece.row == cell.row }

  claim is_split(column, left, moved + pieces, end)
  claim total_weight(moved + pieces) == total_weight(moved) + cell.weight
  claim total_weight(left + [cell]) == total_weight(left) + cell.weight

  prove column[left.size] == cell
}

proof fn column_is_taken(
  column: [Entry],
  left: [Entry],
  counted: [Entry],
  listed: [Entry],
  row_starts: [Size],
  counters: [u32],
  points: [Point],
  x: Size,
  start: Size,
  end: Size,
  side: Size,
) {
  require are_in_grid(points, side), x < end, start < end <= side
  require is_rest_of_column(column, row_starts, counters, points, x, max(x, start), side)
  require is_split(column, left, listed, end), every cell in left { cell.row >= end }
  require every y in start..end {
    weight_at(counted, y) == counter_at(row_starts, counters, x, y)
  }

  claim has_rows_in(listed, start, end)
  claim every y in start..end {
    weight_at(counted, y) + weight_at(listed, y) == cell_weight(points, x, y)
  }

  claim is_rest_of_column(left, row_starts, counters, points, x, end, side)
}
