part of tally

proof fn slot_is_replaced(
  cells: [Int],
  weights: [u32],
  new_cells: [Int],
  new_weights: [u32],
  slot: Int,
  first: Int,
  cell: Int,
) {
  require 0 <= first <= cells.size, 0 <= slot < cells.size
  require weights.size == cells.size, new_cells.size == cells.size, new_weights.size == cells.size
  require every other in 0..cells.size {
    other == slot or (new_cells[other] == cells[other] and new_weights[other] == weights[other])
  }

  decreases cells.size - first

  claim queued_for(new_cells, new_weights, first, cell)
      - (if first <= slot and new_cells[slot] == cell { Int(new_weights[slot]) } else { 0 })
    == queued_for(cells, weights, first, cell)
      - (if first <= slot and cells[slot] == cell { Int(weights[slot]) } else { 0 })

  if first < cells.size {
    slot_is_replaced(cells, weights, new_cells, new_weights, slot, first + 1, cell)
  }
}
