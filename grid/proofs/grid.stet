// Why the root's samples and the wavelet's sections add up to each corner of the grid.

part of grid

proof fn column_is_sampled(
  column: ColumnEnd,
  entries: [Entry],
  layout: [Section],
  band_bits: Shift,
  band: Int,
  points: [Point],
  x: Int,
  first_row: Size,
  end: Size,
) {
  spec section = Section { start: layout.size * block_size, entries }
  spec own = section.before(section.start + column.end)
  spec earlier = corner_weight(points, x, first_row - 1)

  require is_column_end(column, entries, points, x, first_row, end)
  require every y in first_row..end { y >> band_bits == band }

  claim earlier + column.weight == corner_weight(points, x, end - 1)
  claim every y in first_row..end {
    agree_above(own, y, band_bits) and earlier + weight_up_to(own, y) == corner_weight(points, x, y)
  }
}
