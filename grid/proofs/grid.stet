// Why the root's samples and the wavelet's sections add up to each corner of the grid.

part of grid

proof fn row_is_still_answered(
  band: Band,
  samples: [Sample],
  more_samples: [Sample],
  layout: [Section],
  entries: [Entry],
  band_bits: Shift,
  points: [Point],
  y: Size,
) {
  require answers_row(band, samples, layout, band_bits, points, y),
    samples.is_prefix_of(more_samples)

  claim answers_row(band, more_samples, with_section(layout, entries), band_bits, points, y)
}

proof fn column_is_sampled(
  column: ColumnEnd,
  entries: [Entry],
  layout: [Section],
  band_bits: Shift,
  band: Int,
  points: [Point],
  x: Int,
  first_row: Size,
  end: Size,
) {
  spec section = Section { start: layout.size * block_size, entries }
  spec own = section.before(section.start + column.end)
  spec earlier = corner_weight(points, x, first_row - 1)

  require is_column_end(column, entries, points, x, first_row, end)
  require every y in first_row..end { y >> band_bits == band }

  claim earlier + column.weight == corner_weight(points, x, end - 1)
  claim every y in first_row..end {
    agree_above(own, y, band_bits) and earlier + weight_up_to(own, y) == corner_weight(points, x, y)
  }
}

proof fn corner_is_empty(points: [Point], side: Int, x: Int, y: Int) {
  require are_in_grid(points, side)

  claim if x > y { corner_weight(points, x, y) == 0 }
}
