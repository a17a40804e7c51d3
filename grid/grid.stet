// A grid of weights that totals any rectangle in time proportional to the log of its side at most.
// No point has a column x that's greater than its row y.
//
// It's a wavelet tree over the cells' rows, with the cells in order from the last column to the
// first. Its root divides them into bands of rows, and each band is a section of a Wavelet. A query
// only ever enters the root at a column's edge, so the root is sampled at each of those and needs
// no bits. It has as many bands as it can without having more samples than there are cells, so the
// fuller the grid, the fewer levels there are below it.

must only panic explicitly

part proofs/grid

import ./sections { Section, Shift, block_size, digit_bits, has_section, with_section }
import ./tally { ColumnEnd, Rows, Tally, is_band, is_column_end }
import ./wavelet { Wavelet, agree_above }
import ./weights {
  Entry, Point, are_in_grid, corner_weight, max_total, rectangle_weight, total_weight, weight_up_to,
}

// Column x's sample is samples[first_sample + x], and the band's section begins at `start`.
type Band { first_sample: Size, start: Size }

// For a column and those after it: their weight in all earlier bands, and where they end in this
// one.
type Sample { earlier_weight: Int, end: Size }

// Row y is in bands[y >> band_bits].
pub type Grid {
  band_bits: Shift,
  bands: List<Band> = [],
  samples: List<Sample> = [],
  wavelet: Wavelet,
  pub readonly points: ProofOnly<List<Point>>,
  pub readonly side: ProofOnly<Size>,
  rows_added: ProofOnly<Size> = proof_only(0),
}
  claim are_in_grid(@points, @side) and @band_bits == @wavelet.digit_count() * digit_bits
  claim every y in 0..@rows_added {
    @bands.get(y >> @band_bits) is some(band)
      and answers_row(band, @samples, @wavelet.layout(), @band_bits, @points, y)
  }

// The band has a sample for every corner in row y.
spec fn answers_row(
  band: Band,
  samples: [Sample],
  layout: [Section],
  band_bits: Shift,
  points: [Point],
  y: Size,
) -> Bool {
  opaque

  band.first_sample + y < samples.size and every x in 0..=y {
    answers_corner(samples[band.first_sample + x], band.start, layout, band_bits, points, x, y)
  }
}

// The sample leads to the entries that make up the rest of the corner's weight.
spec fn answers_corner(
  sample: Sample,
  start: Size,
  layout: [Section],
  band_bits: Shift,
  points: [Point],
  x: Int,
  y: Size,
) -> Bool {
  opaque

  section = layout.get(start / block_size) else return false
  has_section(layout, section)
    and section.start == start
    and start <= sample.end <= section.end()
    and agree_above(section.before(sample.end), y, band_bits)
    and sample.earlier_weight + weight_up_to(section.before(sample.end), y)
      == corner_weight(points, x, y)
}

pub spec fn Grid.is_finished(self) -> Bool { @rows_added == @side and @wavelet.is_finished() }

pub fn Grid.new(take tally: Tally) -> Grid {
  claim result.points == tally.added and result.side == tally.side and result.is_finished()

  // The tally is freed before the wavelet's bitmaps are made, since those two take the most room.
  var grid = Grid.unfinished(tally)
  grid.wavelet.finish()
  grid
}

fn Grid.unfinished(take tally: Tally) -> Grid {
  claim result.points == tally.added and result.side == tally.side
  claim result.rows_added == result.side and result.wavelet.is_open()

  spec added = tally.added
  side = tally.side
  var cells = tally.finish()
  band_bits = band_bits_for(side, cells.entry_count)
  band_height = 1 << band_bits

  var grid = Grid {
    band_bits,
    wavelet: Wavelet.new(band_bits / digit_bits, cells.entry_count, side.ceil_div(band_height)),
    points: proof_only(added),
    side: proof_only(side),
  }

  grid.samples.reserve_exact(Int(sample_count(side, band_bits)))

  var rows = Rows {}, earlier_weights = List.filled(side, 0)
  for first_row in 0..side by band_height {
    invariant grid.rows_added == first_row and cells.rows_taken == first_row
    invariant first_row == grid.bands.size << band_bits

    // Each column's earlier weight is its corner just above the next band.
    invariant every x, weight in earlier_weights {
      weight == corner_weight(added, x, first_row - 1)
    }

    cells.take_rows(min(first_row + band_height, side), edit rows)
    grid.add_band(edit rows, edit earlier_weights)
  }

  grid
}

// One band of this many bits has all the rows that a list has room for.
const max_band_bits = 48

fn band_bits_for(side: Size, entry_count: Size) -> Shift {
  proved require side <= 1 << max_band_bits

  claim digit_bits <= result <= max_band_bits and result % digit_bits == 0
  claim sample_count(side, result) <= max(entry_count, side)

  var band_bits: Shift = digit_bits
  while sample_count(side, band_bits) > max(entry_count, side) {
    decreases max_band_bits - band_bits

    band_bits += digit_bits
  }

  band_bits
}

// A band has a sample for each column up to its last row.
fn sample_count(side: Size, band_bits: Shift) -> i128 {
  claim result >= 0
  claim if side <= 1 << max_band_bits and band_bits == max_band_bits { result == side }

  earlier_bands: Size = max(side - 1, 0) >> band_bits
  earlier_rows: Size = earlier_bands << band_bits
  i128(earlier_rows) * (earlier_bands + 1) / 2 + side
}

fn Grid.add_band(edit self, edit rows: Rows, edit earlier_weights: [Int]) {
  spec first_row = old @rows_added
  spec end = old rows.columns.size
  proved require @wavelet.is_open(), first_row < end <= earlier_weights.size
  proved require rows.columns[0].end == rows.entries.size
  proved require every y in first_row..end { y >> @band_bits == @bands.size }
  proved require every x, column in rows.columns {
    is_column_end(column, rows.entries, @points, x, first_row, end)
  }

  proved require every x, weight in earlier_weights {
    weight == corner_weight(@points, x, first_row - 1)
  }

  claim @points == old @points and @side == old @side and @band_bits == old @band_bits
  claim @rows_added == end and @bands.size == old @bands.size + 1 and @wavelet.is_open()
  claim rows.columns.size == end
  claim every x, weight in earlier_weights { weight == corner_weight(@points, x, end - 1) }

  spec (entries, earlier_layout) = (rows.entries, @wavelet.layout())
  start = @wavelet.add_section(edit rows.entries)
  band = Band { first_sample: @samples.size, start }
  @bands.push(band)

  for x, column in rows.columns {
    invariant @samples.size == band.first_sample + x and (old @samples).is_prefix_of(@samples)
    invariant every done in 0..x {
      every y in first_row..end {
        answers_corner(
          @samples[band.first_sample + done],
          start,
          @wavelet.layout(),
          @band_bits,
          @points,
          done,
          y,
        )
      }
    }

    proof column_is_sampled(
      column,
      entries,
      earlier_layout,
      @band_bits,
      old @bands.size,
      @points,
      x,
      first_row,
      end,
    )
    @samples.push(Sample { earlier_weight: earlier_weights[x], end: start + column.end })
    earlier_weights[x] += column.weight
  }

  @rows_added = proof_only(end)

  // The columns after this band's last row have no weight yet.
  prove every x in end..earlier_weights.size {
    corner_weight(@points, x, end - 1) == corner_weight(@points, x, first_row - 1)
  }

  // The new band answers for its own rows.
  prove every y in first_row..end {
    answers_row(band, @samples, @wavelet.layout(), @band_bits, @points, y)
  }

  // The tables only grew, so the earlier bands still answer for theirs.
  prove every y in 0..first_row {
    answers_row((old @bands)[y >> @band_bits], @samples, @wavelet.layout(), @band_bits, @points, y)
  }
}

// Totals the columns x_start..x_end, in the rows y_start..y_end. Both ends are exclusive.
pub simd fn Grid.total(self, x_start: Size, x_end: Size, y_start: Size, y_end: Size) -> Int {
  proved require @is_finished(), x_start <= x_end, y_start <= y_end <= @side

  claim result == rectangle_weight(@points, x_start, x_end, y_start, y_end)

  @strip(x_start, x_end, y_end) - @strip(x_start, x_end, y_start)
}

// Totals the columns x_start..x_end, in the rows before y_end.
inline fn Grid.strip(self, x_start: Size, x_end: Size, y_end: Size) -> Int {
  proved require @is_finished(), x_start <= x_end, y_end <= @side

  claim result
    == corner_weight(@points, x_start, y_end - 1) - corner_weight(@points, x_end, y_end - 1)

  if x_start >= y_end { return 0 }
  @corner(x_start, y_end - 1) - if x_end < y_end { @corner(x_end, y_end - 1) } else { 0 }
}

// Totals column x and those after it, in the rows up to and including y. Call it from a simd fn.
pub inline fn Grid.corner(self, x: Size, y: Size) -> Int {
  proved require @is_finished(), x <= y < @side

  claim result == corner_weight(@points, x, y)

  band = @bands[y >> @band_bits]
  proof unfold answers_row(band, @samples, @wavelet.layout(), @band_bits, @points, y)
  sample = @samples[band.first_sample + x]
  proof unfold answers_corner(sample, band.start, @wavelet.layout(), @band_bits, @points, x, y)
  sample.earlier_weight + @wavelet.weight_up_to(band.start, sample.end, y)
}

// These are the sizes of a Band and a Sample in an optimized build.
const band_bytes = 16
const sample_bytes = 16

pub fn Grid.memory_bytes(self) -> Int {
  band_bytes * @bands.size + sample_bytes * @samples.size + @wavelet.memory_bytes()
}
