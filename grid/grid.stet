// A grid of weights that totals any rectangle in time proportional to the log of its side at most.
// No point has a column x that's greater than its row y.
//
// It's a wavelet tree over the cells' rows, with the cells in order from the last column to the
// first. Its root divides them into bands of rows, and each band is a section of a Wavelet. A query
// only ever enters the root at a column's edge, so the root is sampled at each of those and needs
// no bits. It has as many bands as it can without having more samples than there are cells, so the
// fuller the grid, the fewer levels there are below it.

import ./sections { Shift, digit_bits }
import ./tally { Rows, Tally }
import ./wavelet { Wavelet }

// Column x's sample is samples[first_sample + x], and the band's section begins at `start`.
type Band { first_sample: Size, start: Size }

// For a column and those after it: their weight in all earlier bands, and where they end in this
// one.
type Sample { earlier_weight: Int, end: Size }

// Row y is in bands[y >> band_bits].
pub type Grid { band_bits: Shift, bands: List<Band>, samples: List<Sample>, cells: Wavelet }

pub fn Grid.new(take points: Tally) -> Grid {
  // The tally is freed before the wavelet's rows are made, since those are the two largest things.
  var grid = Grid.unfinished(points)
  grid.cells.finish()
  grid
}

fn Grid.unfinished(take points: Tally) -> Grid {
  side = points.side
  var cells = points.finish()
  entry_count = cells.entry_count

  var band_bits: Shift = digit_bits
  while sample_count(side, 1 << band_bits) > max(entry_count, side) { band_bits += digit_bits }

  band_height = 1 << band_bits
  empty = Wavelet.new(band_bits / digit_bits, entry_count, side.ceil_div(band_height))
  var grid = Grid { band_bits, bands: [], samples: [], cells: empty }
  grid.samples.reserve_exact(Int(sample_count(side, band_height)))

  var rows = Rows {}, earlier_weights = List.filled(side, 0)
  for first_row in 0..side by band_height {
    cells.take_rows(min(first_row + band_height, side), edit rows)
    grid.add_band(edit rows, edit earlier_weights)
  }

  grid
}

// A band has a sample for each column up to its last row.
fn sample_count(side: Size, band_height: Int) -> i128 {
  earlier_bands = i128(max(side - 1, 0) / band_height)
  earlier_bands * (earlier_bands + 1) / 2 * band_height + side
}

fn Grid.add_band(edit self, edit rows: Rows, edit earlier_weights: [Int]) {
  start = @cells.add_section(edit rows.entries)
  @bands.push(Band { first_sample: @samples.size, start })

  for x, column in rows.columns {
    @samples.push(Sample { earlier_weight: earlier_weights[x], end: start + column.end })
    earlier_weights[x] += column.weight
  }
}

// Totals the columns x_start..x_end, in the rows y_start..y_end. Both ends are exclusive.
pub simd fn Grid.total(self, x_start: Size, x_end: Size, y_start: Size, y_end: Size) -> Int {
  @strip(x_start, x_end, y_end) - @strip(x_start, x_end, y_start)
}

// Totals the columns x_start..x_end, in the rows before y_end.
inline fn Grid.strip(self, x_start: Size, x_end: Size, y_end: Size) -> Int {
  if x_start >= y_end { return 0 }
  @corner(x_start, y_end - 1) - if x_end < y_end { @corner(x_end, y_end - 1) } else { 0 }
}

// Totals column x and those after it, in the rows up to and including y. Call it from a simd fn.
pub inline fn Grid.corner(self, x: Size, y: Size) -> Int {
  require x <= y

  band = @bands[y >> @band_bits]
  sample = @samples[band.first_sample + x]
  sample.earlier_weight + @cells.weight_up_to(band.start, sample.end, y)
}

pub fn Grid.memory_bytes(self) -> Int { 16 * (@bands.size + @samples.size) + @cells.memory_bytes() }
