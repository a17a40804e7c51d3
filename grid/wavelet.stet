// A weighted wavelet matrix. It's built from a list of entries, and totals the weights of those
// that are in a range of positions and have a value below a limit.
//
// There's a level for each bit of a value, highest bit first. A level's row has that bit of every
// entry. The next level has the same entries, with those whose bit was 0 moved in front of the rest
// and each group kept in order. So a range of one level becomes two ranges of the next, and a query
// follows the one that matches its limit's bit. The entries themselves aren't kept.

import ./bit_row { BitRow }
import ./sampled_sums { SampledSums }

pub data Entry { value: Size, weight: Int }

// A query only ever counts entries whose bit is 0, so the others need no sums.
type Level { bit: Int, row: BitRow, zero_count: Size, zero_weights: SampledSums }

pub type Wavelet { levels: List<Level> }

// Every value has to be below max_limit. No weight may be negative, and their total has to fit in
// an Int.
pub fn Wavelet.new(take entries: List<Entry>, max_limit: Size) -> Wavelet {
  var levels = List<Level>(), next = List.filled(entries.size, Entry { value: 0, weight: 0 })
  for shift in reverse 0..u64(max_limit).bit_width() {
    bit = 1 << shift
    row = BitRow.of(entries, entry => entry.value & bit != 0)
    zero_count = entries.size - row.ones_before(entries.size)
    move_zeros_first(entries, bit, zero_count, edit next)
    zero_weights = SampledSums.of(next[..zero_count], entry => entry.weight)
    levels.push(Level { bit, row, zero_count, zero_weights })
    swap(edit entries, edit next)
  }

  Wavelet { levels }
}

// The bits are too random to predict, so this picks each entry's place without a branch.
fn move_zeros_first(entries: [Entry], bit: Int, zero_count: Size, edit moved: [Entry]) {
  var ones = 0
  for position, entry in entries {
    side = Int(entry.value & bit != 0)
    places = [position - ones, zero_count + ones]
    moved[places[side]] = entry
    ones += side
  }
}

// Totals the entries at the positions start..end whose value is below the limit, which may be at
// most the max_limit that the wavelet was built with.
pub fn Wavelet.weight_below(self, start: Size, end: Size, limit: Size) -> Int {
  var from = start, to = end, bits_left: Int = limit, total = 0
  for level in @levels {
    if from == to or bits_left == 0 { break }

    ones_from = level.row.ones_before(from)
    ones_to = level.row.ones_before(to)
    from -= ones_from
    to -= ones_to
    if bits_left & level.bit != 0 {
      // These values match the limit's higher bits, and have a 0 where it has a 1.
      total += level.zero_weights.sum_before(to) - level.zero_weights.sum_before(from)
      from = level.zero_count + ones_from
      to = level.zero_count + ones_to
      bits_left -= level.bit
    }
  }

  total
}

pub fn Wavelet.memory_bytes(self) -> Int {
  @levels.sum(level => level.row.memory_bytes() + level.zero_weights.memory_bytes())
}
