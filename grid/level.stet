// One level of the wavelet, which has a weight and a four-bit digit for each entry.
//
// There's a row of bits for each of the 16 digits, which marks the entries that have that digit or
// a lower one. Each row's running sum is sampled in the middle of every block of 32 entries. A
// lookup starts from that sample, and its row picks out the weights to add or take away, from half
// a block.

import masks
import ./sections { Digit, Shift, block_size, digit_of, half_block, padding, radix }
import ./weights { Entry }
import ./words { DigitOrPadding, WeightWords }

// A block's part of one row. Its bits and its sample lie side by side, to cost one cache miss.
type RowPart { sum_to_middle: Int, bits: u32 }

type Digits = [DigitOrPadding; block_size]

pub type Level {
  rows: List<[RowPart; radix]> = [],
  weights: WeightWords,

  // These are a sixth of the size of the rows, and stand in for them until the level is finished.
  digits: List<Digits> = [],
}

pub fn Level.new(block_capacity: Size) -> Level {
  var level = Level { weights: WeightWords.new(block_capacity) }
  level.digits.reserve_exact(block_capacity)
  level
}

// Returns the position at which the next section will start.
pub fn Level.end(self) -> Size { @weights.lows.size * half_block }

// Appends the entries as a section, whose sums start again from 0. No weight may be negative, and
// their total has to fit in an Int.
pub simd fn Level.add_section(edit self, entries: [Entry], shift: Shift) {
  var at: Size = 0
  while at + block_size <= entries.size {
    @add_block(entries[at..at + block_size], shift)
    at += block_size
  }

  var padded = [Entry { value: 0, weight: 0 }; block_size]
  for k, entry in entries[at..] { padded[k] = entry }
  @add_block(padded, shift)
  @digits[@digits.size - 1][entries.size - at..].fill(padding)
}

inline fn Level.add_block(edit self, entries: [Entry], shift: Shift) {
  require entries.size == block_size

  var digits: Digits = [0; block_size]
  for k in 0..block_size { digits[k] = u8(digit_of(entries[k].value, shift)) }

  @digits.push(digits)
  @weights.add_half(entries[..half_block])
  @weights.add_half(entries[half_block..])
}

// Makes the rows. Call it once, after the last section is added and before any lookup.
pub simd fn Level.finish(edit self) {
  @rows.reserve_exact(@digits.size)

  var totals = [0; padding + 1]
  for block, digits in @digits.take() {
    @weights.add_to_totals(2 * block, digits[..half_block], edit totals)

    var parts = [RowPart { sum_to_middle: 0, bits: 0 }; radix], sum = 0
    for digit in 0..radix {
      sum += totals[digit]
      bits = masks.bitmask_x32(k => i8(digits[k]) < i8(digit + 1))
      parts[digit] = RowPart { sum_to_middle: sum, bits }
    }

    @rows.push(parts)
    @weights.add_to_totals(2 * block + 1, digits[half_block..], edit totals)
    if digits[block_size - 1] == padding { totals.fill(0) }
  }
}

// Totals the entries that are before the position in its section, and have at most this digit.
pub inline fn Level.weight_before(self, position: Size, digit: Digit) -> Int {
  part = @rows[position / block_size][digit]
  chosen = (u64(part.bits) & toward_middle(position)) >> (position & half_block)
  between = @weights.sum_chosen(position / half_block, chosen)
  part.sum_to_middle + side_of_middle(position) * between
}

// Counts the entries with exactly this digit from the middle of the position's block up to the
// position. The count is negative in a block's first half.
pub inline fn Level.count_from_middle(self, position: Size, digit: Digit) -> Int {
  parts = @rows[position / block_size]
  lower = if digit > 0 { parts[digit - 1].bits } else { 0 }
  side_of_middle(position) * (u64(parts[digit].bits ^ lower) & toward_middle(position)).count_ones()
}

// Returns a bit for each entry that lies between the position and the middle of its block.
inline fn toward_middle(position: Size) -> u64 {
  ((u64(1) << (position % block_size)) - 1) ^ ((1 << half_block) - 1)
}

// Returns -1 in a block's first half, and 1 in its second, without a branch.
inline fn side_of_middle(position: Size) -> Int { 2 * (position / half_block % 2) - 1 }

pub fn Level.memory_bytes(self) -> Int { 12 * radix * @rows.size + @weights.memory_bytes() }
