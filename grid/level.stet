// One level of the wavelet, which has a weight and a four-bit digit for each entry.
//
// There's a row of bits for each of the 16 digits, which marks the entries that have that digit or
// a lower one. Each row's running sum is sampled in the middle of every block of 32 entries. A
// lookup starts from that sample, and its row picks out the weights to add or take away, from half
// a block.

import masks
import ./weights { Entry }

pub const digit_bits = 4
pub const radix = 1 << digit_bits
pub type Digit = Int where 0 <= it < radix
pub type Shift = Int where 0 <= it < 64

pub const block_size = 32
pub const half_block = block_size / 2

pub inline fn digit_of(value: Size, shift: Shift) -> Digit { Int((u64(value) >> shift) % radix) }

// A block's part of one row. Its bits and its sample lie side by side, to cost one cache miss.
type RowPart { sum_to_middle: Int, bits: u32 }

// The low or the high 32 bits of the weights in half a block.
type Words = [u32; half_block]

// A section's last block ends with at least one entry of padding, since the position after its last
// real entry needs a block too. Padding has no weight, and is in no row.
const padding = radix

type DigitOrPadding = u8 where it <= padding
type Digits = [DigitOrPadding; block_size]

pub type Level {
  rows: List<[RowPart; radix]> = [],
  lows: List<Words> = [],

  // This stops after the last weight that needs it, so it's usually empty.
  highs: List<Words> = [],

  // These are a sixth of the size of the rows, and stand in for them until the level is finished.
  digits: List<Digits> = [],
}

pub fn Level.new(block_capacity: Size) -> Level {
  var level = Level {}
  level.digits.reserve_exact(block_capacity)
  level.lows.reserve_exact(2 * block_capacity)
  level
}

// Returns the position at which the next section will start.
pub fn Level.end(self) -> Size { @lows.size * half_block }

// Appends the entries as a section, whose sums start again from 0. No weight may be negative, and
// their total has to fit in an Int.
pub simd fn Level.add_section(edit self, entries: [Entry], shift: Shift) {
  var at: Size = 0
  while at + block_size <= entries.size {
    @add_block(entries[at..at + block_size], shift)
    at += block_size
  }

  var padded = [Entry { value: 0, weight: 0 }; block_size]
  for k, entry in entries[at..] { padded[k] = entry }
  @add_block(padded, shift)
  @digits[@digits.size - 1][entries.size - at..].fill(padding)
}

inline fn Level.add_block(edit self, entries: [Entry], shift: Shift) {
  require entries.size == block_size

  var digits: Digits = [0; block_size]
  for k in 0..block_size { digits[k] = u8(digit_of(entries[k].value, shift)) }

  @digits.push(digits)
  @add_weights(entries[..half_block])
  @add_weights(entries[half_block..])
}

inline fn Level.add_weights(edit self, entries: [Entry]) {
  require entries.size == half_block

  var lows = [u32(0); half_block], all_bits = 0
  for k in 0..half_block {
    lows[k] = u32(entries[k].weight & 0xffff_ffff)
    all_bits |= entries[k].weight
  }

  if all_bits >> 32 != 0 { @add_highs(entries) }
  @lows.push(lows)
}

fn Level.add_highs(edit self, entries: [Entry]) {
  @highs.grow_to(@lows.size + 1, [0; half_block])
  for k, entry in entries { @highs[@lows.size][k] = u32(entry.weight >> 32) }
}

// Makes the rows. Call it once, after the last section is added and before any lookup.
pub simd fn Level.finish(edit self) {
  @rows.reserve_exact(@digits.size)

  var totals = [0; padding + 1]
  for block, digits in @digits.take() {
    @add_to_totals(2 * block, digits[..half_block], edit totals)

    var parts = [RowPart { sum_to_middle: 0, bits: 0 }; radix], sum = 0
    for digit in 0..radix {
      sum += totals[digit]
      bits = masks.bitmask_x32(k => i8(digits[k]) < i8(digit + 1))
      parts[digit] = RowPart { sum_to_middle: sum, bits }
    }

    @rows.push(parts)
    @add_to_totals(2 * block + 1, digits[half_block..], edit totals)
    if digits[block_size - 1] == padding { totals.fill(0) }
  }
}

// Adds the weights of half a block to the totals of their digits.
inline fn Level.add_to_totals(
  self,
  half: Int,
  digits: [DigitOrPadding],
  edit totals: [Int; padding + 1],
) {
  require digits.size == half_block

  lows = @lows[half]
  for k in 0..half_block { totals[digits[k]] += lows[k] }

  if @highs.get(half) is some(highs) {
    for k in 0..half_block { totals[digits[k]] += Int(highs[k]) << 32 }
  }
}

// Totals the entries that are before the position in its section, and have at most this digit.
pub inline fn Level.weight_before(self, position: Size, digit: Digit) -> Int {
  part = @rows[position / block_size][digit]
  chosen = (u64(part.bits) & toward_middle(position)) >> (position & half_block)

  var between = sum_chosen(@lows[position / half_block], chosen)
  if @highs.get(position / half_block) is some(highs) { between += sum_chosen(highs, chosen) << 32 }

  part.sum_to_middle + side_of_middle(position) * between
}

inline fn sum_chosen(words: Words, chosen: u64) -> Int {
  var sum = 0
  for k in 0..half_block {
    sum += if chosen & (u64(1) << k) != 0 { Int(words[k]) } else { 0 }
  }

  sum
}

// Counts the entries with exactly this digit from the middle of the position's block up to the
// position. The count is negative in a block's first half.
pub inline fn Level.count_from_middle(self, position: Size, digit: Digit) -> Int {
  parts = @rows[position / block_size]
  lower = if digit > 0 { parts[digit - 1].bits } else { 0 }
  side_of_middle(position) * (u64(parts[digit].bits ^ lower) & toward_middle(position)).count_ones()
}

// Returns a bit for each entry that lies between the position and the middle of its block.
inline fn toward_middle(position: Size) -> u64 {
  ((u64(1) << (position % block_size)) - 1) ^ ((1 << half_block) - 1)
}

// Returns -1 in a block's first half, and 1 in its second, without a branch.
inline fn side_of_middle(position: Size) -> Int { 2 * (position / half_block % 2) - 1 }

pub fn Level.memory_bytes(self) -> Int {
  12 * radix * @rows.size + 4 * half_block * (@lows.size + @highs.size)
}
