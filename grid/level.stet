// One level of the wavelet, which has a weight and a four-bit digit for each entry.
//
// There's a bitmap for each of the 16 digits, which marks the entries that have that digit or a
// lower one. These are SPEC.md's "bit rows", but in this folder a row is always one of the grid's.
// Each bitmap's running sum is sampled in the middle of every block of 32 entries. A lookup starts
// from that sample, and its bitmap picks out the weights to add or take away, from half a block.

must only panic explicitly

part proofs/level

import masks
import ./sections {
  Digit, Section, Shift, block_size, digit_of, half_block, is_layout, padding, radix, with_section,
}
import ./weights { Entry, max_total, total_weight }
import ./words { DigitOrPadding, WeightWords, sum_by_bits, sum_by_digit }

// A block's part of one bitmap. Its bits and its sample lie side by side, to cost one cache miss.
type BitmapPart { sum_to_middle: Int, bits: u32 }

type Digits = [DigitOrPadding; block_size]

// The weight of each digit so far, and of the padding.
type Totals = [Int; padding + 1]

pub type Level {
  // This says which of a row's digits the level has.
  pub readonly shift: Shift,
  bitmaps: List<[BitmapPart; radix]> = [],
  weights: WeightWords,

  // These are a sixth of the bitmaps' size, and stand in for them until the level is finished.
  digits: List<Digits> = [],

  pub readonly layout: ProofOnly<List<Section>> = proof_only([]),
}
  claim is_layout(@layout) and @weights.lows.size == 2 * @layout.size
  claim @digits.size <= @layout.size and @bitmaps.size <= @layout.size
  claim has_weights(@weights, @layout) and has_digits(@digits, @layout, @shift)
  claim every block, parts in @bitmaps {
    are_bitmaps_of(parts, @layout[block], block * block_size, @shift)
  }

spec fn has_weights(stored: WeightWords, layout: [Section]) -> Bool {
  stored.lows.size <= 2 * layout.size and every half in 0..stored.lows.size {
    are_weights_of(stored.half(half), layout[half / 2], half * half_block)
  }
}

spec fn are_weights_of(half: [Int], section: Section, start: Int) -> Bool {
  opaque

  half.size == half_block and every k in 0..half_block { half[k] == section.weight_at(start + k) }
}

spec fn has_digits(blocks: [Digits], layout: [Section], shift: Shift) -> Bool {
  blocks.size <= layout.size and every block, digits in blocks {
    are_digits_of(digits, layout[block], block * block_size, shift)
  }
}

spec fn are_digits_of(
  digits: [DigitOrPadding],
  section: Section,
  start: Int,
  shift: Shift,
) -> Bool {
  opaque

  every k in 0..digits.size { digits[k] == section.digit_at(start + k, shift) }
}

spec fn are_bitmaps_of(
  parts: [BitmapPart; radix],
  section: Section,
  start: Int,
  shift: Shift,
) -> Bool {
  opaque

  every digit in 0..radix {
    parts[digit].sum_to_middle == section.sum_to(start + half_block, shift, digit)
      and every k in 0..block_size {
        has_bit(parts[digit].bits, k) == (section.digit_at(start + k, shift) <= digit)
      }
  }
}

pub spec fn Level.is_open(self) -> Bool { @digits.size == @layout.size and @bitmaps.is_empty() }

pub spec fn Level.is_finished(self) -> Bool { @bitmaps.size == @layout.size }

pub fn Level.new(shift: Shift, block_capacity: Size) -> Level {
  claim result.shift == shift and result.layout.is_empty() and result.is_open()

  var level = Level { shift, weights: WeightWords.new(block_capacity) }
  level.digits.reserve_exact(block_capacity)
  level
}

// Returns the position at which the next section will start.
pub fn Level.end(self) -> Size {
  claim result == @layout.size * block_size

  @weights.lows.size * half_block
}

// Appends the entries as a section, whose sums start again from 0.
pub simd fn Level.add_section(edit self, entries: [Entry]) {
  proved require @is_open(), total_weight(entries) <= max_total

  claim @layout == with_section(old @layout, entries) and @shift == old @shift and @is_open()

  spec section = Section { start: @layout.size * block_size, entries }
  spec layout = with_section(@layout, entries)
  proof sections.stays_a_layout(@layout, entries)

  var at: Size = 0
  while at + block_size <= entries.size {
    invariant at <= entries.size and @digits.size * block_size == section.start + at
    invariant @weights.lows.size == 2 * @digits.size

    block = entries[at..at + block_size]
    digits = digits_of(block, @shift)
    @digits.push(digits)
    add_weights(edit @weights, block, proof_only(layout))
    at += block_size
  }

  var padded = [Entry { row: 0, weight: 0 }; block_size]
  for k, entry in entries[at..] { padded[k] = entry }

  var last_digits = digits_of(padded, @shift)
  last_digits[entries.size - at..].fill(padding)
  prove are_digits_of(last_digits, section, @digits.size * block_size, @shift)
  @digits.push(last_digits)
  add_weights(edit @weights, padded, proof_only(layout))
  @layout = proof_only(layout)
}

inline fn digits_of(block: [Entry], shift: Shift) -> Digits {
  require block.size == block_size

  claim every k in 0..block_size { result[k] == digit_of(block[k].row, shift) }

  var digits: Digits = [0; block_size]
  for k in 0..block_size { digits[k] = u8(digit_of(block[k].row, shift)) }
  digits
}

// Appends the weights of the layout's next block.
inline fn add_weights(edit stored: WeightWords, block: [Entry], layout: ProofOnly<[Section]>) {
  spec next = old stored.lows.size / 2
  require block.size == block_size
  proved require stored.lows.size % 2 == 0, next < layout.size, has_weights(stored, layout)
  proved require every k in 0..block_size {
    block[k].weight == layout[next].weight_at(next * block_size + k)
  }

  claim stored.lows.size == 2 * next + 2 and has_weights(stored, layout)

  stored.add_half(block[..half_block])
  stored.add_half(block[half_block..])
}

// Makes the bitmaps.
pub simd fn Level.finish(edit self) {
  proved require @is_open()

  claim @layout == old @layout and @shift == old @shift and @is_finished()

  @bitmaps.reserve_exact(@digits.size)

  var totals: Totals = [0; padding + 1]
  for block, digits in @digits.take() {
    invariant block == @layout.size
      or are_totals_of(totals, @layout[block], block * block_size, @shift)

    spec (section, start, middle) = (@layout[block], block * block_size, middle_of(block))

    proof totals_advance(@weights.half(2 * block), digits[..half_block], section, start, @shift)
    @weights.add_to_totals(2 * block, digits[..half_block], edit totals)

    proof totals_make_samples(totals, section, middle, @shift)
    parts = bitmap_parts(totals, digits)
    proof parts_make_bitmaps(parts, digits, section, start, @shift)
    @bitmaps.push(parts)

    proof totals_advance(
      @weights.half(2 * block + 1),
      digits[half_block..],
      section,
      middle,
      @shift,
    )
    @weights.add_to_totals(2 * block + 1, digits[half_block..], edit totals)
    if digits[block_size - 1] == padding { totals.fill(0) }
  }
}

// Whether the bits are set for just the entries that have this digit or a lower one.
spec fn marks(bits: u32, digits: Digits, digit: Int) -> Bool {
  opaque

  every k in 0..block_size { has_bit(bits, k) == (digits[k] <= digit) }
}

// Makes a block's part of each bitmap, from the totals at its middle.
inline fn bitmap_parts(totals: Totals, digits: Digits) -> [BitmapPart; radix] {
  proved require every digit in 0..radix { 0 <= totals[..digit + 1].sum() <= max_total }

  claim every digit in 0..radix {
    result[digit].sum_to_middle == totals[..digit + 1].sum()
      and marks(result[digit].bits, digits, digit)
  }

  var parts = [BitmapPart { sum_to_middle: 0, bits: 0 }; radix], sum = 0
  for digit in 0..radix {
    invariant sum == totals[..digit].sum()

    sum += totals[digit]
    bits = masks.bitmask_x32(k => i8(digits[k]) < i8(digit + 1))
    parts[digit] = BitmapPart { sum_to_middle: sum, bits }
  }

  parts
}

// Totals the entries that are before the position in its section, and have at most this digit.
pub inline fn Level.weight_before(self, position: Size, digit: Digit) -> Int {
  proved require @is_finished(), position / block_size < @layout.size

  claim result == @layout[position / block_size].sum_to(position, @shift, digit)

  part = @bitmaps[position / block_size][digit]
  chosen = (u64(part.bits) & toward_middle(position)) >> (position & half_block)
  proof sum_from_middle(self, position, digit, chosen)
  between = @weights.sum_chosen(position / half_block, chosen)
  part.sum_to_middle + side_of_middle(position) * between
}

// Counts the entries with exactly this digit from the middle of the position's block up to the
// position. The count is negative in a block's first half.
pub inline fn Level.count_from_middle(self, position: Size, digit: Digit) -> Int {
  spec section = @layout[position / block_size]
  proved require @is_finished(), position / block_size < @layout.size

  claim result
    == section.count_to(position, @shift, digit)
      - section.count_to(middle_of(position / block_size), @shift, digit)

  parts = @bitmaps[position / block_size]
  lower = if digit > 0 { parts[digit - 1].bits } else { 0 }
  between = u64(parts[digit].bits ^ lower) & toward_middle(position)
  proof ones_from_middle(self, position, digit, between)
  side_of_middle(position) * between.count_ones()
}

pub spec fn middle_of(block: Int) -> Int { block * block_size + half_block }

// Returns a bit for each entry that lies between the position and the middle of its block.
inline fn toward_middle(position: Size) -> u64 {
  ((u64(1) << (position % block_size)) - 1) ^ ((1 << half_block) - 1)
}

// Returns -1 in a block's first half, and 1 in its second, without a branch.
inline fn side_of_middle(position: Size) -> Int { 2 * (position / half_block % 2) - 1 }

// The size of a BitmapPart in an optimized build, which doesn't pad it.
const part_bytes = 12

pub fn Level.memory_bytes(self) -> Int {
  part_bytes * radix * @bitmaps.size + @weights.memory_bytes()
}
