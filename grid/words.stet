// A level's weights, in 32-bit words that vectors can add up half a block at a time.

must only panic explicitly

part proofs/words

import ./sections { half_block, padding }
import ./weights { Entry, max_total }

// The low or the high 32 bits of the weights in half a block.
pub type Words = [u32; half_block]

pub type DigitOrPadding = u8 where it <= padding

pub type WeightWords {
  pub readonly lows: List<Words> = [],

  // This stops after the last weight that needs it, so it's usually empty.
  highs: List<Words> = [],
}
  claim @highs.size <= @lows.size

// The weights in half a block.
pub spec fn WeightWords.half(self, half: Int) -> [Int] {
  require 0 <= half < @lows.size

  whole_weights(@lows[half], @highs.get(half) else [0; half_block])
}

spec fn whole_weights(lows: Words, highs: Words) -> [Int] {
  opaque

  claim result.size == half_block
  claim every k in 0..half_block { result[k] == Int(lows[k]) + Int(highs[k]) * (1 << 32) }

  range_list(0, half_block).map(k => Int(lows[k]) + Int(highs[k]) * (1 << 32))
}

// Totals those of the first `count` amounts that have this digit.
pub spec fn sum_by_digit(amounts: [Int], digits: [DigitOrPadding], digit: Int, count: Int) -> Int {
  require 0 <= count <= amounts.size, count <= digits.size

  if count == 0 { return 0 }
  sum_by_digit(amounts, digits, digit, count - 1)
    + if digits[count - 1] == digit { amounts[count - 1] } else { 0 }
}

// Totals those of the first `count` amounts whose bits are set.
pub spec fn sum_by_bits(amounts: [Int], chosen: u64, count: Int) -> Int {
  require 0 <= count <= amounts.size

  if count == 0 { return 0 }
  sum_by_bits(amounts, chosen, count - 1)
    + if has_bit(chosen, count - 1) { amounts[count - 1] } else { 0 }
}

pub fn WeightWords.new(block_capacity: Size) -> WeightWords {
  claim result.lows.is_empty()

  var words = WeightWords {}
  words.lows.reserve_exact(2 * block_capacity)
  words
}

pub inline fn WeightWords.add_half(edit self, entries: [Entry]) {
  require entries.size == half_block

  claim @lows.size == old @lows.size + 1
  claim every half in 0..old @lows.size { @half(half) == (old self).half(half) }
  claim every k in 0..half_block { @half(old @lows.size)[k] == entries[k].weight }

  var lows = [u32(0); half_block], all_bits = 0
  for k in 0..half_block {
    invariant all_bits >= 0
    invariant every done in 0..k {
      lows[done] == entries[done].weight % (1 << 32) and entries[done].weight <= all_bits
    }

    lows[k] = u32(entries[k].weight & 0xffff_ffff)
    all_bits |= entries[k].weight
  }

  if all_bits >> 32 != 0 { add_highs(edit @highs, @lows.size, entries) }
  @lows.push(lows)
}

fn add_highs(edit highs: List<Words>, half: Size, entries: [Entry]) {
  require entries.size == half_block
  proved require highs.size <= half

  claim highs.size == half + 1
  claim every earlier in 0..half {
    highs[earlier] == ((old highs).get(earlier) else [0; half_block])
  }

  claim every k in 0..half_block { highs[half][k] == entries[k].weight / (1 << 32) }

  var words = [u32(0); half_block]
  for k, entry in entries { words[k] = u32(entry.weight >> 32) }

  highs.grow_to(half, [0; half_block])
  highs.push(words)
}

// Adds the weights of half a block to the totals of their digits.
pub inline fn WeightWords.add_to_totals(
  self,
  half: Int,
  digits: [DigitOrPadding],
  edit totals: [Int; padding + 1],
) {
  require digits.size == half_block
  proved require 0 <= half < @lows.size
  proved require every digit in 0..padding + 1 {
    0 <= totals[digit] <= max_total - sum_by_digit(@half(half), digits, digit, half_block)
  }

  claim every digit in 0..padding + 1 {
    totals[digit] == (old totals)[digit] + sum_by_digit(@half(half), digits, digit, half_block)
  }

  lows = @lows[half]
  spec high_words = @highs.get(half) else [0; half_block]
  prove every digit in 0..padding + 1 {
    high_sum = sum_by_digit(high_words, digits, digit, half_block)
    sum_by_digit(@half(half), digits, digit, half_block)
        == sum_by_digit(lows, digits, digit, half_block) + high_sum * (1 << 32)
      and high_sum >= 0
      and (half < @highs.size or high_sum == 0)
  } by {
    digit_sums_join(lows, high_words, digits, digit, half_block)
  }

  for k in 0..half_block {
    invariant every digit in 0..padding + 1 {
      totals[digit] == (old totals)[digit] + sum_by_digit(lows, digits, digit, k)
    }

    proof digit_sum_grows(lows, digits, digits[k], k + 1, half_block)
    totals[digits[k]] += lows[k]
  }

  if @highs.get(half) is some(highs) {
    spec with_lows = totals
    for k in 0..half_block {
      invariant every digit in 0..padding + 1 {
        totals[digit] == with_lows[digit] + sum_by_digit(highs, digits, digit, k) * (1 << 32)
      }

      proof digit_sum_grows(highs, digits, digits[k], 0, k)
      proof digit_sum_grows(highs, digits, digits[k], k + 1, half_block)
      prove Int(highs[k]) <= sum_by_digit(highs, digits, digits[k], half_block) < 1 << 31
      totals[digits[k]] += Int(highs[k]) << 32
    }
  }
}

// Totals the weights in half a block whose bits are set.
pub inline fn WeightWords.sum_chosen(self, half: Size, chosen: u64) -> Int {
  proved require half < @lows.size, sum_by_bits(@half(half), chosen, half_block) <= max_total

  claim result == sum_by_bits(@half(half), chosen, half_block) and result >= 0

  proof bit_sums_join(@lows[half], @highs.get(half) else [0; half_block], chosen, half_block)
  var sum = sum_words(@lows[half], chosen)
  if @highs.get(half) is some(highs) { sum += sum_words(highs, chosen) << 32 }
  sum
}

inline fn sum_words(words: Words, chosen: u64) -> Int {
  claim result == sum_by_bits(words, chosen, half_block) and result >= 0

  var sum = 0
  for k in 0..half_block {
    sum += if chosen & (u64(1) << k) != 0 { Int(words[k]) } else { 0 }
  }

  sum
}

// A word is a u32.
const word_bytes = 4

pub fn WeightWords.memory_bytes(self) -> Size {
  word_bytes * half_block * (@lows.size + @highs.size)
}
