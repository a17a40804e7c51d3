// Why a level's tables stand for its sections, and why its lookups are right.

part of level

// The weight of the entries before the position that have exactly this digit.
spec fn digit_total(section: Section, position: Int, shift: Shift, digit: Int) -> Int {
  if digit >= radix { return 0 }
  section.sum_to(position, shift, digit) - section.sum_to(position, shift, digit - 1)
}

spec fn are_totals_of(totals: Totals, section: Section, position: Int, shift: Shift) -> Bool {
  every digit in 0..padding + 1 {
    totals[digit] == digit_total(section, position, shift, digit)
  }
}

// Adding half a block to the totals at its start gives those at its end, and they fit.
spec fn half_adds_up(
  half: [Int],
  digits: [DigitOrPadding],
  section: Section,
  start: Int,
  shift: Shift,
) -> Bool {
  half.size == half_block and digits.size == half_block and every digit in 0..padding + 1 {
    earlier = digit_total(section, start, shift, digit)
    later = digit_total(section, start + half_block, shift, digit)
    earlier >= 0
      and later <= max_total
      and earlier + sum_by_digit(half, digits, digit, half_block) == later
  }
}

proof fn digit_adds_up(
  half: [Int],
  digits: [DigitOrPadding],
  section: Section,
  start: Int,
  shift: Shift,
  digit: Int,
  count: Int,
) {
  require half.size == half_block, digits.size == half_block, 0 <= count <= half_block
  require are_weights_of(half, section, start), are_digits_of(digits, section, start, shift)

  claim digit_total(section, start, shift, digit) + sum_by_digit(half, digits, digit, count)
    == digit_total(section, start + count, shift, digit)

  unfold are_weights_of(half, section, start)
  if count > 0 {
    digit_adds_up(half, digits, section, start, shift, digit, count - 1)
    if digit < radix {
      sections.next_position(section, start + count - 1, shift, digit)
    }
  }
}

proof fn totals_advance(
  half: [Int],
  digits: [DigitOrPadding],
  section: Section,
  start: Int,
  shift: Shift,
) {
  require half.size == half_block,
    digits.size == half_block,
    total_weight(section.entries) <= max_total
  require are_weights_of(half, section, start), are_digits_of(digits, section, start, shift)

  claim half_adds_up(half, digits, section, start, shift)

  prove every digit in 0..padding + 1 {
    digit_total(section, start, shift, digit) + sum_by_digit(half, digits, digit, half_block)
      == digit_total(section, start + half_block, shift, digit)
  } by {
    digit_adds_up(half, digits, section, start, shift, digit, half_block)
  }
}

proof fn totals_make_samples(totals: Totals, section: Section, position: Int, shift: Shift) {
  require are_totals_of(totals, section, position, shift)

  claim every digit in 0..radix {
    totals[..digit + 1].sum() == section.sum_to(position, shift, digit)
  }
}

proof fn parts_make_bitmaps(
  parts: [BitmapPart; radix],
  digits: Digits,
  section: Section,
  start: Int,
  shift: Shift,
) {
  require are_digits_of(digits, section, start, shift)
  require every digit in 0..radix {
    parts[digit].sum_to_middle == section.sum_to(start + half_block, shift, digit)
      and marks(parts[digit].bits, digits, digit)
  }

  claim are_bitmaps_of(parts, section, start, shift)
}

// If the chosen bits are a bitmap's from `from` to `to`, they pick out the growth of its sum.
proof fn chosen_add_up(
  half: [Int],
  chosen: u64,
  section: Section,
  start: Int,
  shift: Shift,
  digit: Digit,
  from: Int,
  to: Int,
  count: Int,
) {
  require half.size == half_block,
    are_weights_of(half, section, start),
    0 <= from <= to,
    0 <= count <= half_block
  require every k in 0..half_block {
    has_bit(chosen, k) == (from <= k < to and section.digit_at(start + k, shift) <= digit)
  }

  claim sum_by_bits(half, chosen, count)
    == section.sum_to(start + max(from, min(count, to)), shift, digit)
      - section.sum_to(start + from, shift, digit)

  if count > 0 {
    chosen_add_up(half, chosen, section, start, shift, digit, from, to, count - 1)
    sections.next_position(section, start + count - 1, shift, digit)
  }
}

proof fn sum_from_middle(level: Level, position: Size, digit: Digit, chosen: u64) {
  spec block = position / block_size
  spec half = position / half_block
  spec part = level.bitmaps[block][digit]
  spec section = level.layout[block]
  spec between = sum_by_bits(level.weights.half(half), chosen, half_block)
  spec sum = section.sum_to(position, level.shift, digit)

  require block < level.bitmaps.size
  require chosen == (u64(part.bits) & toward_middle(position)) >> (position & half_block)

  claim 0 <= sum <= max_total and between <= max_total
  claim sum
    == if position % block_size < half_block {
      part.sum_to_middle - between
    } else {
      part.sum_to_middle + between
    }

  offset = position % block_size
  skipped = if offset < half_block { 0 } else { half_block }
  from = min(offset, half_block) - skipped
  to = max(offset, half_block) - skipped

  chosen_add_up(
    level.weights.half(half),
    chosen,
    section,
    half * half_block,
    level.shift,
    digit,
    from,
    to,
    half_block,
  )
}

spec fn ones_below(bits: u64, count: Int) -> Int {
  opaque

  require 0 <= count <= block_size

  (bits & ((u64(1) <<% count) -% 1)).count_ones()
}

proof fn one_more_bit(bits: u64, k: Int) {
  require 0 <= k < block_size

  claim ones_below(bits, k + 1) == ones_below(bits, k) + Int(has_bit(bits, k)) by bits
}

// If the bits mark a digit's entries from `from` to `to`, there are as many as its count grows by.
proof fn ones_add_up(
  bits: u64,
  section: Section,
  start: Int,
  shift: Shift,
  digit: Digit,
  from: Int,
  to: Int,
  count: Int,
) {
  require 0 <= from <= to, 0 <= count <= block_size
  require every k in 0..block_size {
    has_bit(bits, k) == (from <= k < to and section.digit_at(start + k, shift) == digit)
  }

  claim ones_below(bits, count)
    == section.count_to(start + max(from, min(count, to)), shift, digit)
      - section.count_to(start + from, shift, digit)

  if count > 0 {
    ones_add_up(bits, section, start, shift, digit, from, to, count - 1)
    one_more_bit(bits, count - 1)
    sections.next_position(section, start + count - 1, shift, digit)
  }
}

proof fn ones_from_middle(level: Level, position: Size, digit: Digit, between: u64) {
  spec block = position / block_size
  spec parts = level.bitmaps[block]
  spec lower = if digit > 0 { parts[digit - 1].bits } else { u32(0) }
  spec section = level.layout[block]
  spec count = section.count_to(position, level.shift, digit)
    - section.count_to(middle_of(block), level.shift, digit)

  require block < level.bitmaps.size
  require between == u64(parts[digit].bits ^ lower) & toward_middle(position)

  claim between.count_ones() == if position % block_size < half_block { -count } else { count }

  from = min(position % block_size, half_block)
  to = max(position % block_size, half_block)

  ones_add_up(between, section, block * block_size, level.shift, digit, from, to, block_size)
}
