// How one level's order leads to the next one's, and why a query can follow it down.

part of wavelet

spec fn between(section: Section, from: Int, to: Int) -> [Entry] {
  require section.start <= from <= to <= section.end()

  section.entries[from - section.start..to - section.start]
}

proof fn next_group(entries: [Entry], shift: Shift, digit: Int) {
  claim count_below(entries, shift, digit + 1)
    == count_below(entries, shift, digit) + count_of_digit(entries, shift, digit)
}

proof fn groups_are_in_order(entries: [Entry], shift: Shift, digit: Int, other: Int) {
  claim if digit <= other {
    count_below(entries, shift, digit) <= count_below(entries, shift, other)
  }
}

proof fn places_are_in_order(section: Section, from: Int, to: Int, shift: Shift, digit: Int) {
  require from <= to

  claim section.start + count_below(section.entries, shift, digit)
    <= place_in(section, from, shift, digit)
  claim place_in(section, from, shift, digit) <= place_in(section, to, shift, digit)
  claim place_in(section, to, shift, digit)
    <= section.start + count_below(section.entries, shift, digit + 1)
}

proof fn places_stop_at_end(section: Section, position: Int, shift: Shift) {
  claim if position >= section.end() {
    every digit in 0..radix {
      section.count_to(position, shift, digit) == section.count_to(section.end(), shift, digit)
    }
  }
}

proof fn new_indexes_differ(section: Section, earlier: Int, at: Int, shift: Shift) {
  require 0 <= earlier < at < section.entries.size

  claim new_index(section, earlier, shift) != new_index(section, at, shift)

  (from, to) = (section.start + earlier, section.start + at)
  (digit, other) =
    (digit_of(section.entries[earlier].row, shift), digit_of(section.entries[at].row, shift))
  places_are_in_order(section, from, from + 1, shift, digit)
  places_are_in_order(section, from + 1, to, shift, digit)
  places_are_in_order(section, to, to + 1, shift, other)
  groups_are_in_order(section.entries, shift, digit + 1, other)
}

// An entry takes the next place in its digit's group, which no earlier entry has taken.
proof fn entry_is_placed(section: Section, at: Int, shift: Shift) {
  spec position = section.start + at
  spec own = digit_of(section.entries[at].row, shift)

  require 0 <= at < section.entries.size

  claim new_index(section, at, shift) == place_in(section, position, shift, own) - section.start
  claim 0 <= new_index(section, at, shift) < section.entries.size
  claim every earlier in 0..at {
    new_index(section, earlier, shift) != new_index(section, at, shift)
  } by {
    new_indexes_differ(section, earlier, at, shift)
  }

  claim every digit in 0..radix {
    section.count_to(position + 1, shift, digit)
      == section.count_to(position, shift, digit) + Int(digit == own)
  }

  places_are_in_order(section, position, position + 1, shift, own)
}

// A range's entries that have one digit are a range of the next level.
proof fn range_is_grouped(
  below: Section,
  section: Section,
  shift: Shift,
  from: Int,
  to: Int,
  digit: Digit,
) {
  spec new_from = place_in(section, from, shift, digit)
  spec new_to = place_in(section, to, shift, digit)

  require is_grouping_of(below, section, shift), section.start <= from <= to <= section.end()
  decreases to - from

  claim below.start == section.start and below.end() == section.end()
  claim below.start <= new_from <= new_to <= below.end()
    and between(below, new_from, new_to) == with_digit(between(section, from, to), shift, digit)

  unfold is_grouping_of(below, section, shift)
  places_are_in_order(section, from, to, shift, digit)
  if from < to {
    range_is_grouped(below, section, shift, from, to - 1, digit)
    sections.next_position(section, to - 1, shift, digit)
  }
}

spec fn with_digit(entries: [Entry], shift: Shift, digit: Int) -> [Entry] {
  entries.filter(entry => digit_of(entry.row, shift) == digit)
}

proof fn digit_adds_weight(entries: [Entry], shift: Shift, digit: Int) {
  claim weight_of_digits(entries, shift, digit)
    == weight_of_digits(entries, shift, digit - 1) + total_weight(with_digit(entries, shift, digit))
}

proof fn groups_keep_weight(below: Section, section: Section, shift: Shift, count: Int) {
  spec end = count_below(section.entries, shift, count)

  require is_grouping_of(below, section, shift),
    below.entries.size == section.entries.size,
    0 <= count <= radix

  claim total_weight(below.entries[..end]) == weight_of_digits(section.entries, shift, count - 1)

  if count > 0 {
    digit = count - 1
    groups_keep_weight(below, section, shift, digit)
    range_is_grouped(below, section, shift, section.start, section.end(), digit)
    next_group(section.entries, shift, digit)
    digit_adds_weight(section.entries, shift, digit)
  }
}

proof fn grouping_keeps_weight(below: Section, section: Section, shift: Shift) {
  require is_grouping_of(below, section, shift), below.entries.size == section.entries.size

  claim total_weight(below.entries) == total_weight(section.entries)

  groups_keep_weight(below, section, shift, radix)
}

// Between two numbers whose higher digits agree, this digit decides, or else it agrees too.
proof fn digit_decides(row: Size, limit: Size, shift: Shift) {
  require shift + digit_bits < 64, row >> (shift + digit_bits) == limit >> (shift + digit_bits)

  claim if digit_of(row, shift) < digit_of(limit, shift) { row < limit } by bits
  claim if digit_of(row, shift) > digit_of(limit, shift) { row > limit } by bits
  claim if digit_of(row, shift) == digit_of(limit, shift) { row >> shift == limit >> shift } by bits
}

proof fn digit_splits_query(entries: [Entry], limit: Size, shift: Shift) {
  spec digit = digit_of(limit, shift)

  require agree_above(entries, limit, shift + digit_bits)

  claim agree_above(with_digit(entries, shift, digit), limit, shift)
  claim weight_up_to(entries, limit)
    == weight_of_digits(entries, shift, digit - 1)
      + weight_up_to(with_digit(entries, shift, digit), limit)

  if entries.last() is some(entry) {
    digit_splits_query(entries[..entries.size - 1], limit, shift)
    digit_decides(entry.row, limit, shift)
  }
}

proof fn sums_differ_by_range(section: Section, from: Int, to: Int, shift: Shift, digit: Int) {
  require section.start <= from <= to <= section.end()

  claim section.sum_to(to, shift, digit) - section.sum_to(from, shift, digit)
    == weight_of_digits(between(section, from, to), shift, digit)
}

proof fn upper_step(
  below: Section,
  section: Section,
  shift: Shift,
  from: Int,
  to: Int,
  limit: Size,
) {
  spec digit = digit_of(limit, shift)
  spec new_from = place_in(section, from, shift, digit)
  spec new_to = place_in(section, to, shift, digit)
  spec lower = section.sum_to(to, shift, digit - 1) - section.sum_to(from, shift, digit - 1)

  require is_grouping_of(below, section, shift), section.start <= from <= to <= section.end()
  require agree_above(between(section, from, to), limit, shift + digit_bits)

  claim below.start == section.start and below.end() == section.end() and lower >= 0
  claim below.start <= new_from <= new_to <= below.end()
    and agree_above(between(below, new_from, new_to), limit, shift)
    and weight_up_to(between(section, from, to), limit)
      == lower + weight_up_to(between(below, new_from, new_to), limit)

  range_is_grouped(below, section, shift, from, to, digit)
  digit_splits_query(between(section, from, to), limit, shift)
  sums_differ_by_range(section, from, to, shift, digit - 1)
}

proof fn lowest_step(layout: [Section], section: Section, from: Int, to: Int, limit: Size) {
  spec digit = digit_of(limit, 0)

  require is_layout(layout),
    has_section(layout, section),
    section.start <= from <= to <= section.end()
  require agree_above(between(section, from, to), limit, digit_bits)

  claim layout[from / block_size] == section and layout[to / block_size] == section
  claim weight_up_to(between(section, from, to), limit)
    == section.sum_to(to, 0, digit) - section.sum_to(from, 0, digit)

  sections.section_of_position(layout, section, from)
  last_digit_decides(between(section, from, to), limit)
}

proof fn last_digit_decides(entries: [Entry], limit: Size) {
  require agree_above(entries, limit, digit_bits)

  claim weight_up_to(entries, limit) == weight_of_digits(entries, 0, digit_of(limit, 0))
}

proof fn range_fits(layout: [Section], section: Section, end: Int, limit: Size) {
  require is_layout(layout), has_section(layout, section), section.start <= end <= section.end()

  claim between(section, section.start, end) == section.before(end)
  claim weight_up_to(section.before(end), limit) <= max_total

  sections.section_of_position(layout, section, end)
}
