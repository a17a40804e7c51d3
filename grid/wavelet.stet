// Weighted wavelet matrices, which are stored end to end as sections. Each is built from a list of
// entries, and totals the weights of those that are before a position and have at most some value.
//
// There's a level for each four-bit digit of a value, highest digit first. The next level has the
// same entries, grouped by the digit that they had in this one, with each group kept in order. So a
// range of one level becomes 16 ranges of the next, and a query follows the one that matches its
// limit's digit.

import ./level { Level }
import ./sections { Digit, block_size, digit_bits, digit_of, half_block, radix }
import ./weights { Entry }

// places[b][d] is where the next level has the first entry with digit d from block b's middle on.
type UpperLevel { level: Level, places: List<[Int; radix]> }

pub type Wavelet { upper: List<UpperLevel>, lowest: Level }

// Only the lowest `digit_count` digits of a value or a limit are looked at. Room is reserved for
// the given numbers of entries and sections.
pub fn Wavelet.new(digit_count: Size, entry_count: Size, section_count: Size) -> Wavelet {
  block_count = entry_count / block_size + section_count
  var upper = List<UpperLevel>()
  for digit in reverse 1..digit_count {
    var places = List<[Int; radix]>()
    places.reserve_exact(block_count)
    upper.push(UpperLevel { level: Level.new(digit * digit_bits, block_count), places })
  }

  Wavelet { upper, lowest: Level.new(0, block_count) }
}

// Returns the new section's first position, and leaves the entries in another order. No weight may
// be negative, and their total has to fit in an Int.
pub fn Wavelet.add_section(edit self, edit entries: List<Entry>) -> Size {
  start = @lowest.end()
  var grouped = List<Entry>()
  for edit upper in @upper {
    upper.level.add_section(entries)
    grouped.grow_to(entries.size, Entry { value: 0, weight: 0 })
    upper.group_by_digit(entries, start, edit grouped)
    swap(edit entries, edit grouped)
  }

  @lowest.add_section(entries)
  start
}

// Call this once, after the last section is added and before any query.
pub fn Wavelet.finish(edit self) {
  for edit upper in @upper { upper.level.finish() }
  @lowest.finish()
}

// Copies a section's entries in the next level's order, and notes their places.
fn UpperLevel.group_by_digit(edit self, entries: [Entry], start: Size, edit grouped: [Entry]) {
  var next = [0; radix], place: Int = start
  for entry in entries { next[digit_of(entry.value, @level.shift)] += 1 }
  for edit count in next { place += replace(edit count, place) }

  for at, entry in entries {
    if at % block_size == half_block { @places.push(next) }

    digit = digit_of(entry.value, @level.shift)
    grouped[next[digit] - start] = entry
    next[digit] += 1
  }

  if entries.size % block_size <= half_block { @places.push(next) }
}

// Totals the entries at the positions start..end whose value is at most the limit. `start` has to
// be the first position of a section, and `end` within it or just after its last entry.
pub inline fn Wavelet.weight_up_to(self, start: Size, end: Size, limit: Size) -> Int {
  if @upper.is_empty() { return @lowest.weight_before(end, digit_of(limit, 0)) }
  @descend(start, end, limit)
}

simd fn Wavelet.descend(self, start: Size, end: Size, limit: Size) -> Int {
  var from = start, to = end, total = 0
  for upper in @upper {
    if from == to { return total }

    // These values match the limit's higher digits, and have a lower one here.
    digit = digit_of(limit, upper.level.shift)
    if digit > 0 { total += weight_between(upper.level, from, to, digit - 1) }

    (from, to) = (upper.place_of(from, digit), upper.place_of(to, digit))
  }

  total + weight_between(@lowest, from, to, digit_of(limit, 0))
}

inline fn weight_between(sums: Level, from: Size, to: Size, digit: Digit) -> Int {
  sums.weight_before(to, digit) - sums.weight_before(from, digit)
}

inline fn UpperLevel.place_of(self, position: Size, digit: Digit) -> Size {
  @places[position / block_size][digit] + @level.count_from_middle(position, digit)
}

pub fn Wavelet.memory_bytes(self) -> Int {
  @lowest.memory_bytes()
    + @upper.sum(upper => upper.level.memory_bytes() + 8 * radix * upper.places.size)
}
