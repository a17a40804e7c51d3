// Weighted wavelet matrices, which are stored end to end as sections. Each is built from a list of
// entries, and totals the weights of those before a position whose row is at most some limit.
//
// There's a level for each four-bit digit of a row, highest digit first. The next level has the
// same entries, grouped by the digit that they had in this one, with each group kept in order. So a
// range of one level becomes 16 ranges of the next, and a query follows the one that matches its
// limit's digit.

must only panic explicitly

part proofs/wavelet

import ./level { Level, middle_of }
import ./sections {
  Digit, Section, Shift, block_size, count_of_digit, digit_bits, digit_of, half_block, has_section,
  is_layout, radix, weight_of_digits, with_section,
}
import ./weights { Entry, max_total, total_weight, weight_up_to }

type UpperLevel {
  level: Level,

  // places[b][d] is where the next level has the first entry with digit d from block b's middle on.
  places: List<[Int; radix]>,
  next_layout: ProofOnly<List<Section>> = proof_only([]),
}
  claim @places.size == @level.layout.size and @next_layout.size == @level.layout.size
  claim every block, section in @level.layout {
    are_places_at(@places[block], section, middle_of(block), @level.shift)
      and is_grouping_of(@next_layout[block], section, @level.shift)
  }

spec fn are_places_at(places: [Int; radix], section: Section, position: Int, shift: Shift) -> Bool {
  opaque

  every digit in 0..radix { places[digit] == place_in(section, position, shift, digit) }
}

// Where the next level has the first entry with this digit, from the position on.
spec fn place_in(section: Section, position: Int, shift: Shift, digit: Int) -> Int {
  section.start
    + count_below(section.entries, shift, digit)
    + section.count_to(position, shift, digit)
}

spec fn count_below(entries: [Entry], shift: Shift, digit: Int) -> Int {
  claim 0 <= result <= entries.size
  claim if digit <= 0 { result == 0 }
  claim if digit >= radix { result == entries.size }

  entries.count(entry => digit_of(entry.row, shift) < digit)
}

// Whether `below` has the section's entries in the next level's order.
spec fn is_grouping_of(below: Section, section: Section, shift: Shift) -> Bool {
  opaque

  below.start == section.start
    and below.entries.size == section.entries.size
    and every at, entry in section.entries {
      below.entries.get(new_index(section, at, shift)) == entry
    }
}

// Where an entry goes among its section's, in the next level.
spec fn new_index(section: Section, at: Int, shift: Shift) -> Int {
  opaque

  require 0 <= at < section.entries.size

  place_in(section, section.start + at, shift, digit_of(section.entries[at].row, shift))
    - section.start
}

// This is enough for any Size.
const max_digit_count = 14

pub type Wavelet { upper: List<UpperLevel>, lowest: Level }
  claim @upper.size < max_digit_count and @lowest.shift == 0
  claim every depth, upper in @upper {
    upper.level.shift == (@upper.size - depth) * digit_bits
      and upper.level.layout.size == @lowest.layout.size
      and upper.next_layout == layout_at(@upper, @lowest, depth + 1)
  }

spec fn layout_at(upper: [UpperLevel], lowest: Level, depth: Int) -> [Section] {
  if 0 <= depth < upper.size { upper[depth].level.layout } else { lowest.layout }
}

// The sections, with their entries in the order that they were given.
pub spec fn Wavelet.layout(self) -> [Section] { layout_at(@upper, @lowest, 0) }

pub spec fn Wavelet.digit_count(self) -> Int { @upper.size + 1 }

pub spec fn Wavelet.is_open(self) -> Bool {
  @lowest.is_open() and every upper in @upper { upper.level.is_open() }
}

pub spec fn Wavelet.is_finished(self) -> Bool {
  @lowest.is_finished() and every upper in @upper { upper.level.is_finished() }
}

// Only the lowest `digit_count` digits of a row or a limit are looked at. Room is reserved for
// the given numbers of entries and sections.
pub fn Wavelet.new(digit_count: Size, entry_count: Size, section_count: Size) -> Wavelet {
  require digit_count <= max_digit_count, section_count <= Size.max_items()

  claim result.digit_count() == max(digit_count, 1)
    and result.layout().is_empty()
    and result.is_open()

  block_count = entry_count / block_size + section_count
  var upper = List<UpperLevel>()
  for digit in reverse 1..digit_count {
    invariant upper.size == max(digit_count - digit, 0)
    invariant every depth, made in upper {
      made.level.shift == (digit_count - 1 - depth) * digit_bits
        and made.level.layout.is_empty()
        and made.level.is_open()
    }

    var places = List<[Int; radix]>()
    places.reserve_exact(block_count)
    upper.push(UpperLevel { level: Level.new(digit * digit_bits, block_count), places })
  }

  Wavelet { upper, lowest: Level.new(0, block_count) }
}

// Returns the new section's first position, and leaves the entries in another order.
pub fn Wavelet.add_section(edit self, edit entries: List<Entry>) -> Size {
  proved require @is_open(), total_weight(entries) <= max_total

  claim @layout() == with_section((old self).layout(), old entries)
  claim result == (old self).layout().size * block_size and result <= half_block * Size.max_items()
  claim @digit_count() == (old self).digit_count() and @is_open()

  start = @lowest.end()
  var grouped = List<Entry>()
  for depth in 0..@upper.size {
    invariant if depth == 0 {
      entries == old entries
    } else {
      @upper[0].level.layout == with_section((old self).layout(), old entries)
    }

    invariant every at in 0..depth - 1 { @upper[at].next_layout == @upper[at + 1].level.layout }
    invariant depth == 0
      or @upper[depth - 1].next_layout
        == with_section(layout_at(old @upper, @lowest, depth), entries)

    @upper[depth].add_section(entries, edit grouped)
    swap(edit entries, edit grouped)
  }

  @lowest.add_section(entries)
  start
}

pub fn Wavelet.finish(edit self) {
  proved require @is_open()

  claim @layout() == (old self).layout() and @digit_count() == (old self).digit_count()
  claim @is_finished()

  for edit upper in @upper { upper.level.finish() }
  @lowest.finish()
}

// Adds a section, and copies its entries to `grouped` in the next level's order.
fn UpperLevel.add_section(edit self, entries: [Entry], edit grouped: List<Entry>) {
  proved require @level.is_open(), total_weight(entries) <= max_total, grouped.size <= entries.size

  claim @level.layout == with_section(old @level.layout, entries)
  claim @next_layout == with_section(old @next_layout, grouped)
  claim @level.shift == old @level.shift and @level.is_open()
  claim grouped.size == entries.size and total_weight(grouped) == total_weight(entries)

  start = @level.end()
  @level.add_section(entries)
  grouped.grow_to(entries.size, Entry { row: 0, weight: 0 })
  group_by_digit(entries, start, @level.shift, edit grouped, edit @places)
  proof grouping_keeps_weight(
    Section { start, entries: grouped },
    Section { start, entries },
    @level.shift,
  )
  @next_layout = proof_only(with_section(@next_layout, grouped))
}

// Copies a section's entries in the next level's order, and notes their places.
fn group_by_digit(
  entries: [Entry],
  start: Size,
  shift: Shift,
  edit grouped: [Entry],
  edit places: List<[Int; radix]>,
) {
  spec section = Section { start, entries }
  spec first_block = old places.size
  proved require grouped.size == entries.size, start == first_block * block_size

  claim is_grouping_of(Section { start, entries: grouped }, section, shift)
  claim places.size == first_block + entries.size / block_size + 1
    and places[..first_block] == old places
  claim every block in first_block..places.size {
    are_places_at(places[block], section, middle_of(block), shift)
  }

  var next = group_starts(entries, start, shift)
  for at, entry in entries {
    // Each group is filled up to its next place, and no entry that's placed is overwritten.
    invariant every digit in 0..radix { next[digit] == place_in(section, start + at, shift, digit) }
    invariant every done in 0..at {
      grouped.get(new_index(section, done, shift)) == entries[done]
    }

    invariant places.size == first_block + (at + half_block - 1) / block_size
      and places[..first_block] == old places

    if at % block_size == half_block { places.push(next) }

    proof entry_is_placed(section, at, shift)
    own = digit_of(entry.row, shift)
    grouped[next[own] - start] = entry
    next[own] += 1
  }

  proof places_stop_at_end(section, middle_of(places.size), shift)
  if entries.size % block_size <= half_block { places.push(next) }
}

// Returns where each digit's group starts in the next level.
inline fn group_starts(entries: [Entry], start: Size, shift: Shift) -> [Int; radix] {
  claim every digit in 0..radix { result[digit] == start + count_below(entries, shift, digit) }

  var starts = [0; radix], place: Int = start
  for entry in entries { starts[digit_of(entry.row, shift)] += 1 }

  for digit in 0..radix {
    invariant place == start + count_below(entries, shift, digit)
    invariant every other in 0..radix {
      starts[other]
        == if other < digit {
          start + count_below(entries, shift, other)
        } else {
          count_of_digit(entries, shift, other)
        }
    }

    place += replace(edit starts[digit], place)
  }

  starts
}

// Totals the entries at the positions start..end whose row is at most the limit. `start` is the
// first position of a section.
pub inline fn Wavelet.weight_up_to(self, start: Size, end: Size, limit: Size) -> Int {
  proved require @can_answer(start, end, limit)

  claim result == weight_up_to(@layout()[start / block_size].before(end), limit)

  if @upper.is_empty() {
    proof lowest_step(@lowest.layout, @layout()[start / block_size], start, end, limit)
    return @lowest.weight_before(end, digit_of(limit, 0))
  }

  @descend(start, end, limit)
}

pub spec fn Wavelet.can_answer(self, start: Size, end: Size, limit: Size) -> Bool {
  section = @layout().get(start / block_size) else return false
  @is_finished()
    and has_section(@layout(), section)
    and section.start == start
    and start <= end <= section.end()
    and agree_above(section.before(end), limit, @digit_count() * digit_bits)
}

// Whether the rows differ from the limit only in this many of their lowest bits.
pub spec fn agree_above(entries: [Entry], limit: Size, bits: Int) -> Bool {
  0 <= bits < 64 and every entry in entries { entry.row >> bits == limit >> bits }
}

simd fn Wavelet.descend(self, start: Size, end: Size, limit: Size) -> Int {
  spec whole = weight_up_to(@layout()[start / block_size].before(end), limit)
  proved require @can_answer(start, end, limit)

  claim result == whole

  spec var section = @layout()[start / block_size]
  proof range_fits(@layout(), section, end, limit)

  var from = start, to = end, total = 0
  for depth, upper in @upper {
    invariant has_section(layout_at(@upper, @lowest, depth), section) and section.start == start
    invariant start <= from <= to <= section.end()
    invariant agree_above(between(section, from, to), limit, (@digit_count() - depth) * digit_bits)
    invariant total >= 0 and total + weight_up_to(between(section, from, to), limit) == whole

    if from == to { return total }

    spec below = upper.next_layout[start / block_size]
    proof sections.section_of_position(upper.level.layout, section, from)
    proof sections.section_of_position(upper.level.layout, section, to)
    proof upper_step(below, section, upper.level.shift, from, to, limit)

    // These entries' rows match the limit's higher digits, and have a lower one here.
    digit = digit_of(limit, upper.level.shift)
    if digit > 0 { total += weight_between(upper.level, from, to, digit - 1) }

    (from, to) = (upper.place_of(from, digit), upper.place_of(to, digit))
    spec section = below
  }

  proof lowest_step(@lowest.layout, section, from, to, limit)
  total + weight_between(@lowest, from, to, digit_of(limit, 0))
}

inline fn weight_between(sums: Level, from: Size, to: Size, digit: Digit) -> Int {
  proved require sums.is_finished(), from <= to, to / block_size < sums.layout.size

  sums.weight_before(to, digit) - sums.weight_before(from, digit)
}

inline fn UpperLevel.place_of(self, position: Size, digit: Digit) -> Size {
  spec block = position / block_size
  proved require @level.is_finished(), block < @level.layout.size

  claim result == place_in(@level.layout[block], position, @level.shift, digit)

  proof sections.section_of_block(@level.layout, block)
  proof unfold are_places_at(@places[block], @level.layout[block], middle_of(block), @level.shift)
  @places[position / block_size][digit] + @level.count_from_middle(position, digit)
}

// A place is an Int.
const place_bytes = 8

pub fn Wavelet.memory_bytes(self) -> Int {
  claim 0 <= result <= max_digit_count << 57

  var total = @lowest.memory_bytes()
  for depth, upper in @upper {
    invariant 0 <= total <= (depth + 1) << 57

    total += upper.level.memory_bytes() + place_bytes * radix * upper.places.size
  }

  total
}
