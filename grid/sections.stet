// What a level of the wavelet stands for, in plain terms. The claims of the levels and the wavelet
// are stated in these.

must only panic explicitly

import ./weights { Entry, max_total, total_weight }

pub const digit_bits = 4
pub const radix = 1 << digit_bits
pub type Digit = Int where 0 <= it < radix
pub type Shift = Int where 0 <= it < 64

pub const block_size = 32
pub const half_block = block_size / 2

// A section's last block ends with at least one entry of padding, since the position after its last
// real entry needs a block too. Padding has no weight, and this in place of a digit.
pub const padding = radix

pub inline fn digit_of(row: Size, shift: Shift) -> Digit { Int((u64(row) >> shift) % radix) }

// The weight of the entries that have this digit or a lower one.
pub spec fn weight_of_digits(entries: [Entry], shift: Shift, digit: Int) -> Int {
  claim 0 <= result <= total_weight(entries)
  claim if digit < 0 { result == 0 }

  entries.sum(entry => if digit_of(entry.row, shift) <= digit { entry.weight } else { 0 })
}

pub spec fn count_of_digit(entries: [Entry], shift: Shift, digit: Int) -> Int {
  claim 0 <= result <= entries.size

  entries.count(entry => digit_of(entry.row, shift) == digit)
}

// Some entries, and the position of the first.
pub spec data Section { start: Int, entries: List<Entry> }

pub spec fn Section.end(self) -> Int { @start + @entries.size }

pub spec fn Section.before(self, position: Int) -> [Entry] {
  @entries[..max(0, min(position - @start, @entries.size))]
}

pub spec fn Section.digit_at(self, position: Int, shift: Shift) -> Int {
  claim 0 <= result <= padding

  if @start <= position < @end() {
    digit_of(@entries[position - @start].row, shift)
  } else {
    padding
  }
}

pub spec fn Section.weight_at(self, position: Int) -> Int {
  if @start <= position < @end() { @entries[position - @start].weight } else { 0 }
}

pub spec fn Section.sum_to(self, position: Int, shift: Shift, digit: Int) -> Int {
  opaque

  claim 0 <= result <= total_weight(@entries)
  claim if digit < 0 or position <= @start { result == 0 }

  prove total_weight(@before(position)) <= total_weight(@entries)

  weight_of_digits(@before(position), shift, digit)
}

pub spec fn Section.count_to(self, position: Int, shift: Shift, digit: Int) -> Int {
  opaque

  claim if position <= @start { result == 0 }

  count_of_digit(@before(position), shift, digit)
}

pub proof fn next_position(section: Section, position: Int, shift: Shift, digit: Int) {
  require digit < radix

  claim section.sum_to(position + 1, shift, digit)
    == section.sum_to(position, shift, digit)
      + if section.digit_at(position, shift) <= digit { section.weight_at(position) } else { 0 }
  claim section.count_to(position + 1, shift, digit)
    == section.count_to(position, shift, digit) + Int(section.digit_at(position, shift) == digit)
}

pub proof fn next_digit(section: Section, position: Int, shift: Shift, digit: Int) {
  claim section.sum_to(position, shift, digit - 1) <= section.sum_to(position, shift, digit)
}

// A layout says which section each block is in. A section has all the blocks from its start to its
// end, and its total fits in an Int.
pub spec fn is_layout(layout: [Section]) -> Bool {
  opaque

  every block, section in layout {
    section.start % block_size == 0
      and 0 <= section.start <= block * block_size <= section.end() < layout.size * block_size
      and total_weight(section.entries) <= max_total
      and every other in 0..layout.size {
        if section.start <= other * block_size <= section.end() { layout[other] == section }
      }
  }
}

pub spec fn with_section(layout: [Section], entries: [Entry]) -> [Section] {
  opaque

  claim result.size == layout.size + entries.size / block_size + 1
  claim every block in 0..result.size {
    result[block]
      == if block < layout.size {
        layout[block]
      } else {
        Section { start: layout.size * block_size, entries }
      }
  }

  layout + range_list(0, entries.size / block_size + 1)
    .map(_ => Section { start: layout.size * block_size, entries })
}

pub proof fn stays_a_layout(layout: [Section], entries: [Entry]) {
  require is_layout(layout), total_weight(entries) <= max_total

  claim is_layout(with_section(layout, entries))
}

// Whether this section is one of the layout's.
pub spec fn has_section(layout: [Section], section: Section) -> Bool {
  0 <= section.start
    and section.end() < layout.size * block_size
    and layout[section.start / block_size] == section
}

pub proof fn section_of_block(layout: [Section], block: Int) {
  spec section = layout[block]

  require is_layout(layout), 0 <= block < layout.size

  claim has_section(layout, section) and section.start % block_size == 0
  claim section.start <= block * block_size <= section.end()
  claim total_weight(section.entries) <= max_total
  claim if block + 1 < layout.size {
    next = (block + 1) * block_size
    if next <= section.end() {
      layout[block + 1] == section
    } else {
      layout[block + 1].start == next
    }
  }
}

pub proof fn section_of_position(layout: [Section], section: Section, position: Int) {
  require is_layout(layout),
    has_section(layout, section),
    section.start <= position <= section.end()

  claim layout[position / block_size] == section and total_weight(section.entries) <= max_total
}
